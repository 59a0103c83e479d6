// A seed's four cousins.
import random
import ./colors { Color }
import ./gait { Gait }
import ./rota { Corner }

// In metres. `head` is a radius.
pub table Build | leg: F64 | torso: F64 | arm: F64 | head: F64 | girth: F64 {
  tiny          | 0.58     | 0.34       | 0.69     | 0.18      | 0.12
  sturdy        | 0.61     | 0.36       | 0.68     | 0.19      | 0.16
  middling      | 0.65     | 0.37       | 0.68     | 0.18      | 0.13
  lanky         | 0.71     | 0.4        | 0.72     | 0.17      | 0.11
}

pub type Hair = spikes | pigtails | curls | bowl | bun | bobble_hat | long
pub type Outfit = dress | stripes | dungarees | buttons

// What a cousin does while riding.
pub type Pastime = dozing | waving | reading | lollipop | conducting

pub data Cousin {
  corner: Corner,
  name: Text,
  thanks: Text,
  build: Build,
  gait: Gait,
  pastime: Pastime,
  hair: Hair,
  outfit: Outfit,
  color: Color,
  skin: Color,
  hair_color: Color,
  has_glasses: Bool,
}

pub const names: List<Text> = [
  "ADA", "BEN", "CLEO", "DOT", "EZRA", "FINN", "GUS", "HANA", "IVY", "JO", "KOFI", "LULU", "MAX",
  "NELL", "OTTO", "PIP", "QUINN", "RAVI", "SAM", "TESS", "UMA", "VIC", "WREN", "YUKI", "ZED",
  "ALFIE", "BEA", "MO", "NOOR", "ROSA", "TOM", "INES",
]

const thanks: List<Text> = [
  "THANK YOU",
  "THANKS\nEVER SO",
  "MANY\nTHANKS",
  "THANK YOU\nKINDLY",
  "THANKS\nA LOT",
  "THANK YOU\nVERY MUCH",
  "FANK YOU",
]

// Returns the cousins in the order of `Corner.all`. No two are alike in anything that's sampled.
pub fn choose(edit rng: random.Rng, sofa_color: Color) -> List<Cousin> {
  crayons = [colors.red, colors.orange, colors.green, colors.blue, colors.purple, colors.pink]
  skins = [0xf6c39a, 0xeaa877, 0xc9854e, 0xa2643a]
  hair_colors = [colors.black, colors.brown, colors.orange, colors.yellow, colors.black]
  (called, says) = (rng.sample(names, 4), rng.sample(thanks, 4))
  (builds, gaits) = (rng.sample(Build.all, 4), rng.sample(Gait.all, 4))
  (pastimes, hairs) = (rng.sample(Pastime.all, 4), rng.sample(Hair.all, 4))
  (outfits, tints) = (rng.sample(Outfit.all, 4), rng.sample(hair_colors, 4))
  favorites = rng.sample(crayons.filter(color => color != sofa_color), 4)
  List.filled_by(4, i => Cousin {
    corner: Corner.all[i],
    name: called[i],
    thanks: says[i],
    build: builds[i],
    gait: gaits[i],
    pastime: pastimes[i],
    hair: hairs[i],
    outfit: outfits[i],
    color: favorites[i],
    skin: skins[rng.below(skins.size)],
    hair_color: tints[i],
    has_glasses: rng.chance(0.2),
  })
}

test "the cousins can be told apart by name, color, gait and build" (seed: Int) {
  var rng = random.new(seed)
  cousins = choose(edit rng, colors.red)
  expect Set.of(cousins.map(cousin => cousin.name)).size == 4
  expect Set.of(cousins.map(cousin => cousin.color)).size == 4
  expect Set.of(cousins.map(cousin => cousin.gait)).size == 4
  expect Set.of(cousins.map(cousin => cousin.build)).size == 4
}
