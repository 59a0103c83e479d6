// How a seed's house is decorated.
import random
import ./chance { pick }
import ./colors { Color }
import ./dealer { Dealer }

pub type Motif = bricks | stars | flowers | spots | hearts | zigzags
pub type PillarStyle = stones | stripes | ivy
pub type WindowStyle = arched | square | round
pub type Weather = sunny | rainy | night | snowy

pub data House {
  walls: List<Color>,  // One for each storey.
  motif: Motif,
  pillar: Color,
  pillar_style: PillarStyle,
  wood: Color,
  carpet: Color,
  curtains: Color,
  windows: WindowStyle,
  weather: Weather,
}

// The carpet and the curtains are never the color of the sofa, or it would be lost against them.
pub fn choose(edit rng: random.Rng, edit dealer: Dealer, sofa_color: Color) -> House {
  papers = [colors.yellow, colors.sky, colors.lime, colors.pink, colors.orange, colors.teal]
  dyes = [colors.red, colors.green, colors.blue, colors.purple, colors.teal]
  fabrics = rng.sample(dyes.filter(color => color != sofa_color), 2)
  House {
    walls: rng.sample(papers, 4),
    pillar: dealer.pick([colors.gray, colors.tan, colors.yellow, colors.sky, colors.orange]),
    motif: dealer.pick(Motif.all),
    pillar_style: dealer.pick(PillarStyle.all),
    wood: pick(edit rng, [colors.tan, colors.tan, colors.brown, colors.gray]),
    carpet: fabrics[0],
    curtains: fabrics[1],
    windows: dealer.pick(WindowStyle.all),
    weather: dealer.pick(Weather.all),
  }
}
