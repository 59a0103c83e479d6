// How a seed's house is decorated.
import random
import ./colors { Color }

pub type Motif = bricks | stars | flowers | spots | hearts | zigzags
pub type PillarStyle = stones | stripes | ivy
pub type WindowStyle = arched | square | round
pub type Weather = sunny | rainy | night | snowy

pub data House {
  walls: List<Color>,  // One for each storey.
  motif: Motif,
  pillar: Color,
  pillar_style: PillarStyle,
  wood: Color,
  carpet: Color,
  curtains: Color,
  windows: WindowStyle,
  weather: Weather,
}

pub fn pick<T: Copy>(edit rng: random.Rng, choices: [T]) -> T { choices[rng.below(choices.size)] }

pub fn choose(edit rng: random.Rng) -> House {
  papers = [colors.yellow, colors.sky, colors.lime, colors.pink, colors.orange, colors.teal]
  fabrics = rng.sample([colors.red, colors.green, colors.blue, colors.purple, colors.teal], 2)
  House {
    walls: rng.sample(papers, 4),
    motif: pick(edit rng, Motif.all),
    pillar: pick(edit rng, [colors.gray, colors.tan, colors.yellow, colors.sky, colors.orange]),
    pillar_style: pick(edit rng, PillarStyle.all),
    wood: pick(edit rng, [colors.tan, colors.tan, colors.brown, colors.gray]),
    carpet: fabrics[0],
    curtains: fabrics[1],
    windows: pick(edit rng, WindowStyle.all),
    weather: pick(edit rng, Weather.all),
  }
}
