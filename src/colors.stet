// The box of crayons.

// A color as CSS writes it, 0xrrggbb.
pub type Color = Int where 0 <= it <= 0xffffff

pub const paper: Color = 0xfdf8ec
pub const black: Color = 0x2b2530
pub const gray: Color = 0x86828c
pub const brown: Color = 0x7d4a25
pub const tan: Color = 0xd9a35b
pub const red: Color = 0xdf2b2b
pub const orange: Color = 0xf47b16
pub const yellow: Color = 0xf8cb1c
pub const lime: Color = 0x8cc63a
pub const green: Color = 0x1f9648
pub const teal: Color = 0x12a5a5
pub const sky: Color = 0x62b8ee
pub const blue: Color = 0x2456cf
pub const purple: Color = 0x8540b8
pub const pink: Color = 0xf0609f

pub type Percent = Int where 0 <= it <= 100

pub fn mix(from: Color, to: Color, share: Percent) -> Color {
  var mixed = 0
  for shift in [16, 8, 0] {
    mixed =
      mixed * 256 + (((from >> shift) & 255) * (100 - share) + ((to >> shift) & 255) * share) / 100
  }

  mixed
}

pub fn darker(color: Color) -> Color { mix(color, black, 50) }

expect mix(0xff0010, 0x00ff30, 50) == 0x7f7f20
