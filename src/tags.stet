// What names and bubbles share: their lettering, and the room that they take on the paper.
import ./colors { Color }
import ./crayon { Sheet }
import ./geometry { Point, point }
import ./letters

pub const letter_height = 21.0
const line_height = 30.0

// The room that a name or a bubble takes. `reach` is half its width and height.
pub data Tag { center: Point, reach: Point }

// Half the width and height of some words.
pub fn reach_of(text: Str) -> Point {
  lines = text.lines()
  widest =
    lines.map(line => letters.width(line, letter_height)).max() else panic("a tag has no words")
  point(widest, F64(lines.size) * line_height) / 2.0
}

// The radius of a tag's corners, and of the largest head with a little to spare.
const rounding = 15.0
pub const head_room = 36.0

// How far a point is from the tag's edge.
pub fn Tag.distance_to(self, at: Point) -> F64 {
  ((at - @center).abs() - @reach + rounding).max(point(0.0, 0.0)).length() - rounding
}

pub fn Tag.overlaps(self, other: Tag) -> Bool {
  overlap = @reach + other.reach - (@center - other.center).abs()
  overlap.x > 0.0 and overlap.y > 0.0
}

// How far a tag's center has to be from either side of the page.
pub fn Tag.margin(self) -> F64 { @reach.x + 8.0 }

pub fn write(edit sheet: Sheet, text: Str, center: Point, color: Color) {
  lines = text.lines()
  for i, line in lines {
    middle = center + point(0.0, (F64(i) - F64(lines.size - 1) / 2.0) * line_height)
    letters.write(edit sheet, line, middle, letter_height, colors.mix(color, colors.black, 20))
  }
}
