// A cousin's name on the paper: the strip that it's written on, and the line to their face.
import ./colors
import ./crayon { Sheet }
import ./family { Cousin }
import ./geometry { Line, Point, point }
import ./rota { Corner }
import ./tags { Tag }

// Half the width and height of a name's strip.
pub fn reach_of(name: Str) -> Point { tags.reach_of(name) + point(4.0, 0.0) }

// Somewhere for a name to go, which moves with its cousin. `offset` is from the middle of their
// head.
pub data Place { cousin: Corner, offset: Point, reach: Point }

// A name in its place, in one frame.
pub data Nameplate { cousin: Corner, head: Point, tag: Tag }

// `heads` are everybody's in that frame, in the order of their corners.
pub fn Nameplate.new(place: Place, heads: [Point]) -> Nameplate {
  Place { cousin, offset, reach } = place
  head = heads[Int(cousin)]
  Nameplate { cousin, head, tag: Tag { center: head + offset, reach } }
}

// The strip is a thick line, whose round ends reach this far past its spine.
pub const strip_end = 14.0

fn Nameplate.spine(self) -> Line {
  half = point(@tag.reach.x - strip_end, 0.0)
  Line { from: @tag.center - half, to: @tag.center + half }
}

pub fn Nameplate.is_across(self, line: Line) -> Bool {
  Line { from, to } = @spine()
  [from, @tag.center, to].any(at => line.distance_to(at) < 24.0)
}

// A pointer ends this far from the middle of its face.
pub const pointer_end = 40.0

// The shortest line to the cousin's face, if there's room for one. Any pointer is drawn along it.
pub fn Nameplate.line_to_face(self) -> Line? {
  Line { from, to } = @spine()
  start = point(@head.x.clamp(from.x, to.x), @tag.center.y)
  if (@head - start).length() < pointer_end + 25.0 { return none }
  way = (@head - start).normalize_or_zero()
  Line { from: start + way * 17.0, to: @head - way * pointer_end }
}

pub fn Nameplate.draw(self, edit sheet: Sheet, cousin: Cousin, has_pointer: Bool) {
  Line { from, to } = @spine()
  sheet.line([from, to], colors.paper, 34, 78)
  if has_pointer and @line_to_face() is some(line) {
    sheet.line([line.from, line.to], colors.mix(cousin.color, colors.black, 30), 3)
  }

  tags.write(edit sheet, cousin.name, @tag.center, cousin.color)
}
