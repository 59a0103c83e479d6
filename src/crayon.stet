// Draws as a child does: lines wander and overshoot, and the coloring doesn't stay inside them.
import random
import ./colors { Color, Percent }
import ./geometry { Point, heading, oval, point, whole }

// How a mark is made. One that has a fill is closed, and hides whatever was drawn under it.
pub data Ink { color: Color, width: Int, opacity: Percent, fill: Color? = none }

pub data Mark { ink: Ink, points: List<Point> }

// How hard the crayon is pressed when coloring in. Sizes are in pixels.
pub table Pressure | width: Int | spacing: F64 | opacity: Percent | smudge: Percent | stray: F64 {
  fine             | 4          | 4.2          | 80               | 55              | 1.6
  hard             | 6          | 6.4          | 85               | 45              | 5.0
  easy             | 6          | 8.0          | 58               | 24              | 7.0
  faint            | 7          | 14.0         | 22               | 6               | 20.0
}

// Marks in the order that they were made, and the unsteady hand that makes them.
pub type Sheet { hand: random.Rng, pub readonly marks: List<Mark> = [] }

// Sheets with the same seed and number tremble in the same way.
pub fn Sheet.new(seed: Int, number: Int) -> Sheet { Sheet { hand: random.stream(seed, number) } }

// A random amount, up to `most` either way.
pub fn Sheet.waver(edit self, most: F64) -> F64 { (@hand.float() * 2.0 - 1.0) * most }

pub fn Sheet.near(edit self, at: Point, most: F64) -> Point {
  x = @waver(most)
  at + point(x, @waver(most))
}

// The farthest that a line strays from its path, across or down.
pub const tremble = 2.0

fn Sheet.trace(edit self, path: [Point]) -> List<Point> {
  var traced = List<Point>()
  for i, to in path {
    if i == 0 {
      traced.push(@near(to, 1.0))
      continue
    }

    from = path[i - 1]
    length = (to - from).length()
    pieces = 1 + whole(length / 26.0)
    for piece in 1..=pieces {
      traced.push(
        @near(from.mix(to, F64(piece) / F64(pieces)), (length / 11.0).clamp(0.5, tremble))
      )
    }
  }

  traced
}

pub fn Sheet.line(edit self, path: [Point], color: Color, width: Int = 4, opacity: Percent = 92) {
  points = @trace(path)
  @marks.push(Mark { ink: Ink { color, width, opacity }, points })
}

// Goes round a shape, and a little past where it began.
pub fn Sheet.outline(
  edit self,
  shape: [Point],
  color: Color,
  width: Int = 3,
  opacity: Percent = 92,
) {
  past = (shape[1] - shape[0]).normalize_or_zero() * 5.0
  @line((copy shape) + [shape[0], shape[0] + past], color, width, opacity)
}

pub fn Sheet.dot(edit self, at: Point, color: Color, width: Int, opacity: Percent = 92) {
  @line([at, at + point(1.0, 0.0)], color, width, opacity)
}

// Hides what's under a shape.
pub fn Sheet.cover(edit self, shape: [Point], fill: Color) {
  points = @trace((copy shape) + [shape[0]])
  @marks.push(Mark { ink: Ink { color: fill, width: 0, opacity: 100, fill }, points })
}

// The first and last places where a line at this offset along `across` meets the shape's edge.
fn chord(shape: [Point], across: Point, offset: F64) -> (Point, Point)? {
  var meetings = List<Point>()
  for i, a in shape {
    b = shape[(i + 1) % shape.size]
    (from, to) = (a.dot(across), b.dot(across))
    if (from > offset) != (to > offset) { meetings.push(a.mix(b, (offset - from) / (to - from))) }
  }

  (try meetings.min_by(at => at.cross(across)), try meetings.max_by(at => at.cross(across)))
}

// Scrubs back and forth over a shape without lifting the crayon. Hollows get colored too.
pub fn Sheet.scribble(
  edit self,
  shape: [Point],
  color: Color,
  pressure: Pressure,
  slant: F64 = -55.0,
) {
  across = heading(slant + 90.0 + @waver(9.0))
  offsets = shape.map(at => at.dot(across))
  (some(first), some(last)) = (offsets.min(), offsets.max()) else return

  var points = List<Point>(), offset = first + pressure.spacing * 0.4
  while offset < last {
    if chord(shape, across, offset) is some((a, b)) {
      (end, other) = if points.size % 2 == 0 { (a, b) } else { (b, a) }

      // Now and then the hand runs well over the line.
      slip = if @hand.chance(0.07) { 2.0 } else { @waver(1.0) - 0.25 }
      points.push(end + (end - other).normalize_or_zero() * slip * pressure.stray)
    }

    offset += pressure.spacing * (0.62 + @waver(0.4))
  }

  if points.size < 2 { return }
  @marks.push(Mark { ink: Ink { color, width: pressure.width, opacity: pressure.opacity }, points })
}

pub fn Sheet.color_in(
  edit self,
  shape: [Point],
  color: Color,
  pressure: Pressure,
  slant: F64 = -55.0,
) {
  @cover(shape, colors.mix(colors.paper, color, pressure.smudge))
  @scribble(shape, color, pressure, slant)
}

// Draws sagging lines across a shape, as on a piece of cloth.
pub fn Sheet.rule(edit self, shape: [Point], color: Color, slant: F64) {
  across = heading(slant + 90.0)
  var offset = 11.0 + (shape.map(at => at.dot(across)).min() else return)
  while chord(shape, across, offset) is some((a, b)) {
    sag = across * (b - a).length() * 0.09
    @line([a, a.mix(b, 0.3) + sag, a.mix(b, 0.6) + sag * 1.2, b], color, 5, 55)
    offset += 27.0
  }
}

// A solid thing: colored in, with a darker line round it.
pub fn Sheet.shape(
  edit self,
  shape: [Point],
  color: Color,
  pressure: Pressure = :hard,
  slant: F64 = -55.0,
) {
  @color_in(shape, color, pressure, slant)
  @outline(shape, colors.darker(color))
}

pub fn Sheet.ball(edit self, center: Point, radius: F64, color: Color) {
  @shape(oval(center, radius, radius), color, :fine)
}

// Whether these marks hide whatever is under them at this point.
pub fn hides(marks: [Mark], at: Point) -> Bool {
  marks.any(mark => mark.ink.fill is not none and geometry.encloses(mark.points, at))
}

// A line that's no stronger than this can be seen through.
pub const sketchy: Percent = 70

// Whether a mark's fill or its line is over a point, or within `margin` of it.
pub fn Mark.covers(self, at: Point, margin: F64) -> Bool {
  if @ink.opacity <= sketchy { return false }

  // Most marks are far above or below.
  reach = F64(@ink.width) / 2.0 + margin
  if @points.all(one => one.y < at.y - reach) or @points.all(one => one.y > at.y + reach) {
    return false
  }

  for i in 1..@points.size {
    if geometry.distance_to_line(at, @points[i - 1], @points[i]) < reach { return true }
  }

  @ink.fill is not none and geometry.encloses(@points, at)
}
