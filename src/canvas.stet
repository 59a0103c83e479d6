// Paints strokes and fills on a grid of pixels, with smooth edges.
//
// The pixel in column x and row y is the square from (x, y) to (x + 1, y + 1).
import ./colors { Color, Percent }
import ./geometry { Point, point }

// The coverage of a pixel that's wholly inside a shape.
const full = 256

// The columns `from..to` of a row.
data Span { from: Int, to: Int }

// A shape is first gathered in `coverage`, and then painted all at once, so that it's no darker
// where it crosses itself. `touched` says which part of each row it has reached.
pub type Canvas {
  pub readonly width: Int,
  pub readonly height: Int,
  pub readonly pixels: List<u32>,  // Colors, row by row from the top.
  coverage: List<i32>,
  touched: List<Span>,
}

pub fn Canvas.new(width: Int, height: Int, color: Color) -> Canvas {
  Canvas {
    width,
    height,
    pixels: List.filled(width * height, u32(color)),
    coverage: List.filled(width * height, i32(0)),
    touched: List.filled(height, Span { from: width, to: 0 }),
  }
}

fn Span.widen(edit self, from: Int, to: Int) { (@from, @to) = (min(@from, from), max(@to, to)) }

// The pixels, of `count` in a line, whose middles are between two places.
fn pixels_between(low: F64, high: F64, count: Int) -> Span {
  Span { from: (low + 0.5).to_int_clamped(0, count), to: (high + 0.5).to_int_clamped(0, count) }
}

// Covers part of a row by how near each pixel is to a line. The line runs along `way`, and the
// first pixel is at `offset` from its start.
simd fn cover_near(edit row: [i32], offset: Point, way: Point, radius: F32) {
  (x, y, way_x, way_y) = (F32(offset.x), F32(offset.y), F32(way.x), F32(way.y))
  per_length = F32(1.0 / max(way.length_squared(), 1e-9))
  most = min(2.0 * radius, 1.0)
  for i, edit covered in row {
    across = x + F32(i)
    share = ((across * way_x + y * way_y) * per_length).clamp(0.0, 1.0)
    (dx, dy) = (across - way_x * share, y - way_y * share)
    inside = min(radius + 0.5 - (dx * dx + dy * dy).sqrt(), most)
    covered = max(covered, i32((inside * F32(full)).to_int_clamped(0, full)))
  }
}

fn Canvas.cover_line(edit self, from: Point, to: Point, radius: F64) {
  (way, reach) = (to - from, radius + 0.5)
  (left, right) = (min(from.x, to.x) - reach, max(from.x, to.x) + reach)
  rows = pixels_between(min(from.y, to.y) - reach, max(from.y, to.y) + reach, @height)

  // A slanting line only crosses a short stretch of each row.
  (slope, half) = if way.y.abs() < 0.01 {
    (0.0, right - left)
  } else {
    (way.x / way.y, reach * way.length() / way.y.abs())
  }

  for y in rows.from..rows.to {
    middle = from.x + (F64(y) + 0.5 - from.y) * slope
    span = pixels_between(max(middle - half, left), min(middle + half, right), @width)
    if span.from >= span.to { continue }
    @touched[y].widen(span.from, span.to)
    cover_near(
      edit @coverage[y * @width + span.from..y * @width + span.to],
      point(F64(span.from) + 0.5, F64(y) + 0.5) - from,
      way,
      F32(radius),
    )
  }
}

// Mixes `share` 256ths of one color into another. Red and blue are far enough apart to be done
// together.
pub inline fn blend(under: u32, over: u32, share: u32) -> u32 {
  rest = 256 -% share
  red_blue = (under & 0xff00ff) *% rest +% (over & 0xff00ff) *% share +% 0x800080
  green = (under & 0xff00) *% rest +% (over & 0xff00) *% share +% 0x8000
  ((red_blue & 0xff00ff00) | (green & 0xff0000)) >> 8
}

simd fn paint_row(edit pixels: [u32], edit coverage: [i32], color: u32, strength: u32) {
  require pixels.size == coverage.size

  for i in 0..pixels.size {
    pixels[i] = blend(pixels[i], color, (u32.wrap(coverage[i]) *% strength +% 128) >> 8)
    coverage[i] = 0
  }
}

// Paints the shape that has been gathered, and forgets it.
fn Canvas.paint(edit self, color: Color, opacity: Percent) {
  strength = u32((opacity * full + 50) / 100)
  for y, edit span in @touched {
    if span.from >= span.to { continue }
    (from, to) = (y * @width + span.from, y * @width + span.to)
    paint_row(edit @pixels[from..to], edit @coverage[from..to], u32(color), strength)
    span = Span { from: @width, to: 0 }
  }
}

// Draws lines with round ends and corners. They count as one shape, as in an SVG path.
pub fn Canvas.stroke(edit self, lines: [List<Point>], width: F64, color: Color, opacity: Percent) {
  for line in lines {
    for i in 1..line.size { @cover_line(line[i - 1], line[i], width / 2.0) }
  }

  @paint(color, opacity)
}

// A fill's edge is placed to this fraction of a pixel, both across and down.
const slices = 16

// Notes in each row how much the coverage changes from one pixel to the next because of an edge.
fn Canvas.cross_edge(edit self, from: Point, to: Point) {
  (top, bottom) = (min(from.y, to.y) * F64(slices), max(from.y, to.y) * F64(slices))
  crossed = pixels_between(top, bottom, @height * slices)
  (winding, slope) = (if from.y < to.y { 1 } else { -1 }, (to.x - from.x) / (to.y - from.y))
  for slice in crossed.from..crossed.to {
    x = from.x + ((F64(slice) + 0.5) / F64(slices) - from.y) * slope
    place = (x * F64(slices) + 0.5).to_int_clamped(0, @width * slices)
    (y, column, before) = (slice / slices, place / slices, place % slices)
    if column < @width {
      @coverage[y * @width + column] += i32(winding * (slices - before))
    }

    if column + 1 < @width { @coverage[y * @width + column + 1] += i32(winding * before) }
    @touched[y].widen(column, min(column + 2, @width))
  }
}

// Fills a polygon solidly, wherever it winds round a pixel at all.
pub fn Canvas.fill(edit self, polygon: [Point], color: Color) {
  for i, from in polygon { @cross_edge(from, polygon[(i + 1) % polygon.size]) }
  for y, span in @touched {
    if span.from >= span.to { continue }
    var sum = i32(0)
    for edit change in @coverage[y * @width + span.from..y * @width + span.to] {
      sum += change
      change = i32(min(sum.abs(), full))
    }
  }

  @paint(color, 100)
}
