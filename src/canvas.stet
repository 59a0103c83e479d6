// Paints strokes and fills on a grid of pixels, with smooth edges.
//
// The pixel in column x and row y is the square from (x, y) to (x + 1, y + 1).
import ./colors { Color, Percent }
import ./geometry { Point, point }

// The coverage of a pixel that's wholly inside a shape.
const full = 256

// The columns or the rows `from..to`.
data Span { from: Int, to: Int }

// A shape is first gathered in `coverage`, and then painted all at once, so that it's no darker
// where it crosses itself. `rows` are the ones it has reached, and `touched` has the part of each.
pub type Canvas {
  pub readonly width: Int,
  pub readonly height: Int,
  pub readonly pixels: List<u32>,  // Colors, row by row from the top.
  coverage: List<i32>,
  rows: Span,
  touched: List<Span>,
}

pub fn Canvas.new(width: Int, height: Int, color: Color) -> Canvas {
  require width >= lanes

  Canvas {
    width,
    height,
    pixels: List.filled(width * height, u32(color)),
    coverage: List.filled(width * height, i32(0)),
    rows: Span { from: height, to: 0 },
    touched: List.filled(height, Span { from: width, to: 0 }),
  }
}

fn Span.widen(edit self, from: Int, to: Int) { (@from, @to) = (min(@from, from), max(@to, to)) }

// The pixels, of `count` in a line, whose middles are between two places.
fn pixels_between(low: F64, high: F64, count: Int) -> Span {
  Span { from: (low + 0.5).to_int_clamped(0, count), to: (high + 0.5).to_int_clamped(0, count) }
}

// A stroke covers this many pixels of a row at once, which is what fits in a vector.
const lanes = 8

// Covers each pixel by how near it is to a line.
simd fn Canvas.cover_line(edit self, from: Point, to: Point, radius: F64) {
  (way, reach) = (to - from, radius + 0.5)
  (left, right) = (min(from.x, to.x) - reach, max(from.x, to.x) + reach)
  rows = pixels_between(min(from.y, to.y) - reach, max(from.y, to.y) + reach, @height)

  // A slanting line only crosses a short stretch of each row.
  (slope, half) = if way.y.abs() < 0.01 {
    (0.0, right - left)
  } else {
    (way.x / way.y, reach * way.length() / way.y.abs())
  }

  (way_x, way_y) = (F32(way.x), F32(way.y))
  per_length = F32(1.0 / max(way.length_squared(), 1e-9))
  (edge, most) = (F32(reach), F32(min(2.0 * radius, 1.0)))
  @rows.widen(rows.from, rows.to)
  for y in rows.from..rows.to {
    down = F64(y) + 0.5 - from.y
    middle = from.x + down * slope
    span = pixels_between(max(middle - half, left), min(middle + half, right), @width)
    for wanted in span.from..span.to by lanes {
      x = min(wanted, @width - lanes)
      @touched[y].widen(x, x + lanes)
      edit block = @coverage[y * @width + x..][..lanes]
      start = F32(F64(x) + 0.5 - from.x)
      for k in 0..lanes {
        across = start + F32(k)
        share = ((across * way_x + F32(down) * way_y) * per_length).clamp(0.0, 1.0)
        (dx, dy) = (across - way_x * share, F32(down) - way_y * share)
        inside = min(edge - (dx * dx + dy * dy).sqrt(), most)
        block[k] = max(block[k], i32((inside * F32(full)).to_int_clamped(0, full)))
      }
    }
  }
}

// Mixes `share` 256ths of one color into another. Red and blue are far enough apart to be done
// together.
inline fn blend(under: u32, over: u32, share: u32) -> u32 {
  rest = 256 -% share
  red_blue = (under & 0xff00ff) *% rest +% (over & 0xff00ff) *% share +% 0x800080
  green = (under & 0xff00) *% rest +% (over & 0xff00) *% share +% 0x8000
  ((red_blue & 0xff00ff00) | (green & 0xff0000)) >> 8
}

simd fn paint_row(edit pixels: [u32], edit coverage: [i32], color: u32, strength: u32) {
  require pixels.size == coverage.size

  for i in 0..pixels.size {
    pixels[i] = blend(pixels[i], color, (u32.wrap(coverage[i]) *% strength +% 128) >> 8)
    coverage[i] = 0
  }
}

// Paints the shape that has been gathered, and forgets it.
fn Canvas.paint(edit self, color: Color, opacity: Percent) {
  strength = u32((opacity * full + 50) / 100)
  for y in @rows.from..@rows.to {
    edit span = @touched[y]
    if span.from >= span.to { continue }
    (from, to) = (y * @width + span.from, y * @width + span.to)
    paint_row(edit @pixels[from..to], edit @coverage[from..to], u32(color), strength)
    span = Span { from: @width, to: 0 }
  }

  @rows = Span { from: @height, to: 0 }
}

// Draws lines with round ends and corners. They count as one shape, as in an SVG path.
pub fn Canvas.stroke(edit self, lines: [List<Point>], width: F64, color: Color, opacity: Percent) {
  for line in lines {
    for i in 1..line.size { @cover_line(line[i - 1], line[i], width / 2.0) }
  }

  @paint(color, opacity)
}

// A fill's edge is placed to this fraction of a pixel, both across and down.
const slices = 16

// Notes in each row how much the coverage changes from one pixel to the next because of an edge.
fn Canvas.cross_edge(edit self, from: Point, to: Point) {
  (top, bottom) = (min(from.y, to.y) * F64(slices), max(from.y, to.y) * F64(slices))
  crossed = pixels_between(top, bottom, @height * slices)
  (winding, slope) = (if from.y < to.y { 1 } else { -1 }, (to.x - from.x) / (to.y - from.y))
  @rows.widen(crossed.from / slices, crossed.to.ceil_div(slices))
  for slice in crossed.from..crossed.to {
    x = from.x + ((F64(slice) + 0.5) / F64(slices) - from.y) * slope
    place = (x * F64(slices) + 0.5).to_int_clamped(0, @width * slices)
    (y, column, before) = (slice / slices, place / slices, place % slices)
    if column < @width {
      @coverage[y * @width + column] += i32(winding * (slices - before))
    }

    if column + 1 < @width { @coverage[y * @width + column + 1] += i32(winding * before) }
    @touched[y].widen(column, min(column + 2, @width))
  }
}

// Fills a polygon solidly, wherever it winds round a pixel at all.
pub fn Canvas.fill(edit self, polygon: [Point], color: Color) {
  for i, from in polygon { @cross_edge(from, polygon[(i + 1) % polygon.size]) }
  for y in @rows.from..@rows.to {
    span = @touched[y]
    if span.from >= span.to { continue }
    var sum = i32(0)
    for edit change in @coverage[y * @width + span.from..y * @width + span.to] {
      sum += change
      change = i32(min(sum.abs(), full))
    }
  }

  @paint(color, 100)
}

// Lays a color over the whole canvas, by an amount for each pixel that's out of 256.
pub simd fn Canvas.dust(edit self, color: Color, amounts: [u8]) {
  require amounts.size == @pixels.size

  for i, edit pixel in @pixels { pixel = blend(pixel, u32(color), u32(amounts[i])) }
}

// A canvas that's `zoom` times smaller, where each pixel is the average of a square of these.
pub fn Canvas.shrunk(self, zoom: Int) -> Canvas {
  var small = Canvas(@width / zoom, @height / zoom, 0)
  area = u32(zoom * zoom)
  for y in 0..small.height {
    for x in 0..small.width {
      var red = area / 2, green = area / 2, blue = area / 2
      for row in y * zoom..(y + 1) * zoom {
        for pixel in @pixels[row * @width + x * zoom..][..zoom] {
          (red, green, blue) =
            (red + (pixel >> 16), green + ((pixel >> 8) & 255), blue + (pixel & 255))
        }
      }

      small.pixels[y * small.width + x] =
        ((red / area) << 16) | ((green / area) << 8) | (blue / area)
    }
  }

  small
}
