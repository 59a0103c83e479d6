import ./geometry { distance_to_line, rectangle }

const size = 12

// A place that's on a small canvas or a little way off it, to a quarter of a pixel.
type Quarters = Int where -16 <= it <= 64
type Places = List<(Quarters, Quarters)> where 2 <= it.size <= 6
type Thickness = Int where 2 <= it <= 9

fn points_of(places: Places) -> List<Point> { places.map(((x, y)) => point(F64(x), F64(y)) / 4.0) }

// The share of a pixel that's inside a shape, found by trying spots all over it.
fn share_inside(pixel: Int, is_inside: fn(Point) -> Bool) -> F64 {
  corner = point(F64(pixel % size), F64(pixel / size))
  spots = List.filled_by(256, i => corner + point(F64(i % 16) + 0.51, F64(i / 16) + 0.503) / 16.0)
  F64(spots.count(at => is_inside(at))) / 256.0
}

// How much blue has been painted on a black canvas, from 0 to 1.
fn Canvas.blue(self, pixel: Int) -> F64 { F64(@pixels[pixel]) / 255.0 }

test "a line covers each pixel by as much of it as it's over" (places: Places, width: Thickness) {
  line = points_of(places)[..2].list()
  var canvas = Canvas(size, size, 0)
  canvas.stroke([line], F64(width), 0xff, 100)
  for pixel in 0..size * size {
    wanted = share_inside(pixel, at => distance_to_line(at, line[0], line[1]) < F64(width) / 2.0)
    expect (canvas.blue(pixel) - wanted).abs() < 0.1
  }
}

test "a fill covers each pixel by as much of it as it's over" (places: Places) {
  shape = geometry.hull(points_of(places))
  var canvas = Canvas(size, size, 0)
  canvas.fill(each(shape, shape.reversed()), 0xff)
  for pixel in 0..size * size {
    wanted = share_inside(pixel, at => geometry.encloses(shape, at))
    expect (canvas.blue(pixel) - wanted).abs() < 0.07
  }
}

test "a fill that goes round twice has no hole" {
  var canvas = Canvas(size, size, colors.red)
  canvas.fill(rectangle(-1.0, -1.0, 13.0, 13.0) + rectangle(-1.0, -1.0, 6.0, 6.0), colors.blue)
  expect canvas.pixels.all(pixel => pixel == colors.blue)
}

test "wax is see-through, and only builds up from one stroke to the next" {
  cross: List<List<Point>> = [
    [point(0.0, 6.0), point(12.0, 6.0)],
    [point(6.0, 0.0), point(6.0, 12.0)],
  ]
  var canvas = Canvas(size, size, 0xc80000)
  canvas.stroke(cross, 4.0, 0x0064c8, 50)
  expect canvas.pixels[6 * size + 6] == 0x643264 and canvas.pixels[6 * size] == 0x643264
  canvas.stroke(cross[..1], 4.0, 0x0064c8, 50)
  expect canvas.pixels[6 * size + 6] == 0x324b96 and canvas.pixels[6] == 0x643264
  expect canvas.pixels[0] == 0xc80000
}

test "one shape leaves nothing behind for the next" (places: Places, width: Thickness) {
  var canvas = Canvas(size, size, 0)
  canvas.fill(points_of(places), colors.red)
  expect canvas.coverage.all(covered => covered == 0)
  canvas.stroke([points_of(places)], F64(width), colors.red, 50)
  expect canvas.coverage.all(covered => covered == 0)
}
