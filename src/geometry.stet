// Points on the paper and in the tower, and the arithmetic that the rest of the program shares.
import vectors

// A place on the paper, in pixels, with y running down.
pub type Point = vectors.Vec2<F64>

pub fn point(x: F64, y: F64) -> Point { vectors.vec2(x, y) }

// Angles are in degrees throughout.
pub fn sin(degrees: F64) -> F64 { degrees.to_radians().sin() }
pub fn cos(degrees: F64) -> F64 { degrees.to_radians().cos() }

pub fn heading(degrees: F64) -> Point { point(cos(degrees), sin(degrees)) }

pub fn whole(x: F64) -> Int { x.floor().to_int() else panic("a coordinate isn't finite") }
pub fn nearest(x: F64) -> Int { whole(x + 0.5) }

// Part of an ellipse, clockwise from the angle `from` to `to`, where 0 is to the right.
pub fn arc(center: Point, wide: F64, tall: F64, from: F64, to: F64) -> List<Point> {
  pieces = 2 + whole((to - from).abs() / 360.0 * (4.0 + (wide + tall).sqrt() * 1.3))
  List.filled_by(pieces + 1, i => {
    angle = from + (to - from) * F64(i) / F64(pieces)
    center + point(wide * cos(angle), tall * sin(angle))
  })
}

pub fn oval(center: Point, wide: F64, tall: F64) -> List<Point> {
  var points = arc(center, wide, tall, -70.0, 290.0)
  _ = points.pop()
  points
}

pub fn rectangle(left: F64, top: F64, right: F64, bottom: F64) -> List<Point> {
  [point(left, top), point(right, top), point(right, bottom), point(left, bottom)]
}

// Whether the point is inside the polygon, by the even-odd rule.
pub fn encloses(polygon: [Point], at: Point) -> Bool {
  var inside = false
  for i, a in polygon {
    b = polygon[(i + 1) % polygon.size]
    if (a.y > at.y) != (b.y > at.y) and at.x < a.x + (b.x - a.x) * (at.y - a.y) / (b.y - a.y) {
      inside = not inside
    }
  }

  inside
}

expect encloses(oval(point(5.0, 5.0), 4.0, 2.0), point(8.0, 5.0))
expect not encloses(oval(point(5.0, 5.0), 4.0, 2.0), point(5.0, 8.0))
expect nearest(-1.4) == -1 and whole(-1.4) == -2

// How far a point is from the nearest part of the line between two others.
pub fn distance_to_line(at: Point, from: Point, to: Point) -> F64 {
  way = (to - from).normalize_or_zero()
  (from + way * (at - from).dot(way).clamp(0.0, (to - from).length()) - at).length()
}

expect distance_to_line(point(2.0, 3.0), point(0.0, 0.0), point(4.0, 0.0)) == 3.0
expect distance_to_line(point(7.0, 4.0), point(0.0, 0.0), point(4.0, 0.0)) == 5.0
expect distance_to_line(point(3.0, 4.0), point(0.0, 0.0), point(0.0, 0.0)) == 5.0

pub data Line { from: Point, to: Point }

pub fn Line.distance_to(self, at: Point) -> F64 { distance_to_line(at, @from, @to) }

// A place in the tower, in metres from the foot of the pillar. x runs to the right, y toward the
// viewer and z up.
pub type Spot = vectors.Vec3<F64>

pub fn spot(x: F64, y: F64, z: F64) -> Spot { vectors.vec3(x, y, z) }
pub fn up(height: F64) -> Spot { spot(0.0, 0.0, height) }

// The horizontal part of a direction, with a length of 1.
pub fn level(direction: Spot) -> Spot { spot(direction.x, direction.y, 0.0).normalize_or_zero() }

// Goes gently from 0 to 1 as x goes from `from` to `to`, which may be the smaller of the two.
pub fn ease(from: F64, to: F64, x: F64) -> F64 {
  share = ((x - from) / (to - from)).clamp(0.0, 1.0)
  share * share * (3.0 - 2.0 * share)
}

expect ease(2.0, 4.0, 1.0) == 0.0 and ease(2.0, 4.0, 3.0) == 0.5 and ease(4.0, 2.0, 1.0) == 1.0

// One side of the outline round points that are sorted from one end to the other.
fn half_hull(sorted: [Point]) -> List<Point> {
  var side = List<Point>()
  for at in sorted {
    while side[..] is [.., before, last] and (last - before).cross(at - before) <= 0.0 {
      _ = side.pop()
    }

    side.push(at)
  }

  _ = side.pop()
  side
}

// The smallest convex polygon that holds all the points.
pub fn hull(points: [Point]) -> List<Point> {
  sorted = points.sorted_by(at => (at.x, at.y))
  half_hull(sorted) + half_hull(sorted.reversed())
}

expect hull(rectangle(0.0, 0.0, 2.0, 2.0) + [point(1.0, 1.0)]) == rectangle(0.0, 0.0, 2.0, 2.0)

// Cuts each corner off a polygon, by up to `most`.
pub fn blunt(polygon: [Point], most: F64) -> List<Point> {
  var blunted = List<Point>()
  for i, at in polygon {
    for neighbor in [
      polygon[(i + polygon.size - 1) % polygon.size],
      polygon[(i + 1) % polygon.size],
    ] {
      edge = neighbor - at
      blunted.push(at + edge.normalize_or_zero() * min(most, edge.length() / 3.0))
    }
  }

  blunted
}
