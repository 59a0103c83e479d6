// The shape of the tower, and how it looks from where the viewer stands.
//
// A bearing is an angle round the pillar. It's 0 nearest the viewer and 90 on the right, and it
// keeps growing as the stairs climb, by 360 for each storey.
import ./flipbook
import ./geometry { Point, Spot, cos, point, sin, spot, whole }

pub const pillar_radius = 0.45
pub const wall_radius = 2.56
pub const treads_per_storey = 24
pub const tread_angle = 15.0
pub const rise = 0.1875
pub const storey_height = rise * F64(treads_per_storey)

// The tower repeats after this many storeys.
pub const storeys = 4

pub fn around(bearing: F64, radius: F64, height: F64) -> Spot {
  spot(radius * sin(bearing), radius * cos(bearing), height)
}

pub fn radius_of(at: Spot) -> F64 { at.xy().length() }

// The bearing of a spot, on the turn of the stairs that's nearest to the bearing `near`.
pub fn bearing_of(at: Spot, near: F64) -> F64 {
  bearing = at.x.atan2(at.y).to_degrees()
  bearing + ((near - bearing) / 360.0).round() * 360.0
}

// The height of a smooth ramp through the middle of every tread.
pub fn ramp(bearing: F64) -> F64 { bearing / tread_angle * rise }

pub fn tread_at(bearing: F64) -> Int { whole(bearing / tread_angle) }
pub fn tread_middle(tread: Int) -> F64 { (F64(tread) + 0.5) * tread_angle }
pub fn tread_height(tread: Int) -> F64 { ramp(tread_middle(tread)) }

// The place on the stairs that's straight under a spot.
pub fn floor_under(at: Spot, near: F64) -> Spot {
  spot(at.x, at.y, tread_height(tread_at(bearing_of(at, near))))
}

// The level direction in which the stairs climb, at a bearing.
pub fn uphill(bearing: F64) -> Spot { around(bearing + 90.0, 1.0, 0.0) }

// Whether the line between two spots that are above the stairs goes through the edge of a step.
pub fn cuts_step(from: Spot, to: Spot, near: F64) -> Bool {
  (first, last) = (tread_at(bearing_of(from, near)), tread_at(bearing_of(to, near)))
  for tread in min(first, last) + 1..=max(first, last) {
    across = uphill(F64(tread) * tread_angle)
    (start, end) = (from.dot(across), to.dot(across))
    if from.mix(to, start / (start - end)).z < tread_height(tread) { return true }
  }

  false
}

pub const pixels_per_metre = 160.0
pub const storey_pixels = whole(storey_height * pixels_per_metre)

// There's no perspective. What's nearer is just drawn lower, by this much for each metre.
const tip = 0.3

// A face can be seen if it points this way at all.
pub const toward_viewer = spot(0.0, 1.0, tip)

pub fn project(at: Spot) -> Point {
  point(F64(flipbook.width) / 2.0, 0.0) + point(at.x, at.y * tip - at.z) * pixels_per_metre
}

pub fn project_all(spots: [Spot]) -> List<Point> { spots.map(at => project(at)) }

// The scroll that puts the stairs at this bearing a little below the middle of the page.
pub fn scroll_to(bearing: F64) -> Int { 730 + geometry.nearest(ramp(bearing) * pixels_per_metre) }

// Layers, from back to front. The far treads come between the wall and the pillar, and the near
// ones between the pillar and the curtains.
pub const wallpaper_layer = -1
pub const wall_layer = 0  // For what hangs on it.
pub const pillar_layer = 7
pub const curtain_layer = 14
pub const words_layer = 15

pub fn tread_layer(tread: Int) -> Int {
  place = tread.floor_mod(treads_per_storey)
  from_front = min(place, treads_per_storey - 1 - place)
  if from_front < 6 { 13 - from_front } else { 12 - from_front }
}

// The layer of the nearest tread under any of these spots, so that their own treads don't hide
// them.
pub fn layer_over(spots: [Spot]) -> Int {
  layers = spots.map(at => tread_layer(tread_at(bearing_of(at, 0.0))))
  layers.max() else panic("there are no spots")
}

test "nearer treads are in later layers, and the pillar stands between the two halves" {
  (a, b) = (each(-24..24), each(0..24))
  nearness = cos(tread_middle(a))
  expect wall_layer < tread_layer(a) < curtain_layer
  expect if nearness > 0.0 { tread_layer(a) > pillar_layer } else { tread_layer(a) < pillar_layer }
  if nearness > cos(tread_middle(b)) + 0.001 { expect tread_layer(a) > tread_layer(b) }
}

test "a spot's bearing is found on the right storey" {
  bearing = each(-400.0, -10.0, 0.0, 179.0, 181.0, 1500.0)
  expect (bearing_of(around(bearing, 2.0, 0.0), bearing + 100.0) - bearing).abs() < 1e-9
}

// Otherwise the tower would jump by part of a pixel where the loop joins.
expect F64(storey_pixels) == storey_height * pixels_per_metre
