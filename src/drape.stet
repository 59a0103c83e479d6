// The blanket's tail: how it's drawn, and what it goes in front of. It's cloth, with folds that
// hang from the sofa, a loose corner that swings, and a crumpled end that drags on the stairs.
//
// Whatever moves here comes round a whole number of times in the loop.
import ./blanket { Blanket }
import ./colors
import ./crayon { Pressure, Sheet }
import ./flipbook { Cel }
import ./geometry { Point, Spot, ease, heading, point, sin }
import ./hiding { Gap, gap_radius }
import ./rota { Corner }
import ./sheets
import ./sofa { Sofa, faces_viewer }
import ./tower { around, pixels_per_metre, project }

// The hanging part, on the paper. It comes over the sofa between `left` and `right`, and has to
// hide the gap from `top` down to the points in `footing`. `trailing` is which way the cloth lags,
// from -1 for left to 1 for right. As `drop` goes to 0, it's all gathered up to the sofa.
data Drape {
  left: Point,
  right: Point,
  top: Point,
  footing: List<Point>,
  trailing: F64,
  drop: F64,
  frame: F64,
}

// Whether a spot is on a lower tread that's behind the corner's own, as it is where the stairs
// climb toward the viewer. Cloth that has spilled there is drawn before that tread, or it would
// seem to lie round the feet of whoever stands on it.
fn is_spilled(couch: Sofa, corner: Corner, at: Spot) -> Bool {
  own = couch.corner(corner)
  tower.layer_over([at]) < tower.layer_over([own])
    and tower.bearing_of(at, couch.bearing) < tower.bearing_of(own, couch.bearing)
}

// A place on the paper where some of the cloth lies on the stairs.
data Footing { at: Point, is_spilled: Bool }

// Where the gap meets the stairs, which may be on two treads. It errs toward the lower tread, and
// toward the viewer.
fn footing_of(couch: Sofa, corner: Corner) -> List<Footing> {
  middle = couch.corner(corner)
  downhill = tower.uphill(tower.bearing_of(middle, couch.bearing)) * -0.02
  List.filled_by(24, i => {
    at = middle + around(F64(i) * 15.0, gap_radius, 0.0)
    floor = tower.floor_under(at + downhill, couch.bearing)
    Footing {
      at: project(geometry.spot(at.x, middle.y + gap_radius, floor.z)),
      is_spilled: is_spilled(couch, corner, floor),
    }
  })
}

// How far the cloth reaches past the gap, at least, which allows for its trembling.
const margin = 3.0
const least_half = gap_radius * pixels_per_metre + margin

// The hem follows the steps, and goes no lower than it has to.
fn Drape.hem_at(self, x: F64) -> F64 {
  within = x.clamp(@top.x - least_half, @top.x + least_half)
  lowest = @footing.map(at => at.y - 3.0 * max((at.x - within).abs() - 5.0, 0.0)).max()
  (lowest else panic("the gap has a footing")) + margin
}

// How far the cloth has swung, at a share of the way down. The lower part follows the upper.
fn Drape.swing(self, down: F64) -> F64 {
  sin(@frame * 22.5 - down * 330.0) + 0.4 * sin(@frame * 45.0 - down * 640.0)
}

// Where an edge is across the paper. `side` is -1 for the left one and 1 for the right.
fn Drape.edge(self, side: F64, down: F64) -> F64 {
  crest = if side < 0.0 { @left } else { @right }

  // It lags to one side, or spreads to both when it's seen from behind.
  splay = 12.0 * side * @trailing + 12.0 * (1.0 - @trailing.abs())
  slack = 6.0 + 10.0 * side * @swing(down) * ease(0.0, 0.4, down) + splay * down.powi(3)
  hanging = @top.x + side * (least_half + max(slack, 0.0))

  // It goes out quickly to get round the gap, but comes in slowly where the sofa overhangs.
  length = @hem_at(hanging) - crest.y
  is_overhanging = (crest.x - hanging) * side > 0.0
  reached = if is_overhanging { 0.65 } else { (@top.y - crest.y) / length }
  crest.x + (hanging - crest.x) * ease(-0.1, reached, down)
}

// A place on the cloth, by shares of the way across and down. The folds slide about between the
// edges.
fn Drape.at(self, across: F64, down: F64) -> Point {
  share = across + sin(across * 180.0) * 0.1 * down * @swing(down + across * 0.9)
  x = @edge(-1.0, down) * (1.0 - share) + @edge(1.0, down) * share
  crest = @left.mix(@right, across).y - 7.0 * sin(across * 180.0)
  point(x, crest + (@hem_at(x) - crest) * down)
}

// A line down the cloth.
fn Drape.crease(self, across: F64, from: F64, to: F64) -> List<Point> {
  List.filled_by(13, i => @at(across, from + (to - from) * F64(i) / 12.0))
}

fn Drape.gathered(self, path: [Point]) -> List<Point> {
  path.map(at => @left.mix(@right, 0.5).mix(at, @drop))
}

// Each fold lies between two shares of the way across. The hollow on its right opens `parting` of
// the way down.
table Fold | from: F64 | to: F64 | parting: F64 {
  first    | 0.0       | 0.2     | 0.45
  second   | 0.2       | 0.58    | 0.08
  third    | 0.58      | 0.8     | 0.3
  fourth   | 0.8       | 1.0     | 0.75
}

fn Drape.draw_folds(self, edit sheet: Sheet, cloth: Blanket) {
  dark = colors.darker(cloth.color)
  hem = List.filled_by(11, i => @at(F64(i + 1) / 12.0, 1.0) + point(0.0, F64(i * 2 % 3) * 1.5))
  shape = @gathered(
    @crease(0.0, 0.0, 1.0) + hem + @crease(1.0, 1.0, 0.0) + [@at(0.7, 0.0), @at(0.3, 0.0)]
  )
  sheet.cover(shape, colors.mix(colors.paper, cloth.color, Pressure.hard.smudge))

  // The crayon follows the way that the cloth hangs.
  for i in 0..9 {
    sheet.line(@gathered(@crease((F64(i) + 0.5) / 9.0, 0.02, 0.98)), cloth.color, 6, 85)
  }

  // The stripes sag across each fold, and jump from one to the next.
  for i, fold in Fold.all {
    for row in 0..6 {
      down = (F64(row) + 0.4 + F64(i * 3 % 5) * 0.13) / 6.3
      (from, to) = (@at(fold.from, down), @at(fold.to, down - 0.02))
      sheet.line(@gathered([from, from.mix(to, 0.45) + point(0.0, 5.0), to]), cloth.check, 4, 55)
    }

    shadow = @crease(fold.to - 0.06, fold.parting + 0.15, 0.98)
    sheet.line(@gathered(shadow), dark, 7, 50)
    sheet.line(@gathered(@crease(fold.to, fold.parting, 1.0)), dark, 3)
  }

  sheet.outline(shape, dark)
}

// Tassels along an edge, which all point one way.
fn Drape.draw_fringe(self, edit sheet: Sheet, cloth: Blanket, from: Point, to: Point, way: Point) {
  for i in 0..4 {
    at = from.mix(to, F64(i) / 3.0)
    sheet.line(@gathered([at, at + way]), cloth.check, 3)
  }
}

// A corner of the blanket that hangs loose over the folds, with a zigzag edge.
fn Drape.draw_flap(self, edit sheet: Sheet, cloth: Blanket) {
  dark = colors.darker(cloth.color)
  flare = -17.0 - 4.0 * @trailing + 6.0 * @swing(0.5)
  var free = @crease(0.0, 0.0, 0.62)
  for i, edit at in free { at.x += flare * (F64(i) / 12.0).powi(2) }
  zigzag = [
    (0.2, 0.56),
    (0.14, 0.45),
    (0.5, 0.42),
    (0.42, 0.3),
    (0.8, 0.24),
    (0.72, 0.13),
    (0.6, 0.0),
  ].map(((across, down)) => @at(across, down))

  sheet.line(@gathered(zigzag[..5].map(at => at + point(2.0, 5.0))), dark, 7, 50)
  shape = @gathered(free + zigzag)
  sheet.cover(shape, colors.mix(colors.paper, cloth.color, 80))
  for (i, end) in [(3, zigzag[5]), (6, zigzag[3]), (9, zigzag[1])] {
    sheet.line(
      @gathered([free[i], free[i].mix(end, 0.5) + point(0.0, 6.0), end]),
      cloth.check,
      4,
      55,
    )
  }

  for end in [zigzag[1], zigzag[3]] {
    sheet.line(@gathered([end, end.mix(@at(0.2, 0.0), 0.6)]), dark, 2)
  }

  sheet.outline(shape, dark)
  @draw_fringe(edit sheet, cloth, free[12], zigzag[0], point(flare * 0.3, 11.0))
}

// How far behind the corner the end of the tail drags, in metres.
const drag = 0.41

// Where the middle of each crumple is, from the farthest behind to the one at the foot of the gap.
// They follow the curve of the stairs, and spill over the steps.
pub fn crumples(couch: Sofa, corner: Corner) -> List<Spot> {
  at = couch.corner(corner)
  (bearing, radius) = (tower.bearing_of(at, couch.bearing), tower.radius_of(at))
  List.filled_by(4, i => {
    turned = bearing - ((drag - F64(i) * 0.07) / radius).to_degrees()
    heights = [-3.0, -1.0, 1.0, 3.0].map(off => tower.tread_height(tower.tread_at(turned + off)))
    around(turned, radius + 0.09 * sin(F64(i) * 140.0 + bearing * 9.0), heights.sum() / 4.0)
  })
}

// A crumple changes its shape as `phase` goes round.
fn Drape.draw_crumple(self, edit sheet: Sheet, cloth: Blanket, middle: Point, i: Int, phase: F64) {
  lump = @gathered(List.filled_by(9, k => {
    way = heading(F64(k) * 40.0 + 25.0 * sin(phase))
    size = (16.0 + F64(i) * 2.0) * (0.85 + 0.25 * sin(phase + F64(k) * 130.0))
    middle + point(way.x * 1.1, way.y * 0.8 - 0.4) * size
  }))

  sheet.color_in(lump, cloth.color, :fine, phase)
  bend = lump[i + 1].mix(lump[i + 4], 0.5).mix(lump[0], 0.3)
  sheet.line([lump[i + 1], bend, lump[i + 5]], cloth.check, 4, 55)

  // The line goes round, and then in as a wrinkle.
  sheet.line(lump + [lump[0], lump[0].mix(lump[5], 0.5)], colors.darker(cloth.color), 3)
}

// Draws the crumples that have spilled, or else the others. They shift as they're dragged, and lie
// still when the sofa stops.
fn Drape.draw_heap(
  self,
  edit sheet: Sheet,
  cloth: Blanket,
  couch: Sofa,
  corner: Corner,
  spilled: Bool,
) {
  middles = crumples(couch, corner)
  away = (project(middles[0]) - project(middles[3])).normalize_or_zero()
  for i, middle in middles {
    if is_spilled(couch, corner, middle) != spilled { continue }
    if i == 0 {
      (end, aside) = (project(middle) + away * 8.0, away.perpendicular() * 11.0)
      @draw_fringe(edit sheet, cloth, end - aside, end + aside, away * 14.0)
    }

    @draw_crumple(edit sheet, cloth, project(middle), i, F64(i) * 115.0 + couch.bearing * 7.0)
  }
}

// The part of the hem that goes over the back of the corner's tread, to the `low` points behind it.
fn Drape.draw_overhang(self, edit sheet: Sheet, cloth: Blanket, low: [Point]) {
  if low.is_empty() { return }
  corners =
    low.flat_map(at => geometry.rectangle(at.x - margin, at.y - 40.0, at.x + margin, at.y + margin))
  sheet.shape(@gathered(geometry.hull(corners)), cloth.color, :hard, -80.0)
}

// When `spread` is 1, the tail is drawn over the whole of the gap. What has spilled behind the
// corner's tread goes on a sheet of its own.
pub fn draw(
  edit sheet: Sheet,
  edit spill: Sheet,
  cloth: Blanket,
  couch: Sofa,
  corner: Corner,
  spread: F64,
  frame: Int,
) {
  drop = ease(0.3, 1.0, spread)
  if drop == 0.0 { return }

  (gap, footing) = (Gap(couch, corner), footing_of(couch, corner))
  crest = tower.project_all(blanket.crest(couch, corner)).sorted_by(at => at.x)
  step = point(0.0, tower.rise * pixels_per_metre)
  tail = Drape {
    left: crest[0] - point(4.0, 0.0),
    right: crest[1] + point(4.0, 0.0),
    top: project(gap.top + geometry.spot(0.0, -gap_radius, 0.0)) - point(0.0, margin),
    footing: footing.map(one => if one.is_spilled { one.at - step } else { one.at }),
    trailing: -tower.uphill(tower.bearing_of(gap.top, couch.bearing)).x,
    drop,
    frame: F64(frame),
  }

  tail.draw_overhang(edit spill, cloth, footing.filter(one => one.is_spilled).map(one => one.at))
  tail.draw_heap(edit spill, cloth, couch, corner, true)
  tail.draw_folds(edit sheet, cloth)
  tail.draw_flap(edit sheet, cloth)
  tail.draw_heap(edit sheet, cloth, couch, corner, false)
}

// The edge of the patch of stairs that a tail sweeps over. It isn't drawn, and only decides the
// tail's layer. One end drags behind, round the curve of the stairs.
pub fn swept_patch(couch: Sofa, corner: Corner, frame: Int) -> List<Spot> {
  center = couch.corner(corner)
  behind = around(tower.bearing_of(center, couch.bearing) - 90.0, 1.0, 0.0)
  List.filled_by(10, i => {
    way = around(F64(i) * 36.0, 1.0, 0.0)
    reach = 0.22 + 0.025 * sin(F64(frame * 45 + i * 140)) + 0.26 * max(way.dot(behind), 0.0).powi(4)
    tower.floor_under(center + way * reach, couch.bearing)
  })
}

// The layer of the hanging part, where `floor` is under its corner.
fn hanging_layer(couch: Sofa, corner: Corner, floor: Spot, frame: Int) -> Int {
  // Higher treads may hide the hem, as they really would.
  lower = swept_patch(couch, corner, frame).filter(at => at.z < floor.z)
  layer = tower.layer_over(lower + [floor])

  // Left of the pillar and behind it, the back of the corner's own tread is in front of the hem.
  if corner.out < 0.0 and floor.x < 0.0 and floor.y < 0.0 { layer - 1 } else { layer }
}

// A tail is drawn over the sofa if either of the sides that meet at its corner can be seen. But
// where the last corner comes out from behind the pillar, that would put it over nearer treads too.
fn hangs_in_front(couch: Sofa, corner: Corner) -> Bool {
  if faces_viewer(couch.along * corner.along) { return true }
  faces_viewer(couch.out * corner.out)
    and not (corner is :lower_inner and couch.corner(corner).x < 0.0)
}

// A corner may be in sight even though its tail hangs behind the sofa, and then it needs a fold of
// the blanket tucked over it.
pub fn needs_tuck(couch: Sofa, corner: Corner, spread: F64) -> Bool {
  is_in_sight = faces_viewer(couch.out * corner.out) or not faces_viewer(couch.top)
  spread == 1.0 and is_in_sight and not hangs_in_front(couch, corner)
}

// A tail that's been drawn. The hanging part takes its place among the cousins by `depth`, and
// `is_in_front` of the sofa or else behind it. The spill lies on the tread below the corner's.
pub data Tail { hanging: Cel, spill: Cel, depth: F64, is_in_front: Bool }

pub fn Tail.new(
  seed: Int,
  cloth: Blanket,
  couch: Sofa,
  corner: Corner,
  spread: F64,
  frame: Int,
) -> Tail {
  var sheet = sheets.for_frame(seed, frame, :tail(corner))
  var spill = sheets.for_frame(seed, frame, :spill(corner))
  draw(edit sheet, edit spill, cloth, couch, corner, spread, frame)

  floor = tower.floor_under(couch.corner(corner), couch.bearing)
  tread = tower.tread_at(tower.bearing_of(floor, couch.bearing))
  Tail {
    hanging: Cel { layer: hanging_layer(couch, corner, floor, frame), marks: sheet.marks },
    spill: Cel { layer: tower.tread_layer(tread - 1), marks: spill.marks },
    depth: couch.corner(corner).y - 0.25,
    is_in_front: hangs_in_front(couch, corner),
  }
}
