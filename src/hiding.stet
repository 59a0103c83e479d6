// Keeps the helper out of sight. Nothing ever draws the helper. This sees to it that nobody can
// look at the place where it would be, and find it empty.
import ./colors { Percent }
import ./geometry { Point, Spot, point, up }
import ./rota { Corner }
import ./route { Route }
import ./sofa { Sofa }
import ./tower { pixels_per_metre, project }

// The room that the helper takes: an upright column, from the stairs to just above its corner.
pub data Gap { top: Spot, floor: Spot }

pub const gap_radius = 0.13

pub fn Gap.new(couch: Sofa, corner: Corner) -> Gap {
  at = couch.corner(corner)
  downhill = tower.bearing_of(at, couch.bearing) - (gap_radius / tower.radius_of(at)).to_degrees()
  Gap {
    top: at + up(gap_radius),
    floor: Spot.of(at.xy(), tower.tread_height(tower.tread_at(downhill))),
  }
}

// An upright rectangle on the paper.
pub data Panel { top_left: Point, bottom_right: Point }

// There's a margin for the trembling of the panel's edge.
fn Panel.covers(self, gap: Gap) -> Bool {
  margin = gap_radius * pixels_per_metre + 6.0
  (top, floor) = (project(gap.top), project(gap.floor))
  @top_left.x < top.x - margin
    and top.x + margin < @bottom_right.x
    and @top_left.y < top.y - margin
    and floor.y + margin < @bottom_right.y
}

// A storey has a curtain if the helper has an outer corner there, where the pillar is little help.
pub fn curtain(route: Route, storey: Int) -> Panel? {
  claim if not route.has_curtains { result is none }

  if not route.has_curtains { return none }

  (left, right, bearing) = match route.rota.rider(storey) {
    :upper_outer => (1.55, tower.wall_radius, 88.0)
    :lower_outer => (-tower.wall_radius, -1.53, 280.0)
    :upper_inner | :lower_inner => return none
  }

  floor = tower.ramp(F64(storey) * 360.0 + bearing)
  Panel {
    top_left: project(geometry.spot(left, 0.0, floor + 2.0)),
    bottom_right: project(geometry.spot(right, 0.0, floor - 0.6)),
  }
}

fn is_behind_pillar(gap: Gap) -> Bool {
  gap.top.y < 0.0 and gap.top.x.abs() + gap_radius + 0.04 < tower.pillar_radius
}

// Whether the pillar or a curtain hides all of a corner's gap.
fn is_screened(route: Route, corner: Corner, frame: Int) -> Bool {
  gap = Gap(route.sofa(frame), corner)
  is_behind_pillar(gap)
    or (curtain(route, rota.shift_of(frame)) is some(panel) and panel.covers(gap))
}

fn needs_blanket(route: Route, corner: Corner, frame: Int) -> Bool {
  route.rota.resting(frame) == corner and not is_screened(route, corner, frame)
}

// How far the blanket is let down over a corner. It's all the way down a few frames before it's
// needed and a few after, and otherwise it's gathered in.
pub fn blanket_spread(route: Route, corner: Corner, frame: Int) -> Percent {
  claim if corner == route.rota.resting(frame) and not is_screened(route, corner, frame) {
    result == 100
  }

  // A curtain that's been taken down is never relied on.
  claim if corner == route.rota.resting(frame) and not route.has_curtains {
    result == 100 or is_behind_pillar(Gap(route.sofa(frame), corner))
  }

  if needs_blanket(route, corner, frame) { return 100 }
  for slack in 1..8 {
    if needs_blanket(route, corner, frame - slack) or needs_blanket(route, corner, frame + slack) {
      return min(160 - 20 * slack, 100)
    }
  }

  0
}

// How far the rider has lifted the blanket to give it a shake, from 0 to 1.
pub fn airing(route: Route, frame: Int) -> F64 {
  1.0 - F64(blanket_spread(route, route.rota.resting(frame), frame)) / 100.0
}
