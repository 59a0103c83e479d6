// Draws the blanket, which lies on the rider's lap and trails over the helper's corner. The tail
// that hangs down there is drape's job.
import random
import ./chance { pick }
import ./colors { Color }
import ./crayon { Sheet }
import ./geometry { Point, Spot, ease, hull, sin, up }
import ./rota { Corner }
import ./sofa { Sofa, half_depth, seat_height }
import ./tower { project, project_all }

pub data Blanket { color: Color, check: Color }

pub fn choose(edit rng: random.Rng) -> Blanket {
  Blanket {
    color: pick(edit rng, [colors.yellow, colors.yellow, colors.sky, colors.lime]),
    check: pick(edit rng, [colors.red, colors.blue, colors.purple]),
  }
}

// Adds ripples to a hull's edges. They only bulge outward, so it still hides all that it did.
fn rippled(outline: [Point], frame: Int) -> List<Point> {
  var shape = List<Point>()
  for i, from in outline {
    edge = outline[(i + 1) % outline.size] - from
    pieces = 1 + geometry.whole(edge.length() / 15.0)
    for piece in 0..pieces {
      at = from + edge * F64(piece) / F64(pieces)
      bulge = 3.5 + 3.5 * sin((at.x + at.y - outline[0].y) * 5.0 - F64(frame) * 45.0)
      shape.push(at - edge.perpendicular().normalize_or_zero() * bulge)
    }
  }

  shape
}

fn Blanket.draw_cloth(self, edit sheet: Sheet, points: [Point], frame: Int) {
  shape = rippled(hull(points), frame)
  sheet.color_in(shape, @color, :hard, -70.0)
  sheet.rule(shape, @check, 8.0)
  sheet.outline(shape, colors.darker(@color))
}

// The edge along which the blanket goes over the top of the sofa, at a corner.
pub fn crest(couch: Sofa, corner: Corner) -> [Spot; 2] {
  end = corner.along * couch.length.half
  if corner.out > 0.0 {
    [
      couch.at(end, 0.1, sofa.arm_height + 0.02),
      couch.at(end - corner.along * 0.2, half_depth, sofa.arm_height + 0.02),
    ]
  } else {
    [
      couch.at(end, -0.12, sofa.arm_height + 0.06),
      couch.at(end - corner.along * 0.26, -half_depth, sofa.back_height - 0.04),
    ]
  }
}

// A fold that's caught under the corner, for when the rest of the tail hangs behind the sofa.
pub fn Blanket.draw_tuck(self, edit sheet: Sheet, couch: Sofa, corner: Corner, frame: Int) {
  @draw_cloth(edit sheet, geometry.oval(project(couch.corner(corner)), 21.0, 19.0), frame)
}

fn lap(couch: Sofa) -> List<Spot> {
  [
    (-0.26, 0.16, 0.15),
    (0.26, 0.16, 0.15),
    (0.32, 0.38, 0.06),
    (-0.32, 0.38, 0.06),
    (0.24, 0.4, -0.1),
    (-0.2, 0.4, -0.13),
  ].map(((along, out, height)) => couch.at(along, out, seat_height + height))
}

// The part that runs from the lap to the top of a tail.
pub fn Blanket.draw_train(
  self,
  edit sheet: Sheet,
  couch: Sofa,
  corner: Corner,
  spread: F64,
  frame: Int,
) {
  if spread == 0.0 { return }
  start = [0.12, 0.36].map(out => couch.at(corner.along * 0.22, out, seat_height + 0.08))
  end = crest(couch, corner).map(at => start[0].mix(at, ease(0.0, 0.4, spread)))
  @draw_cloth(edit sheet, project_all(start + end), frame)
}

// The middle of the blanket, which the rider holds up and shakes as `airing` goes to 1.
pub fn middle(couch: Sofa, hands: [Spot; 2], airing: F64, frame: Int) -> List<Spot> {
  flap = sin(F64(frame) * 90.0)
  [left, right] = hands
  billow = [
    left,
    right,
    right + geometry.spot(0.12 + 0.08 * flap, 0.0, 0.5),
    left + geometry.spot(0.08 * flap - 0.12, 0.0, 0.5),
    left.mix(right, 0.7) + up(0.66 + 0.1 * flap),
    left.mix(right, 0.25) + up(0.66 - 0.1 * flap),
  ]
  lifted = ease(0.3, 1.0, airing)
  folded = lap(couch)
  List.filled_by(6, i => folded[i].mix(billow[i], lifted))
}

pub fn Blanket.draw_middle(
  self,
  edit sheet: Sheet,
  couch: Sofa,
  hands: [Spot; 2],
  airing: F64,
  frame: Int,
) {
  @draw_cloth(edit sheet, project_all(middle(couch, hands, airing, frame)), frame)
}
