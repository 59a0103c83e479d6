// Draws the sofa, part by part, from the farthest to the nearest.
import ./colors { Color }
import ./crayon { Sheet }
import ./dealer { Dealer }
import ./geometry { Point, arc, blunt, hull, point, rectangle }
import ./rota { Corner }
import ./sofa { Sofa, arm_height, back_height, faces_viewer, half_depth, padding }
import ./tower { project }

type Back = straight | humped | domed
type Fabric = buttons | stripes | spots | checks

pub data Upholstery { color: Color, trim: Color, back: Back, fabric: Fabric, cushions: Int }

pub fn choose(edit dealer: Dealer) -> Upholstery {
  choices = [colors.red, colors.orange, colors.green, colors.blue, colors.purple, colors.pink]
  Upholstery {
    color: dealer.pick(choices),
    trim: dealer.pick([colors.yellow, colors.paper, colors.black]),
    back: dealer.pick(Back.all),
    fabric: dealer.pick(Fabric.all),
    cushions: dealer.pick([2, 3]),
  }
}

// Draws a solid with two matching flat sides, of which the viewer sees `near`.
fn draw_slab(edit sheet: Sheet, near: [Point], far: [Point], color: Color) {
  sheet.shape(hull((copy near) + (copy far)), color)
  sheet.outline(near, colors.darker(color), 3, 70)
}

// Projects a shape that's given in (along, height), and lies `out` from the sofa's middle.
fn lengthwise(couch: Sofa, shape: [Point], out: F64) -> List<Point> {
  shape.map(at => project(couch.at(at.x, out, at.y)))
}

// Draws a part that has the same shape from `back` to `front`, and returns which of them is seen.
fn draw_lengthwise(
  edit sheet: Sheet,
  couch: Sofa,
  shape: [Point],
  back: F64,
  front: F64,
  color: Color,
) -> F64 {
  (near, far) = if faces_viewer(couch.out) { (front, back) } else { (back, front) }
  draw_slab(edit sheet, lengthwise(couch, shape, near), lengthwise(couch, shape, far), color)
  near
}

fn Upholstery.draw_fabric(self, edit sheet: Sheet, couch: Sofa, out: F64) {
  reach = couch.length.half - 0.16
  for i in 0..7 {
    along = reach * (F64(i) / 3.0 - 1.0)
    (low, high) = (project(couch.at(along, out, 0.12)), project(couch.at(along, out, 0.6)))
    match @fabric {
      :stripes => sheet.line([low, high], @trim, 7, 70)
      :checks => sheet.line([low, high], @trim, 3, 70)
      :buttons => sheet.dot(low.mix(high, 0.65 + F64(i % 2) * 0.3), @trim, 8)
      :spots => {
        for share in [0.2, 0.72] {
          sheet.dot(low.mix(high, share + F64(i % 2) * 0.24), @trim, 14, 75)
        }
      }
    }
  }

  if @fabric is :checks {
    for height in [0.2, 0.38, 0.54] {
      sheet.line(
        lengthwise(couch, [point(-reach, height), point(reach, height)], out),
        @trim,
        3,
        70,
      )
    }
  }
}

fn Upholstery.draw_back(self, edit sheet: Sheet, couch: Sofa) {
  half = couch.length.half
  shape: List<Point> = match @back {
    :straight => blunt(rectangle(-half, 0.0, half, back_height), 0.06)
    :humped => [
      (-1.0, 0.0),
      (1.0, 0.0),
      (1.0, 0.8),
      (0.6, 0.84),
      (0.2, 1.0),
      (-0.2, 1.0),
      (-0.6, 0.84),
      (-1.0, 0.8),
    ].map(((x, y)) => point(x * half, y * back_height))
    :domed => [point(-half, 0.0), point(half, 0.0)] + List.filled_by(
      9,
      i => geometry.heading(F64(i) * 22.5) * point(half, 0.22) + point(0.0, back_height - 0.22),
    )
  }

  seen = draw_lengthwise(edit sheet, couch, shape, -half_depth, padding - half_depth, @color)
  @draw_fabric(edit sheet, couch, seen)
}

// `end` is 1 for the uphill arm, and -1 for the other.
fn Upholstery.draw_arm(self, edit sheet: Sheet, couch: Sofa, end: F64) {
  (inner, outer) = ((couch.length.half - padding) * end, couch.length.half * end)
  middle = (inner + outer) / 2.0
  roll = point(middle, arm_height - padding / 2.0)
  shape = [point(middle + padding / 2.0, 0.0), point(middle - padding / 2.0, 0.0)]
    + arc(roll, padding / 2.0, padding / 2.0, 180.0, 0.0)
  seen = draw_lengthwise(
    edit sheet,
    couch,
    shape,
    padding - half_depth,
    half_depth,
    colors.mix(@color, colors.black, 14),
  )
  if seen == half_depth { sheet.dot(project(couch.at(roll.x, seen, roll.y)), @trim, 9) }
}

fn Upholstery.draw_seat(self, edit sheet: Sheet, couch: Sofa) {
  half = couch.length.half - padding
  back = padding - half_depth
  var parts: List<(List<Point>, Color)> = [(rectangle(-half, 0.0, half, sofa.frame_height), @color)]
  toward = if faces_viewer(couch.along) { 1.0 } else { -1.0 }
  step = toward * 2.0 * half / F64(@cushions)
  for cushion in 0..@cushions {
    from = step * F64(cushion) - toward * half
    shape = blunt(rectangle(from, sofa.frame_height, from + step, sofa.seat_height), 0.04)
    parts.push((shape, colors.mix(@color, colors.paper, 30)))
  }

  if not faces_viewer(couch.top) { parts.push(parts.remove(0)) }
  for (shape, color) in parts {
    _ = draw_lengthwise(edit sheet, couch, shape, back, half_depth, color)
  }
}

fn draw_legs(edit sheet: Sheet, couch: Sofa) {
  for corner in Corner.all {
    (along, out) = (corner.along * (couch.length.half - 0.1), corner.out * (half_depth - 0.08))
    leg = [couch.at(along, out, 0.0), couch.at(along, out, 0.02 - sofa.leg_height)]
    sheet.line(tower.project_all(leg), colors.darker(colors.brown), 12)
  }
}

// `draw_load` draws whatever is on the cushions, and is called when its turn comes.
pub fn Upholstery.draw(self, edit sheet: Sheet, couch: Sofa, draw_load: fn(edit Sheet)) {
  (sees_front, sees_top) = (faces_viewer(couch.out), faces_viewer(couch.top))
  near_end = if faces_viewer(couch.along) { 1.0 } else { -1.0 }
  if sees_top { draw_legs(edit sheet, couch) }
  if sees_front { @draw_back(edit sheet, couch) }
  @draw_arm(edit sheet, couch, -near_end)
  if sees_front or sees_top {
    @draw_seat(edit sheet, couch)
    draw_load(edit sheet)
  } else {
    draw_load(edit sheet)
    @draw_seat(edit sheet, couch)
  }

  @draw_arm(edit sheet, couch, near_end)
  if not sees_front { @draw_back(edit sheet, couch) }
  if not sees_top { draw_legs(edit sheet, couch) }
}
