// Draws a cousin.
import ./colors { Color }
import ./crayon { Sheet }
import ./family { Cousin }
import ./geometry { Point, arc, heading, oval, point }
import ./letters
import ./pose { Limb, Mood, Pose }
import ./rota { Corner }
import ./sofa { Sofa }
import ./tower { pixels_per_metre, project }

fn project_limb(limb: Limb) -> List<Point> { tower.project_all([limb.root, limb.joint, limb.end]) }

fn draw_tube(edit sheet: Sheet, path: [Point], color: Color) {
  sheet.line(path, colors.mix(color, colors.black, 70), 11)
  sheet.line(path, color, 7, 100)
}

fn draw_legs(edit sheet: Sheet, cousin: Cousin, pose: Pose, couch: Sofa) {
  color = match cousin.outfit {
    :dress => cousin.skin
    :dungarees => cousin.color
    :stripes | :buttons => colors.mix(cousin.color, colors.black, 60)
  }

  for i in 0..2 {
    leg = pose.leg(cousin, couch, i)
    draw_tube(edit sheet, project_limb(leg), color)
    sheet.line(tower.project_all([leg.end, pose.toe(i)]), colors.black, 14, 96)
  }
}

fn draw_arm(edit sheet: Sheet, cousin: Cousin, arm: Limb) {
  path = project_limb(arm)
  draw_tube(edit sheet, path, cousin.color)
  palm = path[2]
  reach = (palm - path[1]).normalize_or_zero()
  for (color, width) in [(colors.darker(cousin.skin), 6), (cousin.skin, 3)] {
    for angle in [-55.0, -18.0, 18.0, 55.0] {
      sheet.line([palm, palm + reach.rotate(heading(angle)) * 14.0], color, width)
    }
  }

  sheet.dot(palm, cousin.skin, 13, 100)
}

// A place to draw a part of the body, in units of its size, with y running toward the feet.
data Placement { origin: Point, down: Point, size: F64 }

fn Placement.at(self, x: F64, y: F64) -> Point {
  @origin + (@down * y - @down.perpendicular() * x) * @size
}

fn Placement.path(self, places: [(F64, F64)]) -> List<Point> { places.map(((x, y)) => @at(x, y)) }

fn Placement.arc(self, x: F64, y: F64, wide: F64, tall: F64, from: F64, to: F64) -> List<Point> {
  arc(point(x, y) * @size, wide * @size, tall * @size, from, to)
    .map(at => @at(at.x / @size, at.y / @size))
}

fn draw_torso(edit sheet: Sheet, cousin: Cousin, body: Placement) {
  half = cousin.build.girth * 1.15 * pixels_per_metre / body.size
  if cousin.outfit is :dress {
    sheet.shape(
      body.path([(-0.15, -0.05), (0.15, -0.05), (half * 1.6, 1.25), (-half * 1.6, 1.25)]),
      cousin.color,
      :fine,
    )
    for x in [-half, 0.0, half] { sheet.dot(body.at(x, 1.05), colors.yellow, 7) }
    return
  }

  sheet.shape(
    geometry.blunt(body.path([(-half, -0.05), (half, -0.05), (half, 1.08), (-half, 1.08)]), 9.0),
    cousin.color,
    :fine,
  )
  match cousin.outfit {
    :stripes => for y in [0.25, 0.55, 0.85] {
      sheet.line(body.path([(-half, y), (half, y)]), colors.paper, 6)
    }
    :buttons => for y in [0.3, 0.57, 0.84] { sheet.dot(body.at(0.0, y), colors.yellow, 8) }
    :dungarees => {
      bib = body.path([
        (-half * 0.6, 0.0),
        (-half * 0.6, 0.45),
        (half * 0.6, 0.45),
        (half * 0.6, 0.0),
      ])
      sheet.color_in(bib, colors.yellow, :fine)
      sheet.line(bib, colors.darker(cousin.color), 3)
    }
    :dress => {}
  }
}

// `flop` is how far loose hair has swung.
fn draw_hair(edit sheet: Sheet, cousin: Cousin, head: Placement, flop: F64) {
  color = cousin.hair_color
  fringe = head.arc(0.0, -0.05, 1.05, 1.05, 200.0, 340.0)
  match cousin.hair {
    :spikes => for i in 0..8 {
      way = heading(205.0 + F64(i) * 18.5)
      sheet.line(
        [head.at(way.x * 0.75, way.y * 0.75), head.at(way.x * 1.45 + flop * 0.3, way.y * 1.45)],
        color,
        6,
      )
    }
    :curls => {
      loops = List.filled_by(44, i => heading(160.0 + F64(i) * 5.1) + heading(F64(i) * 80.0) * 0.3)
      sheet.line(loops.map(at => head.at(at.x, at.y)), color, 5)
    }
    :bowl => sheet.shape(head.arc(0.0, -0.35, 1.15, 0.85, 180.0, 360.0), color, :fine, -85.0)
    :bun => {
      sheet.ball(head.at(flop * 0.3, -1.25), head.size * 0.42, color)
      sheet.shape(fringe, color, :fine)
    }
    :pigtails => {
      sheet.shape(fringe, color, :fine)
      for side in [-1.0, 1.0] {
        for spread in [-0.3, 0.0, 0.3] {
          sheet.line(
            head.path([
              (side, -0.45),
              (side * 1.4, -0.5 + spread / 2.0),
              (side * 1.75, spread + flop),
            ]),
            color,
            5,
          )
        }
      }
    }
    :long => {
      sheet.shape(fringe, color, :fine)
      for x in [-1.2, -1.0, 1.0, 1.2] {
        sheet.line(
          head.path([(x * 0.6, -0.85), (x * 0.95, -0.2), (x + flop * 0.4, 1.15)]),
          color,
          7,
        )
      }
    }
    :bobble_hat => {
      sheet.shape(head.arc(0.0, -0.45, 1.0, 0.85, 180.0, 360.0), cousin.color, :fine)
      sheet.ball(head.at(flop * 0.5, -1.42), 8.0, colors.yellow)
    }
  }
}

// A child always draws the face, even on somebody who's looking the other way.
fn draw_face(edit sheet: Sheet, face: Placement, mood: Mood, has_glasses: Bool) {
  for x in [-0.55, 0.55] {
    sheet.dot(face.at(x, 0.33), colors.red, if mood is :straining { 14 } else { 10 }, 40)
  }

  for x in [-0.33, 0.33] {
    if has_glasses or mood is :alarmed { sheet.dot(face.at(x, -0.1), colors.paper, 17) }
    match mood {
      :cheerful => sheet.dot(face.at(x, -0.08), colors.black, 6)
      :alarmed => sheet.dot(face.at(x, -0.12), colors.black, 9)
      :straining => sheet.line(
        face.path([(x * 1.5, -0.24), (x * 0.5, -0.08), (x * 1.5, 0.04)]),
        colors.black,
        3,
      )
      :polite | :asleep => sheet.line(face.arc(x, -0.1, 0.17, 0.13, 0.0, 180.0), colors.black, 3)
    }
  }

  if has_glasses {
    for x in [-0.35, 0.35] {
      sheet.outline(oval(face.at(x, -0.08), 10.0, 10.0), colors.blue, 2)
    }
  }

  match mood {
    :cheerful | :polite =>
      sheet.line(face.arc(0.0, 0.28, 0.42, 0.35, 10.0, 170.0), colors.darker(colors.red), 4)
    :alarmed => sheet.dot(face.at(0.0, 0.5), colors.darker(colors.red), 15)
    :asleep => sheet.dot(face.at(0.0, 0.5), colors.darker(colors.red), 8)
    :straining => {
      teeth = List.filled_by(6, i => face.at(F64(i) * 0.16 - 0.4, 0.42 + F64(i % 2) * 0.18))
      sheet.line(teeth, colors.darker(colors.red), 3)
      for y in [-0.7, -0.2] {
        drop = sheet.near(face.at(1.4, y), 6.0)
        sheet.line([drop, drop + point(5.0, -5.0)], colors.blue, 5)
      }
    }
  }
}

// Where a cousin's face was drawn. `head` is the middle of their head, and the sheet's marks from
// `end` on were made after it.
pub data Face { cousin: Corner, head: Point, end: Int }

pub fn draw(edit sheet: Sheet, cousin: Cousin, pose: Pose, couch: Sofa, frame: Int) -> Face {
  build = cousin.build
  (neck, hips) = (project(pose.neck(build)), project(pose.hips))
  down = (hips - neck).normalize() else point(0.0, 1.0)
  (first, second) = (pose.arm(build, couch, 0), pose.arm(build, couch, 1))
  (far, near) = if first.end.y < second.end.y { (first, second) } else { (second, first) }

  draw_arm(edit sheet, cousin, far)
  draw_legs(edit sheet, cousin, pose, couch)
  draw_torso(edit sheet, cousin, Placement {
    origin: neck,
    down,
    size: max((hips - neck).length(), 30.0),
  })

  draw_arm(edit sheet, cousin, near)

  // The head stays more upright than the body.
  upright = (down + point(0.0, 0.6)).normalize_or_zero()
  head = Placement {
    origin: project(pose.head(build)),
    down: upright,
    size: build.head * pixels_per_metre * 1.06,
  }

  sheet.ball(head.origin, head.size, cousin.skin)
  draw_hair(edit sheet, cousin, head, geometry.sin(cousin.gait.phase(frame)) * 0.25)
  draw_face(
    edit sheet,
    Placement { ..head, origin: head.at(pose.facing.x * 0.22, 0.05) },
    pose.mood,
    cousin.has_glasses,
  )
  Face { cousin: cousin.corner, head: head.origin, end: sheet.marks.size }
}

// Whatever a rider has brought along to pass the time.
pub fn draw_pastime(edit sheet: Sheet, cousin: Cousin, pose: Pose, frame: Int) {
  [left, right] = pose.hands
  hand = project(left)
  match cousin.pastime {
    :reading => {
      spine = hand.mix(project(right), 0.5)
      for side in [-26.0, 26.0] {
        page = [
          spine + point(0.0, 10.0),
          spine + point(side, 2.0),
          spine + point(side, -28.0),
          spine + point(0.0, -20.0),
        ]
        sheet.shape(page, colors.teal, :fine)
      }
    }
    :lollipop => {
      sheet.line([hand, hand - point(0.0, 26.0)], colors.black, 3)
      sheet.ball(hand - point(0.0, 34.0), 13.0, colors.red)
    }
    :conducting => sheet.line(
      [hand, hand + (hand - project(pose.hips)).normalize_or_zero() * 46.0],
      colors.black,
    )
    :dozing => if pose.mood is :asleep {
      for i in 0..2 {
        drift = F64((frame + i * 8).floor_mod(16))
        letters.write(
          edit sheet,
          "Z",
          project(pose.head(cousin.build)) + point(drift * 2.0, -42.0 - drift * 3.0),
          12.0 + drift,
          colors.blue,
          3,
        )
      }
    }
    :waving => {}
  }
}
