// The things on the stairs that cause the mishaps.
import random
import ./chance { pick }
import ./colors
import ./crayon { Sheet }
import ./geometry { Point, Spot, arc, blunt, heading, oval, point, rectangle, up }
import ./route { Mishap }
import ./tower { around, pixels_per_metre, project }

pub type Clutter = cactus | books | dog

pub fn choose(edit rng: random.Rng) -> Clutter { pick(edit rng, Clutter.all) }

// The room that an obstacle takes up: everything within `girth` of the line between two spots.
pub data Obstacle { mishap: Mishap, tread: Int, from: Spot, to: Spot, girth: F64 }

pub fn Obstacle.new(mishap: Mishap, storey: Int) -> Obstacle {
  bearing = F64(storey) * 360.0 + mishap.bearing
  floor = tower.ramp(bearing)
  (radius, far_radius, low, high, girth) = match mishap {
    :duck => (tower.pillar_radius, tower.wall_radius, 1.64, 1.64, 0.09)
    :squeeze => (2.41, 2.41, 0.0, 1.75, 0.15)
    :heave => (0.76, 0.76, 0.0, 0.4, 0.2)
    :slip => (1.7, 2.4, 0.0, 0.0, 0.0)
  }

  Obstacle {
    mishap,
    tread: tower.tread_at(bearing),
    from: around(bearing, radius, floor + low),
    to: around(bearing, far_radius, floor + high),
    girth,
  }
}

// How far a spot is from the obstacle. It's negative inside.
pub fn Obstacle.clearance(self, at: Spot) -> F64 {
  span = @to - @from
  share = ((at - @from).dot(span) / span.length_squared()).clamp(0.0, 1.0)
  (at - @from.mix(@to, share)).length() - @girth
}

// Nothing that passes under the beam is ever in front of it.
pub fn Obstacle.layer(self) -> Int {
  if @mishap is :duck { tower.curtain_layer } else { tower.tread_layer(@tread) }
}

fn draw_beam(edit sheet: Sheet, from: Point, to: Point, half: F64) {
  beam = [
    from - point(0.0, half),
    to - point(0.0, half),
    to + point(0.0, half),
    from + point(0.0, half),
  ]
  sheet.shape(beam, colors.brown, :hard, -8.0)
  for share in [0.06, 0.94] { sheet.dot(from.mix(to, share), colors.black, 6) }
}

fn draw_clock(edit sheet: Sheet, foot: Point, face: Point, half: F64) {
  sheet.shape(
    blunt(rectangle(foot.x - half, face.y, foot.x + half, foot.y), 5.0),
    colors.brown,
    :hard,
    -80.0,
  )
  bob = foot.mix(face, 0.4) + point(sheet.waver(10.0), 0.0)
  sheet.line([face, bob], colors.yellow)
  sheet.ball(bob, 11.0, colors.yellow)
  sheet.ball(face, half, colors.paper)
  sheet.line([face + point(0.0, -19.0), face, face + point(12.0, 6.0)], colors.black, 3)
}

fn draw_clutter(edit sheet: Sheet, clutter: Clutter, foot: Point) {
  match clutter {
    :cactus => {
      for side in [-1.0, 1.0] {
        branch = [point(0.0, -52.0), point(side * 22.0, -58.0), point(side * 23.0, -78.0)]
        sheet.line(branch.map(at => foot + at), colors.green, 12)
      }

      sheet.shape(oval(foot - point(0.0, 62.0), 13.0, 38.0), colors.green, :fine)
      pot = [point(-25.0, -34.0), point(25.0, -34.0), point(17.0, 0.0), point(-17.0, 0.0)]
      sheet.shape(pot.map(at => foot + at), colors.orange, :fine)
    }
    :books => for i, color in [
      colors.blue,
      colors.red,
      colors.yellow,
      colors.green,
      colors.purple,
    ] {
      at = foot + point(F64(i * 7 % 3) * 5.0 - 5.0, F64(i) * -20.0)
      sheet.shape(rectangle(at.x - 26.0, at.y - 20.0, at.x + 26.0, at.y), color, :fine)
    }
    :dog => {
      head = foot - point(0.0, 76.0)
      sheet.line(
        [foot + point(20.0, -10.0), foot + point(32.0, -34.0 + sheet.waver(8.0))],
        colors.brown,
        7,
      )
      sheet.shape(oval(foot - point(0.0, 32.0), 25.0, 33.0), colors.tan, :fine)
      sheet.ball(head, 22.0, colors.tan)
      for side in [-1.0, 1.0] {
        sheet.line(
          [head + point(side * 18.0, -13.0), head + point(side * 25.0, 12.0)],
          colors.brown,
          11,
        )
        sheet.line(arc(head + point(side * 8.0, -6.0), 4.0, 3.0, 0.0, 180.0), colors.black, 2)
      }

      sheet.dot(head + point(0.0, 7.0), colors.black, 9)
    }
  }
}

pub fn Obstacle.draw(self, edit sheet: Sheet, clutter: Clutter) {
  (from, to, half) = (project(@from), project(@to), @girth * pixels_per_metre)
  match @mishap {
    :duck => draw_beam(edit sheet, from, to, half)
    :squeeze => draw_clock(edit sheet, from, to, half)
    :heave => draw_clutter(edit sheet, clutter, from)
    :slip => for i, color in [colors.blue, colors.yellow, colors.pink, colors.lime] {
      sheet.ball(from.mix(to, F64(i) / 3.0) - point(0.0, 8.0), 8.0, color)
    }
  }
}
