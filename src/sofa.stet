// The sofa as a solid thing: its measurements, and where it is.
import ./geometry { Spot, cos, sin, spot, up }
import ./rota { Corner }
import ./tower

// In metres, like all that follows. Heights are from the bottom of the frame.
pub table Length | half: F64 {
  snug           | 0.76
  middling       | 0.82
  long           | 0.88
}

pub const half_depth = 0.36
pub const leg_height = 0.1
pub const frame_height = 0.18
pub const seat_height = 0.31
pub const arm_height = 0.52
pub const back_height = 0.76
pub const padding = 0.17  // The thickness of the arms and the back.

// How the sofa is being held. `lift` is its height over the stairs. A positive `yaw` swings its
// uphill end toward the wall, `pitch` raises that end, and `roll` tips the seat toward the wall.
pub data Hold { bearing: F64, radius: F64, lift: F64, yaw: F64, pitch: F64, roll: F64 }

// `along`, `out` and `top` are the sofa's own axes. It only ever moves by moving them.
pub data Sofa { length: Length, bearing: F64, origin: Spot, along: Spot, out: Spot, top: Spot }

// Turns two axes in their plane, the first toward the second.
fn turned(first: Spot, second: Spot, angle: F64) -> (Spot, Spot) {
  (first * cos(angle) + second * sin(angle), second * cos(angle) - first * sin(angle))
}

pub fn Sofa.new(length: Length, hold: Hold) -> Sofa {
  uphill = tower.around(hold.bearing + 90.0, 1.0, 0.0)
  (ahead, sideways) = turned(uphill, tower.around(hold.bearing, 1.0, 0.0), hold.yaw)
  (along, upright) = turned(ahead, up(1.0), hold.pitch)
  (top, out) = turned(upright, sideways, hold.roll)
  origin = tower.around(hold.bearing, hold.radius, tower.ramp(hold.bearing) + hold.lift)
  Sofa { length, bearing: hold.bearing, origin, along, out, top }
}

// The same sofa, held in the same way, some storeys higher.
pub fn Sofa.raised(self, storeys: Int) -> Sofa {
  claim identical(Sofa { ..result, bearing: @bearing, origin: @origin }, self)
  claim identical((result.origin.x, result.origin.y), (@origin.x, @origin.y))
  claim identical(result.origin.z, @origin.z + F64(storeys) * tower.storey_height)

  Sofa {
    ..self,
    bearing: @bearing + F64(storeys) * 360.0,
    origin: spot(@origin.x, @origin.y, @origin.z + F64(storeys) * tower.storey_height),
  }
}

// Where a part of the sofa is in the tower.
pub fn Sofa.at(self, along: F64, out: F64, height: F64) -> Spot {
  @origin + @along * along + @out * out + @top * height
}

// The reverse of `at`.
pub fn Sofa.measure(self, place: Spot) -> Spot {
  offset = place - @origin
  spot(offset.dot(@along), offset.dot(@out), offset.dot(@top))
}

pub fn Sofa.corner(self, corner: Corner) -> Spot {
  @at(corner.along * @length.half, corner.out * half_depth, 0.0)
}

// Whether a place, as `measure` gives it, is inside the seat, an arm or the back.
fn Sofa.is_padded(self, place: Spot) -> Bool {
  top = if place.y < padding - half_depth {
    back_height
  } else if place.x.abs() > @length.half - padding {
    arm_height
  } else {
    seat_height
  }

  place.x.abs() < @length.half and place.y.abs() < half_depth and 0.0 < place.z < top
}

// Moves a spot that's inside the sofa to the nearest surface, other than underneath or behind.
pub fn Sofa.push_out(self, at: Spot) -> Spot {
  place = @measure(at)
  if not @is_padded(place) { return at }

  side = if place.x < 0.0 { -1.0 } else { 1.0 }
  var exits = List<Spot>()
  for along in [place.x, side * (@length.half - padding), side * @length.half] {
    for out in [place.y, padding - half_depth, half_depth] {
      for height in [place.z, seat_height, arm_height, back_height] {
        if not @is_padded(spot(along, out, height)) { exits.push(spot(along, out, height)) }
      }
    }
  }

  nearest = exits.min_by(exit => (exit - place).length()) else panic("the top is a way out")
  @at(nearest.x, nearest.y, nearest.z)
}

// Moves the middle of a ball straight away from the seat, the nearer arm and the back, until it's
// clear of each. It gives none if the ball is clear already.
pub fn Sofa.push_ball_out(self, center: Spot, radius: F64) -> Spot? {
  var place = @measure(center), has_moved = false
  half = @length.half
  arm = if place.x < 0.0 { -half } else { half - padding }
  for (low, high) in [
    (spot(-half, -half_depth, 0.0), spot(half, half_depth, seat_height)),
    (spot(arm, -half_depth, 0.0), spot(arm + padding, half_depth, arm_height)),
    (spot(-half, -half_depth, 0.0), spot(half, padding - half_depth, back_height)),
  ] {
    nearest = place.max(low).min(high)
    if (place - nearest).length() >= radius { continue }

    // It goes a centimetre farther than it has to, so that it ends up clear and not just touching.
    away = (place - nearest).normalize() else (place - low.mix(high, 0.5)).normalize_or_zero()
    (place, has_moved) = (nearest + away * (radius + 0.01), true)
  }

  if has_moved { @at(place.x, place.y, place.z) } else { none }
}

pub fn faces_viewer(direction: Spot) -> Bool { direction.dot(tower.toward_viewer) > 0.0 }
