// Proves that what happens in the film comes back to where it began.
import ./clearance
import ./flipbook
import ./gait { Gait }
import ./rota { Corner, Rota, frames }
import ./route { Route }
import ./tower

// A loop later the sofa is turned in just the same way, and is straight above where it was, by as
// many storeys as it takes the tower to repeat.
pub proof fn the_sofa_comes_round(route: Route, frame: Int) {
  require 0 <= frame < frames

  spec (was, now) = (route.sofa(frame), route.sofa(frame + frames))
  claim now.length == was.length
  claim identical((now.along, now.out, now.top), (was.along, was.out, was.top))
  claim identical((now.origin.x, now.origin.y), (was.origin.x, was.origin.y))
  claim (now.origin.z - was.origin.z - F64(tower.storeys) * tower.storey_height).abs() < 1e-9

  // This bounds the sofa's height, and so the rounding.
  clearance.the_sofa_is_solid(route, frame)

  spec shift = rota.shift_of(frame)
  spec lowest = route.flight(shift).sofa(rota.beat_of(frame))
  prove identical(now, lowest.raised(shift + 4))
  rises_four_storeys(lowest.origin.z, shift)
}

proof fn rises_four_storeys(height: F64, storey: Int) {
  require 0.0 < height < 9.0, 0 <= storey < 4

  claim ((height + F64(storey + 4) * 4.5) - (height + F64(storey) * 4.5) - 18.0).abs() < 1e-9
}

// A loop later everyone has the same job, and is at the same point in their stride.
pub proof fn the_cousins_come_round(plan: Rota, cousin: Corner, walk: Gait, frame: Int) {
  require 0 <= frame < frames

  claim plan.duty(cousin, frame + frames) == plan.duty(cousin, frame)
  claim identical(walk.phase(frame + frames), walk.phase(frame))
}

// The scenery's tracings don't skip a turn at the join.
pub proof fn the_tracings_come_round(frame: Int) {
  require 0 <= frame < frames

  claim flipbook.tracing_in(frame + frames) == flipbook.tracing_in(frame)
}
