// Proves that the sofa is solid, and really gets up the stairs.
//
// The prover can't follow sines and cosines, but the sofa only ever takes so many positions. So the
// build measures every one of them, and the prover shows that no frame of any route was left out.
// The film doesn't use this module.
import ./geometry { Spot, spot, up }
import ./obstacles { Obstacle }
import ./rota { Beat, Corner, shift_frames }
import ./route { Flight, Mishap, Route }
import ./sofa { Length, Sofa, half_depth }
import ./tower { around, tread_angle, tread_at, tread_height }

// The least room, in metres, between the sofa and anything else.
const margin = 0.03

// The farthest that a corner may move from one frame to the next.
const longest_step = 0.17

// A box in the sofa's own coordinates.
data Crate { low: Spot, high: Spot }

// Between them these hold the whole sofa: one up to the arms, and one for the back.
fn crates(couch: Sofa) -> [Crate; 2] {
  half = couch.length.half
  low = spot(-half, -half_depth, -sofa.leg_height)
  [
    Crate { low, high: spot(half, half_depth, sofa.arm_height) },
    Crate { low, high: spot(half, -half_depth / 3.0, sofa.back_height) },
  ]
}

// Where a crate's corners are in the tower. An edge joins two whose indexes differ by one bit.
fn Crate.corners(self, couch: Sofa) -> List<Spot> {
  List.filled_by(
    8,
    i => couch.at(
      if (i & 1) == 0 { @low.x } else { @high.x },
      if (i & 2) == 0 { @low.y } else { @high.y },
      if (i & 4) == 0 { @low.z } else { @high.z },
    ),
  )
}

fn Crate.distance(self, couch: Sofa, at: Spot) -> F64 {
  place = couch.measure(at)
  (place - place.max(@low).min(@high)).length()
}

// Every part of the sofa is placed along its axes, so it keeps its shape if they're square.
fn is_rigid(couch: Sofa) -> Bool {
  [(couch.along, couch.out), (couch.out, couch.top), (couch.top, couch.along)].all(
    ((a, b)) => (a.length() - 1.0).abs() < 1e-9 and a.dot(b).abs() < 1e-9
  )
}

// The wall curves toward a crate, which can only touch it with a corner. The pillar could touch
// its side, so a flat sheet has to fit between the two.
fn clears_walls(corners: [Spot], bearing: F64) -> Bool {
  outward = around(bearing, 1.0, 0.0)
  corners.all(
    at => tower.radius_of(at) < tower.wall_radius - margin
      and at.dot(outward) > tower.pillar_radius + margin
  )
}

// Whether all of a crate that's uphill of a tread's riser is above that tread. Its lowest point
// there is a corner, or else where an edge crosses the riser.
fn clears_tread(corners: [Spot], tread: Int) -> Bool {
  uphill = around(F64(tread) * tread_angle + 90.0, 1.0, 0.0)
  least = tread_height(tread) + margin
  for i, from in corners {
    if from.z > least { continue }
    start = from.dot(uphill)
    if start >= 0.0 { return false }
    for bit in [1, 2, 4] {
      to = corners[i ^ bit]
      end = to.dot(uphill)
      if end >= 0.0 and from.mix(to, start / (start - end)).z <= least { return false }
    }
  }

  true
}

// A crate that clears the pillar is within a quarter of a turn of the sofa's bearing.
fn clears_stairs(corners: [Spot], bearing: F64) -> Bool {
  (first, last) = (tread_at(bearing - 90.0), tread_at(bearing + 90.0))
  for tread in first..=last {
    if not clears_tread(corners, tread) { return false }
  }

  corners.all(at => at.z < tread_height(first) + tower.storey_height - 0.3)
}

fn clears_tower(couch: Sofa) -> Bool {
  crates(couch).all(crate => {
    corners = crate.corners(couch)
    clears_walls(corners, couch.bearing) and clears_stairs(corners, couch.bearing)
  })
}

// Walks along the obstacle, each time by as much room as there is, so that no part is stepped over.
fn Crate.clears(self, couch: Sofa, obstacle: Obstacle) -> Bool {
  length = (obstacle.to - obstacle.from).length()
  var walked = 0.0
  for _ in 0..500 {
    at = obstacle.from.mix(obstacle.to, walked / length)
    room = @distance(couch, at) - obstacle.girth - margin
    if not (room > 0.0) { return false }
    walked += room
    if walked > length { return true }
  }

  false
}

fn clears(couch: Sofa, obstacle: Obstacle) -> Bool {
  crates(couch).all(crate => crate.clears(couch, obstacle))
}

fn is_one_step(from: Sofa, to: Sofa) -> Bool {
  Corner.all.all(corner => (to.corner(corner) - from.corner(corner)).length() < longest_step)
}

// Its own storey has the flight's obstacle, and those above and below may have any.
fn is_clear(flight: Flight, beat: Beat) -> Bool {
  couch = flight.sofa(beat)
  is_rigid(couch)
    and 0.0 < couch.origin.z < 2.0 * tower.storey_height
    and clears_tower(couch)
    and clears(couch, Obstacle(flight.mishap, 0))
    and Mishap.all.all(
      other => clears(couch, Obstacle(other, -1)) and clears(couch, Obstacle(other, 1))
    )
}

fn leads_into(flight: Flight, next: Flight) -> Bool {
  next.length != flight.length or is_one_step(flight.sofa(shift_frames - 1), next.sofa(0).raised(1))
}

fn moves_on(flight: Flight, beat: Beat) -> Bool {
  beat == shift_frames - 1 or is_one_step(flight.sofa(beat), flight.sofa(beat + 1))
}

const flights: List<Flight> = Length.all.flat_map(
  length => Corner.all.flat_map(helper => Mishap.all.map(mishap => Flight {
    length,
    helper,
    mishap,
  }))
)

fn is_safe(flight: Flight) -> Bool {
  claim if result {
    every beat: Beat { is_clear(flight, beat) and moves_on(flight, beat) }
  }

  claim if result {
    every next in flights { leads_into(flight, next) }
  }

  for beat in 0..shift_frames {
    if not (is_clear(flight, beat) and moves_on(flight, beat)) { return false }
  }

  flights.all(next => leads_into(flight, next))
}

// What the build found. Its claim is how a proof learns what `passed` stands for.
type Survey { passed: Bool }
  claim if @passed {
    every flight in flights { is_safe(flight) }
  }

fn Survey.new() -> Survey { Survey { passed: flights.all(flight => is_safe(flight)) } }

// If `survey.passed` is found to be false, some flight isn't safe, and the route that the prover
// names may not be the one. `stet eval` of `flights.filter(flight => not is_safe(flight))` lists
// them.
const survey = Survey.new()

// In every frame the sofa is one that keeps its shape and clears everything on the lowest storey,
// raised by a whole number of storeys.
pub proof fn the_sofa_is_solid(route: Route, frame: Int) {
  spec (shift, beat) = (rota.shift_of(frame), rota.beat_of(frame))
  claim is_clear(route.flight(shift), beat)
  claim route.flight(shift).mishap == route.mishap(shift)
  claim 0.0 < route.flight(shift).sofa(beat).origin.z < 2.0 * tower.storey_height
  claim identical(route.sofa(frame), route.flight(shift).sofa(beat).raised(shift))

  prove survey.passed
  is_listed(route.flight(shift))
}

// Nor can it get past anything by jumping, within a shift or from one to the next.
pub proof fn the_sofa_never_jumps(route: Route, shift: Int, beat: Beat) {
  require 0 <= shift < tower.storeys

  claim moves_on(route.flight(shift), beat)
  claim leads_into(route.flight(shift), route.flight(shift + 1))

  prove survey.passed

  is_listed(route.flight(shift))
  is_listed(route.flight(shift + 1))
}

proof fn is_listed(flight: Flight) { claim flights.has(flight) }
