// What several modules' tests share.
import random
import ./family { Cousin }
import ./gait
import ./geometry { Spot }
import ./rota { Corner, Rota }
import ./route { Flight, Mishap, Route }
import ./sofa { Sofa }

pub type FrameNumber = Int where 0 <= it < rota.frames

// All 288 routes that a seed can choose.
pub fn possible_routes() -> List<Route> {
  arrangements: List<[Mishap; 4]> = [
    [:heave, :slip, :duck, :squeeze],
    [:slip, :heave, :squeeze, :duck],
    [:heave, :slip, :squeeze, :duck],
    [:slip, :heave, :duck, :squeeze],
  ]
  var routes = List<Route>()
  for n in 0..256 {
    order = [Corner.all[n / 64], Corner.all[n / 16 % 4], Corner.all[n / 4 % 4], Corner.all[n % 4]]
    rota = Rota.of(order) else continue
    for length in sofa.Length.all {
      for mishaps in arrangements { routes.push(Route { rota, length, mishaps }) }
    }
  }

  routes
}

// A frame only depends on its own flight and the nearer of the two beside it. So what matters about
// a route is which flights follow which, and who takes over from whom where the loop joins.
pub type Feature = changeover(Flight, Flight) | join(Corner, Corner)

pub fn features(route: Route) -> List<Feature> {
  List.filled_by(4, shift => Feature.changeover(route.flight(shift), route.flight(shift + 1)))
    + [Feature.join(route.rota.rider(-1), route.rota.rider(0))]
}

fn covering_routes() -> List<Route> {
  var routes = List<Route>(), seen = Set<Feature>()
  for wanted in reverse 1..=5 {
    for route in possible_routes() {
      if features(route).count(feature => not seen.has(feature)) < wanted { continue }
      seen.extend(features(route))
      routes.push(route)
    }
  }

  routes
}

// Only a flight with the helper at an outer corner has a curtain to lose. Each of those comes last
// in one of these routes, since that's when the question is asked.
fn bare_routes() -> List<Route> {
  var routes = List<Route>(), seen = Set<Flight>()
  for route in possible_routes() {
    last = route.flight(3)
    if last.helper.out < 0.0 or seen.has(last) { continue }
    seen.add(last)
    routes.push(Route { ..route, has_curtains: false })
  }

  routes
}

const covering = covering_routes() + bare_routes()

// A few dozen routes, which between them have every feature of every possible one, and every flight
// with the curtains down.
pub fn every_route() -> List<Route> { covering }

// Spots all over a box that holds the whole sofa, from its feet to the top of its back.
pub fn shell(couch: Sofa) -> List<Spot> {
  var spots = List<Spot>()
  for i in -10..=10 {
    along = couch.length.half * F64(i) / 10.0
    for j in -3..=3 {
      out = sofa.half_depth * F64(j) / 3.0
      spots.push(couch.at(along, out, -sofa.leg_height))
      spots.push(couch.at(along, out, if j <= -1 { sofa.back_height } else { sofa.arm_height }))
    }
  }

  spots
}

// A carrier's movement depends only on their corner, build and gait, and this has every mix of
// those. A rider's depends on their pastime too, and each corner and build has every one.
pub fn every_cousin() -> List<Cousin> {
  var rng = random.new(0), cousins = List<Cousin>()
  for cousin in family.choose(edit rng, 0) {
    for build in family.Build.all {
      for i, walk in gait.Gait.all {
        pastime = family.Pastime.all[i % family.Pastime.all.size]
        cousins.push(Cousin { ..cousin, build, gait: walk, pastime })
      }
    }
  }

  cousins
}

expect family.Pastime.all.size <= gait.Gait.all.size
