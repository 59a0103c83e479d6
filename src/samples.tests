// What several modules' tests share.
import random
import ./family { Cousin }
import ./gait
import ./geometry { Spot }
import ./rota { Rota }
import ./route { Route }
import ./sofa { Sofa }

// A shift's movement depends only on the sofa's length, the helper's corner and the mishap. These
// six routes have every mix of those that a seed can choose.
pub fn every_route() -> List<Route> {
  rota = Rota.of([:upper_outer, :lower_inner, :upper_inner, :lower_outer]) else panic("they differ")
  var routes = List<Route>()
  for length in sofa.Length.all {
    routes.push(Route { rota, length, mishaps: [:heave, :slip, :duck, :squeeze] })
    routes.push(Route { rota, length, mishaps: [:slip, :heave, :squeeze, :duck] })
  }

  routes
}

// Spots all over a box that holds the whole sofa, from its feet to the top of its back.
pub fn shell(couch: Sofa) -> List<Spot> {
  var spots = List<Spot>()
  for i in -10..=10 {
    along = couch.length.half * F64(i) / 10.0
    for j in -3..=3 {
      out = sofa.half_depth * F64(j) / 3.0
      spots.push(couch.at(along, out, -sofa.leg_height))
      spots.push(couch.at(along, out, if j <= -1 { sofa.back_height } else { sofa.arm_height }))
    }
  }

  spots
}

// A cousin's movement depends only on their corner, build and gait, and this has every mix of
// those.
pub fn every_cousin() -> List<Cousin> {
  var rng = random.new(0), cousins = List<Cousin>()
  for cousin in family.choose(edit rng, 0) {
    for build in family.Build.all {
      for walk in gait.Gait.all { cousins.push(Cousin { ..cousin, build, gait: walk }) }
    }
  }

  cousins
}
