// What several modules' tests share.
import ./geometry { Spot }
import ./rota { Rota }
import ./route { Route }
import ./sofa { Sofa }

// A shift's movement depends only on the sofa's length, the helper's corner and the mishap. These
// six routes have every mix of those that a seed can choose.
pub fn every_route() -> List<Route> {
  rota = Rota.of([:upper_outer, :lower_inner, :upper_inner, :lower_outer]) else panic("they differ")
  var routes = List<Route>()
  for length in sofa.Length.all {
    routes.push(Route { rota, length, mishaps: [:heave, :slip, :duck, :squeeze] })
    routes.push(Route { rota, length, mishaps: [:slip, :heave, :squeeze, :duck] })
  }

  routes
}

// Spots all over a box that holds the whole sofa, from its feet to the top of its back.
pub fn shell(couch: Sofa) -> List<Spot> {
  var spots = List<Spot>()
  for i in -10..=10 {
    along = couch.length.half * F64(i) / 10.0
    for j in -3..=3 {
      out = sofa.half_depth * F64(j) / 3.0
      spots.push(couch.at(along, out, -sofa.leg_height))
      spots.push(couch.at(along, out, if j <= -1 { sofa.back_height } else { sofa.arm_height }))
    }
  }

  spots
}
