// Draws the sofa and everyone with it, in an order that puts nearer things in front.
import ./crayon { Sheet }
import ./family { Cousin }
import ./figure
import ./flipbook { Cel }
import ./geometry { Spot }
import ./pose { Pose }
import ./route { Route }
import ./sofa { Sofa }
import ./tower
import ./upholstery { Upholstery }

// `cousins` is in the order of their corners.
pub data Party { route: Route, upholstery: Upholstery, cousins: List<Cousin> }

// Something that stands beside the sofa.
data Neighbor { cel: Cel, depth: F64, is_in_front: Bool }

// The layer of the nearest tread under any of these spots, so that their own treads don't hide
// them.
fn layer_over(spots: [Spot]) -> Int {
  layers = spots.map(at => tower.tread_layer(tower.tread_at(tower.bearing_of(at, 0.0))))
  layers.max() else panic("there are no spots")
}

fn standing(take sheet: Sheet, couch: Sofa, cousin: Cousin, body: Pose, frame: Int) -> Neighbor {
  figure.draw(edit sheet, cousin, body, frame)
  Neighbor {
    cel: Cel {
      layer: layer_over([body.hips, body.feet[0].at, body.feet[1].at]),
      marks: sheet.marks,
    },
    depth: body.hips.y,
    is_in_front: if cousin.corner.out > 0.0 {
      body.facing.y < 0.0
    } else {
      couch.along.y * cousin.corner.along > 0.0
    },
  }
}

// Puts the sofa among its neighbors. A cel moves to a later layer if that's needed to keep it in
// front of an earlier one, but the sofa never moves to the other side of the pillar.
fn in_order(take couch: Cel, take neighbors: List<Neighbor>) -> List<Cel> {
  neighbors.sort_by(neighbor => neighbor.depth)
  var behind = List<Cel>(), in_front = List<Cel>()
  for neighbor in take neighbors {
    if neighbor.is_in_front { in_front.push(neighbor.cel) } else { behind.push(neighbor.cel) }
  }

  for cel in behind {
    if (cel.layer < tower.pillar_layer) == (couch.layer < tower.pillar_layer) {
      couch.layer = max(couch.layer, cel.layer)
    }
  }

  for edit cel in in_front { cel.layer = max(cel.layer, couch.layer) }
  behind + [couch] + in_front
}

// `new_sheet` gives a clean sheet for each number.
pub fn Party.cels(self, frame: Int, new_sheet: fn(Int) -> Sheet) -> List<Cel> {
  couch = @route.sofa(frame)
  var neighbors = List<Neighbor>()
  for i, cousin in @cousins {
    if @route.rota.duty(cousin.corner, frame) != :carrying { continue }
    neighbors.push(
      standing(new_sheet(1 + i), couch, cousin, pose.carrying(@route, cousin, frame), frame)
    )
  }

  var sheet = new_sheet(0)
  @upholstery.draw(edit sheet, couch, (edit _) => {})
  in_order(Cel { layer: layer_over([couch.origin]), marks: sheet.marks }, neighbors)
}
