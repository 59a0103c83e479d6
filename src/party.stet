// Draws the sofa and everyone with it, in an order that puts nearer things in front.
import ./crayon { Sheet }
import ./family { Cousin }
import ./figure
import ./flipbook { Cel }
import ./geometry { Spot }
import ./pose { Pose }
import ./resting
import ./rota { Corner }
import ./route { Route }
import ./sofa { Sofa }
import ./tower
import ./upholstery { Upholstery }

// `cousins` is in the order of their corners.
pub data Party { route: Route, upholstery: Upholstery, cousins: List<Cousin> }

// Something that stands beside the sofa.
data Neighbor { cel: Cel, depth: F64, is_in_front: Bool }

// The layer of the nearest tread under any of these spots, so that their own treads don't hide
// them.
fn layer_over(spots: [Spot]) -> Int {
  layers = spots.map(at => tower.tread_layer(tower.tread_at(tower.bearing_of(at, 0.0))))
  layers.max() else panic("there are no spots")
}

// Whether a corner's cousin is nearer than the sofa. The outer two stand partly beside it.
fn stands_in_front(couch: Sofa, corner: Corner) -> Bool {
  couch.along.y * corner.along + couch.out.y * max(corner.out, 0.0) > 0.0
}

fn standing(take sheet: Sheet, couch: Sofa, cousin: Cousin, body: Pose, frame: Int) -> Neighbor {
  figure.draw(edit sheet, cousin, body, frame)
  Neighbor {
    cel: Cel {
      layer: layer_over([body.hips, body.feet[0].at, body.feet[1].at]),
      marks: sheet.marks,
    },
    depth: body.hips.y,
    is_in_front: stands_in_front(couch, cousin.corner),
  }
}

// Puts the sofa among its neighbors. A cel moves to a later layer if that's needed to keep it in
// front of an earlier one, but the sofa never moves to the other side of the pillar.
fn in_order(take couch: Cel, take neighbors: List<Neighbor>) -> List<Cel> {
  neighbors.sort_by(neighbor => neighbor.depth)
  var behind = List<Cel>(), in_front = List<Cel>()
  for neighbor in take neighbors {
    if neighbor.is_in_front { in_front.push(neighbor.cel) } else { behind.push(neighbor.cel) }
  }

  for cel in behind {
    if (cel.layer < tower.pillar_layer) == (couch.layer < tower.pillar_layer) {
      couch.layer = max(couch.layer, cel.layer)
    }
  }

  for edit cel in in_front { cel.layer = max(cel.layer, couch.layer) }
  behind + [couch] + in_front
}

// `new_sheet` gives a clean sheet for each number.
pub fn Party.cels(self, frame: Int, new_sheet: fn(Int) -> Sheet) -> List<Cel> {
  couch = @route.sofa(frame)
  var neighbors = List<Neighbor>()
  rider = @cousins[Int(@route.rota.resting(frame))]
  rest = resting.resting(@route, rider, frame)
  is_aboard = resting.height_climbed(frame) > 0.5
  if not is_aboard {
    neighbors.push(standing(new_sheet(5), couch, rider, rest, frame))
  }

  for i, cousin in @cousins {
    if @route.rota.duty(cousin.corner, frame) != :carrying { continue }
    neighbors.push(
      standing(new_sheet(1 + i), couch, cousin, pose.carrying(@route, cousin, frame), frame)
    )
  }

  var sheet = new_sheet(0)
  @upholstery.draw(edit sheet, couch, (edit cushions) => {
    if is_aboard { figure.draw(edit cushions, rider, rest, frame) }
    if @route.rota.duty(rider.corner, frame) is :riding {
      figure.draw_pastime(edit cushions, rider, rest, frame)
    }
  })

  in_order(Cel { layer: layer_over([couch.origin]), marks: sheet.marks }, neighbors)
}
