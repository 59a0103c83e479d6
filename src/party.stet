// Draws the sofa and everyone with it, in an order that puts nearer things in front.
import ./blanket { Blanket }
import ./drape { Tail }
import ./family { Cousin }
import ./figure { Face }
import ./flipbook { Cel }
import ./geometry { Point }
import ./hiding
import ./pose { Pose }
import ./resting
import ./rota { Corner }
import ./route { Route }
import ./sheets
import ./sofa { Sofa }
import ./tower { layer_over }
import ./upholstery { Upholstery }

// `cousins` is in the order of their corners.
pub data Party { route: Route, upholstery: Upholstery, blanket: Blanket, cousins: List<Cousin> }

// A cel, and the face of the cousin who's drawn on it, if anybody is.
pub data Cutout { cel: Cel, face: Face? = none }

// Something that stands beside the sofa.
data Neighbor { cutout: Cutout, depth: F64, is_in_front: Bool }

// Whether a corner's cousin is nearer than the sofa. The outer two stand partly beside it.
fn stands_in_front(couch: Sofa, corner: Corner) -> Bool {
  couch.along.y * corner.along + couch.out.y * max(corner.out, 0.0) > 0.0
}

fn standing(seed: Int, couch: Sofa, cousin: Cousin, body: Pose, frame: Int) -> Neighbor {
  var sheet = sheets.for_frame(seed, frame, :cousin(cousin.corner))
  face = figure.draw(edit sheet, cousin, body, couch, frame)
  layer = layer_over([body.hips, body.feet[0].at, body.feet[1].at])
  Neighbor {
    cutout: Cutout { cel: Cel { layer, marks: sheet.marks }, face },
    depth: body.hips.y,
    is_in_front: stands_in_front(couch, cousin.corner),
  }
}

// Puts the sofa among its neighbors. A cel moves to a later layer if that's needed to keep it in
// front of an earlier one, but the sofa never moves to the other side of the pillar.
fn in_order(take couch: Cutout, take neighbors: List<Neighbor>) -> List<Cutout> {
  neighbors.sort_by(neighbor => neighbor.depth)
  var behind = List<Cutout>(), in_front = List<Cutout>()
  for neighbor in take neighbors {
    if neighbor.is_in_front { in_front.push(neighbor.cutout) } else { behind.push(neighbor.cutout) }
  }

  for Cutout { cel, .. } in behind {
    if (cel.layer < tower.pillar_layer) == (couch.cel.layer < tower.pillar_layer) {
      couch.cel.layer = max(couch.cel.layer, cel.layer)
    }
  }

  for edit cutout in in_front { cutout.cel.layer = max(cutout.cel.layer, couch.cel.layer) }
  behind + [couch] + in_front
}

// The sofa, with the blanket on it, and the rider if they're aboard. `spreads` is by corner.
fn Party.sofa_cutout(self, seed: Int, frame: Int, rider: Cousin, spreads: [F64]) -> Cutout {
  var sheet = sheets.for_frame(seed, frame, :sofa), face: Face? = none
  (couch, rest) = (@route.sofa(frame), @pose(rider, frame))
  is_tucked_in = resting.is_tucked_in(frame)
  airing = hiding.airing(@route, frame)
  @upholstery.draw(edit sheet, couch, (edit cushions) => {
    for i, corner in Corner.all {
      @blanket.draw_train(edit cushions, couch, corner, spreads[i], frame)
    }

    if is_tucked_in { face = figure.draw(edit cushions, rider, rest, couch, frame) }
    @blanket.draw_middle(edit cushions, couch, rest.hands, airing, frame)
    if is_tucked_in and airing == 0.0 { figure.draw_pastime(edit cushions, rider, rest, frame) }
    if not is_tucked_in and resting.is_aboard(frame) {
      face = figure.draw(edit cushions, rider, rest, couch, frame)
    }
  })

  for i, corner in Corner.all {
    if drape.needs_tuck(couch, corner, spreads[i]) {
      @blanket.draw_tuck(edit sheet, couch, corner, frame)
    }
  }

  Cutout { cel: Cel { layer: layer_over([couch.origin]), marks: sheet.marks }, face }
}

pub fn Party.pose(self, cousin: Cousin, frame: Int) -> Pose {
  if @route.rota.duty(cousin.corner, frame) is :carrying {
    pose.carrying(@route, cousin, frame)
  } else {
    resting.resting(@route, cousin, frame)
  }
}

// Where the middle of each cousin's head is on the paper.
pub fn Party.heads(self, frame: Int) -> List<Point> {
  @cousins.map(cousin => tower.project(@pose(cousin, frame).head(cousin.build)))
}

pub fn Party.cutouts(self, seed: Int, frame: Int) -> List<Cutout> {
  couch = @route.sofa(frame)
  rider = @cousins[Int(@route.rota.resting(frame))]
  spreads = Corner.all.map(corner => F64(hiding.blanket_spread(@route, corner, frame)) / 100.0)
  var neighbors = List<Neighbor>(), spills = List<Cutout>()
  for i, cousin in @cousins {
    if spreads[i] > 0.0 {
      Tail { hanging, spill, depth, is_in_front } =
        Tail(seed, @blanket, couch, cousin.corner, spreads[i], frame)
      neighbors.push(Neighbor { cutout: Cutout { cel: hanging }, depth, is_in_front })
      spills.push(Cutout { cel: spill })
    }

    if cousin.corner == rider.corner and resting.is_aboard(frame) { continue }
    neighbors.push(standing(seed, couch, cousin, @pose(cousin, frame), frame))
  }

  spills + in_order(@sofa_cutout(seed, frame, rider, spreads), neighbors)
}
