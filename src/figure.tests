import random
import ./film { Film }

test "the hands and the feet are drawn where the pose puts them" (seed: Int, frame: u16) {
  var rng = random.new(seed), sheet = Sheet(seed, 0)
  cousins = family.choose(edit rng, colors.red)
  cousin = cousins[rng.below(4)]
  way_up = Film(seed).party.route
  (body, couch) = (pose.carrying(way_up, cousin, Int(frame)), way_up.sofa(Int(frame)))
  _ = draw(edit sheet, cousin, body, couch, Int(frame))
  for hand in body.hands {
    expect sheet.marks.any(
      mark => mark.ink.color == cousin.skin and (mark.points[0] - project(hand)).length() < 2.0
    )
  }

  for foot in body.feet {
    expect sheet.marks.any(
      mark => mark.ink.color == colors.black and (mark.points[0] - project(foot.at)).length() < 18.0
    )
  }
}

test "arms and legs are drawn through the elbows and knees of the pose" (seed: Int, frame: u16) {
  var rng = random.new(seed), sheet = Sheet(seed, 0)
  cousin = family.choose(edit rng, colors.red)[rng.below(4)]
  way_up = Film(seed).party.route
  (body, couch) = (pose.carrying(way_up, cousin, Int(frame)), way_up.sofa(Int(frame)))
  _ = draw(edit sheet, cousin, body, couch, Int(frame))
  tubes = sheet.marks.filter(mark => mark.ink.width == 11)
  for limb in [0, 1].flat_map(i => [body.arm(cousin.build, couch, i), body.leg(cousin, couch, i)]) {
    expect tubes.any(
      tube => [limb.root, limb.joint, limb.end].all(
        part => tube.points.any(at => (at - project(part)).length() < 3.0)
      )
    )
  }
}
