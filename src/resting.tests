import ./obstacles { Obstacle }
import ./samples { every_cousin, every_route }
import ./tower

fn pose_of(route: Route, cousin: Cousin, frame: Int) -> Pose {
  if route.rota.resting(frame) == cousin.corner {
    resting(route, cousin, frame)
  } else {
    pose.carrying(route, cousin, frame)
  }
}

test "nobody jumps from one frame to the next, not even where the loop joins" {
  route = each(every_route())
  for cousin in every_cousin() {
    var last =
      pose_of(route, cousin, rota.frames - 1).head(cousin.build) - up(4.0 * tower.storey_height)
    for frame in 0..rota.frames {
      head = pose_of(route, cousin, frame).head(cousin.build)
      expect (head - last).length() < 0.5
      last = head
    }
  }
}

test "whoever rests has no hand on their corner, and clears the tower and the obstacles" {
  route = each(every_route())
  for cousin in every_cousin() {
    for frame in 0..rota.frames {
      if route.rota.resting(frame) != cousin.corner { continue }
      (body, shift) = (resting(route, cousin, frame), rota.shift_of(frame))
      grips = pose.grips(route.sofa(frame), cousin.corner)
      expect body.hands.all(hand => not grips.has(hand))

      (head, radius) = (body.head(cousin.build), cousin.build.head)
      expect tower.pillar_radius + radius < tower.radius_of(head) < tower.wall_radius - radius
      obstacle = Obstacle(route.mishap(shift), shift)
      expect obstacle.clearance(head) > radius
      expect body.hands.all(hand => obstacle.clearance(hand) > 0.0)
    }
  }
}

test "the rider is on the cushions all the way up" {
  route = each(every_route())
  for cousin in every_cousin() {
    for frame in 0..rota.frames {
      if route.rota.duty(cousin.corner, frame) != :riding { continue }
      hips = route.sofa(frame).measure(resting(route, cousin, frame).hips)
      expect hips.x.abs() < 0.3 and hips.y.abs() < 0.15 and 0.0 < hips.z - seat_height < 0.11
    }
  }
}

test "a cousin bows to the gap, with a foot on the stairs" {
  route = each(every_route())
  for cousin in every_cousin() {
    frame = shift_frames * (route.rota.order.find(cousin.corner) else panic("all rest"))
      + thanks_beat
      + 10
    body = resting(route, cousin, frame)
    expect body.spine.dot(level(route.sofa(frame).corner(cousin.corner) - body.hips)) > 0.6
    expect body.feet.any(foot => foot.is_planted)
  }
}

expect is_tucked_in(rota.frames - 1) and is_tucked_in(0)
