import ./samples { every_cousin, every_route }

// Checks every frame in which anybody carries, on any of the routes.
fn check_carriers(check: fn(Route, Cousin, Int, Pose)) {
  route = each(every_route())
  for cousin in every_cousin() {
    for frame in 0..rota.frames {
      if route.rota.duty(cousin.corner, frame) is :carrying {
        check(route, cousin, frame, carrying(route, cousin, frame))
      }
    }
  }
}

// How far a spot is outside the sofa's frame and arms.
fn distance_from(couch: Sofa, at: Spot) -> F64 {
  place = couch.measure(at) - up(sofa.arm_height / 2.0)
  beyond = place.abs() - spot(couch.length.half, half_depth, sofa.arm_height / 2.0)
  beyond.max(up(0.0)).length() + min(max(beyond.x, max(beyond.y, beyond.z)), 0.0)
}

test "a carrier has both hands on their own corner, without stretching" {
  check_carriers((route, cousin, frame, pose) => {
    couch = route.sofa(frame)
    for hand in pose.hands {
      expect distance_from(couch, hand).abs() < 1e-9
      expect (hand - couch.corner(cousin.corner)).length() < 0.35
      expect (hand - pose.neck(cousin.build)).length() <= cousin.build.arm + 1e-9
    }
  })
}

test "a carrier always has a foot on a tread, which doesn't slide, and no foot goes through one" {
  check_carriers((route, cousin, frame, pose) => {
    expect pose.feet.any(foot => foot.is_planted)
    next = carrying(route, cousin, frame + 1)
    for i, foot in pose.feet {
      height = foot.at.z - tower.floor_under(foot.at, route.bearing(frame)).z
      expect if foot.is_planted { height == 0.0 } else { height >= 0.0 }
      expect tower.pillar_radius + 0.1 < tower.radius_of(foot.at) < tower.wall_radius - 0.05
      expect (foot.at - pose.hips).length() <= cousin.build.leg + 1e-9
      if foot.is_planted and next.feet[i].is_planted {
        expect (next.feet[i].at - foot.at).length() < 1e-8
      }
    }
  })
}

// Unlike bodies.tests, this counts the marbles, and the space over the seat.
test "a carrier's head and hips clear the tower, the sofa and the obstacles" {
  check_carriers((route, cousin, frame, pose) => {
    (couch, shift, build) = (route.sofa(frame), rota.shift_of(frame), cousin.build)
    for (at, radius) in [(pose.head(build), build.head), (pose.hips, build.girth)] {
      expect tower.pillar_radius < tower.radius_of(at) - radius
      expect tower.radius_of(at) + radius < tower.wall_radius
      expect at.z > tower.floor_under(at, couch.bearing).z
      for storey in shift - 1..=shift + 1 {
        expect Obstacle(route.mishap(storey), storey).clearance(at) > radius
      }
    }

    // Hips may press into the upholstery. A head may not, nor lean in between the sofa's arms.
    expect distance_from(couch, pose.hips) > build.girth / 2.0
    expect distance_from(couch, pose.head(build)) >= build.head

    // A bottom may brush the step behind by 7 cm.
    tread = tower.tread_at(tower.bearing_of(pose.hips, couch.bearing))
    for step in tread..=tread + 2 {
      before = max(-pose.hips.dot(tower.uphill(F64(step) * tower.tread_angle)), 0.0)
      above = max(pose.hips.z - tower.tread_height(step), 0.0)
      expect geometry.point(before, above).length() >= build.girth - 0.07
    }
  })
}
