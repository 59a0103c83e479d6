import ./film { Film }
import ./samples { every_route, shell }
import ./tower

test "the sofa clears the wall, the pillar, the stairs and the flight above, in every frame" {
  route = each(every_route())
  for frame in 0..rota.frames {
    couch = route.sofa(frame)
    for at in shell(couch) {
      expect tower.pillar_radius + 0.03 < tower.radius_of(at) < tower.wall_radius - 0.03
      expect 0.03 < at.z - tower.floor_under(at, couch.bearing).z < tower.storey_height - 0.3
    }
  }
}

test "the sofa keeps its shape" {
  route = each(every_route())
  for frame in 0..rota.frames {
    couch = route.sofa(frame)
    for (a, b) in [(couch.along, couch.out), (couch.out, couch.top), (couch.top, couch.along)] {
      expect (a.length() - 1.0).abs() < 1e-9 and a.dot(b).abs() < 1e-9
    }
  }
}

test "the sofa never jumps, and a loop later it's just the same, four storeys up" {
  route = each(every_route())
  climb = geometry.up(4.0 * tower.storey_height)
  for frame in -1..rota.frames {
    for corner in Corner.all {
      here = route.sofa(frame).corner(corner)
      expect (route.sofa(frame + 1).corner(corner) - here).length() < 0.17
      expect (route.sofa(frame + rota.frames).corner(corner) - climb - here).length() < 1e-9
    }
  }
}

test "the sofa waits while the cousins change places" {
  route = each(every_route())
  frame = each(0..4) * rota.shift_frames
  for beat in rota.stop_beat..rota.shift_frames {
    expect (route.bearing(frame + beat) - route.bearing(frame + rota.shift_frames)).abs() < 1e-9
  }
}

test "a seed chooses only the changeovers that the other tests try" (seed: Int) {
  chosen = Film(seed).party.route
  expect samples.possible_routes().has(chosen)
  tried = every_route().flat_map(route => samples.features(route))
  expect samples.features(chosen).all(feature => tried.has(feature))
  expect Mishap.all.all(mishap => chosen.mishaps.has(mishap))
}

test "the other tests try all twelve changeovers, each of them where the loop joins too" {
  (from, to) = (each(Corner.all), each(Corner.all))
  expect every_route().any(route => route.rota.order[3] == from and route.rota.order[0] == to)
    == (from != to)
}

test "the other tests try every flight with the curtains down" {
  bare = every_route().filter(route => not route.has_curtains)
  tried = bare.flat_map(route => List.filled_by(4, shift => route.flight(shift)))
  for route in samples.possible_routes() {
    expect tried.has(route.flight(0))
    if route.rota.rider(3).out > 0.0 { expect bare.any(one => one.flight(3) == route.flight(3)) }
  }
}
