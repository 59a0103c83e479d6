// Checks that the cousins' whole bodies, and the blanket, keep out of things.
import ./blanket
import ./crayon { Sheet }
import ./drape
import ./family { Cousin }
import ./film { Film }
import ./geometry { Spot, spot }
import ./hiding
import ./obstacles { Obstacle }
import ./pose { Pose }
import ./resting
import ./rota { Corner }
import ./route { Route }
import ./samples { every_cousin, every_route }
import ./sofa { Sofa }
import ./tower

// A part of a body: everything within `radius` of the line between two spots.
data Part { from: Spot, to: Spot, radius: F64 }

// Half of the 11 pixels that a limb is drawn with.
const limb_radius = 0.035

fn limbs_of(cousin: Cousin, body: Pose, couch: Sofa) -> [pose.Limb; 4] {
  [
    body.arm(cousin.build, couch, 0),
    body.arm(cousin.build, couch, 1),
    body.leg(cousin, couch, 0),
    body.leg(cousin, couch, 1),
  ]
}

fn parts_of(cousin: Cousin, body: Pose, couch: Sofa) -> List<Part> {
  (build, head) = (cousin.build, body.head(cousin.build))
  var parts: List<Part> = [
    Part { from: head, to: head, radius: build.head },
    Part { from: body.hips, to: body.neck(build), radius: build.girth },
  ]
  for limb in limbs_of(cousin, body, couch) {
    parts.push(Part { from: limb.root, to: limb.joint, radius: limb_radius })
    parts.push(Part { from: limb.joint, to: limb.end, radius: limb_radius })
  }

  parts
}

// The spot on a part's line that's nearest to another spot.
fn Part.nearest(self, at: Spot) -> Spot {
  span = @to - @from
  if span.length_squared() == 0.0 { return @from }
  @from.mix(@to, ((at - @from).dot(span) / span.length_squared()).clamp(0.0, 1.0))
}

// Everyone who could be at a corner in a frame, each in their pose.
fn candidates(
  route: Route,
  cousins: [Cousin],
  corner: Corner,
  frame: Int,
  visit: fn(Cousin, Pose),
) {
  for cousin in cousins {
    if cousin.corner != corner { continue }
    if route.rota.resting(frame) != corner {
      visit(cousin, pose.carrying(route, cousin, frame))
      continue
    }

    for pastime in family.Pastime.all {
      rider = Cousin { ..cousin, pastime }
      visit(rider, resting.resting(route, rider, frame))
    }
  }
}

// Checks each pose that anybody could have, in every frame of the routes.
fn check_poses(check: fn(Sofa, Cousin, Pose)) {
  (route, cousins) = (each(every_route()), every_cousin())
  for frame in 0..rota.frames {
    couch = route.sofa(frame)
    for corner in Corner.all {
      candidates(route, cousins, corner, frame, (cousin, body) => check(couch, cousin, body))
    }
  }
}

// Checks every frame of the routes, with the parts of all who could be at each corner.
fn check_frames(check: fn(Route, Int, [List<Part>])) {
  (route, cousins) = (each(every_route()), every_cousin())
  for frame in 0..rota.frames {
    couch = route.sofa(frame)
    check(route, frame, Corner.all.map(corner => {
      var parts = List<Part>()
      candidates(
        route,
        cousins,
        corner,
        frame,
        (one, body) => parts.append(parts_of(one, body, couch)),
      )
      parts
    }))
  }
}

fn check_in_the_open(route: Route, frame: Int, parts: [Part]) {
  for part in parts {
    plan = Part { ..part, from: Spot.of(part.from.xy(), 0.0), to: Spot.of(part.to.xy(), 0.0) }
    expect plan.nearest(spot(0.0, 0.0, 0.0)).length() - part.radius > tower.pillar_radius
    expect max(plan.from.length(), plan.to.length()) + part.radius < tower.wall_radius
  }

  shift = rota.shift_of(frame)
  for storey in shift - 1..=shift + 1 {
    obstacle = Obstacle(route.mishap(storey), storey)

    // Marbles are there to be trodden on, and nobody strays three metres from the sofa.
    if obstacle.mishap is :slip or obstacle.clearance(route.sofa(frame).origin) > 3.0 { continue }
    solid = Part { from: obstacle.from, to: obstacle.to, radius: obstacle.girth }
    for part in parts {
      if obstacle.clearance(part.from) > (part.to - part.from).length() + part.radius { continue }
      expect room_between(part, solid) > 0.0
    }
  }
}

test "no part of a cousin is in the wall, the pillar or an obstacle" {
  set_time_limit(120s)
  check_frames((route, frame, corners) => {
    for parts in corners { check_in_the_open(route, frame, parts) }
  })
}

// A cloth that's stretched round some spots, as a thread between every two of them.
fn threads(spots: [Spot]) -> List<Part> {
  var parts = List<Part>()
  for i, from in spots {
    for to in spots[..i] { parts.push(Part { from, to, radius: 0.0 }) }
  }

  parts
}

// A tail that's all the way down: the column that it's wrapped round, the patch that it sweeps, its
// crumples, and the edges that are drawn, which are taken to be as far away as the corner.
fn tail_parts(couch: Sofa, corner: Corner, frame: Int) -> List<Part> {
  gap = hiding.Gap(couch, corner)
  rings = List.filled_by(8, i => gap.top + tower.around(F64(i) * 45.0, 0.16, 0.0))
    + List.filled_by(8, i => gap.floor + tower.around(F64(i) * 45.0, 0.18, -0.03))
  var parts = threads(rings + drape.swept_patch(couch, corner, frame))
  for at in drape.crumples(couch, corner) { parts.push(Part { from: at, to: at, radius: 0.12 }) }

  var sheet = Sheet(0, frame), spill = Sheet(0, frame)
  drape.draw(
    edit sheet,
    edit spill,
    blanket.Blanket { color: 0, check: 0 },
    couch,
    corner,
    1.0,
    frame,
  )
  for mark in sheet.marks.filter(mark => mark.ink.fill is not none)[..2] {
    for at in mark.points {
      offset = (at - tower.project(gap.top)) / tower.pixels_per_metre
      place = gap.top + spot(offset.x, 0.0, -offset.y)
      parts.push(Part { from: place, to: place, radius: 0.0 })
    }
  }

  parts
}

test "the blanket isn't in the wall, the pillar or an obstacle" {
  set_time_limit(120s)
  (route, cousins) = (each(every_route()), every_cousin())
  for frame in 0..rota.frames {
    couch = route.sofa(frame)
    for corner in Corner.all {
      if hiding.blanket_spread(route, corner, frame) == 0 { continue }
      check_in_the_open(route, frame, tail_parts(couch, corner, frame))
    }

    airing = hiding.airing(route, frame)
    for rider in cousins {
      if rider.corner != route.rota.resting(frame) { continue }
      hands = resting.resting(route, rider, frame).hands
      check_in_the_open(route, frame, threads(blanket.middle(couch, hands, airing, frame)))
    }
  }
}

// The room between two parts, which is negative if they overlap. Their lines come closest at one
// of the four ends, or else where they cross.
fn room_between(a: Part, b: Part) -> F64 {
  var tries: List<Spot> = [a.from, a.to, a.nearest(b.from), a.nearest(b.to)]
  (span, other) = (a.to - a.from, b.to - b.from)
  normal = span.cross(other)
  if normal.length_squared() > 1e-12 {
    share = (b.from - a.from).cross(other).dot(normal) / normal.length_squared()
    tries.push(a.from.mix(a.to, share.clamp(0.0, 1.0)))
  }

  distance = tries.map(at => (b.nearest(at) - at).length()).min() else panic("there are four")
  distance - a.radius - b.radius
}

test "parts that cross have no room between them, however far apart their ends are" {
  across = Part { from: spot(-1.0, 0.0, 0.0), to: spot(3.0, 0.0, 0.0), radius: 0.25 }
  height = each(0.0, 0.5, 2.0)
  over = Part { from: spot(0.0, -2.0, height), to: spot(0.0, 2.0, height), radius: 0.25 }
  expect room_between(across, over) == height - 0.5
}

// A box that's square to the sofa. It's just for skipping parts that are nowhere near each other.
data Bounds { low: Spot, high: Spot }

fn Part.bounds(self, couch: Sofa) -> Bounds {
  (from, to) = (couch.measure(@from), couch.measure(@to))
  padding = spot(@radius, @radius, @radius)
  Bounds { low: from.min(to) - padding, high: from.max(to) + padding }
}

fn Bounds.meets(self, other: Bounds) -> Bool {
  overlap = @high.min(other.high) - @low.max(other.low)
  overlap.x >= 0.0 and overlap.y >= 0.0 and overlap.z >= 0.0
}

fn bounds_of(couch: Sofa, parts: [Part]) -> Bounds {
  var all = parts[0].bounds(couch)
  for part in parts {
    one = part.bounds(couch)
    all = Bounds { low: all.low.min(one.low), high: all.high.max(one.high) }
  }

  all
}

test "no part of a cousin is in any part of another" {
  set_time_limit(120s)
  check_frames((route, frame, corners) => {
    couch = route.sofa(frame)
    bounds = corners.map(parts => bounds_of(couch, parts))
    for i in 0..4 {
      for j in 0..i {
        if not bounds[i].meets(bounds[j]) { continue }
        these = corners[i].filter(part => part.bounds(couch).meets(bounds[j]))
        if these.is_empty() { continue }
        nearby = bounds_of(couch, these)
        for other in corners[j] {
          if not other.bounds(couch).meets(nearby) { continue }
          for part in these { expect room_between(part, other) > 0.0 }
        }
      }
    }
  })
}

// Whether a spot is more than a hair inside the sofa's seat, arms or back.
fn is_in_sofa(couch: Sofa, at: Spot) -> Bool {
  place = couch.measure(at)
  (from_end, from_back) = (couch.length.half - place.x.abs(), sofa.half_depth + place.y)
  hair = 1e-9
  if min(min(from_end, from_back), min(sofa.half_depth - place.y, place.z)) < hair { return false }

  place.z < sofa.seat_height - hair
    or (place.z < sofa.arm_height - hair and from_end < sofa.padding - hair)
    or (place.z < sofa.back_height - hair and from_back < sofa.padding - hair)
}

test "no elbow, knee, hand or foot is in the sofa or the stairs" {
  set_time_limit(120s)
  check_poses((couch, cousin, body) => {
    [a, b, c, d] = limbs_of(cousin, body, couch)
    for at in [a.joint, b.joint, c.joint, d.joint, a.end, b.end, body.feet[0].at, body.feet[1].at] {
      expect not is_in_sofa(couch, at)
      expect at.z >= tower.floor_under(at, couch.bearing).z
    }
  })
}

test "no carrier stands where the helper does" {
  set_time_limit(120s)
  check_frames((route, frame, corners) => {
    helper = route.rota.resting(frame)
    gap = hiding.Gap(route.sofa(frame), helper)
    room = Part { from: gap.floor, to: gap.top, radius: hiding.gap_radius }
    for i, parts in corners {
      if Corner.all[i] == helper { continue }
      for part in parts {
        // No part of a body is half a metre long.
        if (part.from - gap.top).xy().length() < 0.9 { expect room_between(part, room) > 0.0 }
      }
    }
  })
}

test "a tall cousin's head stays out of the sofa's back as they slip down the stairs" {
  (party, frame) = (Film(141).party, 841)
  cousin = party.cousins[Int(Corner.lower_inner)]
  expect cousin.build is :lanky and party.route.mishap(rota.shift_of(frame)) is :slip
  expect not is_in_sofa(party.route.sofa(frame), party.pose(cousin, frame).head(cousin.build))
}

// How far a spot is from the sofa's seat, arms and back, or 0 if it's in one of them.
fn distance_from_sofa(couch: Sofa, at: Spot) -> F64 {
  place = couch.measure(at)
  (from_end, from_back) = (couch.length.half - place.x.abs(), sofa.half_depth + place.y)
  outside = spot(-from_end, place.y.abs() - sofa.half_depth, -place.z).max(spot(0.0, 0.0, 0.0))
  [seat, arm, back] = [
    spot(0.0, 0.0, place.z - sofa.seat_height),
    spot(from_end - sofa.padding, 0.0, place.z - sofa.arm_height),
    spot(0.0, from_back - sofa.padding, place.z - sofa.back_height),
  ].map(beyond => beyond.max(outside).length()) else panic("there are three")
  min(seat, min(arm, back))
}

test "no part of anybody's head is in the sofa" {
  set_time_limit(120s)
  check_poses((couch, cousin, body) => {
    expect distance_from_sofa(couch, body.head(cousin.build)) >= cousin.build.head
  })
}

fn is_in_stairs(couch: Sofa, at: Spot) -> Bool { at.z < tower.floor_under(at, couch.bearing).z }

test "a small waddler's shins stay out of the next step as they duck under the beam" {
  (party, frame) = (Film(13).party, 537)
  (couch, cousin) = (party.route.sofa(frame), party.cousins[Int(Corner.lower_outer)])
  expect cousin.gait is :waddle and party.route.mishap(rota.shift_of(frame)) is :duck
  leg = party.pose(cousin, frame).leg(cousin, couch, each(0, 1))
  for step in 0..=10 {
    expect not is_in_stairs(couch, leg.joint.mix(leg.end, F64(step) / 10.0))
  }
}

fn check_above_stairs(couch: Sofa, from: Spot, to: Spot) {
  // The stairs only climb, so they're highest under one of the ends.
  highest = max(tower.floor_under(from, couch.bearing).z, tower.floor_under(to, couch.bearing).z)
  if min(from.z, to.z) >= highest { return }
  for step in 0..=20 {
    expect not is_in_stairs(couch, from.mix(to, F64(step) / 20.0))
  }
}

test "no leg goes through a step, anywhere from the hip to the toe" {
  set_time_limit(120s)
  check_poses((couch, cousin, body) => {
    for i in 0..2 {
      leg = body.leg(cousin, couch, i)
      check_above_stairs(couch, leg.root, leg.joint)
      check_above_stairs(couch, leg.joint, leg.end)
      check_above_stairs(couch, leg.end, body.toe(i))
    }
  })
}
