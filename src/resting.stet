// Poses the cousin who isn't carrying: riding, climbing on and off, and thanking the gap.
import ./family { Cousin }
import ./gait { Foot }
import ./geometry { Spot, cos, ease, level, sin, up }
import ./hiding
import ./pose { Pose }
import ./rota { climb_beat, shift_frames, stop_beat, swap_beat, thanks_beat }
import ./route { Route }
import ./sofa { Sofa, arm_height, seat_height }

fn both<T, R>(pair: [T; 2], f: fn(T) -> R) -> [R; 2] { [f(pair[0]), f(pair[1])] }

fn dangling(at: Spot) -> Foot { Foot { at, is_planted: false } }

// A pose between two others. It rises by its own share, so that it can go up before it goes across.
fn blend(from: Pose, to: Pose, across: F64, upward: F64) -> Pose {
  Pose {
    hips: between(from.hips, to.hips, across, upward),
    spine: from.spine.mix(to.spine, across).normalize_or_zero(),
    facing: level(from.facing.mix(to.facing, across)),
    hands: both([0, 1], i => between(from.hands[i], to.hands[i], across, upward)),
    feet: both([0, 1], i => dangling(between(from.feet[i].at, to.feet[i].at, across, upward))),
    mood: if across < 0.5 { from.mood } else { to.mood },
  }
}

fn between(from: Spot, to: Spot, across: F64, upward: F64) -> Spot {
  Spot.of(from.xy().mix(to.xy(), across), from.z + (to.z - from.z) * upward)
}

fn sitting(couch: Sofa, cousin: Cousin, frame: Int) -> Pose {
  hips = couch.at(0.0, 0.02, seat_height + 0.05)
  spine = (couch.top + up(1.2)).normalize_or_zero()
  neck = hips + spine * cousin.build.torso
  swing = sin(F64(frame) * 45.0)
  (left, right) = match cousin.pastime {
    :waving => (couch.along * (0.4 + 0.1 * swing) + up(0.2), couch.along * -0.35 - up(0.3))
    :conducting =>
      (couch.along * 0.36 + up(0.15 * swing), couch.along * -0.38 + up(0.2 - 0.15 * swing))
    :reading => (
      couch.out * 0.28 + couch.along * 0.17 - up(0.1),
      couch.out * 0.28 - couch.along * 0.17 - up(0.1),
    )
    :lollipop => (
      couch.out * 0.2 + couch.along * (0.2 + 0.04 * swing) - up(0.1),
      couch.along * -0.35 - up(0.3),
    )
    :dozing => (couch.out * 0.2 - up(0.25), couch.out * 0.2 - couch.along * 0.1 - up(0.25))
  }

  Pose {
    hips,
    spine,
    facing: level(couch.out),
    hands: [neck + left, neck + right],
    feet: both(
      [1.0, -1.0],
      side => dangling(
        couch.at(side * 0.11, 0.44 + side * swing * 0.04, 0.07 + side * swing * 0.05)
      ),
    ),
    mood: :cheerful,
  }
}

// The legs are well back on the sofa, which keeps the knees off the head of the cousin below.
fn lying(couch: Sofa, cousin: Cousin) -> Pose {
  feet_end = 0.12 - couch.length.half
  Pose {
    hips: couch.at(-0.18, 0.03, seat_height + 0.1),
    spine: (couch.along + couch.top * 0.16).normalize_or_zero(),
    facing: level(couch.out),
    hands: [couch.at(-0.05, 0.2, seat_height + 0.22), couch.at(0.12, 0.44, 0.14)],
    feet: both([-0.1, 0.04], out => dangling(couch.at(feet_end, out, arm_height + 0.02))),
    mood: if cousin.pastime is :dozing { :asleep } else { :alarmed },
  }
}

fn riding(route: Route, cousin: Cousin, frame: Int) -> Pose {
  couch = route.sofa(frame)
  (mishap, trouble) = (route.mishap(rota.shift_of(frame)), route.trouble(frame))
  var seated = sitting(couch, cousin, frame)
  if trouble > 0.4 { seated.mood = :alarmed }

  beat = F64(rota.beat_of(frame))
  nap = if cousin.pastime is :dozing {
    ease(4.0, 14.0, beat) * ease(F64(stop_beat), F64(stop_beat - 8), beat)
  } else {
    0.0
  }

  airing = hiding.airing(route, frame)
  neck = seated.neck(cousin.build)
  for i, edit hand in seated.hands {
    raised = geometry.spot(F64(i) * 0.66 - 0.33, 0.0, 0.42 + 0.05 * sin(beat * 90.0))
    hand = hand.mix(neck + raised, airing)
  }

  flat = max(nap * (1.0 - airing), if mishap is :duck { trouble } else { 0.0 })
  blend(seated, lying(couch, cousin), flat, flat)
}

// Crouched on the arm of the sofa, halfway between the stairs and the cushions.
fn perched(couch: Sofa, cousin: Cousin) -> Pose {
  end = cousin.corner.along
  along = end * (couch.length.half - sofa.padding / 2.0)
  hips = couch.at(along, 0.1, arm_height) + up(0.26)
  Pose {
    hips,
    spine: (up(1.0) - level(couch.along) * end * 0.6).normalize_or_zero(),
    facing: level(couch.along) * -end,
    hands: [
      couch.at(along - end * 0.25, -0.28, sofa.back_height - 0.1),
      couch.at(along, 0.3, arm_height),
    ],
    feet: both([0.0, 0.2], out => dangling(couch.at(along, out, arm_height))),
    mood: :straining,
  }
}

// Standing by their own corner with their hands off it, and bowing to it if it's time to.
fn standing_by(route: Route, cousin: Cousin, frame: Int) -> Pose {
  (couch, beat) = (route.sofa(frame), F64(rota.beat_of(frame)))
  var body = pose.carrying(route, cousin, frame)
  bow = pose.bow(frame)

  // The outer two are too near the sofa to bow straight at it, so their heads go beside it.
  aim = level(body.facing + level(couch.out) * max(cousin.corner.out, 0.0) * 0.4)
  body.spine = body.spine.mix(up(cos(48.0)) + aim * sin(48.0), bow).normalize_or_zero()
  body.mood = if beat < F64(swap_beat) { :polite } else { :cheerful }

  // One hand goes on the heart, and the other sweeps out behind. Afterward, both get a good shake.
  neck = body.neck(cousin.build)
  shake = up(0.08 * sin(beat * 90.0))
  away = level(couch.along) * cousin.corner.along
  free = if beat < F64(swap_beat) {
    [neck + body.facing * 0.1 - up(0.16), neck + away * 0.3 + up(0.5 * bow - 0.35)]
  } else {
    [neck + away * 0.35 + up(0.2) + shake, neck - away * 0.3 + up(0.3) - shake]
  }

  release = ease(0.0, 4.0, (beat - (F64(swap_beat) - 0.5)).abs() + 0.5)
  for i, edit hand in body.hands { hand = hand.mix(free[i], release) }
  body
}

// How far a cousin has climbed, from 0 on the stairs, through a half on the arm, to 1 on the
// cushions.
fn height_climbed(frame: Int) -> F64 {
  beat = rota.beat_of(frame)
  if beat < stop_beat { return 1.0 }
  if beat < thanks_beat {
    return F64(thanks_beat - beat) / F64(thanks_beat - stop_beat)
  }

  F64(max(beat - climb_beat, 0)) / F64(shift_frames - climb_beat)
}

pub fn is_aboard(frame: Int) -> Bool { height_climbed(frame) >= 0.5 }

// The rider gets under the blanket a little before the shift ends, so that nothing changes all at
// once where the loop joins.
pub fn is_tucked_in(frame: Int) -> Bool { height_climbed(frame) >= 0.85 }

fn intended_pose(route: Route, cousin: Cousin, frame: Int) -> Pose {
  climbed = height_climbed(frame)
  if climbed == 0.0 { return standing_by(route, cousin, frame) }

  perch = perched(route.sofa(frame), cousin)
  if climbed < 0.5 {
    return blend(
      standing_by(route, cousin, frame),
      perch,
      ease(0.12, 0.55, climbed),
      ease(0.0, 0.46, climbed),
    )
  }

  blend(perch, riding(route, cousin, frame), ease(0.5, 0.95, climbed), ease(0.55, 1.0, climbed))
}

pub fn resting(route: Route, cousin: Cousin, frame: Int) -> Pose {
  var body = intended_pose(route, cousin, frame)
  couch = route.sofa(frame)
  _ = body.lean_clear(cousin.build, couch)

  // Going straight from one pose to another would take the hands and feet through the sofa's arm.
  for edit hand in body.hands { hand = couch.push_out(hand) }
  for edit foot in body.feet { foot.at = couch.push_out(foot.at) }
  body
}
