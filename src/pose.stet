// Where each part of a cousin is.
import ./family { Cousin }
import ./gait { Foot, Station }
import ./geometry { Spot, cos, ease, level, sin, spot, up }
import ./obstacles { Obstacle }
import ./rota { Corner, climb_beat, swap_beat, thanks_beat }
import ./route { Route }
import ./sofa { Sofa, half_depth }
import ./tower

pub type Mood = cheerful | straining | alarmed | polite | asleep

// `spine` and `facing` are directions. Elbows and knees go wherever they have to.
pub data Pose {
  hips: Spot,
  spine: Spot,
  facing: Spot,
  hands: [Spot; 2],
  feet: [Foot; 2],
  mood: Mood,
}

pub fn Pose.neck(self, build: family.Build) -> Spot { @hips + @spine * build.torso }

pub fn Pose.head(self, build: family.Build) -> Spot { @neck(build) + @spine * build.head * 0.9 }

// Leans from the hips until the head is out of the sofa, and says whether there was any need to.
pub fn Pose.lean_clear(edit self, build: family.Build, couch: Sofa) -> Bool {
  for tries in 0..8 {
    head = couch.push_ball_out(@head(build), build.head) else return tries > 0
    @spine = (head - @hips).normalize_or_zero()
  }

  true
}

// An arm or a leg. Its `joint` is the elbow or the knee.
pub data Limb { root: Spot, joint: Spot, end: Spot }

// A limb from one spot to another, whose joint sticks out toward `bend` unless the sofa is in the
// way.
fn Limb.new(root: Spot, end: Spot, length: F64, bend: Spot, couch: Sofa) -> Limb {
  span = end - root
  axis = span.normalize_or_zero()
  jut = max(length * length - span.length_squared(), 0.0).sqrt() / 2.0
  joint = root.mix(end, 0.5) + (bend - axis * bend.dot(axis)).normalize_or_zero() * jut * 0.8
  Limb { root, joint: couch.push_out(joint), end }
}

// The arm that ends at `hands[i]`.
pub fn Pose.arm(self, build: family.Build, couch: Sofa, i: Int) -> Limb {
  (hand, other) = (@hands[i], @hands[1 - i])
  bend = (hand - other).normalize_or_zero() - @facing * 0.5 - up(0.8)
  Limb(@neck(build) - @spine * 0.05, hand, build.arm * 0.8, bend, couch)
}

// The direction from the middle of the body to the side that `feet[i]` is on.
pub fn Pose.outward(self, i: Int) -> Spot {
  spot(@facing.y, -@facing.x, 0.0) * if i == 0 { 1.0 } else { -1.0 }
}

// The leg that ends at the heel of `feet[i]`.
pub fn Pose.leg(self, cousin: Cousin, couch: Sofa, i: Int) -> Limb {
  heel = @feet[i].at + up(if cousin.gait is :tiptoe { 0.1 } else { 0.04 })
  bend = @facing + @outward(i) * cousin.gait.stance * 2.5 + up(0.3)
  var leg = Limb(@hips + @outward(i) * 0.05, heel, cousin.build.leg, bend, couch)

  // The knee comes up and back, if the shin would go through the edge of the next step.
  while tower.cuts_step(leg.joint, leg.end, couch.bearing) {
    leg.joint += (up(1.0) - tower.uphill(tower.bearing_of(heel, couch.bearing))) * 0.01
  }

  leg
}

// The tip of the shoe on `feet[i]`. It's within the room that a gait leaves for it.
pub fn Pose.toe(self, i: Int) -> Spot {
  @feet[i].at + @facing * 0.06 + @outward(i) * 0.03 + up(0.03)
}

// Where a corner's two hands go.
pub fn grips(couch: Sofa, corner: Corner) -> [Spot; 2] {
  end = corner.along * couch.length.half
  height = if corner is :upper_inner { 0.24 } else { 0.04 }
  if corner.out > 0.0 {
    [couch.at(end, half_depth, 0.12), couch.at(end - corner.along * 0.16, half_depth, height)]
  } else {
    [couch.at(end, -half_depth, height), couch.at(end, 0.2 - half_depth, height)]
  }
}

// How far past the end of the sofa each cousin stands, and how far toward the wall. The outer two
// go beside it, so that they don't hide the others. The lower end overhangs, and needs more room.
table standing_room(corner: Corner) -> (F64, F64) {
  :upper_outer => (0.17, 0.29)
  :upper_inner => (0.3, 0.03)
  :lower_inner => (0.49, 0.13)
  :lower_outer => (0.36, 0.265)
}

// A cousin who lets go steps back from their corner, and steps up again to take it. This goes from
// 0 to 1.
fn retreat(route: Route, corner: Corner, frame: Int) -> F64 {
  if route.rota.resting(frame) != corner { return 0.0 }
  ease(2.0, 8.0, F64(rota.beat_of(frame) - swap_beat).abs())
}

// How far a cousin is into the bow that goes with their thanks, from 0 to 1.
pub fn bow(frame: Int) -> F64 {
  beat = F64(rota.beat_of(frame))
  ease(F64(thanks_beat + 1), F64(thanks_beat + 6), beat)
    * ease(F64(swap_beat - 6), F64(swap_beat - 11), beat)
}

// How far back a cousin's retreat takes them, and how much farther they go while they bow. They're
// speaking, so their face has to stay between the sofa or their neighbor on one side, and a curtain
// or their neighbor on the other.
table step_back(corner: Corner) -> (F64, F64) {
  :upper_outer => (0.0, 0.2)
  :upper_inner => (0.1, 0.28)
  :lower_inner => (0.2, 0.35)
  :lower_outer => (0.0, 0.5)
}

// This is 1 from one beat to another, and takes a few frames to rise from 0 and to fall again.
fn during(from: Int, to: Int, frame: Int) -> F64 {
  beat = F64(rota.beat_of(frame))
  ease(F64(from - 8), F64(from), beat) * ease(F64(to + 8), F64(to), beat)
}

// In a changeover, the lower outer cousin edges round to the front of the sofa, or they and their
// neighbor would be cheek to cheek. This goes from 0 to 1.
fn edging(corner: Corner, frame: Int) -> F64 {
  if corner is :lower_outer { during(thanks_beat, climb_beat, frame) } else { 0.0 }
}

// The upper outer cousin crouches while the one behind them speaks. This goes from 0 to 1.
fn crouching(route: Route, corner: Corner, frame: Int) -> F64 {
  if corner != :upper_outer { return 0.0 }
  shift = rota.shift_of(frame)
  if route.rota.rider(shift) is :upper_inner { return during(thanks_beat, swap_beat, frame) }
  if route.rota.rider(shift + 1) is :upper_inner {
    during(swap_beat, climb_beat, frame)
  } else {
    0.0
  }
}

// How high a crouching cousin's hips are over the stairs, however tall they are.
const crouch_height = 0.28

fn station(route: Route, corner: Corner, frame: Int) -> Station {
  couch = route.sofa(frame)
  ahead = level(couch.along)
  (room, beside) = standing_room(corner)
  (standing, bowing) = step_back(corner)
  back = retreat(route, corner, frame) * (standing + bowing * bow(frame))
  edged = edging(corner, frame)
  past = room + back - 0.24 * edged

  // The wall curves in behind the outer two, so they can't step straight back.
  aside = beside + 0.12 * edged - if corner.out > 0.0 { 0.35 * back } else { 0.0 }
  outward = spot(-ahead.y, ahead.x, 0.0)
  overhang = max(couch.top.dot(outward) * corner.out, 0.0) * 0.3
  at = couch.corner(corner)
    + ahead * corner.along * past
    + outward * (aside + overhang * corner.out)
  facing = level(couch.corner(corner) - at)
  Station { at, bearing: tower.bearing_of(at, couch.bearing), side: spot(facing.y, -facing.x, 0.0) }
}

// The nearest spot to `place` that's comfortably within reach of `anchor`.
fn within_reach(place: Spot, anchor: Spot, reach: F64) -> Spot {
  offset = place - anchor
  anchor + offset.normalize_or_zero() * min(offset.length(), reach * 0.98)
}

// Moves the hips to where the arms and legs can all reach.
fn Pose.draw_in_hips(edit self, build: family.Build, arm: F64) {
  for _ in 0..8 {
    for hand in @hands {
      @hips = within_reach(@hips, hand - @spine * build.torso, arm)
    }

    for foot in @feet { @hips = within_reach(@hips, foot.at, build.leg) }
  }
}

// How far to duck, from 0 to 1.
fn ducking(route: Route, frame: Int, place: Spot) -> F64 {
  shift = rota.shift_of(frame)
  if route.mishap(shift) != :duck { return 0.0 }
  beam = Obstacle(:duck, shift)
  ease(0.8, 0.25, beam.clearance(spot(place.x, place.y, beam.from.z)))
}

fn carrying_mood(route: Route, frame: Int) -> Mood {
  if route.trouble(frame) < 0.4 { return :cheerful }
  if route.mishap(rota.shift_of(frame)) is :slip { :alarmed } else { :straining }
}

pub fn carrying(route: Route, cousin: Cousin, frame: Int) -> Pose {
  (build, walk) = (cousin.build, cousin.gait)
  couch = route.sofa(frame)
  here = station(route, cousin.corner, frame)
  feet = walk.feet(frame, other => station(route, cousin.corner, other))
  hands = grips(couch, cousin.corner)
  facing = level(couch.corner(cousin.corner) - here.at)
  floor = tower.ramp(here.bearing)

  pace = min((route.bearing(frame + 1) - route.bearing(frame)).abs(), 1.0)
  swagger = sin(walk.phase(frame)) * pace
  duck = ducking(route, frame, here.at)
  holding = 1.0 - retreat(route, cousin.corner, frame)
  stoop = ease(0.65, 0.25, hands[0].z - floor) * holding
  stretch = ease(0.75, 1.05, hands[0].z - floor)
  lean = (walk.lean + (38.0 - walk.lean) * max(duck, stoop * 0.7)) * (1.0 - stretch)
  spine =
    (up(cos(lean)) + facing * sin(lean) - here.side * swagger * walk.sway * 3.0).normalize_or_zero()

  // Leaning sticks the bottom out, which mostly keeps the head clear of the sofa. The arms and legs
  // then pull the hips in, and if that brings the head too close, the cousin leans back.
  var hips = here.at - facing * sin(lean) * build.torso * 0.8 + here.side * swagger * walk.sway
  hips.z = floor + build.leg * (walk.tall - 0.3 * duck) + walk.bounce * swagger
  hips.z += (floor + crouch_height - hips.z) * crouching(route, cousin.corner, frame)
  var body = Pose { hips, spine, facing, hands, feet, mood: carrying_mood(route, frame) }
  for _ in 0..8 {
    body.draw_in_hips(build, build.arm + 1.0 - holding)
    if not body.lean_clear(build, couch) { break }
  }

  body
}
