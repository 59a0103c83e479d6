// How the cousins walk.
//
// Nothing is simulated from one frame to the next. Each footfall is worked out from where its owner
// will be while it's down, so any frame can be drawn alone and the loop has nothing to catch up on.
import ./geometry { Spot, sin, up }
import ./tower

// A stride takes `frames`. The left foot swings for its first `swing` frames, and the right foot
// from frame `right` on. `knees` is how high a foot is lifted, `stance` how far apart the feet are,
// `tall` how straight the legs are, and `lean` is in degrees.
pub table Gait | frames: Int | swing: Int | right: Int | knees: F64 | stance: F64 | tall: F64
    | bounce: F64 | sway: F64 | lean: F64 {
  march   | 8 | 4 | 4 | 0.26 | 0.18 | 0.95 | 0.02 | 0.0  | -6.0
  scurry  | 4 | 2 | 2 | 0.08 | 0.14 | 0.82 | 0.01 | 0.0  | 12.0
  shuffle | 8 | 3 | 3 | 0.05 | 0.2  | 0.85 | 0.03 | 0.02 | 14.0
  tiptoe  | 6 | 3 | 3 | 0.16 | 0.1  | 1.0  | 0.03 | 0.0  | 0.0
  waddle  | 6 | 2 | 3 | 0.1  | 0.36 | 0.76 | 0.0  | 0.07 | -3.0
  gallop  | 5 | 2 | 2 | 0.19 | 0.2  | 0.86 | 0.08 | 0.02 | 7.0
}

// Where a cousin stands, and the bearing that says on which storey. `side` points to their left.
pub data Station { at: Spot, bearing: F64, side: Spot }

pub data Foot { at: Spot, is_planted: Bool }

// How far a foot stays from the edges of its tread.
const toe_room = 0.07

// The spot on a tread where a foot comes down, a little to one side of a station.
pub fn footfall(station: Station, sideways: F64) -> Spot {
  aim = station.at + station.side * sideways
  (bearing, radius) = (tower.bearing_of(aim, station.bearing), tower.radius_of(aim))
  tread = tower.tread_at(bearing)
  play = tower.tread_angle / 2.0 - (toe_room / radius).to_degrees()
  middle = tower.tread_middle(tread)
  tower.around(bearing.clamp(middle - play, middle + play), radius, tower.tread_height(tread))
}

fn Gait.foot(self, frame: Int, offset: Int, sideways: F64, station_in: fn(Int) -> Station) -> Foot {
  phase = (frame - offset).floor_mod(@frames)
  midstance = frame - phase + (@swing + @frames) / 2
  to = footfall(station_in(midstance), sideways)
  if phase >= @swing { return Foot { at: to, is_planted: true } }

  from = footfall(station_in(midstance - @frames), sideways)
  distance = (to - from).length()
  if phase == 0 or distance < 1e-9 { return Foot { at: from, is_planted: true } }

  share = F64(phase) / F64(@swing)
  var at = from.mix(to, share)

  // The foot has to be above the next step by the time that its toe gets there.
  bearing = tower.bearing_of(at, station_in(frame).bearing)
  at.z = max(at.z, tower.floor_under(at + tower.uphill(bearing) * toe_room, bearing).z)
  Foot { at: at + up(@knees * sin(share * 180.0) * min(distance / 0.25, 1.0)), is_planted: false }
}

pub fn Gait.feet(self, frame: Int, station_in: fn(Int) -> Station) -> [Foot; 2] {
  [@foot(frame, 0, @stance / 2.0, station_in), @foot(frame, @right, -@stance / 2.0, station_in)]
}

// How far through a stride a frame is, as an angle.
pub fn Gait.phase(self, frame: Int) -> F64 { 360.0 * F64(frame.floor_mod(@frames)) / F64(@frames) }
