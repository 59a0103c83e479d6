// The sofa's way up the stairs: where it stops, and what goes wrong.
import random
import ./geometry { ease, sin }
import ./rota { Beat, Corner, Rota }
import ./sofa { Hold, Sofa }

// Each shift has one, at this bearing. The sofa gets stuck there for `delay` frames.
pub table Mishap | bearing: F64 | delay: F64 {
  duck           | 97.5         | 10.0  // under a low beam
  squeeze        | 97.5         | 10.0  // past a clock, on its side
  heave          | 292.5        | 12.0  // over something that's been left on the stairs
  slip           | 292.5        | 8.0   // back down a step or two
}

// Where each shift starts and ends. It's at the front, where the changeover can be seen.
pub const start_bearing = 13.0

// Once a shift, the cousins catch their breath. They happen to do it just where the helper's corner
// is behind the pillar or a curtain, if the curtains are up.
pub table pause_bearing(helper: Corner) -> F64 {
  :upper_outer => 62.0
  :upper_inner => 136.0
  :lower_inner => 224.0
  :lower_outer => 304.0
}

const pause_frames = 22.0

// `mishaps` has one for each corner, for the shift in which the helper has that corner. The
// curtains along the way change what hides the helper, but not where the sofa goes.
pub data Route { rota: Rota, length: sofa.Length, mishaps: [Mishap; 4], has_curtains: Bool = true }

pub fn choose(edit rng: random.Rng, length: sofa.Length) -> Route {
  var order: [Corner; 4] = [:upper_outer, :upper_inner, :lower_inner, :lower_outer]
  rng.shuffle(edit order)

  // A mishap is on the other side of the tower from its shift's pause.
  var left: [Mishap; 2] = [:heave, :slip], right: [Mishap; 2] = [:duck, :squeeze]
  rng.shuffle(edit left)
  rng.shuffle(edit right)
  Route {
    rota: Rota.of(order) else panic("a shuffle repeats no corner"),
    length,
    mishaps: [left[0], left[1], right[0], right[1]],
  }
}

pub fn Route.mishap(self, shift: Int) -> Mishap { @mishaps[Int(@rota.rider(shift))] }

// One shift's climb. It's the same on whichever storey it happens, so it's worked out on the
// lowest.
pub data Flight { length: sofa.Length, helper: Corner, mishap: Mishap }

pub fn Route.flight(self, shift: Int) -> Flight {
  Flight { length: @length, helper: @rota.rider(shift), mishap: @mishap(shift) }
}

data Stop { bearing: F64, frames: F64 }

fn Flight.stops(self) -> List<Stop> {
  mishap = @mishap
  trouble: List<Stop> = if mishap is :slip {
    [
      Stop { bearing: mishap.bearing + 22.0, frames: 1.0 },
      Stop { bearing: mishap.bearing, frames: mishap.delay },
    ]
  } else {
    [Stop { bearing: mishap.bearing, frames: mishap.delay }]
  }

  pause = Stop { bearing: pause_bearing(@helper), frames: pause_frames }
  end = Stop { bearing: start_bearing + 360.0, frames: 0.0 }
  if pause.bearing < mishap.bearing { [pause] + trouble + [end] } else { trouble + [pause, end] }
}

// The frames that are lost in each walk by speeding up and slowing down.
const run_up = 4.0

// The share of a walk that's done after `time` of its `frames`.
fn share_walked(time: F64, frames: F64) -> F64 {
  cruise = frames - run_up
  if time < run_up { return time * time / (2.0 * run_up * cruise) }
  if time > cruise {
    return 1.0 - (frames - time).powi(2) / (2.0 * run_up * cruise)
  }

  (time - run_up / 2.0) / cruise
}

// How far round the sofa is, from the bottom of the storey.
fn Flight.progress(self, beat: Beat) -> F64 {
  stops = @stops()
  var distance = 0.0, walking = F64(rota.stop_beat), from = start_bearing
  for stop in stops {
    distance += (stop.bearing - from).abs()
    walking -= stop.frames + run_up
    from = stop.bearing
  }

  var time = F64(beat), bearing = start_bearing
  for stop in stops {
    frames = run_up + walking * (stop.bearing - bearing).abs() / distance
    if time < frames {
      return bearing + (stop.bearing - bearing) * share_walked(time, frames)
    }

    bearing = stop.bearing
    time -= frames + stop.frames
    if time <= 0.0 { break }
  }

  bearing
}

fn Route.progress(self, frame: Int) -> F64 {
  @flight(rota.shift_of(frame)).progress(rota.beat_of(frame))
}

pub fn Route.bearing(self, frame: Int) -> F64 {
  F64(rota.shift_of(frame)) * 360.0 + @progress(frame)
}

pub fn Route.is_at_pause(self, frame: Int) -> Bool {
  (@progress(frame) - pause_bearing(@rota.rider(rota.shift_of(frame)))).abs() < 4.0
}

fn Mishap.trouble(self, progress: F64) -> F64 {
  distance = (progress - @bearing).abs()
  if self is :slip { ease(21.0, 0.0, distance) } else { ease(74.0, 46.0, distance) }
}

// How deep the cousins are in this shift's mishap, from 0 to 1.
pub fn Route.trouble(self, frame: Int) -> F64 {
  @mishap(rota.shift_of(frame)).trouble(@progress(frame))
}

fn Flight.hold(self, beat: Beat) -> Hold {
  progress = @progress(beat)

  // The sofa lurches as it goes, and quivers even when it's stopped.
  var hold = Hold {
    bearing: progress,
    radius: 1.3,
    lift: 0.64 + 0.025 * sin(progress * 24.0) + 0.008 * sin(F64(beat) * 60.0),
    yaw: 4.0 * sin(progress * 4.0 - 32.0),
    pitch: 28.0 + 3.0 * sin(progress * 7.0 + 180.0),
    roll: 4.0 * sin(progress * 9.0 - 72.0),
  }

  trouble = @mishap.trouble(progress)
  jiggle = sin(F64(beat) * 45.0)
  match @mishap {
    :duck => {
      hold.lift -= 0.14 * trouble
      hold.pitch += 2.0 * trouble
    }
    :squeeze => {
      hold.radius -= 0.32 * trouble
      hold.roll += (21.0 + 3.0 * jiggle) * trouble
      hold.pitch += 6.0 * trouble
    }
    :heave => {
      hold.lift += (0.22 + 0.02 * jiggle) * trouble
      hold.pitch += 7.0 * trouble

      // The leading end swings wide, so that whoever has its inner corner gets round the clutter.
      hold.yaw += 10.0 * trouble
    }
    :slip => {
      hold.pitch += (8.0 + 2.0 * jiggle) * trouble
      hold.lift -= 0.05 * trouble
    }
  }

  hold
}

pub fn Flight.sofa(self, beat: Beat) -> Sofa { Sofa(@length, @hold(beat)) }

pub fn Route.sofa(self, frame: Int) -> Sofa {
  shift = rota.shift_of(frame)
  @flight(shift).sofa(rota.beat_of(frame)).raised(shift)
}
