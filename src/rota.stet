// Who holds which corner, and when.
//
// Each cousin has a corner of their own. While one rests, the helper has theirs. The film has four
// shifts, and in each the sofa climbs one storey and stops for the next cousin to have a turn.

// `along` is 1 at the sofa's uphill end. `out` is 1 on the wall's side, which the seat faces.
pub table Corner | along: F64 | out: F64 {
  upper_outer    | 1.0        | 1.0
  upper_inner    | 1.0        | -1.0
  lower_inner    | -1.0       | -1.0
  lower_outer    | -1.0       | 1.0
}

pub const shift_frames = 240
pub const frames = 4 * shift_frames

// A frame's place in its shift.
pub type Beat = Int where 0 <= it < shift_frames

pub fn shift_of(frame: Int) -> Int { frame.floor_div(shift_frames) }
pub fn beat_of(frame: Int) -> Beat { frame.floor_mod(shift_frames) }

// The sofa stops, and the rider climbs down.
pub const stop_beat = 180

// The rider, who is now back at their own corner, thanks the gap.
pub const thanks_beat = 192

// The rider takes hold, and the next cousin lets go.
pub const swap_beat = 216

// That cousin starts to climb up.
pub const climb_beat = 226

// Cousins are known by their corners, which are listed in the order that they rest.
pub type Rota { pub readonly order: [Corner; 4] }
  claim all_differ(@order)

fn all_differ(order: [Corner; 4]) -> Bool {
  [a, b, c, d] = order
  a != b and a != c and a != d and b != c and b != d and c != d
}

pub fn Rota.of(order: [Corner; 4]) -> Rota? {
  if all_differ(order) { Rota { order } } else { none }
}

// The cousin who rides up this shift's storey.
pub fn Rota.rider(self, shift: Int) -> Corner { @order[shift.floor_mod(4)] }

// The cousin who isn't carrying, and so the corner that the helper has.
pub fn Rota.resting(self, frame: Int) -> Corner {
  shift = shift_of(frame)
  @rider(if beat_of(frame) < swap_beat { shift } else { shift + 1 })
}

pub type Duty = carrying | riding | climbing_down | thanking | letting_go | climbing_up

pub fn Rota.duty(self, cousin: Corner, frame: Int) -> Duty {
  if cousin != @resting(frame) { return :carrying }

  beat = beat_of(frame)
  if beat < stop_beat { return :riding }
  if beat < thanks_beat { return :climbing_down }
  if beat < swap_beat { return :thanking }
  if beat < climb_beat { :letting_go } else { :climbing_up }
}

// Exactly one cousin rests, and the only corner without a cousin is the one that the helper has.
pub proof fn one_cousin_rests(rota: Rota, cousin: Corner, frame: Int) {
  claim (rota.duty(cousin, frame) != :carrying) == (cousin == rota.resting(frame))
}

// Whoever rests in a frame doesn't rest one, two or three shifts later, and does again after four.
// So everyone gets the same share.
pub proof fn turns_are_fair(rota: Rota, frame: Int, shifts: Int) {
  require 0 <= frame < frames, 1 <= shifts <= 4

  claim (rota.resting(frame + shifts * shift_frames) == rota.resting(frame)) == (shifts == 4)
}

// Nobody goes back to carrying without thanking the gap.
pub proof fn everyone_says_thanks(rota: Rota, cousin: Corner, frame: Int) {
  require 0 <= frame < frames

  claim if rota.duty(cousin, frame) != :carrying and rota.duty(cousin, frame + 1) == :carrying {
    rota.duty(cousin, frame) == :thanking
  }
}
