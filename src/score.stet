// What's heard in each frame. It's all read off what the pictures are drawn from, so that the two
// can't drift apart.
import ./evidence
import ./family { Cousin }
import ./gait { Gait }
import ./party { Party }
import ./rota
import ./route { Mishap, Route }
import ./words

// `foot` is 0 for the left and 1 for the right, and `fall` is how far it came in its last frame, in
// metres. Only a cousin can speak. `depths` has how deep they are in a mishap, from 0 to 1, for
// each of its frames.
pub type Sound =
  | step(gait: Gait, foot: Int, fall: F64)
  | helper_step(foot: Int)
  | speech(speaker: Cousin, text: Text, frames: Int)
  | mishap(mishap: Mishap, depths: List<F64>)

// Whether the sofa is on its way, up or down, both into a frame and out of it.
fn is_traveling(route: Route, frame: Int) -> Bool {
  [frame - 1, frame + 1].all(other => (route.bearing(other) - route.bearing(frame)).abs() > 1e-6)
}

// What a cousin starts to say in a frame, which lasts for as long as their bubble does.
fn new_speech(route: Route, cousin: Cousin, frame: Int) -> Sound? {
  text = try words.speech(route, cousin, frame)
  if words.speech(route, cousin, frame - 1) == text { return none }

  var frames = 1
  while words.speech(route, cousin, frame + frames) == text { frames += 1 }
  :speech(cousin, text, frames)
}

// The mishap that they start to be in, in a frame.
fn new_mishap(route: Route, frame: Int) -> Sound? {
  if route.trouble(frame - 1) > 0.0 { return none }

  var depths = List<F64>()
  while route.trouble(frame + depths.size) > 0.0 { depths.push(route.trouble(frame + depths.size)) }
  if depths.is_empty() { none } else { :mishap(route.mishap(rota.shift_of(frame)), depths) }
}

// The sounds that start in a frame.
pub fn sounds_in(party: Party, frame: Int) -> List<Sound> {
  // Every voice is one of the cousins', who has those words in this frame. So the helper has none.
  claim every sound in result {
    if sound is :speech(speaker, text, _) {
      party.cousins.has(speaker) and words.speech(party.route, speaker, frame) == text
    }
  }

  // Every step is of a cousin's foot that's on a tread in this frame, and wasn't in the last.
  claim every sound in result {
    if sound is :step(walk, foot, _) {
      0 <= foot < 2 and any cousin in party.cousins {
        cousin.gait == walk
          and party.pose(cousin, frame).feet[foot].is_planted
          and not party.pose(cousin, frame - 1).feet[foot].is_planted
      }
    }
  }

  var sounds = List<Sound>()
  for cousin in party.cousins {
    before = party.pose(cousin, frame - 1).feet
    for i, foot in party.pose(cousin, frame).feet {
      if foot.is_planted and not before[i].is_planted {
        sounds.push(:step(cousin.gait, i, (foot.at - before[i].at).length()))
      }
    }

    if new_speech(party.route, cousin, frame) is some(speech) { sounds.push(speech) }
  }

  if frame % evidence.frames_per_print == 0 and is_traveling(party.route, frame) {
    sounds.push(:helper_step(frame / evidence.frames_per_print % 2))
  }

  if new_mishap(party.route, frame) is some(mishap) { sounds.push(mishap) }
  sounds
}
