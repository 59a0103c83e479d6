import ./film { Film }
import ./listening { loudness }

// The track with just one sound in it.
fn alone(sound: Sound, start: Int) -> List<F64> {
  mix(0, frame => if frame == start { [sound] } else { [] })
}

test "a sound starts on its frame's first sample" {
  frame = each(0, 1, 500)
  track = alone(:step(:march, 0, 0.1), frame)
  expect track.size == 4_233_600

  // The very first sample of a sound is 0.
  expect track.find_where(sample => sample != 0.0) == 4410 * frame + 1
}

test "what's ringing at the end carries on at the start, just as it would have" {
  sound = each(Sound.helper_step(0), Sound.step(:shuffle, 1, 0.1))
  (early, late) = (alone(sound, 0), alone(sound, 959))
  expect loudness(late[..4410]) > 0.001
  expect late[4410 * 959..] + late[..4410 * 959] == early
}

test "a film's sound is the same each time, never clips, and is silent when nothing is going on" {
  set_time_limit(120s)
  seed = each(7, -3)
  party = Film(seed).party
  track = samples(seed, party)
  expect track == samples(seed, party)
  expect track.all(sample => -30_000 < sample < 30_000) and track.any(sample => sample > 15_000)

  var silent_frames = 0
  for frame in 0..frames {
    heard = track[frame * 4410..][..4410]
    if not score.sounds_in(party, frame).is_empty() { expect heard.any(sample => sample > 100) }
    if [0, 1, 2].all(ago => score.sounds_in(party, (frame - ago).floor_mod(frames)).is_empty()) {
      expect heard.all(sample => sample == 0)
      silent_frames += 1
    }
  }

  expect silent_frames > 20
}
