import ./film { Film }
import ./listening { loudness, sharpest_step }
import ./rota
import ./route { Mishap }
import ./watching
import ./words

// The track with just one sound in it.
fn alone(sound: Sound, start: Int) -> List<F64> {
  mix(0, frame => if frame == start { [sound] } else { [] })
}

test "a sound starts on its frame's first sample" {
  frame = each(0, 1, 500)
  track = alone(:step(:march, 0, 0.1), frame)
  expect track.size == 4_233_600

  // The very first sample of a sound is 0.
  expect track.find_where(sample => sample != 0.0) == 4410 * frame + 1
}

test "what's ringing at the end carries on at the start, just as it would have" {
  sound = each(Sound.helper_step(0), Sound.step(:shuffle, 1, 0.1))
  (early, late) = (alone(sound, 0), alone(sound, 959))
  expect loudness(late[..4410]) > 0.001
  expect late[4410 * 959..] + late[..4410 * 959] == early
}

fn is_spoken_in(party: Party, frame: Int) -> Bool {
  party.cousins.any(cousin => words.speech(party.route, cousin, frame) is not none)
}

test "a film's sound is the same each time, never clips, and is silent when nothing is going on" {
  set_time_limit(120s)
  seed = each(7, -3)
  party = Film(seed).party
  track = samples(seed, party)
  expect track == samples(seed, party)
  expect track.all(sample => -30_000 < sample < 30_000) and track.any(sample => sample > 15_000)

  var silent_frames = 0
  for frame in 0..frames {
    heard = track[frame * 4410..][..4410]
    if score.sounds_in(party, frame).any(sound => sound is not :mishap(..)) {
      expect heard.any(sample => sample > 100)
    }

    if is_spoken_in(party, frame) or party.route.trouble(frame) > 0.0 { continue }
    if [0, 1, 2].all(ago => score.sounds_in(party, (frame - ago).floor_mod(frames)).is_empty()) {
      expect heard.all(sample => sample == 0)
      silent_frames += 1
    }
  }

  expect silent_frames > 20
}

// The track with just the voices in it, or just the rest.
fn part_of(film: Film, is_voices: Bool) -> List<F64> {
  mix(
    film.seed,
    frame => score.sounds_in(film.party, frame)
      .filter(sound => (sound is :speech(..)) == is_voices),
  )
}

test "voices are above everything else in each frame with a bubble, and silent in the others" {
  set_time_limit(120s)
  film = each(watching.every_film())
  (voices, rest) = (part_of(film, true), part_of(film, false))
  for frame in 0..frames {
    level = loudness(voices[frame * 4410..][..4410])
    if is_spoken_in(film.party, frame) {
      expect level > 1.2 * loudness(rest[frame * 4410..][..4410])
    } else {
      expect level == 0.0
    }
  }
}

test "in seed 7 the first thanks is heard from 19.2 to 21.6 seconds, and then another voice" {
  voices = part_of(Film(7), true)
  (thanks, reply) = (voices[192 * 4410..216 * 4410], voices[216 * 4410..226 * 4410])
  expect loudness(voices[180 * 4410..192 * 4410]) == 0.0
  expect loudness(thanks.first_items(441)) > 0.01 and loudness(thanks.last_items(441)) > 0.01
  expect (listening.pitch_of(thanks) / listening.pitch_of(reply)).ln().abs() > 0.15
}

test "each mishap's own noise is heard while they're in it, and at no other time" {
  set_time_limit(120s)
  (party, mishap) = (each(watching.every_film()[..6]).party, each(Mishap.all))
  track = mix(
    0,
    frame => score.sounds_in(party, frame)
      .filter(sound => sound is :mishap(which, _) and which == mishap),
  )
  var deep_frames = 0
  for frame in 0..frames {
    depth = if party.route.mishap(rota.shift_of(frame)) == mishap {
      party.route.trouble(frame)
    } else {
      0.0
    }

    if depth == 0.0 { expect loudness(track[frame * 4410..][..4410]) == 0.0 }
    if depth < 0.4 { continue }

    // A clock is silent between its ticks.
    expect loudness(track[(frame - 2) * 4410..][..5 * 4410]) > 0.002
    deep_frames += 1
  }

  expect deep_frames >= 10
}

test "the join is no more of a jolt than the moments round it" {
  set_time_limit(120s)
  seed = each(0..8)
  track = samples(seed, Film(seed).party).map(sample => F64(sample))
  (ending, opening) = (track.last_items(441), track.first_items(441))
  expect (opening[0] - ending[440]).abs() <= max(sharpest_step(ending), sharpest_step(opening))
}
