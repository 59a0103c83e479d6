// Plays the score, and mixes it into one loop.
import random
import ./flipbook
import ./foley
import ./geometry { nearest }
import ./party { Party }
import ./rota { frames }
import ./score { Sound }
import ./voice
import ./wav

pub const samples_per_frame = wav.samples_per_second / flipbook.frames_per_second

// Makes a noise as loud as `depths` says for each frame, gliding from one to the next, and from
// and to silence.
fn swell(take noise: List<F64>, depths: [F64]) -> List<F64> {
  levels = List.filled_by(depths.size + 1, i => if 0 < i < depths.size {
    (depths[i - 1] + depths[i]) / 2.0
  } else {
    0.0
  })

  for i, edit sample in noise {
    (frame, share) = (i / samples_per_frame, F64(i % samples_per_frame) / F64(samples_per_frame))
    sample *= levels[frame] + (levels[frame + 1] - levels[frame]) * share
  }

  noise
}

fn play(edit rng: random.Rng, sound: Sound) -> List<F64> {
  match sound {
    :step(walk, foot, fall) => foley.step(edit rng, walk, foot, fall)
    :helper_step(foot) => foley.helper_step(edit rng, foot)
    :speech(speaker, text, length) =>
      voice.babble(edit rng, speaker.build, text, length * samples_per_frame)
    :mishap(mishap, depths) =>
      swell(foley.mishap_noise(edit rng, mishap, depths.size * samples_per_frame), depths)
  }
}

// Whatever runs past the end of the track carries on at its start.
fn mix_in(edit track: [F64], frame: Int, clip: [F64]) {
  for i, sample in clip {
    track[(frame * samples_per_frame + i) % track.size] += sample
  }
}

// `sounds_in` gives the sounds that start in each frame.
fn mix(seed: Int, sounds_in: fn(Int) -> List<Sound>) -> List<F64> {
  var track = List.filled(frames * samples_per_frame, 0.0), rng = random.new(seed)
  for frame in 0..frames {
    for sound in sounds_in(frame) { mix_in(edit track, frame, play(edit rng, sound)) }
  }

  track
}

// The loudest sample, which is 3 dB short of clipping.
const peak = 23_000.0

// The whole track is turned up or down together, so nothing is ever flattened.
fn master(track: [F64]) -> List<i16> {
  var loudest = 0.0
  for sample in track { loudest = max(loudest, sample.abs()) }
  track.map(sample => i16(nearest(sample / loudest * peak)))
}

pub fn samples(seed: Int, party: Party) -> List<i16> {
  master(mix(seed, frame => score.sounds_in(party, frame)))
}
