// For tests that listen to samples, and not to what the code meant to play.
import ./wav { time_of, tone }

// The root of the mean square.
pub fn loudness(samples: [F64]) -> F64 {
  (samples.sum(sample => sample * sample) / F64(samples.size)).sqrt()
}

// How much of a pitch there is in some samples.
fn strength_at(samples: [F64], pitch: F64) -> F64 {
  var across = 0.0, along = 0.0
  for i, sample in samples {
    across += sample * tone(time_of(i) * pitch)
    along += sample * tone(time_of(i) * pitch + 0.25)
  }

  across * across + along * along
}

// The share of a sound's energy in each half of an octave, from 50 Hz up.
pub fn timbre(samples: [F64]) -> List<F64> {
  bands = List.filled_by(14, band => {
    pitches = List.filled_by(8, i => 50.0 * F64(2.0).pow(F64(band * 8 + i) / 16.0))
    samples.chunks(2205).list().sum(part => pitches.sum(pitch => strength_at(part, pitch) * pitch))
  })

  total = bands.sum()
  bands.map(band => band / total)
}

// How much two timbres have in common, from 0 to 1.
pub fn likeness(one: [F64], other: [F64]) -> F64 {
  List.filled_by(one.size, i => min(one[i], other[i])).sum()
}

// The largest jump from one sample to the next.
pub fn sharpest_step(samples: [F64]) -> F64 {
  var most = 0.0
  for i in 1..samples.size { most = max(most, (samples[i] - samples[i - 1]).abs()) }
  most
}

// The pitch of a moment of a voice, from the shortest delay after which it nearly repeats.
fn pitch_at(samples: [F64]) -> F64? {
  energy = samples[..300].sum(sample => sample * sample)
  misfits = List.filled_by(300, delay => {
    var misfit = 0.0
    for i in 0..300 { misfit += (samples[i] - samples[i + delay]).powi(2) }
    misfit / energy
  })

  for delay in 50..299 {
    if misfits[delay] < 0.1 and misfits[delay] <= misfits[delay + 1] { return 1.0 / time_of(delay) }
  }

  none
}

// The middle one of a voice's pitches, in hertz.
pub fn pitch_of(samples: [F64]) -> F64 {
  pitches = List
    .filled_by(15, i => samples[(samples.size - 600) * i / 14..])
    .filter_map(rest => pitch_at(rest))
    .sorted()
  pitches[pitches.size / 2]
}
