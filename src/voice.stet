// Wordless babble, like a child talking through a kazoo. Each syllable opens from a hum to a vowel,
// and closes again.
import random
import ./chance { pick }
import ./family { Build }
import ./geometry { ease, sin }
import ./wav { time_of, tone }

// `pitch` is in hertz, and `pace` in syllables a second. A small throat raises every vowel by
// `brightness`, and `wobble` is how far the pitch quavers.
data Voice { pitch: F64, pace: F64, brightness: F64, wobble: F64 }

// No two cousins in a family have the same build.
table voice_of(build: Build) -> Voice {
  :tiny     => Voice { pitch: 440.0, pace: 6.5, brightness: 1.35, wobble: 0.01 }
  :middling => Voice { pitch: 335.0, pace: 5.5, brightness: 1.2, wobble: 0.0 }
  :lanky    => Voice { pitch: 255.0, pace: 4.8, brightness: 1.1, wobble: 0.025 }
  :sturdy   => Voice { pitch: 190.0, pace: 4.0, brightness: 0.95, wobble: 0.005 }
}

// How something is said. The pitch goes from `opening` times the speaker's own to `closing` times.
table Manner | loudness: F64 | opening: F64 | closing: F64 {
  plain      | 0.17          | 1.06         | 0.92
  shout      | 0.3           | 1.14         | 1.0
  question   | 0.17          | 0.94         | 1.45
}

fn manner_of(text: Str) -> Manner {
  if text.ends_with("!") { return :shout }
  if text.ends_with("?") { :question } else { :plain }
}

// The two pitches that the mouth rings at.
table Vowel | low: F64 | high: F64 {
  ah        | 800.0    | 1250.0
  eh        | 560.0    | 1850.0
  ee        | 340.0    | 2250.0
  oh        | 520.0    | 900.0
  oo        | 350.0    | 800.0
}

// How strong each harmonic of a pitch is in a vowel. All vowels are equally loud.
fn Voice.harmonics(self, vowel: Vowel, pitch: F64) -> List<F64> {
  strengths = List.filled_by(10, i => {
    at = pitch * F64(i + 1) / @brightness
    ringing = [vowel.low, vowel.high].sum(peak => 1.0 / (1.0 + ((at - peak) / 150.0).powi(2)))
    (0.3 + 2.0 * ringing) / F64(i + 1)
  })

  total = strengths.sum(strength => strength * strength).sqrt()
  strengths.map(strength => strength / total)
}

// The sample at which each syllable ends. They're of uneven lengths, and fill the time exactly.
fn Voice.rhythm(self, edit rng: random.Rng, length: Int) -> List<Int> {
  count = 1 + geometry.whole(time_of(length) * @pace)
  var ends = List<Int>()
  for i in 1..count {
    ends.push((length * i + rng.between(-length / 5, length / 5)) / count)
  }

  ends + [length]
}

// Says something for just `length` samples. Only the text's last mark is heard.
pub fn babble(edit rng: random.Rng, build: Build, text: Str, length: Int) -> List<F64> {
  (voice, manner) = (voice_of(build), manner_of(text))
  var samples = List<F64>(), cycles = 0.0
  for end in voice.rhythm(edit rng, length) {
    (start, lilt) = (samples.size, (rng.float() - 0.4) * 0.12)
    harmonics = voice.harmonics(pick(edit rng, Vowel.all), voice.pitch)
    for i in start..end {
      time = time_of(i)
      open = ease(0.0, 0.7, sin(180.0 * F64(i - start) / F64(end - start)))
      tune = manner.opening + (manner.closing - manner.opening) * (F64(i) / F64(length)).powi(2)
      cycles += time_of(1) * voice.pitch * (tune + lilt * open + voice.wobble * tone(time * 6.0))

      var sample = 0.35 * (1.0 - open) * tone(cycles)
      for k, strength in harmonics { sample += open * strength * tone(cycles * F64(k + 1)) }

      edges = ease(0.0, 0.01, time) * ease(0.0, 0.01, time_of(length - 1 - i))
      samples.push(sample * edges * manner.loudness)
    }
  }

  samples
}
