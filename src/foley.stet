// Sound effects, as they might be made on a kitchen table.
import math { tau }
import random
import ./gait { Gait }
import ./geometry { ease, whole }
import ./route { Mishap }
import ./wav { samples_per_second, time_of, tone }

// Something that's tapped or brushed once, and has died away after `seconds`. It rings at `pitch`,
// in hertz, and at the `overtones` times that. The pitch starts out `bend` times as high. `rustle`
// is the share of it that's noise.
data Tap {
  seconds: F64,
  pitch: F64,
  overtones: List<F64> = [],
  bend: F64 = 1.0,
  rustle: F64 = 0.0,
  attack: F64 = 0.002,
}

// Noise that's mostly within `breadth` of a pitch, and on average about as loud as a tone.
type Hiss { last: F64 = 0.0, before: F64 = 0.0 }

fn Hiss.next(edit self, edit rng: random.Rng, pitch: F64, breadth: F64) -> F64 {
  (turn, keep) = (time_of(1) * pitch * tau, 1.0 - time_of(1) * breadth * tau / 2.0)
  push = (rng.float() * 2.0 - 1.0) * turn.sin() * (1.0 - keep).sqrt() * 2.4
  (@last, @before) = (push + 2.0 * keep * turn.cos() * @last - keep * keep * @before, @last)
  @last
}

// It starts and ends on silence, so it doesn't click. `tuning` multiplies the pitch.
fn Tap.play(self, edit rng: random.Rng, tuning: F64, loudness: F64) -> List<F64> {
  var samples = List<F64>(), cycles = 0.0, hiss = Hiss {}
  for i in 0..whole(@seconds * F64(samples_per_second)) {
    (time, share) = (time_of(i), time_of(i) / @seconds)
    cycles += time_of(1) * @pitch * tuning * (1.0 + (@bend - 1.0) * (1.0 - share).powi(6))
    ring = tone(cycles) + @overtones.sum(ratio => tone(cycles * ratio)) * 0.5 * (1.0 - share)
    mixed = ring * (1.0 - @rustle) + hiss.next(edit rng, 1900.0 * tuning, 1300.0) * @rustle
    samples.push(mixed * ease(0.0, @attack, time) * (1.0 - share).powi(3) * loudness)
  }

  samples
}

table tread_of(walk: Gait) -> Tap {
  :march   => Tap { seconds: 0.15, pitch: 165.0, overtones: [1.6], bend: 1.3, rustle: 0.25 }  // A toy drum.
  :scurry  => Tap { seconds: 0.05, pitch: 440.0, bend: 1.2, rustle: 0.15 }  // Fingertips on a box.
  :shuffle => Tap { seconds: 0.22, pitch: 130.0, rustle: 0.6, attack: 0.02 }  // Sandpaper.
  :tiptoe  => Tap { seconds: 0.16, pitch: 1050.0, overtones: [2.0] }  // A plucked string.
  :waddle  => Tap { seconds: 0.19, pitch: 310.0, overtones: [2.0], bend: 0.55, attack: 0.008 }  // A rubber boot.
  :gallop  => Tap { seconds: 0.08, pitch: 680.0, overtones: [1.45, 2.3], rustle: 0.1 }  // Coconut shells.
}

// No two steps are quite alike, and the right foot is a little lower than the left.
fn tuning_of(edit rng: random.Rng, foot: Int) -> F64 {
  1.02 - 0.07 * F64(foot) + 0.03 * rng.float()
}

// A foot that has hardly been lifted comes down softly. `fall` is in metres.
pub fn step(edit rng: random.Rng, walk: Gait, foot: Int, fall: F64) -> List<F64> {
  tuning = tuning_of(edit rng, foot)
  tread_of(walk).play(edit rng, tuning, 0.04 + 0.06 * ease(0.0, 0.1, fall))
}

// A felt mallet on a washtub, which is deeper and slower than any cousin. The overtones let it be
// heard on small speakers.
pub fn helper_step(edit rng: random.Rng, foot: Int) -> List<F64> {
  tuning = tuning_of(edit rng, foot)
  tub = Tap { seconds: 0.3, pitch: 74.0, overtones: [1.5, 2.9], bend: 1.15, attack: 0.014 }
  tub.play(edit rng, tuning, 0.12)
}

// A draught under the beam, like breath over a bottle.
fn draught(edit rng: random.Rng, length: Int) -> List<F64> {
  var samples = List<F64>(), hiss = Hiss {}
  for i in 0..length {
    pitch = 520.0 + 70.0 * tone(time_of(i) * 0.45) + 25.0 * tone(time_of(i) * 1.3)
    samples.push(0.035 * hiss.next(edit rng, pitch, 14.0))
  }

  samples
}

fn fraction(x: F64) -> F64 { x - x.floor() }

// The sofa's springs, which creak faster and higher each time that it's hoisted.
fn creaking(length: Int) -> List<F64> {
  var samples = List<F64>(), catches = 0.0
  for i in 0..length {
    strain = fraction(time_of(i) / 0.8)
    rate = 28.0 + 45.0 * strain
    catches += time_of(1) * rate
    ring =
      tone(fraction(catches) / rate * (1150.0 + 400.0 * strain)) * (1.0 - fraction(catches)).powi(4)
    samples.push(0.11 * ring * tone(strain / 2.0))
  }

  samples
}

// One tap after another. `next` gives the tuning of each, and the seconds until the one after it.
fn Tap.repeat(
  self,
  edit rng: random.Rng,
  length: Int,
  loudness: F64,
  next: fn(edit random.Rng, Int) -> (F64, F64),
) -> List<F64> {
  var samples = List<F64>(), count = 0
  while samples.size < length {
    (tuning, seconds) = next(edit rng, count)
    samples.append(@play(edit rng, tuning, loudness))
    samples.grow_by(whole((seconds - @seconds) * F64(samples_per_second)), 0.0)
    count += 1
  }

  samples.truncate(length)
  samples
}

// The sofa touches nothing, so none of these is a bump.
pub fn mishap_noise(edit rng: random.Rng, mishap: Mishap, length: Int) -> List<F64> {
  match mishap {
    :duck => draught(edit rng, length)
    :heave => creaking(length)
    :squeeze => {
      tick = Tap { seconds: 0.05, pitch: 2200.0, overtones: [0.7], rustle: 0.2, attack: 0.0005 }
      tick.repeat(
        edit rng,
        length,
        0.16,
        (edit _, count) => (if count % 2 == 0 { 1.0 } else { 0.8 }, 0.35),
      )
    }
    :slip => {
      marble = Tap { seconds: 0.025, pitch: 2900.0, overtones: [1.4], attack: 0.0005 }
      marble.repeat(
        edit rng,
        length,
        0.07,
        (edit chance, _) => (1.0 + 0.35 * chance.float(), 0.03 + 0.07 * chance.float().powi(2)),
      )
    }
  }
}
