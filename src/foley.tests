import ./listening { likeness, loudness, timbre }

// A step of each gait, and then the helper's.
fn every_step(seed: Int, foot: Int) -> List<List<F64>> {
  var rng = random.new(seed), steps = List<List<F64>>()
  for walk in Gait.all { steps.push(step(edit rng, walk, foot, 0.1)) }
  steps + [helper_step(edit rng, foot)]
}

test "each gait sounds different, and the helper is like none of them" {
  seed = each(0, 7)
  (lefts, rights) = (every_step(seed, 0), every_step(seed, 1))
  timbres = List.filled_by(lefts.size, i => timbre(lefts[i] + rights[i]))
  for i, one in timbres {
    for other in timbres[..i] { expect likeness(one, other) < 0.5 }
  }
}

test "a step is loudest in its own frame, and starts and ends without a click" (seed: Int) {
  for clip in every_step(seed, each(0, 1)) {
    expect loudness(clip.first_items(2205)) > 0.015
    expect (clip.find_max_by(sample => sample.abs()) else panic("it's empty")) < 2205
    expect clip[0] == 0.0 and clip[clip.size - 1].abs() < 1e-6
  }
}

test "each mishap sounds different, and none has the low thud of a bump" {
  var rng = random.new(each(0, 7)), timbres = List<List<F64>>()
  for mishap in Mishap.all {
    one = timbre(mishap_noise(edit rng, mishap, 35_280))
    for other in timbres { expect likeness(one, other) < 0.5 }

    // These bands are below 280 Hz.
    expect one[..5].sum() < 0.02
    timbres.push(one)
  }
}
