import ./listening { loudness, pitch_of }

fn said(seed: Int, build: Build, text: Str, frames: Int) -> List<F64> {
  var rng = random.new(seed)
  babble(edit rng, build, text, frames * 4410)
}

type Frames = Int where 10 <= it <= 30

test "babble fills each of its frames, and has no click at either end" (
  seed: Int,
  build: Build,
  frames: Frames,
) {
  clip = said(seed, build, each("MY TURN", "WHOA!", "WHO?"), frames)
  expect clip.size == frames * 4410 and clip[0] == 0.0 and clip[clip.size - 1] == 0.0
  for frame in clip.chunks(4410) { expect loudness(frame) > 0.06 }

  // It isn't one long note.
  levels = clip.chunks(441).map(part => loudness(part))
  expect levels.count(level => level < 0.6 * loudness(clip)) >= frames / 3
}

test "each build has a pitch of its own" (seed: Int) {
  pitches = Build.all.map(build => pitch_of(said(seed, build, "THANK YOU", 10))).sorted()
  for i in 1..pitches.size { expect pitches[i] > 1.15 * pitches[i - 1] }
}

test "anybody's shout is louder than anybody's thanks or question" (
  seed: Int,
  one: Build,
  other: Build,
) {
  expect loudness(said(seed, one, "DUCK!", 11))
    > 1.5 * loudness(said(seed, other, each("THANK YOU", "WHO?"), 11))
}

test "the question rises, and nothing else does" (seed: Int, build: Build) {
  text = each("WHO HAS THE\nOTHER CORNER?", "THANK YOU", "HEAVE!")
  clip = said(seed, build, text, 24)
  rise = pitch_of(clip.last_items(4 * 4410)) / pitch_of(clip.first_items(4 * 4410))
  expect if text.ends_with("?") { rise > 1.25 } else { rise < 1.02 }
}
