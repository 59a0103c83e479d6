// Checks that stills can share a web page. test/page.py tries films too, and a real browser.
import ./film { Film }
import ./output
import ./samples { FrameNumber }
import ./viewer

test "seeds 7 and 11 don't spoil each other's colors in one web page" {
  (first, second) = (output.still(Film(7), 203), output.still(Film(11), 281))
  page: [Str; 2] = if each(true, false) { [first, second] } else { [second, first] }
  for still in page {
    (alone, shared) = (viewer.read_still(still), viewer.read_among(still, page))
    for i, mark in alone { expect shared[i].ink == mark.ink }
  }
}

test "a still looks the same whichever other shares its web page" (
  seeds: (Int, Int),
  numbers: (FrameNumber, FrameNumber),
) {
  still = output.still(Film(seeds.0), numbers.0)
  other = output.still(Film(each(seeds.0, seeds.1), has_curtains: false), numbers.1)
  (alone, shared) = (viewer.read_still(still), viewer.read_among(still, [still, other]))
  for i, mark in alone { expect shared[i].ink == mark.ink }
}
