import ./geometry { Point }

// The scenery that's on the page in a frame, as it lies on the page.
fn visible_scenery(film: Film, number: Int) -> List<(crayon.Ink, Point)> {
  scroll = film.frame(number).scroll
  var seen = List<(crayon.Ink, Point)>()
  for cel in flipbook.flatten(film.backdrops(scroll, scroll), [], number) {
    for mark in cel.marks {
      for at in mark.points { seen.push((mark.ink, at + point(0.0, F64(scroll)))) }
    }
  }

  seen
}

test "the tower at the top of the loop is the tower at the bottom" {
  film = Film(each(1, 2, 3))
  (first, next) = (visible_scenery(film, 0), visible_scenery(film, frames))
  expect first.size == next.size
  for i, (ink, at) in first { expect next[i].0 == ink and (next[i].1 - at).length() < 1e-6 }
}
