import ./geometry { Point }
import ./samples

// The scenery that's on the page in a frame, as it lies on the page.
fn visible_scenery(film: Film, number: Int) -> List<(crayon.Ink, Point)> {
  scroll = film.frame(number).scroll
  var seen = List<(crayon.Ink, Point)>()
  for cel in flipbook.flatten(film.backdrops(scroll, scroll), [], number) {
    for mark in cel.marks {
      for at in mark.points { seen.push((mark.ink, at + point(0.0, F64(scroll)))) }
    }
  }

  seen
}

test "the tower at the top of the loop is the tower at the bottom" {
  film = Film(each(1, 2, 3))
  (first, next) = (visible_scenery(film, 0), visible_scenery(film, frames))
  expect first.size == next.size
  for i, (ink, at) in first { expect next[i].0 == ink and (next[i].1 - at).length() < 1e-6 }
}

// The colors that a crayon leaves under a solid shape.
fn is_filled_with(mark: Mark, color: colors.Color, pressure: crayon.Pressure) -> Bool {
  mark.ink.fill == colors.mix(colors.paper, color, pressure.smudge)
}

// This looks at the marks of the finished frames, and doesn't ask the hiding module where the gap
// is.
test "the helper's corner and the space under it are drawn over, in every frame" {
  set_time_limit(120s)
  var film = Film(1)
  film.party.route = each(samples.every_route())

  // With colors that nothing else has, the three things that may hide the helper can be picked out.
  (film.party.blanket.color, film.home.pillar, film.home.curtains) = (0xff00ff, 0x00ffff, 0x00ff00)
  var backdrops = film.backdrops(film.frame(0).scroll, film.frame(frames).scroll)
  for edit backdrop in backdrops {
    backdrop.marks.retain(
      mark => is_filled_with(mark, 0x00ffff, :easy) or is_filled_with(mark, 0x00ff00, :hard)
    )
  }

  for number in 0..frames {
    couch = film.party.route.sofa(number)
    corner = couch.corner(film.party.route.rota.resting(number))
    var screens = List<Mark>()
    for cel in flipbook.flatten(backdrops, film.frame(number).cels, number) {
      screens.append(
        cel.marks.filter(
          mark => is_filled_with(mark, 0xff00ff, :hard)
            or is_filled_with(mark, 0x00ff00, :hard)
            or (is_filled_with(mark, 0x00ffff, :easy) and corner.y < 0.0)
        )
      )
    }

    for way in 0..12 {
      top = corner + tower.around(F64(way) * 30.0, 0.12, 0.12)
      floor = tower.floor_under(top, couch.bearing)
      for step in 0..=6 {
        expect crayon.hides(screens, tower.project(floor.mix(top, F64(step) / 6.0)))
      }
    }
  }
}
