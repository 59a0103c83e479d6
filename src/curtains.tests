// Checks that taking the curtains down changes no more of the pictures than it has to.
import ./film { Film }
import ./hiding
import ./layout
import ./rota { frames }
import ./scene { Scene }
import ./tower
import ./watching { helpers_corner, is_filled_with }

test "without curtains, a seed has the same house, family, sofa and way up" (seed: Int) {
  var film = Film(seed, has_curtains: false)
  film.party.route.has_curtains = true
  expect film == Film(seed)
}

// A rail and its rings are drawn in one piece with their curtain.
test "without curtains, the rest of the scenery is the same, and there's nothing new" (seed: Int) {
  var hung = Film(seed), bare = Film(seed, has_curtains: false)
  (hung.home.curtains, bare.home.curtains) = (0x00ff00, 0x00ff00)
  before = layout.backdrops(hung, -2000, 6000)
  rest = before.filter(piece => not is_filled_with(piece.marks[0], 0x00ff00, :hard))
  expect rest.size < before.size and layout.backdrops(bare, -2000, 6000) == rest
}

test "without curtains, what moves is only drawn differently while a curtain hid the gap" {
  set_time_limit(120s)
  bare = each(watching.every_film().filter(film => not film.party.route.has_curtains))
  var hung = copy bare
  hung.party.route.has_curtains = true
  for number in 0..frames {
    route = hung.party.route
    x = tower.project(helpers_corner(hung, number)).x
    is_behind_curtain = hiding.curtain(route, rota.shift_of(number)) is some(panel)
      and panel.top_left.x < x < panel.bottom_right.x
    if not is_behind_curtain { expect Scene(bare, number) == Scene(hung, number) }
  }
}

test "cousins who were behind a curtain are in sight once it's down" {
  (seed, number, name) = each(
    (7, 105, "TOM"),
    (7, 545, "TESS"),
    (0, 310, "LULU"),
    (0, 310, "QUINN"),
    (11, 790, "ADA"),
    (11, 790, "NELL"),
  )
  has_curtains = each(true, false)
  film = watching.film_of(seed, has_curtains)
  cousin = film.party.cousins.first_where(one => one.name == name) else panic("there's no {name}")
  marks = watching.marks_without_names(film, watching.scenery_in(film, number), number)
  expect watching.find_face(marks, cousin).shows_eyes_and_mouth(marks) == not has_curtains
}
