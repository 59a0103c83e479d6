import ./colors
import ./crayon { Mark }
import ./finishing
import ./flipbook { Cel, Frame }
import ./geometry { Point, point }
import ./hiding
import ./layout
import ./output
import ./ppm
import ./rota { frames }
import ./samples { FrameNumber }
import ./scene { Scene }
import ./viewer
import ./watching { helpers_corner, helpers_floor, is_filled_with }

// Most tests look at marks. This is what makes those count for the picture that's written.
test "a still shows the frame's marks in order, with solid fills" (seed: Int, number: FrameNumber) {
  film = Film(seed)
  frame = finishing.frame(film, watching.plan_of(film, number), number)

  // This has all the scenery, so that none can have been left out as out of view by mistake.
  cels = flipbook.flatten(layout.backdrops(film, -2000, 6000), frame.cels, number)
  drawn = viewer.on_page(cels.flat_map(cel => cel.marks), frame.scroll)
    + viewer.on_page(finishing.captions(film, flipbook.tracing_in(number)), 0)
  wanted = drawn.filter(mark => reaches_page(mark))
  seen = viewer.read_still(output.still(film, number)).filter(mark => reaches_page(mark))
  expect seen.size == wanted.size
  for i, mark in seen { expect mark == wanted[i] }
}

test "seeds 7 and 11 don't spoil each other's colors in one web page" {
  (first, second) = (output.still(Film(7), 203), output.still(Film(11), 281))
  page: [Str; 2] = if each(true, false) { [first, second] } else { [second, first] }
  for still in page {
    (alone, shared) = (viewer.read_still(still), viewer.read_among(still, page))
    for i, mark in alone { expect shared[i].ink == mark.ink }
  }
}

test "a still looks the same whichever other shares its web page" (
  seeds: (Int, Int),
  numbers: (FrameNumber, FrameNumber),
) {
  still = output.still(Film(seeds.0), numbers.0)
  other = output.still(Film(each(seeds.0, seeds.1), has_curtains: false), numbers.1)
  (alone, shared) = (viewer.read_still(still), viewer.read_among(still, [still, other]))
  for i, mark in alone { expect shared[i].ink == mark.ink }
}

fn reaches_page(mark: Mark) -> Bool {
  mark.points.any(at => at.y > 0.0) and mark.points.any(at => at.y < F64(flipbook.height))
}

// The scenery that's on the page in a frame, as it lies on the page.
fn visible_scenery(film: Film, number: Int) -> List<(crayon.Ink, Point)> {
  scroll = Scene(film, number).scroll
  var seen = List<(crayon.Ink, Point)>()
  for cel in flipbook.flatten(layout.backdrops(film, scroll, scroll), [], number) {
    for mark in cel.marks {
      for at in mark.points { seen.push((mark.ink, at + point(0.0, F64(scroll)))) }
    }
  }

  seen
}

test "the tower at the top of the loop is the tower at the bottom" {
  film = each(watching.every_film())
  (first, next) = (visible_scenery(film, 0), visible_scenery(film, frames))
  expect first.size == next.size
  for i, (ink, at) in first { expect next[i].0 == ink and (next[i].1 - at).length() < 1e-6 }
}

// A screen is one of the three things that may hide the helper. With colors that nothing else has,
// they can be picked out.
fn with_screens_recolored(take film: Film) -> Film {
  (film.party.blanket.color, film.home.pillar, film.home.curtains) = (0xff00ff, 0x00ffff, 0x00ff00)
  film
}

fn is_blanket(mark: Mark) -> Bool { is_filled_with(mark, 0xff00ff, :hard) }
fn is_pillar(mark: Mark) -> Bool { is_filled_with(mark, 0x00ffff, :easy) }
fn is_curtain(mark: Mark) -> Bool { is_filled_with(mark, 0x00ff00, :hard) }

// The screens in a frame of a recolored film. The pillar only counts while the helper is behind it.
fn screens_in(film: Film, scenery: [flipbook.Backdrop], number: Int) -> List<Mark> {
  is_at_back = helpers_corner(film, number).y < 0.0
  flipbook.flatten(scenery, Scene(film, number).cels, number).flat_map(
    cel => cel.marks.filter(
      mark => is_blanket(mark) or is_curtain(mark) or (is_pillar(mark) and is_at_back)
    )
  )
}

// This looks at the marks of the finished frames, and doesn't ask the hiding module where the gap
// is.
test "the helper's corner and the space under it are drawn over, in every frame" {
  set_time_limit(120s)
  film = with_screens_recolored(each(watching.every_film()))
  var backdrops = layout.all_backdrops(film)
  for edit backdrop in backdrops {
    backdrop.marks.retain(mark => is_pillar(mark) or is_curtain(mark))
  }

  for number in 0..frames {
    (corner, bearing) = (helpers_corner(film, number), film.party.route.bearing(number))
    screens = screens_in(film, backdrops, number)
    for way in 0..12 {
      top = corner + tower.around(F64(way) * 30.0, 0.12, 0.12)
      floor = tower.floor_under(top, bearing)
      for step in 0..=6 {
        expect crayon.hides(screens, tower.project(floor.mix(top, F64(step) / 6.0)))
      }
    }
  }
}

// A smooth edge lets a little through, and a small picture has large pixels.
test "somebody standing in the gap would make no difference to a picture, at any width" {
  set_time_limit(120s)
  (seed, width) = each((7, 180), (11, 400), (0, 602), (26, 900), (3, 1800))
  film = with_screens_recolored(Film(seed, has_curtains: each(true, false)))
  (printer, backdrops) = (ppm.Printer(width), watching.solid_scenery(film))
  for number in 0..frames {
    if number % 120 != 41 and not (number % 12 == 0 and film.party.route.is_at_pause(number)) {
      continue
    }

    (corner, bearing) = (helpers_corner(film, number), film.party.route.bearing(number))
    screens = screens_in(film, backdrops, number)

    // Each side of the column goes down to its own tread.
    helper = List.filled_by(72, way => {
      top = corner + tower.around(F64(way) * 5.0, 0.12, 0.12)
      Mark {
        ink: crayon.Ink { color: 0, width: 2, opacity: 100 },
        points: tower.project_all([top, tower.floor_under(top, bearing)]),
      }
    })

    scroll = Scene(film, number).scroll
    pictures = [screens, helper + screens].map(
      marks => printer.picture([], Frame { scroll, cels: [Cel { layer: 0, marks }] }, [], number)
    )
    expect pictures[0] == pictures[1]
  }
}

test "a run of pictures has each frame in order, just as it is alone" {
  set_time_limit(120s)
  (film, first) = (Film(7), each(0, frames - 5))
  var together = List<u8>(), apart = List<u8>()
  output.pictures(film, 602, first, first + 5, picture => together.extend(picture))
  for number in first..first + 5 {
    output.pictures(film, 602, number, number + 1, picture => apart.extend(picture))
  }

  expect together == apart
  expect Set.of(together.chunks(together.size / 5).map(picture => picture.list())).size == 5
}

// Whether a tread is between a spot and the viewer, or so nearly that its edge may tremble over it.
fn is_behind_stairs(at: geometry.Spot) -> Bool {
  for step in -5..250 {
    place = at + tower.toward_viewer * F64(step) * 0.02
    if not (tower.pillar_radius - 0.05 < tower.radius_of(place) < tower.wall_radius + 0.05) {
      continue
    }

    depth = (tower.floor_under(place, 0.0).z + 0.04 - place.z) / tower.storey_height
    if (depth - depth.floor()) * tower.storey_height < 0.33 { return true }
  }

  false
}

// A blanket that's drawn before the stairs behind it would leave the gap looking empty.
test "the stairs behind the helper never show through what's hiding it" {
  set_time_limit(120s)
  var film = each(watching.every_film())
  film.home.wood = 0x00ff80
  stairs: colors.Color = 0x010203
  var backdrops = watching.solid_scenery(film)
  for edit backdrop in backdrops {
    if not backdrop.marks.any(mark => is_filled_with(mark, 0x00ff80, :easy)) { continue }
    for edit mark in backdrop.marks { mark.ink.fill = stairs }
  }

  for number in 0..frames {
    (corner, floor) = (helpers_corner(film, number), helpers_floor(film, number))
    x = tower.project(corner).x
    var marks = watching.marks_without_names(film, backdrops, number)
    marks.retain(
      mark => mark.ink.fill is not none
        and mark.points.any(at => at.x < x)
        and mark.points.any(at => at.x > x)
    )
    for step in 0..=6 {
      at = floor.mix(corner, F64(step) / 6.0)
      top = marks.last_where(mark => geometry.encloses(mark.points, tower.project(at)))
        else panic("nothing is drawn over the gap")
      if top.ink.fill == stairs { expect is_behind_stairs(at) }
    }
  }
}

// The corner is drawn over the blanket only when it's at the back, where the sofa itself hides it.
test "the sofa's own corner never shows through what's hiding it" {
  set_time_limit(120s)
  var film = each(watching.every_film())
  film.party.upholstery.color = 0x0000ff
  shades = [
    0x0000ff,
    colors.mix(0x0000ff, colors.black, 14),
    colors.mix(0x0000ff, colors.paper, 30),
  ]
  backdrops = watching.solid_scenery(film)
  for number in 0..frames {
    (couch, corner) = (film.party.route.sofa(number), film.party.route.rota.resting(number))
    sides = [couch.along * corner.along, couch.out * corner.out, -couch.top]
    if not sides.any(side => sofa.faces_viewer(side)) { continue }

    // This is a little way into the sofa, so that it's not on the very edge of the drawing.
    at = tower.project(couch.corner(corner).mix(couch.at(0.0, 0.0, 0.3), 0.04))
    marks = flipbook.flatten(backdrops, Scene(film, number).cels, number).flat_map(cel => cel.marks)
    top = marks.last_where(mark => mark.ink.fill is not none and geometry.encloses(mark.points, at))
      else panic("nothing is drawn at the corner")
    expect shades.all(shade => not is_filled_with(top, shade, :hard))
  }
}

// The top left and the bottom right of a cel, on the page.
fn extent(cel: Cel, scroll: Int) -> (Point, Point) {
  points = cel.marks.flat_map(mark => mark.points).map(at => at + point(0.0, F64(scroll)))
  var least = points[0], most = points[0]
  for at in points { (least, most) = (least.min(at), most.max(at)) }
  (least, most)
}

// So going back to the first frame looks just like climbing on, apart from how the crayon trembles.
test "the frame that would follow the last one has everything where the first has it" (seed: Int) {
  film = Film(seed)
  plan = watching.plan_of(film, 0)
  (first, next) = (finishing.frame(film, plan, 0), finishing.frame(film, plan, frames))
  expect first.cels.map(cel => cel.layer) == next.cels.map(cel => cel.layer)
  for i, cel in first.cels {
    (was, now) = (extent(cel, first.scroll), extent(next.cels[i], next.scroll))
    expect (was.0 - now.0).max_abs_component() < 18.0 and (was.1 - now.1).max_abs_component() < 18.0
  }
}

// Whatever swings or ripples has to be at the same point in its swing, and going the same way.
test "the frames on either side of the join are the same a loop later, stroke for stroke" {
  film = each(watching.every_film())
  plan = watching.plan_of(film, 0)
  for number in -8..8 {
    (first, next) =
      (finishing.frame(film, plan, number), finishing.frame(film, plan, number + frames))
    climb = point(0.0, F64(next.scroll - first.scroll))
    expect next.scroll - first.scroll == tower.storeys * tower.storey_pixels
    expect first.cels.map(cel => cel.layer) == next.cels.map(cel => cel.layer)
    (was, now) = (first.cels.flat_map(cel => cel.marks), next.cels.flat_map(cel => cel.marks))
    expect was.size == now.size
    for i, mark in was {
      expect now[i].ink == mark.ink and now[i].points.size == mark.points.size
      for j, at in mark.points { expect (now[i].points[j] + climb - at).length() < 0.01 }
    }
  }
}

fn sofa_of(film: Film) -> (upholstery.Upholstery, sofa.Length) {
  (film.party.upholstery, film.party.route.length)
}

test "seeds 15 and 35 make different sofas" { expect sofa_of(Film(15)) != sofa_of(Film(35)) }

test "a seed always makes the same film" (seed: Int) { expect Film(seed) == Film(seed) }

test "no two of a thousand seeds in a row make the same house, family or sofa" (seed: Int) {
  first = min(seed, Int.max_value() - 999)
  films = List.filled_by(1000, i => Film(first + i))
  expect Set.of(films.map(film => sofa_of(film))).size == 1000
  expect Set.of(films.map(film => film.home)).size == 1000
  expect Set.of(films.map(film => film.party.cousins)).size == 1000
}

type Bit = Int where 0 <= it < 64

test "every bit of the seed counts, in the house and the family" (seed: Int, bit: Bit) {
  other = seed ^ if bit == 63 { Int.min_value() } else { 1 << bit }
  expect Film(seed).home != Film(other).home
  expect Film(seed).party.cousins != Film(other).party.cousins
}

test "the sofa stands out from the carpet and the curtains" (seed: Int) {
  film = Film(seed)
  expect not [film.home.carpet, film.home.curtains].has(film.party.upholstery.color)
}

test "without curtains, a seed has the same house, family, sofa and way up" (seed: Int) {
  var film = Film(seed, has_curtains: false)
  film.party.route.has_curtains = true
  expect film == Film(seed)
}

// A rail and its rings are drawn in one piece with their curtain.
test "without curtains, the rest of the scenery is the same, and there's nothing new" (seed: Int) {
  var hung = Film(seed), bare = Film(seed, has_curtains: false)
  (hung.home.curtains, bare.home.curtains) = (0x00ff00, 0x00ff00)
  before = layout.backdrops(hung, -2000, 6000)
  rest = before.filter(piece => not is_filled_with(piece.marks[0], 0x00ff00, :hard))
  expect rest.size < before.size and layout.backdrops(bare, -2000, 6000) == rest
}

test "without curtains, what moves is only drawn differently while a curtain hid the gap" {
  set_time_limit(120s)
  bare = each(watching.every_film().filter(film => not film.party.route.has_curtains))
  var hung = copy bare
  hung.party.route.has_curtains = true
  for number in 0..frames {
    route = hung.party.route
    x = tower.project(helpers_corner(hung, number)).x
    is_behind_curtain = hiding.curtain(route, rota.shift_of(number)) is some(panel)
      and panel.top_left.x < x < panel.bottom_right.x
    if not is_behind_curtain { expect Scene(bare, number) == Scene(hung, number) }
  }
}

test "cousins who were behind a curtain are in sight once it's down" {
  (seed, number, name) = each(
    (7, 105, "TOM"),
    (7, 545, "TESS"),
    (0, 310, "LULU"),
    (0, 310, "QUINN"),
    (11, 790, "ADA"),
    (11, 790, "NELL"),
  )
  has_curtains = each(true, false)
  film = watching.film_of(seed, has_curtains)
  cousin = film.party.cousins.first_where(one => one.name == name) else panic("there's no {name}")
  marks = watching.marks_without_names(film, watching.scenery_in(film, number), number)
  expect watching.find_face(marks, cousin).shows_eyes_and_mouth(marks) == not has_curtains
}
