import ./crayon { Mark }
import ./film { Film }
import ./finishing
import ./layout
import ./rota
import ./scene { Scene }
import ./watching {
  every_film, find_writing, has_no_fill_over_middle, helpers_corner, helpers_floor, middle,
}

test "the name that's scribbled out isn't one of the cousins'" (seed: Int) {
  made = Film(seed)
  expect made.party.cousins.all(cousin => cousin.name != made.evidence.fifth_name)
}

test "the extra dents are in the carpet, and the newest is under the helper's corner" {
  film = each(every_film())
  route = film.party.route
  for frame in 0..rota.frames by frames_per_print {
    prints = footprints(film.party, frame)
    expect (prints[0] - helpers_corner(film, frame)).xy().length() < 0.12
    for at in prints {
      expect at.z == tower.floor_under(at, route.bearing(frame) - 60.0).z
      expect scenery.carpet_from < tower.radius_of(at) < scenery.carpet_to
    }
  }
}

test "the cat's pupils follow what it's watching" {
  side = each(-1.0, 1.0)
  var sheet = Sheet(1, 0)
  Film(1).evidence.draw_cat(edit sheet, point(0.0, 0.0), point(side * 900.0, -66.0), 0)
  white = sheet.marks.find_where(mark => mark.ink.color == colors.paper) else panic("it has eyes")
  expect (sheet.marks[white + 1].points[0].x - sheet.marks[white].points[0].x) * side > 2.0
}

fn is_ink(mark: Mark, color: Color, width: Int, opacity: colors.Percent) -> Bool {
  mark.ink == crayon.Ink { color, width, opacity }
}

test "in every frame that it's in, the cat stares at the helper's corner" {
  film = each(every_film())
  var frames_with_cat = 0, frames_with_dots = 0
  for frame in 0..rota.frames {
    marks = Scene(film, frame).cels
      .filter(cel => cel.layer == tower.wall_layer)
      .flat_map(cel => cel.marks)
    target = project(helpers_corner(film, frame))
    var eyes = List<Point>()
    for i, white in marks {
      if not is_ink(white, colors.paper, 17, 100) { continue }
      (eye, pupil) = (white.points[0], marks[i + 1].points[0])
      expect (pupil - eye - (target - eye).normalize_or_zero() * 4.5).length() < 3.5
      eyes.push(eye)
    }

    if eyes.is_empty() { continue }
    frames_with_cat += 1
    dots = marks.filter(mark => is_ink(mark, colors.black, 3, 55)).map(mark => mark.points[0])
    if dots.is_empty() { continue }

    // The dotted line runs from between a cat's eyes, and stops just short of the corner.
    frames_with_dots += 1
    ways = eyes.chunks(2).map(pair => (pair[0].mix(pair[1], 0.5) - target).normalize_or_zero())
    expect dots.all(dot => ways.any(way => (dot - target).cross(way).abs() < 6.0))
    expect dots.any(dot => (dot - target).length() < 50.0)
  }

  expect frames_with_cat > rota.frames / 2 and frames_with_dots > rota.frames / 4
}

// How many times black strokes cross an upright line through the list of names.
fn times_crossed(marks: [Mark], at: Point) -> Int {
  var crossings = 0
  for mark in marks {
    if mark.ink.color != colors.black or mark.ink.opacity < 80 { continue }
    for i in 1..mark.points.size {
      (from, to) = (mark.points[i - 1], mark.points[i])
      if (from.x < at.x) != (to.x < at.x) and (from.y - at.y).abs() < 17.0 { crossings += 1 }
    }
  }

  crossings
}

test "five names are listed, and just the fifth is scribbled out" (seed: Int) {
  film = Film(seed)
  marks = finishing.captions(film, each(0..3))
  for name in film.party.cousins.map(cousin => cousin.name) + [film.evidence.fifth_name] {
    written = find_writing(marks, name, 34.0) else panic("{name} isn't listed")
    expect not crayon.hides(marks[written.end..], written.center)
    expect 1082.0 < written.center.y < 1140.0
    for share in [-0.45, 0.0, 0.45] {
      at = written.center + point(share * letters.width(name, 34.0), 0.0)
      expect 0.0 < at.x < F64(flipbook.width)
      crossings = times_crossed(marks[written.end..], at)
      expect if name == film.evidence.fifth_name { crossings >= 4 } else { crossings == 0 }
    }
  }
}

test "a dent is drawn under the helper's corner, and the older ones come into sight" {
  film = each(every_film())
  scenery = watching.solid_scenery(film)
  var sightings = 0
  for frame in 0..rota.frames by frames_per_print {
    marks = watching.marks_without_names(film, scenery, frame)
    under = project(helpers_floor(film, frame))
    expect marks.any(
      mark => mark.ink.color == colors.black
        and mark.ink.opacity == 68
        and (middle(mark) - under).length() < 45.0
    )

    faded = marks.find_where(mark => mark.ink.color == colors.black and mark.ink.opacity == 38)
    if faded is some(index) and has_no_fill_over_middle(marks, index) { sightings += 1 }
  }

  expect sightings >= 20
}

test "every second storey has a keepsake with a place for each cousin, and one to spare" (
  seed: Int,
) {
  film = Film(seed)
  hangings = flipbook.flatten(layout.backdrops(film, 0, 4000), [], 0)
    .filter(cel => cel.layer == tower.wall_layer)
  for storey in [1 - film.evidence.cat_storey, 3 - film.evidence.cat_storey] {
    var sheet = Sheet(seed, 0)
    film.evidence.draw_keepsake(edit sheet, film.party, storey)
    inks = sheet.marks.map(mark => mark.ink)
    expect hangings.any(cel => cel.marks.map(mark => mark.ink).ends_with(inks))
    expect film.party.cousins.all(cousin => inks.any(ink => ink.color == cousin.color))

    // In the portrait, the spare place is left empty.
    expect inks.any(ink => ink.color == colors.gray)
      == (film.evidence.keepsakes[storey / 2] != :portrait)
  }
}
