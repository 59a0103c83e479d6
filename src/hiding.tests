import ./crayon { Mark }
import ./film { Film }
import ./flipbook { Cel, Frame }
import ./layout
import ./ppm
import ./samples { every_route }
import ./scene { Scene }
import ./watching { helpers_corner, helpers_floor, is_filled_with }

test "on every storey the blanket comes right off for a second, unless its curtain is down" {
  (route, shift) = (each(every_route()), each(0..4))
  frames = List.filled_by(rota.shift_frames, beat => shift * rota.shift_frames + beat)
  if route.has_curtains or route.rota.rider(shift).out < 0.0 {
    expect frames.count(frame => airing(route, frame) == 1.0) >= 10
  } else {
    expect frames.all(frame => not route.is_at_pause(frame) or airing(route, frame) == 0.0)
  }
}

test "the blanket is only over a carrier's corner around a changeover" {
  route = each(every_route())
  for frame in 0..rota.frames {
    for corner in Corner.all {
      if corner != route.rota.resting(frame) and blanket_spread(route, corner, frame) > 0 {
        expect (rota.beat_of(frame) - rota.swap_beat).abs() <= 8
      }
    }
  }
}

// A screen is one of the three things that may hide the helper. With colors that nothing else has,
// they can be picked out.
fn with_screens_recolored(take film: Film) -> Film {
  (film.party.blanket.color, film.home.pillar, film.home.curtains) = (0xff00ff, 0x00ffff, 0x00ff00)
  film
}

fn is_blanket(mark: Mark) -> Bool { is_filled_with(mark, 0xff00ff, :hard) }
fn is_pillar(mark: Mark) -> Bool { is_filled_with(mark, 0x00ffff, :easy) }
fn is_curtain(mark: Mark) -> Bool { is_filled_with(mark, 0x00ff00, :hard) }

// The screens in a frame of a recolored film. The pillar only counts while the helper is behind it.
fn screens_in(film: Film, scenery: [flipbook.Backdrop], number: Int) -> List<Mark> {
  is_at_back = helpers_corner(film, number).y < 0.0
  flipbook.flatten(scenery, Scene(film, number).cels, number).flat_map(
    cel => cel.marks.filter(
      mark => is_blanket(mark) or is_curtain(mark) or (is_pillar(mark) and is_at_back)
    )
  )
}

// This looks at the marks of the finished frames, and doesn't ask the hiding module where the gap
// is.
test "the helper's corner and the space under it are drawn over, in every frame" {
  set_time_limit(120s)
  film = with_screens_recolored(each(watching.every_film()))
  var backdrops = layout.all_backdrops(film)
  for edit backdrop in backdrops {
    backdrop.marks.retain(mark => is_pillar(mark) or is_curtain(mark))
  }

  for number in 0..rota.frames {
    (corner, bearing) = (helpers_corner(film, number), film.party.route.bearing(number))
    screens = screens_in(film, backdrops, number)
    for way in 0..12 {
      top = corner + tower.around(F64(way) * 30.0, 0.12, 0.12)
      floor = tower.floor_under(top, bearing)
      for step in 0..=6 {
        expect crayon.hides(screens, tower.project(floor.mix(top, F64(step) / 6.0)))
      }
    }
  }
}

// A smooth edge lets a little through, and a small picture has large pixels.
test "somebody standing in the gap would make no difference to a picture, at any width" {
  set_time_limit(120s)
  (seed, width) = each((7, 180), (11, 400), (0, 602), (26, 900), (3, 1800))
  film = with_screens_recolored(Film(seed, has_curtains: each(true, false)))
  (printer, backdrops) = (ppm.Printer(width), watching.solid_scenery(film))
  for number in 0..rota.frames {
    if number % 120 != 41 and not (number % 12 == 0 and film.party.route.is_at_pause(number)) {
      continue
    }

    (corner, bearing) = (helpers_corner(film, number), film.party.route.bearing(number))
    screens = screens_in(film, backdrops, number)

    // Each side of the column goes down to its own tread.
    helper = List.filled_by(72, way => {
      top = corner + tower.around(F64(way) * 5.0, 0.12, 0.12)
      Mark {
        ink: crayon.Ink { color: 0, width: 2, opacity: 100 },
        points: tower.project_all([top, tower.floor_under(top, bearing)]),
      }
    })

    scroll = Scene(film, number).scroll
    pictures = [screens, helper + screens].map(
      marks => printer.picture([], Frame { scroll, cels: [Cel { layer: 0, marks }] }, [], number)
    )
    expect pictures[0] == pictures[1]
  }
}

// Whether a tread is between a spot and the viewer, or so nearly that its edge may tremble over it.
fn is_behind_stairs(at: geometry.Spot) -> Bool {
  for step in -5..250 {
    place = at + tower.toward_viewer * F64(step) * 0.02
    if not (tower.pillar_radius - 0.05 < tower.radius_of(place) < tower.wall_radius + 0.05) {
      continue
    }

    depth = (tower.floor_under(place, 0.0).z + 0.04 - place.z) / tower.storey_height
    if (depth - depth.floor()) * tower.storey_height < 0.33 { return true }
  }

  false
}

// A blanket that's drawn before the stairs behind it would leave the gap looking empty.
test "the stairs behind the helper never show through what's hiding it" {
  set_time_limit(120s)
  var film = each(watching.every_film())
  film.home.wood = 0x00ff80
  stairs: colors.Color = 0x010203
  var backdrops = watching.solid_scenery(film)
  for edit backdrop in backdrops {
    if not backdrop.marks.any(mark => is_filled_with(mark, 0x00ff80, :easy)) { continue }
    for edit mark in backdrop.marks { mark.ink.fill = stairs }
  }

  for number in 0..rota.frames {
    (corner, floor) = (helpers_corner(film, number), helpers_floor(film, number))
    x = tower.project(corner).x
    var marks = watching.marks_without_names(film, backdrops, number)
    marks.retain(
      mark => mark.ink.fill is not none
        and mark.points.any(at => at.x < x)
        and mark.points.any(at => at.x > x)
    )
    for step in 0..=6 {
      at = floor.mix(corner, F64(step) / 6.0)
      top = marks.last_where(mark => geometry.encloses(mark.points, tower.project(at)))
        else panic("nothing is drawn over the gap")
      if top.ink.fill == stairs { expect is_behind_stairs(at) }
    }
  }
}

// The corner is drawn over the blanket only when it's at the back, where the sofa itself hides it.
test "the sofa's own corner never shows through what's hiding it" {
  set_time_limit(120s)
  var film = each(watching.every_film())
  film.party.upholstery.color = 0x0000ff
  shades = [
    0x0000ff,
    colors.mix(0x0000ff, colors.black, 14),
    colors.mix(0x0000ff, colors.paper, 30),
  ]
  backdrops = watching.solid_scenery(film)
  for number in 0..rota.frames {
    (couch, corner) = (film.party.route.sofa(number), film.party.route.rota.resting(number))
    sides = [couch.along * corner.along, couch.out * corner.out, -couch.top]
    if not sides.any(side => sofa.faces_viewer(side)) { continue }

    // This is a little way into the sofa, so that it's not on the very edge of the drawing.
    at = tower.project(couch.corner(corner).mix(couch.at(0.0, 0.0, 0.3), 0.04))
    marks = flipbook.flatten(backdrops, Scene(film, number).cels, number).flat_map(cel => cel.marks)
    top = marks.last_where(mark => mark.ink.fill is not none and geometry.encloses(mark.points, at))
      else panic("nothing is drawn at the corner")
    expect shades.all(shade => not is_filled_with(top, shade, :hard))
  }
}
