import ./crayon { Mark }
import ./film { Film }
import ./finishing
import ./flipbook
import ./geometry { encloses }
import ./layout
import ./output
import ./rota
import ./scene { Scene }
import ./watching { every_film, is_filled_with, is_shoe, middle }

const wood: Color = 0x00ff80

fn is_tread_top(mark: Mark) -> Bool { is_filled_with(mark, wood, :easy) }

test "each tread is drawn where it is in the tower, on every storey that the cousins pass" {
  var film = each(every_film()[..4])
  film.home.wood = wood
  shown = flipbook.flatten(watching.solid_scenery(film), [], rota.frames - 1)
  for tread in -6..=tower.storeys * tower.treads_per_storey + 3 {
    corners = [0, 1].flat_map(
      edge => [pillar_radius, wall_radius].map(
        radius => project(around(F64(tread + edge) * 15.0, radius, tower.tread_height(tread)))
      )
    )
    expect shown.any(
      cel => cel.marks.any(
        mark => is_tread_top(mark)
          and corners.all(corner => mark.points.any(at => (at - corner).length() < 3.0))
      )
    )
  }
}

// The next tread up can be behind a foot that's drawn too high, but it's in another layer.
test "every planted foot has its shoe drawn on a tread that's been colored in" {
  var film = each(every_film())
  film.home.wood = wood
  var treads = watching.solid_scenery(film)
  for edit backdrop in treads { backdrop.marks.retain(mark => is_tread_top(mark)) }
  treads.retain(backdrop => not backdrop.marks.is_empty())

  for frame in 0..rota.frames {
    cels = Scene(film, frame).cels
    for cousin in film.party.cousins {
      for foot in film.party.pose(cousin, frame).feet {
        if not foot.is_planted { continue }
        (sole, layer) = (project(foot.at), tower.layer_over([foot.at]))
        expect treads.any(
          tread => tread.is_shown(frame)
            and tread.layer == layer
            and encloses(tread.marks[0].points, sole)
        )

        // The toe is a little ahead of where the foot is planted.
        expect cels.any(
          cel => cel.layer >= layer
            and cel.marks.any(
              mark => is_shoe(mark) and (mark.points[mark.points.size - 1] - sole).length() < 18.0
            )
        )
      }
    }
  }
}

// What two tracings of a drawing have in common: the inks, and the number of points in each fill
// and thin line, which tells one motif or window from another. A scribble's number varies.
fn outline_of(marks: [Mark]) -> List<(crayon.Ink, Int)> {
  marks.map(mark => (mark.ink, if mark.ink.width <= 3 { mark.points.size } else { 0 }))
}

// Checks that some cel begins with a tracing of a drawing, and in the same place.
fn check_shown(shown: [flipbook.Shown], draw: fn(edit Sheet)) {
  var sheet = Sheet(0, 0)
  draw(edit sheet)
  (wanted, place) = (outline_of(sheet.marks), middle(sheet.marks[0]))
  expect shown.any(
    cel => outline_of(cel.marks).starts_with(wanted)
      and (middle(cel.marks[0]) - place).length() < 60.0
  )
}

test "every part of the house is drawn from the seed's own choices" (seed: Int) {
  film = Film(seed)
  shown = flipbook.flatten(layout.backdrops(film, 0, 4000), [], rota.frames - 1)
  for storey in 0..tower.storeys {
    check_shown(shown, (edit sheet) => draw_wall(edit sheet, film.home, storey))
    check_shown(shown, (edit sheet) => draw_window(edit sheet, film.home, storey))
    check_shown(shown, (edit sheet) => draw_pillar(edit sheet, film.home, storey))
    if hiding.curtain(film.party.route, storey) is some(panel) {
      check_shown(shown, (edit sheet) => draw_curtain(edit sheet, film.home, panel))
    }

    tread = storey * tower.treads_per_storey
    check_shown(shown, (edit sheet) => sketch_tread(edit sheet, film.home, tread))
    check_shown(shown, (edit sheet) => draw_tread(edit sheet, film.home, tread))
  }
}

// The wallpaper of each storey that's on the page in a frame.
fn wallpaper(film: Film, frame: Int) -> List<List<(crayon.Ink, Int)>> {
  flipbook.flatten(watching.scenery_in(film, frame), [], frame)
    .filter(cel => cel.layer == tower.wallpaper_layer)
    .map(cel => outline_of(cel.marks))
}

test "the houses of seeds 7 and 11 have different wallpaper" {
  (seven, eleven) = (wallpaper(Film(7), 921), wallpaper(Film(11), each(281, 921)))
  expect not seven.is_empty() and not seven.any(wall => eleven.has(wall))
}

test "each of the house's choices shows on the page" {
  film = Film(7)
  home = film.home
  other = each(
    House { ..home, walls: home.walls.reversed() },
    House { ..home, motif: if home.motif is :stars { :hearts } else { :stars } },
    House { ..home, pillar: 0x010203 },
    House { ..home, pillar_style: if home.pillar_style is :ivy { :stones } else { :ivy } },
    House { ..home, wood: 0x010203 },
    House { ..home, carpet: 0x010203 },
    House { ..home, curtains: 0x010203 },
    House { ..home, windows: if home.windows is :round { :square } else { :round } },
    House { ..home, weather: if home.weather is :night { :sunny } else { :night } },
  )
  expect output.still(Film { ..film, home: other }, 921) != output.still(film, 921)
}

// This follows what a viewer gets from frame to frame, and so catches tracings that are all alike
// as well as ones that aren't shown in turn.
test "every piece of scenery trembles, five times a second" (seed: Int, start: u8) {
  backdrops = layout.backdrops(Film(seed), 0, 4000)
  for frame in Int(start)..Int(start) + 6 {
    was = flipbook.flatten(backdrops, [], frame)
    now = flipbook.flatten(backdrops, [], frame + 2)
    expect now.size > 100
    for cel in now { expect not was.has(cel) }
  }
}

test "the title and the list of names tremble too" (seed: Int) {
  (film, frame) = (Film(seed), each(0..6))
  expect finishing.captions(film, flipbook.tracing_in(frame))
    != finishing.captions(film, flipbook.tracing_in(frame + 2))
}
