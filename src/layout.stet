// Lays out a film's scenery, storey by storey, as backdrops.
import ./crayon { Sheet }
import ./film { Film }
import ./flipbook { Backdrop }
import ./hiding
import ./obstacles { Obstacle }
import ./rota { frames }
import ./scenery
import ./sheets { Piece }
import ./tower

// The first frame in which a tread is colored in, or none if it never is. The near flight would
// hide the cousins while they're behind it, so it's only a sketch until they're about to step on
// it.
fn colored_from(film: Film, tread: Int) -> Int? {
  middle = tower.tread_middle(tread)
  if 6 <= tread.floor_mod(tower.treads_per_storey) < 16 { return 0 }
  for frame in 0..frames {
    if middle < film.party.route.bearing(frame) + 85.0 { return frame }
  }

  none
}

fn obstacle_on(film: Film, storey: Int) -> Obstacle {
  Obstacle(film.party.route.mishap(storey), storey)
}

fn layer_of(film: Film, piece: Piece, storey: Int) -> Int {
  match piece {
    :wall => tower.wallpaper_layer
    :hangings => tower.wall_layer
    :pillar => tower.pillar_layer
    :curtain => tower.curtain_layer
    :obstacle => obstacle_on(film, storey).layer()
    :sketch(tread) | :tread(tread) => tower.tread_layer(tread)
  }
}

fn draw_piece(film: Film, edit sheet: Sheet, piece: Piece, storey: Int) {
  first_tread = storey * tower.treads_per_storey
  match piece {
    :wall => scenery.draw_wall(edit sheet, film.home, storey)
    :hangings => {
      scenery.draw_window(edit sheet, film.home, storey)
      film.evidence.draw_keepsake(edit sheet, film.party, storey)
    }
    :pillar => scenery.draw_pillar(edit sheet, film.home, storey)
    :curtain => if hiding.curtain(film.party.route, storey) is some(panel) {
      scenery.draw_curtain(edit sheet, film.home, panel)
    }
    :obstacle => obstacle_on(film, storey).draw(edit sheet, film.clutter)
    :sketch(tread) => scenery.sketch_tread(edit sheet, film.home, first_tread + tread)
    :tread(tread) => scenery.draw_tread(edit sheet, film.home, first_tread + tread)
  }
}

// The scenery of any storey. It's drawn where its twin among the first four stands, and then moved,
// so that the two match to the pixel when the loop joins.
fn draw_storey(film: Film, storey: Int, tracing: Int) -> List<Backdrop> {
  var pieces: List<Piece> = [:wall, :hangings, :pillar]
  for tread in 0..tower.treads_per_storey { pieces.extend([:sketch(tread), :tread(tread)]) }
  pieces.extend([:curtain, :obstacle])

  twin = storey.floor_mod(tower.storeys)
  var drawn = List<Backdrop>()
  for piece in pieces {
    first_frame = match piece {
      :tread(tread) => colored_from(film, storey * tower.treads_per_storey + tread) else continue
      else => 0
    }

    var sheet = sheets.for_scenery(film.seed, twin, tracing, piece)
    draw_piece(film, edit sheet, piece, twin)
    var marks = sheet.marks
    for edit mark in marks {
      for edit at in mark.points { at.y -= F64((storey - twin) * tower.storey_pixels) }
    }

    drawn.push(Backdrop { layer: layer_of(film, piece, twin), tracing, first_frame, marks })
  }

  drawn
}

// All the scenery that comes into view between two scrolls.
pub fn backdrops(film: Film, least_scroll: Int, most_scroll: Int) -> List<Backdrop> {
  var drawn = List<Backdrop>()
  for tracing in 0..flipbook.tracings {
    for storey in -2..=tower.storeys + 1 { drawn.append(draw_storey(film, storey, tracing)) }
  }

  drawn.retain(backdrop => flipbook.is_in_view(backdrop.marks, least_scroll, most_scroll))
  drawn
}

pub fn all_backdrops(film: Film) -> List<Backdrop> {
  backdrops(film, film.scroll(0), film.scroll(frames))
}
