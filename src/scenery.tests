import ./crayon { Mark }
import ./flipbook
import ./geometry { encloses }
import ./rota
import ./watching { every_film, is_filled_with }

const wood: Color = 0x00ff80

fn is_tread_top(mark: Mark) -> Bool { is_filled_with(mark, wood, :easy) }

fn is_shoe(mark: Mark) -> Bool { mark.ink.color == colors.black and mark.ink.width == 14 }

test "each tread is drawn where it is in the tower, on every storey that the cousins pass" {
  var film = each(every_film()[..4])
  film.home.wood = wood
  shown = flipbook.flatten(watching.solid_scenery(film), [], rota.frames - 1)
  for tread in -6..=tower.storeys * tower.treads_per_storey + 3 {
    corners = [0, 1].flat_map(
      edge => [pillar_radius, wall_radius].map(
        radius => project(around(F64(tread + edge) * 15.0, radius, tower.tread_height(tread)))
      )
    )
    expect shown.any(
      cel => cel.marks.any(
        mark => is_tread_top(mark)
          and corners.all(corner => mark.points.any(at => (at - corner).length() < 3.0))
      )
    )
  }
}

// The next tread up can be behind a foot that's drawn too high, but it's in another layer.
test "every planted foot has its shoe drawn on a tread that's been colored in" {
  var film = each(every_film())
  film.home.wood = wood
  var treads = watching.solid_scenery(film)
  for edit backdrop in treads { backdrop.marks.retain(mark => is_tread_top(mark)) }
  treads.retain(backdrop => not backdrop.marks.is_empty())

  for frame in 0..rota.frames {
    cels = film.frame(frame).cels
    for cousin in film.party.cousins {
      for foot in film.party.pose(cousin, frame).feet {
        if not foot.is_planted { continue }
        (sole, layer) = (project(foot.at), tower.layer_over([foot.at]))
        expect treads.any(
          tread => tread.is_shown(frame)
            and tread.layer == layer
            and encloses(tread.marks[0].points, sole)
        )

        // The toe is a little ahead of where the foot is planted.
        expect cels.any(
          cel => cel.layer >= layer
            and cel.marks.any(
              mark => is_shoe(mark) and (mark.points[mark.points.size - 1] - sole).length() < 18.0
            )
        )
      }
    }
  }
}
