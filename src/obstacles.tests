import ./film { Film }
import ./flipbook
import ./rota
import ./samples { every_route, shell }
import ./watching { every_film, is_filled_with, middle }

test "the sofa clears every obstacle, but not by much" {
  plan = each(every_route())
  for storey in 0..tower.storeys {
    obstacle = Obstacle(plan.mishap(storey), storey)
    var closest = F64.infinity()
    for frame in -rota.shift_frames..rota.frames + rota.shift_frames {
      for at in shell(plan.sofa(frame)) { closest = min(closest, obstacle.clearance(at)) }
    }

    expect closest > 0.03

    // The cousins have to fit between the sofa and the clock.
    if obstacle.mishap != :squeeze { expect closest < 0.45 }
  }
}

// The first frame in which the sofa is held up by a storey's mishap.
fn stuck_frame(film: Film, storey: Int) -> Int {
  first = storey * rota.shift_frames
  beats = List.filled_by(rota.shift_frames, beat => film.party.route.trouble(first + beat))
  first + (beats.find(1.0) else panic("every storey has a mishap"))
}

test "whatever causes a mishap is drawn in the very place where the sofa clears it" {
  (film, storey) = (each(every_film()), each(0..tower.storeys))
  frame = stuck_frame(film, storey)
  shown = flipbook.flatten(watching.scenery_in(film, frame), [], frame).flat_map(cel => cel.marks)

  // This is the obstacle that the sofa and the cousins are measured against.
  obstacle = Obstacle(film.party.route.mishap(storey), storey)
  var sheet = Sheet(0, 0)
  obstacle.draw(edit sheet, film.clutter)
  solids = sheet.marks.filter(mark => mark.ink.fill is not none)
  for share in [1.0 / 3.0, 2.0 / 3.0] {
    expect crayon.hides(solids, project(obstacle.from.mix(obstacle.to, share) + up(0.03)))
  }

  for solid in solids {
    // The clock's pendulum swings 10 pixels either way.
    is_pendulum = obstacle.mishap is :squeeze and is_filled_with(solid, colors.yellow, :fine)
    play = if is_pendulum { 25.0 } else { 5.0 }
    expect shown.any(
      mark => mark.ink == solid.ink and (middle(mark) - middle(solid)).length() < play
    )
  }
}

test "in frame 45 of seed 3, the low beam is drawn over the party" {
  (film, frame) = (Film(3), 45)
  marks = watching.marks_without_names(film, watching.scenery_in(film, frame), frame)
  beam = Obstacle(:duck, 0)
  over_sofa = project(beam.from.mix(beam.to, 0.4))
  top = marks.last_where(mark => crayon.hides([mark], over_sofa)) else panic("nothing is there")
  expect is_filled_with(top, colors.brown, :hard)
  expect (over_sofa.x - project(film.party.route.sofa(frame).origin).x).abs() < 30.0
}
