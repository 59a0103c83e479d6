// These look at the join in the finished frames, which the proofs say nothing about.
import ./crayon
import ./film { Film }
import ./finishing
import ./flipbook { Cel }
import ./geometry { Point, point }
import ./layout
import ./scene { Scene }
import ./watching

// The scenery that's on the page in a frame, as it lies on the page.
fn visible_scenery(film: Film, number: Int) -> List<(crayon.Ink, Point)> {
  scroll = Scene(film, number).scroll
  var seen = List<(crayon.Ink, Point)>()
  for cel in flipbook.flatten(layout.backdrops(film, scroll, scroll), [], number) {
    for mark in cel.marks {
      for at in mark.points { seen.push((mark.ink, at + point(0.0, F64(scroll)))) }
    }
  }

  seen
}

test "the tower at the top of the loop is the tower at the bottom" {
  film = each(watching.every_film())
  (first, next) = (visible_scenery(film, 0), visible_scenery(film, frames))
  expect first.size == next.size
  for i, (ink, at) in first { expect next[i].0 == ink and (next[i].1 - at).length() < 1e-6 }
}

// The top left and the bottom right of a cel, on the page.
fn extent(cel: Cel, scroll: Int) -> (Point, Point) {
  points = cel.marks.flat_map(mark => mark.points).map(at => at + point(0.0, F64(scroll)))
  var least = points[0], most = points[0]
  for at in points { (least, most) = (least.min(at), most.max(at)) }
  (least, most)
}

// So going back to the first frame looks just like climbing on, apart from how the crayon trembles.
test "the frame that would follow the last one has everything where the first has it" (seed: Int) {
  film = Film(seed)
  plan = watching.plan_of(film, 0)
  (first, next) = (finishing.frame(film, plan, 0), finishing.frame(film, plan, frames))
  expect first.cels.map(cel => cel.layer) == next.cels.map(cel => cel.layer)
  for i, cel in first.cels {
    (was, now) = (extent(cel, first.scroll), extent(next.cels[i], next.scroll))
    expect (was.0 - now.0).max_abs_component() < 18.0 and (was.1 - now.1).max_abs_component() < 18.0
  }
}

// Whatever swings or ripples has to be at the same point in its swing, and going the same way.
test "the frames on either side of the join are the same a loop later, stroke for stroke" {
  film = each(watching.every_film())
  plan = watching.plan_of(film, 0)
  for number in -8..8 {
    (first, next) =
      (finishing.frame(film, plan, number), finishing.frame(film, plan, number + frames))
    climb = point(0.0, F64(next.scroll - first.scroll))
    expect next.scroll - first.scroll == tower.storeys * tower.storey_pixels
    expect first.cels.map(cel => cel.layer) == next.cels.map(cel => cel.layer)
    (was, now) = (first.cels.flat_map(cel => cel.marks), next.cels.flat_map(cel => cel.marks))
    expect was.size == now.size
    for i, mark in was {
      expect now[i].ink == mark.ink and now[i].points.size == mark.points.size
      for j, at in mark.points { expect (now[i].points[j] + climb - at).length() < 0.01 }
    }
  }
}
