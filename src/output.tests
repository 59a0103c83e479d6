import ./crayon { Mark }
import ./samples { FrameNumber }
import ./viewer
import ./watching

fn reaches_page(mark: Mark) -> Bool {
  mark.points.any(at => at.y > 0.0) and mark.points.any(at => at.y < F64(flipbook.height))
}

// Most tests look at marks. This is what makes those count for the picture that's written.
test "a still shows the frame's marks in order, with solid fills" (seed: Int, number: FrameNumber) {
  film = Film(seed)
  frame = finishing.frame(film, watching.plan_of(film, number), number)

  // This has all the scenery, so that none can have been left out as out of view by mistake.
  cels = flipbook.flatten(layout.backdrops(film, -2000, 6000), frame.cels, number)
  drawn = viewer.on_page(cels.flat_map(cel => cel.marks), frame.scroll)
    + viewer.on_page(finishing.captions(film, flipbook.tracing_in(number)), 0)
  wanted = drawn.filter(mark => reaches_page(mark))
  seen = viewer.read_still(still(film, number)).filter(mark => reaches_page(mark))
  expect seen.size == wanted.size
  for i, mark in seen { expect mark == wanted[i] }
}

test "a run of pictures has each frame in order, just as it is alone" {
  set_time_limit(120s)
  (film, first) = (Film(7), each(0, frames - 5))
  var together = List<u8>(), apart = List<u8>()
  pictures(film, 602, first, first + 5, picture => together.extend(picture))
  for number in first..first + 5 {
    pictures(film, 602, number, number + 1, picture => apart.extend(picture))
  }

  expect together == apart
  expect Set.of(together.chunks(together.size / 5).map(picture => picture.list())).size == 5
}
