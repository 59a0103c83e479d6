// Puts a seed's whole film together.
import ./colors
import ./crayon { Mark, Sheet }
import ./flipbook { Flipbook, Frame }
import ./geometry { point }
import ./letters
import ./svg

pub const frames = 960

fn captions(seed: Int, tracing: Int) -> List<Mark> {
  var sheet = Sheet(seed, tracing)
  letters.write(edit sheet, "WHO HAS THE OTHER CORNER", point(450.0, 40.0), 38.0, colors.red, 6)
  sheet.marks
}

pub fn still(seed: Int, frame: Int) -> Text {
  svg.still([], Frame { scroll: 0, cels: [] }, captions(seed, flipbook.tracing_in(frame)), frame)
}

pub fn animation(seed: Int) -> Text {
  svg.animation(Flipbook {
    backdrops: [],
    frames: List.filled(frames, Frame { scroll: 0, cels: [] }),
    captions: List.filled_by(flipbook.tracings, tracing => captions(seed, tracing)),
  })
}
