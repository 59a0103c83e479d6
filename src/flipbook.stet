// A looping film as marks on paper, which knows nothing of what they show.
import ./crayon { Mark }

pub const width = 900
pub const height = 1160
pub const frames_per_second = 10

// What doesn't move is traced several times over, and the tracings are shown in turn so that it
// trembles too.
pub const tracings = 3
pub const frames_per_tracing = 2

pub fn tracing_in(frame: Int) -> Int { frame / frames_per_tracing % tracings }

// Scenery, which is drawn once and shown from `first_frame` to the end of the loop.
pub data Backdrop { layer: Int, tracing: Int, first_frame: Int = 0, marks: List<Mark> }

// Something that's drawn for one frame. It goes over the backdrops of its own layer.
pub data Cel { layer: Int, marks: List<Mark> }

// `scroll` is how many pixels the backdrops and the cels have slid down the page.
pub data Frame { scroll: Int, cels: List<Cel> }

pub data Flipbook {
  backdrops: List<Backdrop>,
  frames: List<Frame>,
  captions: List<List<Mark>>,  // One for each tracing. They stay put, in front of everything.
}

pub fn Backdrop.is_shown(self, frame: Int) -> Bool {
  @tracing == tracing_in(frame) and @first_frame <= frame
}

// The backdrops and cels of one frame, from back to front.
pub fn flatten(backdrops: [Backdrop], cels: [Cel], frame: Int) -> List<Cel> {
  var shown = List<Cel>()
  for backdrop in backdrops {
    if backdrop.is_shown(frame) {
      shown.push(Cel { layer: backdrop.layer, marks: backdrop.marks })
    }
  }

  shown.extend(cels)
  shown.sort_by(cel => cel.layer)
  shown
}

// Whether a frame has a mark that's drawn after the one with this label, and passes a test.
pub fn any_after(
  backdrops: [Backdrop],
  cels: [Cel],
  frame: Int,
  label: Int,
  passes: fn(Mark) -> Bool,
) -> Bool {
  for i, own in cels {
    last = own.marks.find_where(mark => mark.label == label) else continue
    for j, cel in cels {
      if (cel.layer, j) > (own.layer, i) and cel.marks.any(passes) { return true }
    }

    return own.marks[last + 1..].any(passes)
      or backdrops.any(
        one => one.layer > own.layer and one.is_shown(frame) and one.marks.any(passes)
      )
  }

  panic("no mark has that label")
}

// Whether any of the marks is on the page, or close to it, at some scroll from `least` to `most`.
pub fn is_in_view(marks: [Mark], least: Int, most: Int) -> Bool {
  margin = 30
  marks.any(
    mark => mark.points.any(at => F64(-most - margin) < at.y < F64(height - least + margin))
  )
}
