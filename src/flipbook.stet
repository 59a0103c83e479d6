// A looping film as marks on paper, which knows nothing of what they show.
import ./crayon { Mark }

pub const width = 900
pub const height = 1160
pub const frames_per_second = 10

// What doesn't move is traced several times over, and the tracings are shown in turn so that it
// trembles too.
pub const tracings = 3
pub const frames_per_tracing = 2

pub fn tracing_in(frame: Int) -> Int { frame / frames_per_tracing % tracings }

// Scenery, which is drawn once and shown from `first_frame` to the end of the loop.
pub data Backdrop { layer: Int, tracing: Int, first_frame: Int = 0, marks: List<Mark> }

// Something that's drawn for one frame. It goes over the backdrops of its own layer.
pub data Cel { layer: Int, marks: List<Mark> }

// `scroll` is how many pixels the backdrops and the cels have slid down the page.
pub data Frame { scroll: Int, cels: List<Cel> }

pub data Flipbook {
  backdrops: List<Backdrop>,
  frames: List<Frame>,
  captions: List<List<Mark>>,  // One for each tracing. They stay put, in front of everything.
}

pub fn Backdrop.is_shown(self, frame: Int) -> Bool {
  @tracing == tracing_in(frame) and @first_frame <= frame
}

// A backdrop or a cel, as it's shown in a frame. `cel` says which of the frame's cels it is.
pub data Shown { layer: Int, marks: [Mark], cel: Int? = none }

// The backdrops and cels of one frame, from back to front.
pub fn flatten(backdrops: [Backdrop], cels: [Cel], frame: Int) -> List<Shown> {
  var shown = List<Shown>()
  for backdrop in backdrops {
    if backdrop.is_shown(frame) {
      shown.push(Shown { layer: backdrop.layer, marks: backdrop.marks })
    }
  }

  for i, cel in cels {
    shown.push(Shown { layer: cel.layer, marks: cel.marks, cel: i })
  }

  shown.sort_by(one => one.layer)
  shown
}

// Whether any of the marks is on the page, or close to it, at some scroll from `least` to `most`.
pub fn is_in_view(marks: [Mark], least: Int, most: Int) -> Bool {
  margin = 30
  marks.any(
    mark => mark.points.any(at => F64(-most - margin) < at.y < F64(height - least + margin))
  )
}
