// Writes a flipbook as SVG: one frame of it, or all of them as an animation that needs no script.
import ./colors { Color }
import ./crayon { Ink, Mark }
import ./flipbook { Backdrop, Flipbook, Frame, height, tracings, width }
import ./geometry { nearest }
import ./grain { Speck }

// In a web page, all the SVGs share their classes and ids. So each ink becomes a class that's
// spelled from the ink alone, and each id ends with a suffix that no different document may have.
type Writer { id_suffix: Text, body: Text = "", inks: Map<Ink, Text> = Map() }

// A film has a quarter of a million of these, so they're short. They have no capitals, since some
// pages ignore the case of a class.
fn class_of(ink: Ink) -> Text {
  if ink.fill is some(fill) { return "f{fill.to_radix(36, 5)}" }
  "s{((ink.width * 101 + ink.opacity) * 0x1000000 + ink.color).to_radix(36)}"
}

fn add_pair(edit text: Text, x: Int, y: Int) {
  text.add_int(x)
  if y >= 0 { text.push(' ') }
  text.add_int(y)
}

fn path_data(mark: Mark) -> Text {
  var text = "M", (last_x, last_y) = (0, 0)
  for i, at in mark.points {
    (x, y) = (nearest(at.x), nearest(at.y))
    if i == 1 { text.push('l') }
    if i > 1 and x >= last_x { text.push(' ') }
    add_pair(edit text, x - last_x, y - last_y)
    (last_x, last_y) = (x, y)
  }

  text
}

// Lines in a row that have the same ink share one path, which makes the file much smaller.
fn Writer.add_marks(edit self, marks: [Mark]) {
  for i, mark in marks {
    if i == 0 or mark.ink != marks[i - 1].ink or mark.ink.fill is not none {
      if i > 0 { @body.add("\"/>") }
      class = @inks.get_or_insert_by(mark.ink, () => class_of(mark.ink))
      @body.add("<path class=\"{class}\" d=\"")
    }

    @body.add(path_data(mark))
  }

  if not marks.is_empty() { @body.add("\"/>") }
}

fn css(color: Color) -> Text { "#{color.hex(6)}" }

fn style(ink: Ink) -> Text {
  if ink.fill is some(fill) { return "fill:{css(fill)}" }
  "stroke:{css(ink.color)};stroke-width:{ink.width};stroke-opacity:{F64(ink.opacity) / 100.0}"
}

fn paper_grain(id_suffix: Str) -> Text {
  var paths = ""
  for sprinkling in grain.sprinklings() {
    var specks = ""
    for Speck { at, way } in sprinkling.specks {
      specks.add("M{at.x.to_fixed(1)} {at.y.to_fixed(1)}l{way.x.to_fixed(1)} {way.y.to_fixed(1)}")
    }

    (size, opacity) = (sprinkling.width, F64(sprinkling.opacity) / 100.0)
    paths.add("<path stroke-width=\"{size}\" stroke-opacity=\"{opacity}\" d=\"{specks}\"/>")
  }

  """
    <pattern id="grain-{id_suffix}" width="{grain.tile}" height="{grain.tile}" patternUnits="userSpaceOnUse">
    <g stroke="{css(colors.paper)}">{paths}</g></pattern>
    """
}

fn Writer.add_captions(edit self, marks: [Mark], tracing: Int) {
  @add_marks(marks)
  shift = grain.shift(tracing)
  @body.add("<path fill=\"url(#grain-{@id_suffix})\" transform=\"translate(-{shift} -{shift})\" ")
  @body.add("d=\"M{shift} {shift}h{width}v{height}h-{width}z\"/>")
}

fn Writer.document(self) -> Text {
  var styles = ""
  for ink, class in @inks { styles.add(".{class}\{{style(ink)}}") }

  """
    <svg xmlns="http://www.w3.org/2000/svg" viewBox="0 0 {width} {height}" fill="none" stroke-linecap="round" stroke-linejoin="round">
    <title>Who Has the Other Corner</title>
    <style>{styles}</style>
    {paper_grain(@id_suffix)}
    <clipPath id="page-{@id_suffix}"><rect width="{width}" height="{height}"/></clipPath>
    <g clip-path="url(#page-{@id_suffix})">
    <rect width="{width}" height="{height}" fill="{css(colors.paper)}"/>
    {@body}
    </g></svg>

    """
}

pub fn still(
  id_suffix: Str,
  backdrops: [Backdrop],
  frame: Frame,
  captions: [Mark],
  number: Int,
) -> Text {
  var writer = Writer { id_suffix }
  writer.body.add("<g transform=\"translate(0 {frame.scroll})\">")
  for cel in flipbook.flatten(backdrops, frame.cels, number) { writer.add_marks(cel.marks) }
  writer.body.add("</g>")
  writer.add_captions(captions, flipbook.tracing_in(number))
  writer.document()
}

// When a frame begins, as a share of the loop. One frame ends at the very text with which the next
// begins, so rounding can't leave a blank between them.
fn key_time(frame: Int, frames: Int) -> Text {
  if frame == 0 { "0" } else { (F64(frame) / F64(frames)).to_fixed(7) }
}

fn repeating(frames: Int) -> Text {
  seconds = F64(frames) / F64(flipbook.frames_per_second)
  "dur=\"{seconds}s\" calcMode=\"discrete\" repeatCount=\"indefinite\""
}

// Opens a group that's shown for the frames `from..to` of every loop. A viewer that can't animate
// shows the first frame.
fn group_shown(from: Int, to: Int, frames: Int) -> Text {
  if from == 0 and to == frames { return "<g>" }

  var keys = List<(Int, Str)>()
  if from > 0 { keys.push((0, "none")) }
  keys.push((from, "inline"))
  if to < frames { keys.push((to, "none")) }
  times = keys.map(((frame, _)) => key_time(frame, frames)).join(";")
  values = keys.map(((_, display)) => display).join(";")
  opening = if from == 0 { "<g>" } else { "<g display=\"none\">" }
  "{opening}<animate attributeName=\"display\" values=\"{values}\" keyTimes=\"{times}\" {repeating(frames)}/>"
}

fn tracing_group(tracing: Int) -> Text {
  each_one = flipbook.frames_per_tracing
  group_shown(tracing * each_one, (tracing + 1) * each_one, tracings * each_one)
}

fn Writer.add_layer(edit self, book: Flipbook, layer: Int) {
  frames = book.frames.size
  for tracing in 0..tracings {
    @body.add(tracing_group(tracing))
    for backdrop in book.backdrops {
      if backdrop.layer != layer or backdrop.tracing != tracing { continue }
      @body.add(group_shown(backdrop.first_frame, frames, frames))
      @add_marks(backdrop.marks)
      @body.add("</g>\n")
    }

    @body.add("</g>\n")
  }

  for number, frame in book.frames {
    if not frame.cels.any(cel => cel.layer == layer) { continue }
    @body.add(group_shown(number, number + 1, frames))
    for cel in frame.cels {
      if cel.layer == layer { @add_marks(cel.marks) }
    }

    @body.add("</g>\n")
  }
}

pub fn animation(id_suffix: Str, book: Flipbook) -> Text {
  require not book.frames.is_empty()
  require book.frames.size % (tracings * flipbook.frames_per_tracing) == 0

  frames = book.frames.size
  scrolls = book.frames.map(frame => "0 {frame.scroll}").join(";")
  times = List.filled_by(frames, frame => key_time(frame, frames)).join(";")
  var writer = Writer { id_suffix }
  writer.body.add("<g transform=\"translate(0 {book.frames[0].scroll})\">")
  writer.body.add("<animateTransform attributeName=\"transform\" type=\"translate\" ")
  writer.body.add("values=\"{scrolls}\" keyTimes=\"{times}\" {repeating(frames)}/>\n")

  var layers = Set.of(book.backdrops.map(backdrop => backdrop.layer))
  for frame in book.frames { layers.extend(frame.cels.map(cel => cel.layer)) }
  for layer in layers.keys().sorted() { writer.add_layer(book, layer) }
  writer.body.add("</g>")

  for tracing, marks in book.captions {
    writer.body.add(tracing_group(tracing))
    writer.add_captions(marks, tracing)
    writer.body.add("</g>\n")
  }

  writer.document()
}
