// Reads a still back as a viewer would see it. It knows just the SVG that paints solid fills and
// plain strokes, and panics at anything else, since that might fade, move or hide them.
import ./crayon { Ink, Mark }
import ./geometry { nearest, point }

fn between(text: Str, start: Str, end: Str) -> Str? {
  (try text.strip_prefix(start)).strip_suffix(end)
}

fn read_ink(style: Str) -> Ink? {
  if style.strip_prefix("fill:#") is some(digits) {
    if digits.size != 6 { return none }
    color = try digits.parse_digits(16)
    return Ink { color, width: 0, opacity: 100, fill: color }
  }

  parts = style.split_text(";")
  [color, width, opacity] = parts else return none
  Ink {
    color: try (try color.strip_prefix("stroke:#")).parse_digits(16),
    width: try (try width.strip_prefix("stroke-width:")).to_int(),
    opacity: nearest((try (try opacity.strip_prefix("stroke-opacity:")).to_float()) * 100.0),
  }
}

fn read_styles(sheet: Str) -> Map<Text, Ink> {
  var inks = Map<Text, Ink>()
  for rule in sheet.trim_suffix("}").split_text("}") {
    (selector, style) = rule.cut('{')
    class = selector.strip_prefix(".") else panic("a rule isn't for a class: {rule}")
    inks[class] = read_ink(style else "") else panic("a style isn't a plain ink: {rule}")
  }

  inks
}

fn style_sheet(document: Str) -> Str {
  (document.cut_text("<style>").1 else panic("there's no style")).cut_text("</style>").0
}

// Each stroke is a move, and then lines that are relative to the point before.
fn read_path(path: Str, ink: Ink, scroll: Int) -> List<Mark> {
  strokes = path.trim_prefix("M").split_text("M")

  // Two shapes in one path could make a hole where they overlap.
  if ink.fill is not none and strokes.size > 1 { panic("two fills share a path") }
  strokes.map(stroke => {
    (start, lines) = stroke.cut('l')
    if start.replace("-", " ").words().count() != 2 { panic("a line isn't relative: {stroke}") }
    spaced = "{start} {lines else ""}".replace("-", " -")
    numbers = spaced.words().map(word => word.to_float() else panic("{word} isn't a number"))
    var at = point(0.0, F64(scroll)), points = List<geometry.Point>()
    for step in numbers.chunks(2) {
      at += point(step[0], step[1])
      points.push(at)
    }

    Mark { ink, points }
  })
}

const page_tags: [Str; _] = [
  `svg xmlns="http://www.w3.org/2000/svg" viewBox="0 0 900 1160" fill="none" stroke-linecap="round" stroke-linejoin="round">`,
  `title>Who Has the Other Corner`,
  `/title>`,
  `/style>`,
  `pattern id="grain" width="190" height="190" patternUnits="userSpaceOnUse">`,
  `g stroke="#fdf8ec">`,
  `/pattern>`,
  `clipPath id="page">`,
  `rect width="900" height="1160"/>`,
  `/clipPath>`,
  `g clip-path="url(#page)">`,
  `/svg>`,
]

// The paper's grain is thin specks, and is laid over the whole page.
fn is_grain(tag: Str) -> Bool {
  tag.starts_with(`path fill="url(#grain)" transform=`)
    or ["1", "1.4", "2"].any(size => tag.starts_with("path stroke-width=\"{size}\" stroke-opacity"))
}

// Each id ends with the document's own suffix.
fn without_id_suffix(document: Str) -> Text {
  suffix = (document.cut_text(`id="grain`).1 else panic("there's no grain")).cut('"').0
  document.replace("grain{suffix}", "grain").replace("page{suffix}", "page")
}

// The marks from back to front, where they are on the page.
pub fn read_still(document: Str) -> List<Mark> { read_among(document, [document]) }

// The same for one of the documents in a web page, where every style applies to them all, and the
// last one for a class wins.
pub fn read_among(document: Str, page: [Str]) -> List<Mark> {
  var inks = Map<Text, Ink>(), marks = List<Mark>(), scroll = 0
  for one in page {
    for class, ink in read_styles(style_sheet(one)) { inks[class] = ink }
  }

  plain = without_id_suffix(document)
  for piece in plain.split_text("<")[1..] {
    tag = piece.trim()
    if between(tag, `path class="`, `"/>`) is some(path) {
      (class, data) = path.cut_text(`" d="`)
      ink = inks.get(class) else panic("{class} has no style")
      marks.append(read_path(data else "", ink, scroll))
    } else if tag.strip_prefix("style>") is some(sheet) {
      if sheet != style_sheet(document) { panic("there's a second style sheet") }
    } else if between(tag, `g transform="translate(0 `, `)">`) is some(pixels) {
      scroll = pixels.to_int() else panic("{pixels} isn't a scroll")
    } else if tag == "/g>" {
      scroll = 0
    } else if tag == `rect width="900" height="1160" fill="#fdf8ec"/>` {
      marks.clear()
    } else if not page_tags.has(tag) and not is_grain(tag) {
      panic("this might change how the marks look: {tag.first_bytes(80)}")
    }
  }

  marks
}

// Where marks should end up: on whole pixels, and slid down the page.
pub fn on_page(marks: [Mark], scroll: Int) -> List<Mark> {
  marks.map(mark => Mark {
    ink: mark.ink,
    points: mark.points.map(at => point(F64(nearest(at.x)), F64(nearest(at.y) + scroll))),
  })
}

expect read_ink("fill:#00ff00") is not none and read_ink("fill:#00ff00;fill-opacity:0.3") is none
