// Writes a frame of a flipbook as a binary PPM picture, which looks as its SVG does in a browser.
import ./canvas { Canvas }
import ./colors
import ./crayon { Mark }
import ./flipbook { Backdrop, Frame }
import ./geometry { Point, nearest, point }
import ./grain

// Video encoders want even sizes.
pub type Width = Int where 180 <= it <= 1800 and it % 2 == 0, "must be even, from 180 to 1800"

pub fn height_for(width: Width) -> Int {
  // No even number is nearer to the page's own shape.
  claim result % 2 == 0 and (result * 900 - width * 1160).abs() <= 900

  (width * flipbook.height + flipbook.width) / (2 * flipbook.width) * 2
}

// Makes pictures of one size. A small one is painted `zoom` times as large and then shrunk, since
// several strokes may share one of its pixels. `grains` has how much of each painted pixel is bare
// paper, for each tracing.
pub type Printer { width: Width, zoom: Int, grains: List<List<u8>> }

pub fn Printer.new(width: Width) -> Printer {
  var printer = Printer { width, zoom: (flipbook.width + width / 2) / width, grains: [] }
  printer.grains = List.filled_by(flipbook.tracings, tracing => printer.grain_of(tracing))
  printer
}

fn Printer.blank(self, color: colors.Color) -> Canvas {
  Canvas(@width * @zoom, height_for(@width) * @zoom, color)
}

// How many of a canvas's pixels there are to one of the page's, across and down.
fn scale_of(page: Canvas) -> Point {
  point(F64(page.width) / F64(flipbook.width), F64(page.height) / F64(flipbook.height))
}

fn Printer.grain_of(self, tracing: Int) -> List<u8> {
  var page = @blank(0)
  (scale, shift) = (scale_of(page), grain.shift(tracing))
  for sprinkling in grain.sprinklings() {
    var lines = List<List<Point>>()
    for top in -shift..flipbook.height by grain.tile {
      for left in -shift..flipbook.width by grain.tile {
        for speck in sprinkling.specks {
          at = point(F64(left), F64(top)) + speck.at
          lines.push([at * scale, (at + speck.way) * scale])
        }
      }
    }

    page.stroke(lines, sprinkling.width * scale.x, 255, sprinkling.opacity)
  }

  page.pixels.map(pixel => u8(pixel))
}

// As in the SVG, points are on the page's whole pixels, and lines in a row that have the same ink
// are one path.
fn paint(edit page: Canvas, marks: [Mark], scroll: Int) {
  scale = scale_of(page)
  for run in marks.chunks_by(mark => mark.ink) {
    ink = run[0].ink
    lines = run.map(
      mark => mark.points.map(at => point(F64(nearest(at.x)), F64(nearest(at.y) + scroll)) * scale)
    )
    match ink.fill {
      some(fill) => for shape in lines { page.fill(shape, fill) }
      none => page.stroke(lines, F64(ink.width) * scale.x, ink.color, ink.opacity)
    }
  }
}

fn encode(page: Canvas) -> List<u8> {
  var bytes = copy "P6\n{page.width} {page.height}\n255\n".bytes
  start = bytes.size
  bytes.grow_by(3 * page.pixels.size, 0)
  for i, pixel in page.pixels {
    edit sample = bytes[start + 3 * i..][..3]
    (sample[0], sample[1], sample[2]) = (u8.wrap(pixel >> 16), u8.wrap(pixel >> 8), u8.wrap(pixel))
  }

  bytes
}

pub fn Printer.picture(
  self,
  backdrops: [Backdrop],
  frame: Frame,
  captions: [Mark],
  number: Int,
) -> List<u8> {
  var page = @blank(colors.paper)
  for cel in flipbook.flatten(backdrops, frame.cels, number) {
    if flipbook.is_in_view(cel.marks, frame.scroll, frame.scroll) {
      paint(edit page, cel.marks, frame.scroll)
    }
  }

  paint(edit page, captions, 0)
  page.dust(colors.paper, @grains[flipbook.tracing_in(number)])
  if @zoom == 1 { encode(page) } else { encode(page.shrunk(@zoom)) }
}
