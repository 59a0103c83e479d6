// For tests that look at a film's finished frames, and not at what the code meant to draw.
import ./colors { Color }
import ./crayon { Mark }
import ./film { Film }
import ./flipbook { Backdrop }
import ./geometry { Point, point }
import ./letters
import ./rota
import ./samples

// A film for each of the sample routes, and each from a different seed. The cousins' skins are
// colors that nothing else has, so that they can be picked out.
pub fn every_film() -> List<Film> {
  var films = List<Film>()
  for seed, route in samples.every_route() {
    var made = Film(seed)
    made.party.route = route
    for i, edit cousin in made.party.cousins { cousin.skin = 0x104000 + i * 0x200000 }
    films.push(made)
  }

  films
}

// Whether this is the color that a crayon leaves under a solid shape.
pub fn is_filled_with(mark: Mark, color: Color, pressure: crayon.Pressure) -> Bool {
  mark.ink.fill == colors.mix(colors.paper, color, pressure.smudge)
}

// A film's scenery, with only the marks that can hide something.
pub fn solid_scenery(made: Film) -> List<Backdrop> {
  var backdrops = made.backdrops(made.frame(0).scroll, made.frame(rota.frames).scroll)
  for edit backdrop in backdrops { backdrop.marks.retain(mark => mark.ink.fill is not none) }
  backdrops
}

// The marks of a frame over some scenery, from back to front.
pub fn picture(made: Film, scenery: [Backdrop], number: Int) -> List<Mark> {
  var marks = List<Mark>()
  for cel in take flipbook.flatten(scenery, made.frame(number).cels, number) {
    marks.append(cel.marks)
  }

  marks
}

// The middle of the box round a mark.
pub fn middle(mark: Mark) -> Point {
  var least = mark.points[0], most = mark.points[0]
  for at in mark.points { (least, most) = (least.min(at), most.max(at)) }
  least.mix(most, 0.5)
}

// Whether nothing solid is drawn over the middle of a mark.
pub fn is_in_sight(marks: [Mark], index: Int) -> Bool {
  not crayon.hides(marks[index + 1..], middle(marks[index]))
}

// Some words that were found among marks. `end` is the index just after their last stroke.
pub data Writing { center: Point, end: Int }

// Looks for a line of capitals, by its strokes. Two writings of it only differ by their trembling.
pub fn find_writing(marks: [Mark], words: Str, height: F64) -> Writing? {
  var sheet = crayon.Sheet(0, 0)
  letters.write(edit sheet, words, point(0.0, 0.0), height, colors.black)
  model = sheet.marks
  for start in 0..marks.size - model.size + 1 {
    end = start + model.size
    center = marks[start].points[0] - model[0].points[0]
    if is_tracing_of(marks[start..end], model, center) { return Writing { center, end } }
  }

  none
}

fn is_tracing_of(marks: [Mark], model: [Mark], offset: Point) -> Bool {
  for i, mark in marks {
    if mark.ink.width < 3 or mark.ink.opacity < 80 or mark.ink.color == colors.paper {
      return false
    }

    if mark.points.size != model[i].points.size { return false }
    for j, at in mark.points {
      if (at - offset - model[i].points[j]).max_abs_component() > 3.0 * crayon.tremble {
        return false
      }
    }
  }

  true
}

test "writing is found where it is, and other words aren't" {
  var sheet = crayon.Sheet(5, 5)
  letters.write(edit sheet, "THANK YOU", point(70.0, 30.0), 21.0, colors.red)
  found = find_writing(sheet.marks, "THANK YOU", 21.0) else panic("it wasn't found")
  expect (found.center - point(70.0, 30.0)).length() < 3.0
  expect find_writing(sheet.marks, each("FANK YOU", "THANKS", "THANK YON"), 21.0) is none
}
