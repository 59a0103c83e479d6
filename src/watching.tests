// For tests that look at a film's finished frames, and not at what the code meant to draw.
import ./colors { Color }
import ./crayon { Mark }
import ./film { Film }
import ./flipbook { Backdrop }
import ./geometry { Point, point }
import ./rota
import ./samples

// A film for each of the sample routes, and each from a different seed. The cousins' skins are
// colors that nothing else has, so that they can be picked out.
pub fn every_film() -> List<Film> {
  var films = List<Film>()
  for seed, route in samples.every_route() {
    var made = Film(seed)
    made.party.route = route
    for i, edit cousin in made.party.cousins { cousin.skin = 0x104000 + i * 0x200000 }
    films.push(made)
  }

  films
}

// Whether this is the color that a crayon leaves under a solid shape.
pub fn is_filled_with(mark: Mark, color: Color, pressure: crayon.Pressure) -> Bool {
  mark.ink.fill == colors.mix(colors.paper, color, pressure.smudge)
}

// A film's scenery, with only the marks that can hide something.
pub fn solid_scenery(made: Film) -> List<Backdrop> {
  var backdrops = made.backdrops(made.frame(0).scroll, made.frame(rota.frames).scroll)
  for edit backdrop in backdrops { backdrop.marks.retain(mark => mark.ink.fill is not none) }
  backdrops
}

// The marks of a frame over some scenery, from back to front.
pub fn picture(made: Film, scenery: [Backdrop], number: Int) -> List<Mark> {
  var marks = List<Mark>()
  for cel in take flipbook.flatten(scenery, made.frame(number).cels, number) {
    marks.append(cel.marks)
  }

  marks
}

// The middle of the box round a mark.
pub fn middle(mark: Mark) -> Point {
  var least = mark.points[0], most = mark.points[0]
  for at in mark.points { (least, most) = (least.min(at), most.max(at)) }
  least.mix(most, 0.5)
}

// Whether nothing solid is drawn over the middle of a mark.
pub fn is_in_sight(marks: [Mark], index: Int) -> Bool {
  not crayon.hides(marks[index + 1..], middle(marks[index]))
}
