// For tests that look at a film's finished frames, and not at what the code meant to draw.
import ./colors { Color }
import ./crayon { Mark }
import ./family { Cousin }
import ./film { Film }
import ./finishing
import ./flipbook { Backdrop }
import ./geometry { Point, Spot, point }
import ./layout
import ./letters
import ./names
import ./rota
import ./samples
import ./scene { Scene }
import ./tower

// A seed's film, where the cousins' skins are colors that nothing else has, so that they can be
// picked out.
pub fn film_of(seed: Int, has_curtains: Bool = true) -> Film {
  var made = Film(seed, has_curtains)
  for i, edit cousin in made.party.cousins { cousin.skin = 0x104000 + i * 0x200000 }
  made
}

// A film for each of the sample routes, and each from a different seed.
pub fn every_film() -> List<Film> {
  var films = List<Film>()
  for seed, route in samples.every_route() {
    var made = film_of(seed)
    made.party.route = route
    films.push(made)
  }

  films
}

// These two don't ask the hiding module where the gap is, since they're for checking it.
pub fn helpers_corner(made: Film, number: Int) -> Spot {
  made.party.route.sofa(number).corner(made.party.route.rota.resting(number))
}

pub fn helpers_floor(made: Film, number: Int) -> Spot {
  tower.floor_under(helpers_corner(made, number), made.party.route.bearing(number))
}

// Whether this is the color that a crayon leaves under a solid shape.
pub fn is_filled_with(mark: Mark, color: Color, pressure: crayon.Pressure) -> Bool {
  mark.ink.fill == colors.mix(colors.paper, color, pressure.smudge)
}

pub fn is_shoe(mark: Mark) -> Bool { mark.ink.color == colors.black and mark.ink.width == 14 }

// A film's scenery, with only the marks that can hide something.
pub fn solid_scenery(made: Film) -> List<Backdrop> {
  var backdrops = layout.all_backdrops(made)
  for edit backdrop in backdrops { backdrop.marks.retain(mark => mark.ink.fill is not none) }
  backdrops
}

// A stroke that's no stronger than the sketch of the near stairs can be seen through.
fn is_opaque(mark: Mark) -> Bool { mark.ink.opacity > 70 }

// A film's scenery, with only the fills and the strokes that could be drawn over a face.
pub fn opaque_scenery(made: Film) -> List<Backdrop> {
  var backdrops = layout.all_backdrops(made)
  backdrops.retain(backdrop => backdrop.layer > tower.wall_layer)
  for edit backdrop in backdrops { backdrop.marks.retain(mark => is_opaque(mark)) }
  backdrops
}

// All the scenery that's on the page in a frame.
pub fn scenery_in(made: Film, number: Int) -> List<Backdrop> {
  scroll = Scene(made, number).scroll
  layout.backdrops(made, scroll, scroll)
}

// Where the names go in one frame, or else in all of them.
pub fn plan_of(made: Film, number: Int? = none) -> names.Plan {
  (from, to) = if number is some(only) { (only, only + 1) } else { (0, rota.frames) }
  finishing.plan_names(made, layout.all_backdrops(made), from, to)
}

// The marks of a frame's scene over some scenery, from back to front.
pub fn marks_without_names(made: Film, scenery: [Backdrop], number: Int) -> List<Mark> {
  var marks = List<Mark>()
  for cel in take flipbook.flatten(scenery, Scene(made, number).cels, number) {
    marks.append(cel.marks)
  }

  marks
}

// The middle of the box round a mark.
pub fn middle(mark: Mark) -> Point {
  var least = mark.points[0], most = mark.points[0]
  for at in mark.points { (least, most) = (least.min(at), most.max(at)) }
  least.mix(most, 0.5)
}

// The loosest test of being seen, for counting glimpses of a face or a dent. Lines don't count.
pub fn has_no_fill_over_middle(marks: [Mark], index: Int) -> Bool {
  not crayon.hides(marks[index + 1..], middle(marks[index]))
}

// The distance from a point to the nearest of a mark's strokes, or 0 if its fill covers the point.
pub fn distance_to(mark: Mark, at: Point) -> F64 {
  if crayon.hides([mark], at) { return 0.0 }

  var least = F64.infinity()
  for i in 1..mark.points.size {
    (from, span) = (mark.points[i - 1], mark.points[i] - mark.points[i - 1])
    share = ((at - from).dot(span) / span.length_squared()).clamp(0.0, 1.0)
    least = min(least, (from + span * share - at).length())
  }

  least - F64(mark.ink.width) / 2.0
}

// A face that was found among marks. `features` are the points that its eyes and mouth are drawn
// through, and `end` is the index just after the mouth.
pub data Face { center: Point, radius: F64, features: List<Point>, end: Int }

pub fn is_cheek(mark: Mark) -> Bool { mark.ink.color == colors.red and mark.ink.opacity == 40 }

// A face is drawn in this order: skin, hair, cheeks, eyes and mouth.
pub fn find_face(marks: [Mark], cousin: Cousin) -> Face {
  lips = colors.darker(colors.red)
  skin = marks.find_where(mark => is_filled_with(mark, cousin.skin, :fine))
    else panic("a cousin has no face")
  cheek = skin + (marks[skin..].find_where(mark => is_cheek(mark)) else panic("it has no cheeks"))
  mouth = cheek
    + (marks[cheek..].find_where(mark => mark.ink.color == lips) else panic("it has no mouth"))
  eyes = marks[cheek..mouth].filter(mark => mark.ink.color == colors.black)
  expect eyes.size == 2
  center = middle(marks[skin])
  Face {
    center,
    radius: marks[skin].points.map(at => (at - center).length()).max() else panic("it has no skin"),
    features: eyes.flat_map(eye => eye.points) + marks[mouth].points,
    end: mouth + 1,
  }
}

// Whether a mark is over any part of the eyes or the mouth. Even a strand of hair counts.
pub fn Face.is_under(self, mark: Mark) -> Bool {
  is_opaque(mark)
    and distance_to(mark, @center) < 40.0
    and @features.any(at => distance_to(mark, at) <= 0.0)
}

// What a speaker's face has to do.
pub fn Face.shows_eyes_and_mouth(self, marks: [Mark]) -> Bool {
  not marks[@end..].any(mark => @is_under(mark))
}

// Whether a fill or a line is over the middle of a face, and so its name mustn't have a pointer.
pub fn Face.has_middle_covered(self, marks: [Mark]) -> Bool {
  marks[@end..].any(mark => is_opaque(mark) and is_over(mark, @center))
}

// The first two conditions only save time.
fn is_over(mark: Mark, at: Point) -> Bool {
  spare = F64(mark.ink.width)
  mark.points.any(one => one.y < at.y + spare)
    and mark.points.any(one => one.y > at.y - spare)
    and distance_to(mark, at) <= 0.0
}

// A cousin's name that was found in a frame, with the strip of paper that it's written on.
pub data Name { cousin: Cousin, center: Point, paper: Mark, pointer: Mark? }

// A name is drawn as its paper, then any pointer, and then its letters. `marks` are the words'
// layer.
pub fn find_names(marks: [Mark], cousins: [Cousin]) -> List<Name> {
  var names = List<Name>()
  for i, paper in marks {
    if paper.ink.color != colors.paper or paper.ink.fill is not none { continue }
    pointer: Mark? = if marks[i + 1].ink.width == 3 { marks[i + 1] } else { none }
    start = if pointer is none { i + 1 } else { i + 2 }
    cousin = cousins.first_where(
      one => marks[start].ink.color == colors.mix(one.color, colors.black, 20)
    ) else panic("a name is nobody's")
    written = find_writing(marks[start..], cousin.name, 21.0) else panic("{cousin.name} is missing")
    names.push(Name { cousin, center: written.center, paper, pointer })
  }

  names
}

// A speech bubble that was found in a frame. Its speaker is the cousin whose color it's drawn in.
// `tip` is the end of its tail.
pub data Bubble { speaker: Cousin, tail: Mark, tip: Point }

// A bubble is drawn as its paper and a line round that, and then its tail in the same way.
pub fn find_bubbles(made: Film, number: Int) -> List<Bubble> {
  marks = Scene(made, number).cels
    .filter(cel => cel.layer == tower.words_layer)
    .flat_map(cel => cel.marks)
  var bubbles = List<Bubble>(), next = 0
  while marks[next..].find_where(mark => mark.ink.fill is not none) is some(skipped) {
    paper = next + skipped
    speaker = made.party.cousins.first_where(one => one.color == marks[paper + 1].ink.color)
      else panic("a bubble is nobody's")
    tail = marks[paper + 2]
    tip = tail.points.max_by(at => distance_to(marks[paper], at)) else panic("a tail has points")
    bubbles.push(Bubble { speaker, tail, tip })
    next = paper + 4
  }

  bubbles
}

// Some words that were found among marks. `end` is the index just after their last stroke.
pub data Writing { center: Point, end: Int }

// Looks for a line of capitals, by its strokes. Two writings of it only differ by their trembling.
pub fn find_writing(marks: [Mark], words: Str, height: F64) -> Writing? {
  var sheet = crayon.Sheet(0, 0)
  letters.write(edit sheet, words, point(0.0, 0.0), height, colors.black)
  model = sheet.marks
  for start in 0..marks.size - model.size + 1 {
    end = start + model.size
    center = marks[start].points[0] - model[0].points[0]
    if is_tracing_of(marks[start..end], model, center) { return Writing { center, end } }
  }

  none
}

fn is_tracing_of(marks: [Mark], model: [Mark], offset: Point) -> Bool {
  for i, mark in marks {
    if mark.ink.width < 3 or mark.ink.opacity < 80 or mark.ink.color == colors.paper {
      return false
    }

    if mark.points.size != model[i].points.size { return false }
    for j, at in mark.points {
      if (at - offset - model[i].points[j]).max_abs_component() > 3.0 * crayon.tremble {
        return false
      }
    }
  }

  true
}

test "writing is found where it is, and other words aren't" {
  var sheet = crayon.Sheet(5, 5)
  letters.write(edit sheet, "THANK YOU", point(70.0, 30.0), 21.0, colors.red)
  found = find_writing(sheet.marks, "THANK YOU", 21.0) else panic("it wasn't found")
  expect (found.center - point(70.0, 30.0)).length() < 3.0
  expect find_writing(sheet.marks, each("FANK YOU", "THANKS", "THANK YON"), 21.0) is none
}
