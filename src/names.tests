// These look at the names in finished frames, as a viewer does.
import ./crayon { Mark }
import ./film { Film }
import ./flipbook { Backdrop }
import ./tower
import ./watching { Face, Name, distance_to, film_of }
import ./geometry { Point }
import ./rota

// The names in a frame, and everybody's face, in the order of their corners.
data View { names: List<Name>, faces: List<Face>, is_covered: List<Bool> }

fn view_of(film: Film, scenery: [Backdrop], number: Int) -> View {
  cels = film.frame(scenery, number).cels
  words = cels.filter(cel => cel.layer == tower.words_layer).flat_map(cel => cel.marks)

  // A face that a pointer runs across is still in sight.
  marks = watching.picture(film, scenery, number)
  faces = film.party.cousins.map(cousin => watching.find_face(marks, cousin))
  View {
    names: watching.find_names(words, film.party.cousins),
    faces,
    is_covered: faces.map(face => face.is_covered(marks)),
  }
}

fn View.name(self, text: Str) -> Name {
  @names.first_where(name => name.cousin.name == text) else panic("{text} isn't written")
}

test "a hidden cousin's name doesn't point at the blanket, or at whoever is in front" {
  (seed, number, has_curtains, text) = each(
    (66, 398, false, "MO"),
    (181, 625, true, "VIC"),
    (117, 138, true, "ALFIE"),
    (7, 140, false, "PIP"),
  )
  film = film_of(seed, has_curtains)
  view = view_of(film, watching.scenery_in(film, number), number)
  name = view.name(text)
  expect view.is_covered[Int(name.cousin.corner)]
  expect name.pointer is none
}

// Whether the face is nearer to a point than any other that's in sight.
fn View.is_nearest(self, own: Int, at: Point) -> Bool {
  for i, other in @faces {
    if i == own or @is_covered[i] { continue }
    if (other.center - at).length() <= (@faces[own].center - at).length() { return false }
  }

  true
}

// Whether a pointer touches the skin of any other face that's in sight.
fn View.crosses_a_face(self, own: Int, pointer: Mark) -> Bool {
  for i, other in @faces {
    if i == own or @is_covered[i] { continue }
    if distance_to(pointer, other.center) <= other.radius { return true }
  }

  false
}

fn tip_of(pointer: Mark) -> Point { pointer.points[pointer.points.size - 1] }

test "a name doesn't point at the cousin above its own, or across their face" {
  (seed, number, has_curtains, text) =
    each((117, 138, true, "NELL"), (117, 138, true, "TOM"), (7, 140, false, "TOM"))
  film = film_of(seed, has_curtains)
  view = view_of(film, watching.scenery_in(film, number), number)
  name = view.name(text)
  own = Int(name.cousin.corner)
  pointer = name.pointer else panic("it has no pointer")
  expect view.is_nearest(own, name.center) and view.is_nearest(own, tip_of(pointer))
  expect not view.crosses_a_face(own, pointer)
}

fn check_names(film: Film, scenery: [Backdrop], number: Int) {
  view = view_of(film, scenery, number)
  for name in view.names {
    if view.is_covered[Int(name.cousin.corner)] { expect name.pointer is none }
  }
}

test "no name points at the wrong place, all through a film" {
  set_time_limit(120s)
  film = each(watching.every_film())
  scenery = watching.opaque_scenery(film)
  for number in 0..rota.frames { check_names(film, scenery, number) }
}

type FrameNumber = Int where 0 <= it < rota.frames

test "no name points at the wrong place, in any seed" (seed: Int, number: FrameNumber) {
  film = film_of(seed, has_curtains: each(true, false))
  check_names(film, watching.scenery_in(film, number), number)
}
