// These look at the names in finished frames, as a viewer does.
import ./crayon { Mark }
import ./film { Film }
import ./finishing
import ./flipbook { Backdrop }
import ./geometry { Point }
import ./layout
import ./samples { FrameNumber }
import ./tags
import ./tower
import ./watching {
  Face, Name, distance_to, film_of, find_writing, helpers_corner, helpers_floor, plan_of,
}
import ./words

// The names in a frame, and everybody's face, in the order of their corners.
data View { names: List<Name>, faces: List<Face>, is_covered: List<Bool> }

fn view_of(film: Film, scenery: [Backdrop], plan: Plan, number: Int) -> View {
  cels = finishing.frame(film, plan, number).cels
  words = cels.filter(cel => cel.layer == tower.words_layer).flat_map(cel => cel.marks)

  // A face that a pointer runs across is still in sight.
  marks = watching.marks_without_names(film, scenery, number)
  faces = film.party.cousins.map(cousin => watching.find_face(marks, cousin))
  View {
    names: watching.find_names(words, film.party.cousins),
    faces,
    is_covered: faces.map(face => face.has_middle_covered(marks)),
  }
}

fn view_of_still(film: Film, number: Int) -> View {
  view_of(film, watching.scenery_in(film, number), plan_of(film, number), number)
}

fn View.name(self, text: Str) -> Name {
  @names.first_where(name => name.cousin.name == text) else panic("{text} isn't written")
}

test "each cousin's name, or else what they're saying, is written in the frame" {
  set_time_limit(120s)
  film = each(watching.every_film())
  plan = plan_of(film)
  for frame in 0..rota.frames by 7 {
    marks = finishing.frame(film, plan, frame).cels.flat_map(cel => cel.marks)
    for cousin in film.party.cousins {
      text = words.speech(film.party.route, cousin, frame) else cousin.name
      expect text.lines().all(line => find_writing(marks, line, tags.letter_height) is not none)
    }
  }
}

test "a hidden cousin's name doesn't point at the blanket, or at whoever is in front" {
  (seed, number, has_curtains, text) = each(
    (66, 398, false, "MO"),
    (181, 625, true, "VIC"),
    (117, 138, true, "ALFIE"),
    (7, 140, false, "PIP"),
  )
  film = film_of(seed, has_curtains)
  view = view_of_still(film, number)
  name = view.name(text)
  expect view.is_covered[Int(name.cousin.corner)]
  expect name.pointer is none
}

// Whether the face is nearer to a point than any other that's in sight.
fn View.is_nearest(self, own: Int, at: Point) -> Bool {
  for i, other in @faces {
    if i == own or @is_covered[i] { continue }
    if (other.center - at).length() <= (@faces[own].center - at).length() { return false }
  }

  true
}

// Whether a pointer touches the skin of any other face that's in sight.
fn View.crosses_a_face(self, own: Int, pointer: Mark) -> Bool {
  for i, other in @faces {
    if i == own or @is_covered[i] { continue }
    if distance_to(pointer, other.center) <= other.radius { return true }
  }

  false
}

fn tip_of(pointer: Mark) -> Point { pointer.points[pointer.points.size - 1] }

test "a name doesn't point at the cousin above its own, or across their face" {
  (seed, number, has_curtains, text) =
    each((117, 138, true, "NELL"), (117, 138, true, "TOM"), (7, 140, false, "TOM"))
  film = film_of(seed, has_curtains)
  view = view_of_still(film, number)
  name = view.name(text)
  own = Int(name.cousin.corner)
  pointer = name.pointer else panic("it has no pointer")
  expect view.is_nearest(own, name.center) and view.is_nearest(own, tip_of(pointer))
  expect not view.crosses_a_face(own, pointer)
}

fn check_pointers(film: Film, view: View, number: Int) {
  top = tower.project(helpers_corner(film, number))
  floor = tower.project(helpers_floor(film, number))
  for name in view.names {
    own = Int(name.cousin.corner)
    if view.is_covered[own] {
      expect name.pointer is none
    } else if name.pointer is some(pointer) {
      tip = tip_of(pointer)
      distance = (tip - view.faces[own].center).length()
      expect distance < 45.0 and distance < geometry.distance_to_line(tip, top, floor)
      expect view.is_nearest(own, tip) and not view.crosses_a_face(own, pointer)
    }
  }
}

// The faces in sight whose names have no pointer, and are nearer to somebody else.
fn View.lost_faces(self) -> List<Face> {
  @names.filter_map(name => {
    own = Int(name.cousin.corner)
    is_lost = not @is_covered[own] and name.pointer is none and not @is_nearest(own, name.center)
    if is_lost { @faces[own] } else { none }
  })
}

// Whether a face touches another.
fn View.is_in_a_crowd(self, face: Face) -> Bool {
  @faces.any(
    other => other != face and (other.center - face.center).length() < other.radius + face.radius
  )
}

test "no name points at the wrong place, all through a film" {
  set_time_limit(120s)
  film = each(watching.every_film())
  (scenery, plan) = (watching.opaque_scenery(film), plan_of(film))
  var in_sight = 0, pointers = 0
  for number in 0..rota.frames {
    view = view_of(film, scenery, plan, number)
    check_pointers(film, view, number)
    expect view.lost_faces().is_empty()
    in_sight += view.names.count(name => not view.is_covered[Int(name.cousin.corner)])
    pointers += view.names.count(name => name.pointer is not none)
  }

  // So the rules can't be kept by leaving the pointers out.
  expect F64(pointers) > 0.9 * F64(in_sight)
}

test "no name points at the wrong place, in any seed" (seed: Int, number: FrameNumber) {
  film = film_of(seed, has_curtains: each(true, false))
  view = view_of_still(film, number)
  check_pointers(film, view, number)
  expect view.lost_faces().all(face => view.is_in_a_crowd(face))
}

// A name hops when it moves by more than a letter's height, apart from how its cousin moves.
test "a name that hops stays put for the next three frames, even at the join" {
  set_time_limit(120s)
  film = each(watching.every_film())
  plan = plan_of(film)
  var offsets = Map<(rota.Corner, Int), Point>(), last_hops = Map<rota.Corner, Int>()
  for number in 0..rota.frames + 4 {
    view = view_of(film, [], plan, number % rota.frames)
    for name in view.names {
      corner = name.cousin.corner
      offset = name.center - view.faces[Int(corner)].center
      offsets[(corner, number)] = offset
      before = offsets.get((corner, number - 1)) else continue
      if (offset - before).length() <= 21.0 { continue }
      if last_hops.get(corner) is some(last) { expect number - last > 3 }
      last_hops[corner] = number
    }
  }
}

test "a face that's behind the sketched stairs is pointed at" {
  set_time_limit(120s)
  film = film_of(7)
  (scenery, plan) = (layout.all_backdrops(film), plan_of(film, 0))
  var behind_sketch = List<Name>()
  for number in 0..rota.swap_beat {
    marks = watching.marks_without_names(film, scenery, number)
    view = view_of(film, scenery, plan, number)
    for name in view.names {
      face = view.faces[Int(name.cousin.corner)]
      if view.is_covered[Int(name.cousin.corner)] { continue }
      if marks[face.end..].any(mark => distance_to(mark, face.center) <= 0.0) {
        behind_sketch.push(name)
      }
    }
  }

  expect behind_sketch.count(name => name.pointer is not none) > behind_sketch.size / 2
}

test "in a crowd that leaves no room, a name has no pointer" {
  (seed, number, has_curtains) = each((18, 109, true), (605, 228, true), (716, 584, false))
  film = film_of(seed, has_curtains)
  view = view_of_still(film, number)
  check_pointers(film, view, number)
  expect view.lost_faces().all(face => view.is_in_a_crowd(face))
}
