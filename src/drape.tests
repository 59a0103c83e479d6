import ./crayon { Mark }
import ./film { Film }
import ./pose
import ./rota
import ./watching { every_film, is_shoe }

// The tail at the helper's corner, with whatever has spilled from it last. The hand is the same in
// every frame.
fn tail_in(film: Film, frame: Int) -> List<Mark> {
  (route, cloth) = (film.party.route, film.party.blanket)
  var sheet = Sheet(0, 0), spill = Sheet(0, 1)
  draw(edit sheet, edit spill, cloth, route.sofa(frame), route.rota.resting(frame), 1.0, frame)
  sheet.marks + spill.marks
}

// Whether the cloth is anywhere well inside a string that's pulled tight round it.
fn has_hollow(marks: [Mark]) -> Bool {
  fills = marks.filter(mark => mark.ink.fill is not none)
  string = geometry.hull(fills.flat_map(mark => mark.points))
  for i, from in string {
    for step in 1..8 {
      at = from.mix(string[(i + 1) % string.size], F64(step) / 8.0)
      if fills.all(mark => watching.distance_to(mark, at) > 6.0) { return true }
    }
  }

  false
}

// Here the hollow isn't halfway along its stretch of string.
expect has_hollow(tail_in(Film(4), 46))

test "the tail isn't a cone: its outline has hollows, and it hangs in uneven folds" (
  seed: Int,
  frame: u16,
) {
  film = Film(seed)
  marks = tail_in(film, Int(frame))
  expect has_hollow(marks)

  // The creases are drawn before the cloth's own outline.
  dark = colors.darker(film.party.blanket.color)
  creases = marks.filter(mark => mark.ink.color == dark and mark.ink.width == 3)[..4]
  tops = creases.map(crease => crease.points[0].y).sorted()
  expect tops[3] - tops[0] > 40.0
}

// The left edge of the hanging part, a little below its middle.
fn left_edge(marks: [Mark]) -> F64 {
  outline = marks[0].points
  y = watching.middle(marks[0]).y + 15.0
  outline.filter(at => (at.y - y).abs() < 15.0).map(at => at.x).min() else panic("it has an edge")
}

test "the tail sways, even while the sofa stands still" (seed: Int) {
  (film, shift) = (Film(seed), each(0..4))
  edges =
    List.filled_by(16, i => left_edge(tail_in(film, shift * rota.shift_frames + 190 + i))).sorted()
  expect edges[15] - edges[0] > 8.0
}

test "the end of the tail is crumpled on the stairs behind its corner" (seed: Int, frame: u16) {
  film = Film(seed)
  (couch, corner) = (film.party.route.sofa(Int(frame)), film.party.route.rota.resting(Int(frame)))
  marks = tail_in(film, Int(frame))
  for at in crumples(couch, corner) {
    expect tower.bearing_of(at, couch.bearing)
      < tower.bearing_of(couch.corner(corner), couch.bearing)
    expect (at.z - tower.floor_under(at, couch.bearing).z).abs() <= tower.rise / 2.0 + 1e-9
    expect crayon.hides(marks[1..], project(at))
  }
}

// How many of a cousin's planted feet are drawn straight on top of the blanket, which has to be
// magenta.
fn feet_on_blanket(marks: [Mark], body: pose.Pose) -> Int {
  [0, 1].count(i => {
    if not body.feet[i].is_planted { return false }
    (sole, toe) = (project(body.feet[i].at), project(body.toe(i)))
    shoe = marks.find_where(
      mark => is_shoe(mark) and (mark.points[mark.points.size - 1] - toe).length() < 3.0
    ) else panic("a foot has no shoe")
    top = marks.find_last_where(mark => crayon.hides([mark], sole)) else return false
    top < shoe and (marks[top].ink.fill is some(fill) and is_magenta(fill))
  })
}

fn is_magenta(fill: colors.Color) -> Bool {
  [45, 55, 80].any(share => fill == colors.mix(colors.paper, 0xff00ff, share))
}

test "Tess stands on the carpet in front of the tail, and not inside it" {
  var film = Film(7)
  film.party.blanket.color = 0xff00ff
  tess = film.party.cousins.first_where(one => one.name == "TESS") else panic("she's in seed 7")
  marks = watching.marks_without_names(film, watching.scenery_in(film, 921), 921)
  body = film.party.pose(tess, 921)
  expect body.feet.all(foot => foot.is_planted) and feet_on_blanket(marks, body) == 0
}

// A wide stride can catch the edge of the crumples in passing.
test "nobody stands on the blanket in a changeover, or ever has both feet on it" {
  set_time_limit(120s)
  var film = each(every_film())
  film.party.blanket.color = 0xff00ff
  scenery = watching.solid_scenery(film)
  var touches = 0
  for frame in 0..rota.frames {
    var marks = watching.marks_without_names(film, scenery, frame)
    marks.retain(mark => mark.ink.fill is not none or is_shoe(mark))
    for cousin in film.party.cousins {
      feet = feet_on_blanket(marks, film.party.pose(cousin, frame))
      expect feet <= if rota.beat_of(frame) >= rota.stop_beat { 0 } else { 1 }
      touches += feet
    }
  }

  expect touches <= 10
}
