import ./crayon { Mark }
import ./film { Film }
import ./gait { Gait }
import ./tower { project }
import ./watching {
  every_film, has_no_fill_over_middle, is_cheek, is_filled_with, marks_without_names, middle,
}

fn is_face_of(cousin: Cousin, mark: Mark) -> Bool { is_filled_with(mark, cousin.skin, :fine) }

fn is_palm_of(cousin: Cousin, mark: Mark) -> Bool {
  mark.ink.color == cousin.skin and mark.ink.width == 13
}

test "every frame has the sofa and four people, with hands on every corner but the helper's" {
  var film = each(every_film())
  film.party.upholstery.color = 0x0000ff
  party = film.party
  for frame in 0..rota.frames {
    (marks, couch) = (marks_without_names(film, [], frame), party.route.sofa(frame))
    cloth = marks.filter(mark => is_filled_with(mark, 0x0000ff, :hard))
    expect crayon.hides(cloth, project(couch.at(0.0, 0.0, 0.1)))
    expect marks.count(mark => is_cheek(mark)) == 8

    for corner in Corner.all {
      cousin = party.cousins.first_where(one => one.corner == corner) else panic("it has no cousin")
      faces = marks.filter(mark => is_face_of(cousin, mark))
      expect faces.size == 1
      head = party.pose(cousin, frame).head(cousin.build)
      expect (middle(faces[0]) - project(head)).length() < 5.0

      palms = marks.filter(mark => is_palm_of(cousin, mark))
      expect palms.size == 2
      if corner == party.route.rota.resting(frame) { continue }
      for grip in pose.grips(couch, corner) {
        expect palms.any(palm => (middle(palm) - project(grip)).length() < 3.0)
      }
    }
  }
}

// Everyone goes behind the pillar and the sofa at times, but being drawn isn't enough.
test "each cousin's face is in sight for much of their carrying, their ride and their thanks" {
  film = each(every_film())
  scenery = watching.solid_scenery(film)
  var sightings = Map<(Corner, rota.Duty), List<Bool>>()
  for frame in 0..rota.frames by 3 {
    marks = marks_without_names(film, scenery, frame)
    for cousin in film.party.cousins {
      face = marks.find_where(mark => is_face_of(cousin, mark)) else panic("a cousin has no face")
      duty = film.party.route.rota.duty(cousin.corner, frame)
      sightings.get_or_insert((cousin.corner, duty), []).push(has_no_fill_over_middle(marks, face))
    }
  }

  for (_, duty), looks in sightings {
    least_share = if duty is :carrying { 0.6 } else { 0.4 }
    expect F64(looks.count(is_seen => is_seen)) >= least_share * F64(looks.size)
  }
}

// The last stretch of a shift, where nothing holds the cousins up.
const walk_from = 158
const walk_to = 176

// Other tests see that feet are drawn where their poses put them.
test "each cousin steps in the rhythm of their own gait, and lifts their feet as high" {
  (party, shift) = (each(every_film() + [Film(7)]).party, each(0..4))
  for cousin in party.cousins {
    if cousin.corner == party.route.rota.rider(shift) { continue }
    walk = cousin.gait
    for i, offset in [0, walk.right] {
      var highest = 0.0
      for frame in shift * rota.shift_frames + walk_from..shift * rota.shift_frames + walk_to {
        foot = party.pose(cousin, frame).feet[i]
        expect foot.is_planted != (0 < (frame - offset) % walk.frames < walk.swing)
        highest = max(highest, foot.at.z - tower.floor_under(foot.at, party.route.bearing(frame)).z)
      }

      // A foot that's about to land on the next step is lifted from there.
      expect 0.8 * walk.knees < highest <= walk.knees + tower.rise + 1e-9
    }
  }
}

test "no two gaits move a cousin's feet, hips or back in the same way" {
  (party, corner) = (Film(7).party, each(Corner.all))
  first = (if corner == party.route.rota.rider(0) { rota.shift_frames } else { 0 }) + walk_from
  walks = Gait.all.map(walk => {
    cousin = Cousin { ..party.cousins[Int(corner)], gait: walk }
    List.filled_by(walk_to - walk_from, i => party.pose(cousin, first + i))
  })

  for i, one in walks {
    for other in walks[..i] {
      expect one.map(body => body.feet) != other.map(body => body.feet)
      expect one.map(body => body.hips) != other.map(body => body.hips)
      expect one.map(body => body.spine) != other.map(body => body.spine)
    }
  }
}

test "in seed 7 there are four different gaits, and Tess marches" {
  cousins = Film(7).party.cousins
  expect Set.of(cousins.map(cousin => cousin.gait)).size == 4
  expect cousins.any(cousin => cousin.name == "TESS" and cousin.gait is :march)
}
