import ./crayon { Mark }
import ./tower { project }
import ./watching { every_film, is_cheek, is_filled_with, is_in_sight, middle, picture }

fn is_face_of(cousin: Cousin, mark: Mark) -> Bool { is_filled_with(mark, cousin.skin, :fine) }

fn is_palm_of(cousin: Cousin, mark: Mark) -> Bool {
  mark.ink.color == cousin.skin and mark.ink.width == 13
}

test "every frame has the sofa and four people, with hands on every corner but the helper's" {
  var film = each(every_film())
  film.party.upholstery.color = 0x0000ff
  party = film.party
  for frame in 0..rota.frames {
    (marks, couch) = (picture(film, [], frame), party.route.sofa(frame))
    cloth = marks.filter(mark => is_filled_with(mark, 0x0000ff, :hard))
    expect crayon.hides(cloth, project(couch.at(0.0, 0.0, 0.1)))
    expect marks.count(mark => is_cheek(mark)) == 8

    for corner in Corner.all {
      cousin = party.cousins.first_where(one => one.corner == corner) else panic("it has no cousin")
      faces = marks.filter(mark => is_face_of(cousin, mark))
      expect faces.size == 1
      head = party.pose(cousin, frame).head(cousin.build)
      expect (middle(faces[0]) - project(head)).length() < 5.0

      palms = marks.filter(mark => is_palm_of(cousin, mark))
      expect palms.size == 2
      if corner == party.route.rota.resting(frame) { continue }
      for grip in pose.grips(couch, corner) {
        expect palms.any(palm => (middle(palm) - project(grip)).length() < 3.0)
      }
    }
  }
}

// Everyone goes behind the pillar and the sofa at times, but being drawn isn't enough.
test "each cousin's face is in sight for much of their carrying, their ride and their thanks" {
  film = each(every_film())
  scenery = watching.solid_scenery(film)
  var sightings = Map<(Corner, rota.Duty), List<Bool>>()
  for frame in 0..rota.frames by 3 {
    marks = picture(film, scenery, frame)
    for cousin in film.party.cousins {
      face = marks.find_where(mark => is_face_of(cousin, mark)) else panic("a cousin has no face")
      duty = film.party.route.rota.duty(cousin.corner, frame)
      sightings.get_or_insert((cousin.corner, duty), []).push(is_in_sight(marks, face))
    }
  }

  for (_, duty), looks in sightings {
    least_share = if duty is :carrying { 0.6 } else { 0.4 }
    expect F64(looks.count(is_seen => is_seen)) >= least_share * F64(looks.size)
  }
}
