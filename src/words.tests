import ./figure
import ./film { Film }
import ./finishing
import ./hiding
import ./names { Plan }
import ./samples
import ./scene { Scene }
import ./scenery { draw_curtain }
import ./sofa { Length }
import ./tags { letter_height }
import ./tower { project }
import ./watching {
  every_film, film_of, find_bubbles, find_face, find_writing, helpers_corner, helpers_floor,
  plan_of,
}

test "each cousin says thanks aloud, and each mishap gets a shout" (seed: Int) {
  party = Film(seed).party
  var heard = Set<Text>()
  for cousin in party.cousins {
    said = List.filled_by(rota.frames, frame => speech(party.route, cousin, frame))
    expect said.count(line => line == cousin.thanks) == 24
    heard.extend(said.filter_map(line => line))
  }

  expect Mishap.all.all(mishap => heard.has(cry(mishap)))
  expect heard.has("WHO HAS THE\nOTHER CORNER?")
}

test "each cousin is seen to thank the gap, in a bubble that points at them" {
  film = each(every_film())
  scenery = watching.solid_scenery(film)
  for shift in 0..4 {
    cousin = film.party.cousins[Int(film.party.route.rota.rider(shift))]
    for beat in rota.thanks_beat..rota.swap_beat {
      frame = shift * rota.shift_frames + beat
      marks = watching.marks_without_names(film, scenery, frame)
      scroll = F64(Scene(film, frame).scroll)
      for line in cousin.thanks.lines() {
        said = find_writing(marks, line, letter_height) else panic("{line} isn't in frame {frame}")
        expect not crayon.hides(marks[said.end..], said.center)
        expect 90.0 < said.center.y + scroll < 1070.0
      }

      head = project(film.party.pose(cousin, frame).head(cousin.build))
      expect marks.any(
        mark => mark.ink.fill == colors.paper and mark.points.any(at => (at - head).length() < 45.0)
      )
    }
  }
}

test "a bubble that's squeezed against the edge of the page keeps off its speaker's forehead" {
  (seed, frame) = each((30, 740), (257, 447))
  party = Film(seed).party
  speaker = party.cousins.first_where(cousin => speech(party.route, cousin, frame) is not none)
    else panic("nobody is speaking")

  var sheet = Sheet(seed, 0)
  draw_bubbles(edit sheet, party, frame)
  plan_of(Film(seed), frame).draw(edit sheet, party, frame)
  forehead = project(party.pose(speaker, frame).head(speaker.build)) - point(0.0, 22.0)
  expect not crayon.hides(sheet.marks, forehead)
}

// Checks that whoever has a bubble in a finished frame can be seen, and that its tail can't be
// taken for anybody else's, the helper's least of all.
fn check_speakers(film: Film, scenery: [flipbook.Backdrop], plan: Plan, frame: Int) {
  (corner, floor) = (helpers_corner(film, frame), helpers_floor(film, frame))
  for bubble in find_bubbles(film, frame) {
    cels = flipbook.flatten(scenery, finishing.frame(film, plan, frame).cels, frame)
    marks = cels.flat_map(cel => cel.marks)
    face = find_face(marks, bubble.speaker)
    expect face.shows_eyes_and_mouth(marks)

    distance = (bubble.tip - face.center).length()
    expect distance < 40.0
    for step in 0..=20 {
      expect distance < (bubble.tip - project(floor.mix(corner, F64(step) / 20.0))).length()
    }

    // Even a face that's hidden counts.
    for cousin in film.party.cousins {
      if cousin == bubble.speaker { continue }
      other = find_face(marks, cousin)
      expect distance < (bubble.tip - other.center).length()
      expect not other.is_under(bubble.tail)
    }
  }
}

fn check_speakers_in_still(film: Film, frame: Int) {
  check_speakers(film, watching.scenery_in(film, frame), plan_of(film, frame), frame)
}

test "no words come from behind the blanket or the pillar" {
  (seed, frame) = each((0, 122), (0, 815), (26, 750))
  film = film_of(seed)
  check_speakers_in_still(film, frame)
}

test "every bubble plainly comes from a cousin who's in sight, all through a film" {
  set_time_limit(120s)
  film = each(every_film())
  (scenery, plan) = (watching.opaque_scenery(film), plan_of(film))
  for frame in 0..rota.frames { check_speakers(film, scenery, plan, frame) }
}

test "every bubble plainly comes from a cousin who's in sight, in any seed" (seed: Int, nth: u8) {
  film = film_of(seed, has_curtains: each(true, false))
  spoken = List
    .filled_by(rota.frames, frame => frame)
    .filter(
      frame => film.party.cousins.any(cousin => speech(film.party.route, cousin, frame) is not none)
    )
  frame = spoken[Int(nth) % spoken.size]
  check_speakers_in_still(film, frame)
}

fn drawing_of(party: Party, cousin: Cousin, frame: Int) -> List<crayon.Mark> {
  var sheet = Sheet(0, frame)
  _ = figure.draw(edit sheet, cousin, party.pose(cousin, frame), party.route.sofa(frame), frame)
  sheet.marks
}

// A changeover is crowded, and it may take one pair of builds and gaits, and one hairstyle, to hide
// a face. A few dozen families would miss that.
test "in a changeover, no speaker is behind a curtain or any cousin who could be beside them" {
  set_time_limit(120s)
  (length, rider, next) = (each(Length.all), each(Corner.all), each(Corner.all))
  if rider == next { return }
  route = samples.possible_routes().first_where(
    one => (one.length, one.rota.rider(0), one.rota.rider(1)) == (length, rider, next)
  ) else panic("anybody can follow anybody")
  (film, cousins) = (Film(0), samples.every_cousin())
  party = Party { ..film.party, route }
  for frame in rota.thanks_beat..rota.climb_beat {
    var sheet = Sheet(0, frame)
    for storey in 0..2 {
      if hiding.curtain(route, storey) is some(panel) { draw_curtain(edit sheet, film.home, panel) }
    }

    var in_front = sheet.marks, faces = List<watching.Face>()
    speaker = route.rota.resting(frame)
    for cousin in cousins {
      if cousin.corner == speaker {
        faces.push(find_face(drawing_of(party, cousin, frame), cousin))
      } else if cousin.corner.along == speaker.along and cousin.corner.out > 0.0 {
        for hair in family.Hair.all {
          in_front.append(drawing_of(party, Cousin { ..cousin, hair }, frame))
        }
      }
    }

    for face in faces { expect not in_front.any(mark => face.is_under(mark)) }
  }
}

// What one cousin says without a break, in the frames `from..to`.
data Utterance { speaker: Corner, text: Text, from: Int, to: Int }

fn utterances(route: Route, cousins: [Cousin], shift: Int) -> List<Utterance> {
  var heard = List<Utterance>()
  for cousin in cousins {
    for frame in shift * rota.shift_frames..(shift + 1) * rota.shift_frames {
      text = speech(route, cousin, frame) else continue
      if edit heard.last() is some(last)
          and (last.speaker, last.text, last.to) == (cousin.corner, text, frame) {
        last.to += 1
      } else {
        heard.push(Utterance { speaker: cousin.corner, text, from: frame, to: frame + 1 })
      }
    }
  }

  heard
}

// So a speaker can't be kept in sight by cutting their words short, or by passing them along.
test "on every route, each thing is said once, by one cousin, and for long enough" {
  (route, cousins) = (each(samples.possible_routes()), Film(0).party.cousins)
  for shift in 0..4 {
    (heard, mishap) = (utterances(route, cousins, shift), route.mishap(shift))
    expect heard.size == if shift == 3 { 4 } else { 3 }

    shout = heard.first_where(said => said.text == cry(mishap)) else panic("nobody shouts")
    expect shout.to - shout.from >= flipbook.frames_per_second
    for frame in shout.from..shout.to {
      expect -70.0 < route.bearing(frame) - F64(shift) * 360.0 - mishap.bearing < 25.0
    }

    (start, rider) = (shift * rota.shift_frames, route.rota.rider(shift))
    (thanks, next) = (cousins[Int(rider)].thanks, route.rota.rider(shift + 1))
    expect heard.has(Utterance { speaker: rider, text: thanks, from: start + 192, to: start + 216 })
    expect heard.has(Utterance {
      speaker: next,
      text: "MY TURN",
      from: start + 216,
      to: start + 226,
    })

    if shift < 3 { continue }
    question =
      heard.first_where(said => said.text == "WHO HAS THE\nOTHER CORNER?") else panic("nobody asks")
    expect question.to - question.from >= 2 * flipbook.frames_per_second
    for frame in question.from..question.to { expect route.is_at_pause(frame) }
  }
}

test "a cousin who bows behind their neighbor is seen giving thanks" {
  (seed, frame, name) = each((7, 921, "PIP"), (13, 681, "KOFI"))
  film = film_of(seed)
  expect find_bubbles(film, frame).map(bubble => bubble.speaker.name) == [name]
  check_speakers_in_still(film, frame)
}

test "the upper outer cousin's thanks don't point at the cousin above them" {
  (film, frame) = (film_of(435), 688)
  [bubble] = find_bubbles(film, frame) else panic("there's one bubble")
  expect bubble.speaker.corner is :upper_outer
  marks = watching.marks_without_names(film, [], frame)
  above = find_face(marks, film.party.cousins[Int(Corner.upper_inner)])
  expect (bubble.tip - find_face(marks, bubble.speaker).center).length()
    < (bubble.tip - above.center).length()
}

test "Tess still says thank you with the curtains down" {
  film = film_of(7, has_curtains: false)
  expect find_bubbles(film, 203).map(bubble => bubble.speaker.name) == ["TESS"]
  expect find_writing(watching.marks_without_names(film, [], 203), "THANK YOU", letter_height)
    is not none
  check_speakers_in_still(film, 203)
}
