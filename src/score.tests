import ./colors
import ./crayon { Ink, Mark }
import ./film { Film }
import ./geometry { Point }
import ./rota
import ./tower
import ./watching { every_film, middle }

// Where some marks are, in a finished frame.
fn places_of(film: Film, frame: Int, is_wanted: fn(Mark) -> Bool) -> List<Point> {
  watching.marks_without_names(film, [], frame)
    .filter(mark => is_wanted(mark))
    .map(mark => middle(mark))
}

// The carpet is drawn pressed down under each foot that's on a tread. An old three-toed dent has
// the same ink, but is shorter.
fn is_underfoot(mark: Mark) -> Bool {
  mark.ink == Ink { color: colors.black, width: 10, opacity: 26 }
    and mark.points[mark.points.size - 1].x - mark.points[0].x > 18.0
}

test "a step is heard just when a foot is seen to come down, and in its owner's gait" {
  set_time_limit(120s)
  film = each(every_film())
  party = film.party
  for frame in 0..rota.frames {
    var landings = List<(Gait, Int)>(), planted = 0
    pressed = places_of(film, frame, mark => is_underfoot(mark))
    for cousin in party.cousins {
      for i, foot in party.pose(cousin, frame).feet {
        if not foot.is_planted { continue }
        planted += 1
        expect pressed.any(at => (at - tower.project(foot.at)).length() < 3.0)

        // The frame before the first is the last, as a viewer sees it.
        was = party.pose(cousin, (frame + rota.frames - 1) % rota.frames).feet[i]
        if not was.is_planted { landings.push((cousin.gait, i)) }
      }
    }

    expect pressed.size == planted
    heard = sounds_in(party, frame)
      .filter_map(sound => if sound is :step(walk, foot, _) { (walk, foot) } else { none })
    expect heard == landings
  }
}

test "while three cousins walk, they and the helper are heard, and the rider isn't" {
  (party, shift) = (each(every_film()).party, each(0..4))
  rider = party.cousins[Int(party.route.rota.rider(shift))]
  var walkers = Set<Gait?>()
  for beat in 0..rota.thanks_beat {
    for sound in sounds_in(party, shift * rota.shift_frames + beat) {
      if sound is :step(walk, _, _) { walkers.add(walk) }
      if sound is :helper_step(_) { walkers.add(none) }
    }
  }

  expect walkers.size == 4 and walkers.has(none) and not walkers.has(rider.gait)
}

fn helper_steps_in(party: Party, frame: Int) -> Int {
  sounds_in(party, frame).count(sound => sound is :helper_step(_))
}

fn is_newest_dent(mark: Mark) -> Bool { mark.ink.color == colors.black and mark.ink.opacity == 68 }

test "the helper is heard with each new dent while the tower slides by, and never at a standstill" {
  set_time_limit(120s)
  film = each(every_film())
  var was = places_of(film, -1, mark => is_newest_dent(mark))[0], total = 0
  for frame in 0..rota.frames {
    dent = places_of(film, frame, mark => is_newest_dent(mark))[0]
    (is_new, steps) =
      ((dent - was).length() > 3.0 * crayon.tremble, helper_steps_in(film.party, frame))
    [before, now, after] = [frame - 1, frame, frame + 1].map(one => film.party.route.bearing(one))
      else panic("there are three")
    if tower.scroll_to(before) != tower.scroll_to(now)
        and tower.scroll_to(now) != tower.scroll_to(after) {
      if is_new { expect steps == 1 }
    }

    if frame % 5 != 0 or before == now or now == after { expect steps == 0 }
    (was, total) = (dent, total + steps)
  }

  expect total > 100
}

test "a voice is heard in just the frames that have a bubble, and is its speaker's" {
  set_time_limit(120s)
  film = each(every_film())
  var speakers = List.filled(rota.frames, List<Cousin>())
  for frame in 0..rota.frames {
    for sound in sounds_in(film.party, frame) {
      :speech(speaker, _, frames) = sound else continue
      for edit heard in speakers[frame..frame + frames] { heard.push(speaker) }
    }

    expect speakers[frame] == watching.find_bubbles(film, frame).map(bubble => bubble.speaker)
  }
}

test "the same sounds start in every frame, with the curtains or without" {
  set_time_limit(120s)
  party = each(every_film()).party
  var other = copy party
  other.route.has_curtains = not party.route.has_curtains
  for frame in 0..rota.frames { expect sounds_in(other, frame) == sounds_in(party, frame) }
}
