import ./film { Film }

test "each cousin says thanks aloud, and each mishap gets a shout" (seed: Int) {
  party = Film(seed).party
  var heard = Set<Text>()
  for cousin in party.cousins {
    said = List.filled_by(rota.frames, frame => speech(party.route, cousin, frame))
    expect said.count(line => line == cousin.thanks) == 24
    heard.extend(said.filter_map(line => line))
  }

  expect Mishap.all.all(mishap => heard.has(cry(mishap)))
  expect heard.has("WHO HAS THE\nOTHER CORNER?")
}

test "there's a crayon letter for every name and every thanks" (seed: Int) {
  var sheet = Sheet(seed, 0)
  for cousin in Film(seed).party.cousins {
    for line in [cousin.name] + cousin.thanks.lines().map(line => "{line}") {
      letters.write(edit sheet, line, point(0.0, 0.0), letter_height, cousin.color)
    }
  }
}

fn check_tags(party: Party, frame: Int) {
  scroll = F64(tower.scroll_to(party.route.bearing(frame)))
  tags = tags_in(party, frame)
  for tag in tags {
    expect tag.reach.x < tag.center.x < F64(flipbook.width) - tag.reach.x
    expect 80.0 + tag.reach.y < tag.center.y + scroll < 1070.0 - tag.reach.y
    for other in tags {
      offset = (other.head - tag.center).abs()
      expect offset.x > tag.reach.x or offset.y > tag.reach.y
    }
  }
}

test "tags stay on the page, and off the faces" (seed: Int, frame: u16) {
  check_tags(Film(seed).party, Int(frame))
}

// A tag lands on a face in few frames, so random ones seldom show it.
test "tags stay off the faces all through a film" {
  party = Film(each(0..12)).party
  for frame in 0..rota.frames { check_tags(party, frame) }
}
