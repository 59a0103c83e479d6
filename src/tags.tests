// These are about names and bubbles together.
import ./film { Film }
import ./flipbook
import ./nameplate
import ./names { Plan }
import ./party { Party }
import ./rota
import ./tower { project }
import ./watching { distance_to, every_film, plan_of }
import ./words { bubbles_in }

test "there's a crayon letter for every name and every thanks" (seed: Int) {
  var sheet = Sheet(seed, 0)
  for cousin in Film(seed).party.cousins {
    for line in [cousin.name] + cousin.thanks.lines().map(line => "{line}") {
      letters.write(edit sheet, line, point(0.0, 0.0), letter_height, cousin.color)
    }
  }
}

fn check_tags(party: Party, plan: Plan, frame: Int) {
  scroll = F64(tower.scroll_to(party.route.bearing(frame)))
  heads = party.cousins.map(cousin => project(party.pose(cousin, frame).head(cousin.build)))
  var written = Sheet(0, frame)
  plan.draw(edit written, party, frame)
  var papers = watching.find_names(written.marks, party.cousins).map(name => name.paper)
  var tags = plan.names_in(frame).map(name => Tag {
    center: heads[Int(name.place.cousin)] + name.place.offset,
    reach: nameplate.reach_of(party.cousins[Int(name.place.cousin)].name),
  })

  for bubble in bubbles_in(party, heads, frame) {
    // The first mark is the paper that the words are written on.
    var sheet = Sheet(0, frame)
    bubble.draw(edit sheet)
    (paper, head) = (sheet.marks[0], heads[Int(bubble.speaker)])
    tags.push(bubble.tag)
    papers.push(paper)
    expect sheet.marks.any(
      mark => mark.ink.fill == colors.paper
        and mark.points.any(at => (at - head).length() < 40.0 and distance_to(paper, at) > 6.0)
    )
  }

  expect tags.size == 4
  for i, tag in tags {
    expect tag.reach.x < tag.center.x < F64(flipbook.width) - tag.reach.x
    expect 80.0 + tag.reach.y < tag.center.y + scroll < 1070.0 - tag.reach.y
    for j, cousin in party.cousins {
      offset = (heads[j] - tag.center).abs()
      expect offset.x > tag.reach.x or offset.y > tag.reach.y
      expect distance_to(papers[i], heads[j]) > cousin.build.head * tower.pixels_per_metre
    }

    for other in tags[..i] {
      apart = (other.center - tag.center).abs() - (other.reach + tag.reach)
      expect max(apart.x, apart.y) >= 0.0
    }
  }
}

test "tags stay on the page and off the faces, and a bubble's tail points at its speaker" (
  seed: Int,
  frame: u16,
) {
  film = Film(seed)
  check_tags(film.party, plan_of(film, Int(frame)), Int(frame))
}

// A tag lands on a face in few frames, so random ones seldom show it.
test "tags stay off the faces all through a film" {
  set_time_limit(120s)
  film = each(every_film())
  plan = plan_of(film)
  for frame in 0..rota.frames { check_tags(film.party, plan, frame) }
}
