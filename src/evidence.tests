import ./film { Film }
import ./rota
import ./samples

test "the name that's scribbled out isn't one of the cousins'" (seed: Int) {
  made = Film(seed)
  expect made.party.cousins.all(cousin => cousin.name != made.evidence.fifth_name)
}

test "the extra dents are in the carpet, and the newest is under the helper's corner" {
  route = each(samples.every_route())
  party = Party { ..Film(1).party, route }
  for frame in 0..rota.frames by frames_per_print {
    prints = footprints(party, frame)
    corner = route.sofa(frame).corner(route.rota.resting(frame))
    expect (prints[0] - corner).xy().length() < 0.12
    for at in prints {
      expect at.z == tower.floor_under(at, route.bearing(frame) - 60.0).z
      expect scenery.carpet_from < tower.radius_of(at) < scenery.carpet_to
    }
  }
}

test "the cat's pupils follow what it's watching" {
  side = each(-1.0, 1.0)
  var sheet = Sheet(1, 0)
  Film(1).evidence.draw_cat(edit sheet, point(0.0, 0.0), point(side * 900.0, -66.0), 0)
  white = sheet.marks.find_where(mark => mark.ink.color == colors.paper) else panic("it has eyes")
  expect (sheet.marks[white + 1].points[0].x - sheet.marks[white].points[0].x) * side > 2.0
}
