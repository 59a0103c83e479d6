import ./film { Film }
import ./samples

test "the sofa that's drawn is solid, and no bigger than the one that clears the walls" (
  seed: Int,
  frame: u16,
) {
  party = Film(seed).party
  couch = party.route.sofa(Int(frame))
  var sheet = Sheet(seed, 0)
  party.upholstery.draw(edit sheet, couch, (edit _) => {})
  expect crayon.hides(sheet.marks, project(couch.at(0.0, 0.0, 0.1)))

  bounds = hull(tower.project_all(samples.shell(couch)))
  middle = project(couch.at(0.0, 0.0, 0.3))
  for mark in sheet.marks {
    if mark.ink.fill is none { continue }
    for at in mark.points {
      expect geometry.encloses(bounds, at + (middle - at).normalize_or_zero() * 12.0)
    }
  }
}
