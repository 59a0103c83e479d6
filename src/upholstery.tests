import ./route
import ./samples

test "the sofa that's drawn is solid, and no bigger than the one that clears the walls" (
  seed: Int,
  frame: u16,
) {
  var rng = random.new(seed), sheet = Sheet(seed, 0)
  couch = route.choose(edit rng).sofa(Int(frame))
  choose(edit rng, colors.red).draw(edit sheet, couch, (edit _) => {})
  expect crayon.hides(sheet.marks, project(couch.at(0.0, 0.0, 0.1)))

  bounds = hull(tower.project_all(samples.shell(couch)))
  middle = project(couch.at(0.0, 0.0, 0.3))
  for mark in sheet.marks {
    if mark.ink.fill is none { continue }
    for at in mark.points {
      expect geometry.encloses(bounds, at + (middle - at).normalize_or_zero() * 12.0)
    }
  }
}
