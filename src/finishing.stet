// Finishes a film's scenes with the cousins' names and the captions.
import ./colors
import ./crayon { Mark }
import ./film { Film }
import ./flipbook { Backdrop, Cel, Frame }
import ./geometry { point, rectangle }
import ./letters
import ./names
import ./scene { Scene }
import ./sheets
import ./sight
import ./tower

// Where the names go in the frames `from..to`. That depends on who's in sight in the frames round
// them too, so `backdrops` has to be all of them.
pub fn plan_names(film: Film, backdrops: [Backdrop], from: Int, to: Int) -> names.Plan {
  names.Plan(film.party, from, to, number => sight.sights(Scene(film, number), backdrops, number))
}

// A finished frame, which is its scene with the names written in.
pub fn frame(film: Film, plan: names.Plan, number: Int) -> Frame {
  var scene = Scene(film, number), sheet = sheets.for_frame(film.seed, number, :names)
  plan.draw(edit sheet, film.party, number)

  // They're in the same layer as the bubbles, and go under those.
  scene.cels.insert(0, Cel { layer: tower.words_layer, marks: sheet.marks })
  Frame { scroll: scene.scroll, cels: take scene.cels }
}

// The title, and the list of names along the bottom.
pub fn captions(film: Film, tracing: Int) -> List<Mark> {
  var sheet = sheets.for_captions(film.seed, tracing)
  sheet.cover(rectangle(-9.0, -9.0, 909.0, 78.0), colors.paper)
  letters.write(edit sheet, "WHO HAS THE OTHER CORNER", point(450.0, 40.0), 38.0, colors.red, 6)
  sheet.cover(rectangle(-9.0, 1082.0, 909.0, 1169.0), colors.paper)
  film.evidence.draw_names(edit sheet, film.party.cousins, 1122.0)
  sheet.marks
}
