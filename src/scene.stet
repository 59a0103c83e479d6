// Draws all that moves in a frame, but for the names. Those go by whose face is in sight, so they
// can only be placed once the rest has been drawn.
import ./figure { Face }
import ./film { Film }
import ./flipbook { Cel }
import ./sheets
import ./tower
import ./words

// `scroll` and `cels` are as in a flipbook's Frame. If a cousin is drawn on `cels[i]`, then
// `faces[i]` is their face.
pub data Scene { scroll: Int, cels: List<Cel> = [], faces: List<Face?> = [] }

fn Scene.add(edit self, take cel: Cel, face: Face? = none) {
  if cel.marks.is_empty() { return }
  @cels.push(cel)
  @faces.push(face)
}

pub fn Scene.new(film: Film, number: Int) -> Scene {
  (seed, party) = (film.seed, film.party)
  var scene = Scene { scroll: film.scroll(number) }

  var cats = sheets.for_frame(seed, number, :cats)
  film.evidence.draw_cats(edit cats, party, number)
  scene.add(Cel { layer: tower.wall_layer, marks: cats.marks })

  for dent in take film.evidence.dents(party, seed, number) { scene.add(dent) }
  for cutout in take party.cutouts(seed, number) { scene.add(cutout.cel, cutout.face) }

  var bubbles = sheets.for_frame(seed, number, :bubbles)
  words.draw_bubbles(edit bubbles, party, number)
  scene.add(Cel { layer: tower.words_layer, marks: bubbles.marks })
  scene
}
