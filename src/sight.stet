// Judges how much of each cousin's face can be seen, by what's drawn after it.
import ./crayon { Mark }
import ./flipbook { Backdrop, Shown }
import ./geometry { Point, point }
import ./rota { Corner }
import ./scene { Scene }

// A face is clear if there's nothing over its middle.
pub type Sight = clear | partly | hidden

// The middle of a face, as it's drawn, is within this many pixels of the middle of the head.
const face_middle = 4.0

// A face counts as hidden if there's something solid over all of these, from its middle.
const face_spots = [
  point(0.0, 0.0),
  point(-16.0, 0.0),
  point(16.0, 0.0),
  point(0.0, -16.0),
  point(0.0, 16.0),
]

// What's drawn after a face: the rest of its own cel, and all that's in front of that.
data Overlay { rest: [Mark], in_front: [Shown] }

fn Overlay.any(self, passes: fn(Mark) -> Bool) -> Bool {
  @rest.any(passes) or @in_front.any(shown => shown.marks.any(passes))
}

fn sight_through(overlay: Overlay, head: Point) -> Sight {
  if not overlay.any(mark => mark.covers(head, face_middle)) { return :clear }

  is_hidden = face_spots.all(
    spot => overlay.any(mark => mark.ink.fill is not none and mark.covers(head + spot, 0.0))
  )
  if is_hidden { :hidden } else { :partly }
}

// Each cousin's sight in frame `number`, in the order of their corners.
pub fn sights(scene: Scene, backdrops: [Backdrop], number: Int) -> List<Sight> {
  picture = flipbook.flatten(backdrops, scene.cels, number)
  var found = List<Sight?>.filled(Corner.all.size, none)
  for i, shown in picture {
    cel = shown.cel else continue
    face = scene.faces[cel] else continue
    overlay = Overlay { rest: shown.marks[face.end..], in_front: picture[i + 1..] }
    found[Int(face.cousin)] = sight_through(overlay, face.head)
  }

  found.map(sight => sight else panic("every cousin is drawn"))
}
