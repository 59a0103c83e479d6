// Gives each part of a film a sheet of its own. A sheet's number decides how it trembles, so two
// parts that shared one would tremble alike, and changing a number changes every film.
import ./crayon { Sheet }
import ./flipbook
import ./rota { Corner }
import ./tower

type LoopFrame = Int where 0 <= it < rota.frames
type Storey = Int where 0 <= it < tower.storeys
type Tracing = Int where 0 <= it < flipbook.tracings

// Treads are counted from the bottom of their storey.
type Tread = Int where 0 <= it < tower.treads_per_storey

// A frame's dents are counted in the order that they're drawn. There's room for 40 before the sofa.
type Dent = Int where 0 <= it < 40

// What's drawn afresh in each frame. `spill` is what has spilled from the blanket's tail.
pub type Moving =
  | cats
  | bubbles
  | names
  | dent(Dent)
  | sofa
  | cousin(Corner)
  | tail(Corner)
  | spill(Corner)

// A piece of a storey's scenery.
pub type Piece = wall | hangings | pillar | sketch(Tread) | tread(Tread) | curtain | obstacle

type Part = moving(LoopFrame, Moving) | scenery(Storey, Tracing, Piece) | captions(Tracing)

fn Moving.number(self) -> Int {
  match self {
    :cats => 0
    :bubbles => 1
    :names => 2
    :dent(dent) => 10 + dent
    :sofa => 50
    :cousin(corner) => 51 + Int(corner)
    :tail(corner) => 55 + Int(corner)
    :spill(corner) => 59 + Int(corner)
  }
}

fn Piece.number(self) -> Int {
  match self {
    :wall => 0
    :hangings => 1
    :pillar => 2
    :sketch(tread) => 3 + 2 * tread
    :tread(tread) => 4 + 2 * tread
    :curtain => 51
    :obstacle => 52
  }
}

// Each frame has a hundred numbers, from 0 up, and each tracing of a storey has a hundred below.
fn Part.number(self) -> Int {
  match self {
    :moving(frame, moving) => frame * 100 + moving.number()
    :scenery(storey, tracing, piece) =>
      (-1 - storey * flipbook.tracings - tracing) * 100 + piece.number()
    :captions(tracing) => -10_000 + tracing
  }
}

pub proof fn no_two_parts_share_a_sheet(one: Part, other: Part) {
  claim if one.number() == other.number() { one == other }
}

// A frame has the same sheets each time that the loop comes round.
pub fn for_frame(seed: Int, frame: Int, moving: Moving) -> Sheet {
  Sheet(seed, Part.moving(frame.floor_mod(rota.frames), moving).number())
}

pub fn for_scenery(seed: Int, storey: Storey, tracing: Tracing, piece: Piece) -> Sheet {
  Sheet(seed, Part.scenery(storey, tracing, piece).number())
}

pub fn for_captions(seed: Int, tracing: Tracing) -> Sheet {
  Sheet(seed, Part.captions(tracing).number())
}
