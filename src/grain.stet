// The pits in the paper, which the wax skips over. They're laid on top of the whole picture, as
// specks of the paper's color.
import random
import ./colors { Percent }
import ./geometry { Point, point }

// The specks fill a square of this size, which repeats all over the page.
pub const tile = 190

// A very short line.
pub data Speck { at: Point, way: Point }

// All the specks of one size.
pub data Sprinkling { width: F64, opacity: Percent, specks: List<Speck> }

pub fn sprinklings() -> List<Sprinkling> {
  var rng = random.new(0), all = List<Sprinkling>()
  for (count, width, opacity) in [(3400, 1.0, 50), (1100, 1.4, 70), (130, 2.0, 75)] {
    var specks = List<Speck>()
    for _ in 0..count {
      (x, y) = (rng.float() * F64(tile), rng.float() * F64(tile))
      (across, down) = (rng.float() * 1.6, rng.float() * -2.2 + 0.4)
      specks.push(Speck { at: point(x, y), way: point(across, down) })
    }

    all.push(Sprinkling { width, opacity, specks })
  }

  all
}

// Each tracing is on a different part of the paper, where the grain is this far up and to the left.
pub fn shift(tracing: Int) -> Int { tracing * 53 }
