// other-corner [--seed N] [--frame N] [--out FILE]
import cli
import io
import ./film { Film }
import ./rota

type FrameNumber = Int where 0 <= it

// Draws four cousins carrying a sofa upstairs forever, as an animated SVG.
data Options {
  seed: Int = 1,        // choose the house, the family and the sofa
  frame: FrameNumber?,  // draw just this frame, counting from 0
  out: cli.File?,       // save to this file instead of printing
}

Options is cli.Cli {
  seed as "-s --seed N", frame as "-f --frame N", out as "-o --out FILE"
}

fn main() -> u8 {
  options = cli.read<Options>("other-corner") catch e { return cli.report(e) }
  picture = match options.frame {
    some(frame) => Film(options.seed).still(frame % rota.frames)
    none => Film(options.seed).animation()
  }

  io.save_or_print(options.out?.path(), add => add(picture)) catch e {
    return io.report(1, "other-corner: {e}")
  }

  0
}
