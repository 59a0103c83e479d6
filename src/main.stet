// other-corner [--seed N] [--frame N] [--format svg|ppm|wav] [--width N] [--no-curtains]
//   [--out FILE]
import cli
import io
import ./film { Film }
import ./flipbook
import ./output
import ./ppm
import ./rota

type FrameNumber = Int where 0 <= it
type Format = svg | ppm | wav

// Draws four cousins carrying a sofa upstairs forever, as an animated SVG, or as pictures and
// sound.
data Options {
  seed: Int = 1,        // choose the house, the family and the sofa
  frame: FrameNumber?,  // draw just this frame, counting from 0
  format: Format?,      // what to make, if not by the ending of --out, or else svg
  width: ppm.Width?,    // make PPM pictures this many pixels wide, instead of 900
  no_curtains: Bool,    // leave out the curtains, with their rails and rings
  out: cli.File?,       // save to this file instead of printing
}

Options is cli.Cli {
  seed as "-s --seed N",
  frame as "-f --frame N",
  format as "--format",
  width as "--width N",
  no_curtains as "--no-curtains",
  out as "-o --out FILE"
}

fn format_of(name: Str) -> Format {
  if name.ends_with(".ppm") { return :ppm }
  if name.ends_with(".wav") { :wav } else { :svg }
}

// Why these options can't go together, if they can't.
table refusal(format: Format, has_width: Bool, has_frame: Bool) -> LogLine? {
  :svg or :wav | true | _    => "--width is only for the ppm format"
  :wav         | _    | true => "--frame isn't for the wav format"
  _            | _    | _    => none
}

fn write(options: Options, format: Format, add: fn([u8]) fails io.Error) {
  film = Film(options.seed, has_curtains: not options.no_curtains)
  width = options.width else flipbook.width
  match (format, options.frame.map(frame => frame % rota.frames)) {
    (:svg, some(frame)) => add(output.still(film, frame))
    (:svg, none) => add(output.animation(film))
    (:ppm, some(frame)) => output.pictures(film, width, frame, frame + 1, add)
    (:ppm, none) => output.pictures(film, width, 0, rota.frames, add)
    (:wav, _) => add(output.sound(film))
  }
}

fn main() -> u8 {
  options = cli.read<Options>("other-corner") catch e { return cli.report(e) }
  format = options.format else format_of(options.out?.text() else "")
  if refusal(format, options.width is not none, options.frame is not none) is some(why) {
    return cli.report(cli.invalid("other-corner", why))
  }

  io.save_or_print(options.out?.path(), add => write(options, format, add)) catch e {
    return io.report(1, "other-corner: {e}")
  }

  0
}
