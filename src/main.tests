// These tests run the real main on a simulated machine.
import server/scenarios { CommandResult, read_file, read_file_bytes, run_command }

fn with_tool(scene: fn()) { scenarios.run(main, autostart: false, scene) }

test "a frame is the same whether it's printed or saved" with scenarios {
  with_tool(() => {
    printed = run_command("--seed 7 --frame 3")
    expect printed.exit_code == 0 and printed.stdout.starts_with("<svg ")
    expect run_command("-s 7 -f 3 -o sofa.svg") == CommandResult {}
    expect read_file("sofa.svg") == printed.stdout
  })
}

test "the frame that's printed is the one that was asked for" with scenarios {
  (seed, frame) = each((-3, 959), (8, 203))
  with_tool(() => {
    expect run_command("--seed {seed} --frame {frame}").stdout == output.still(Film(seed), frame)
  })
}

test "frames go on for ever, by repeating the loop" with scenarios {
  with_tool(() => {
    expect run_command("--frame 963") == run_command("--frame 3")
    expect run_command("--frame 9223372036854775807").exit_code == 0
  })
}

test "a still is saved as SVG, at the ends of the ranges and under any name" with scenarios {
  (options, name, seed, frame) = each(
    ("-s -9223372036854775808 -f 9223372036854775807 -o", "least.svg", Int.min_value(), 127),
    ("--frame 960 --out", "one.txt", 1, 0),
    ("--frame 0 --format svg --out", "still.wav", 1, 0),
  )
  with_tool(() => {
    expect run_command("{options} {name}") == CommandResult {}
    expect read_file(name) == output.still(Film(seed), frame)
  })
}

test "a bad option exits with 2, and prints no picture" with scenarios {
  with_tool(() => {
    refused =
      run_command(each("--frame -1", "--seed sofa", "--seed 9223372036854775808", "upstairs"))
    expect refused.exit_code == 2 and refused.stdout == ""
  })
}

test "a file that can't be saved exits with 1, and is named" with scenarios {
  (options, name) =
    each(("--frame 0 ", "attic/sofa.svg"), ("", "attic/sofa.ppm"), ("", "attic/sofa.wav"))
  with_tool(() => {
    failed = run_command("{options}--out {name}")
    expect failed.exit_code == 1 and failed.stdout == "" and failed.stderr.contains(name)
    expect read_file_bytes(name) is none
  })
}

test "a picture has the size that was asked for" with scenarios {
  set_time_limit(120s)
  (options, width, height) = each(
    ("--seed 7 --frame 203 --format ppm", 900, 1160),
    ("--seed 11 --frame 281 --width 400", 400, 516),
    ("--seed 18 --frame 109 --width 180", 180, 232),
    ("--seed 0 --frame 1082 --format ppm --width 1800", 1800, 2320),
  )
  with_tool(() => {
    expect run_command("{options} --out still.ppm") == CommandResult {}
    picture = read_file_bytes("still.ppm") else panic("it wasn't saved")
    header = "P6\n{width} {height}\n255\n"
    expect picture.starts_with(header) and picture.size == header.size + width * height * 3
  })
}

test format_of {
  "sofa.ppm"     => :ppm
  "sofa.wav"     => :wav
  "sofa.svg"     => :svg
  "sofa.ppm.bak" => :svg
  "ppm"          => :svg
  ""             => :svg
}

test "--format outranks the file's name" with scenarios {
  with_tool(() => {
    expect run_command("--frame 0 --format svg --out still.ppm") == CommandResult {}
    expect read_file("still.ppm") == output.still(Film(1), 0)
  })
}

test "a refusal exits with 2, names the option and writes nothing" with scenarios {
  (options, named) = each(
    ("--format gif", "format"),
    ("--frame -1", "frame"),
    ("--frame 0 --format ppm --width 451", "width"),
    ("--frame 0 --format ppm --width 178", "width"),
    ("--frame 0 --format ppm --width 1802", "width"),
    ("--frame 0 --format ppm --width wide", "width"),
    ("--frame 0 --format svg --width 450", "width"),
    ("--frame 0 --format svg --width 900", "width"),
    ("--format wav --width 450", "width"),
    ("--format wav --frame 0", "frame"),
    ("--no-curtains --frame 0 --format svg --width 450", "width"),
    ("--no-curtains --format wav --frame 0", "frame"),
    ("--frame 0 --no-curtains=yes", "no-curtains"),
  )
  out = each("", " --out still.ppm")
  with_tool(() => {
    refused = run_command(options + out)
    expect refused.exit_code == 2 and refused.stdout == "" and refused.stderr.contains("--{named}")
    expect read_file_bytes("still.ppm") is none
  })
}

test "a name that chooses a format is refused what that format is" with scenarios {
  (options, name, named) = each(
    ("--frame 3", "step.wav", "frame"),
    ("--width 450", "sofa.wav", "width"),
    ("--width 450", "sofa.svg", "width"),
  )
  with_tool(() => {
    refused = run_command("{options} --out {name}")
    expect refused.exit_code == 2 and refused.stderr.contains("--{named}")
    expect read_file_bytes(name) is none
  })
}

test "the sound is 96 seconds long, and is the seed's own" with scenarios {
  set_time_limit(120s)
  with_tool(() => {
    expect run_command("--seed 7 --out sofa.wav") == CommandResult {}
    sound = read_file_bytes("sofa.wav") else panic("it wasn't saved")
    expect sound.size == 44 + 2 * 4_233_600
    expect sound == output.sound(Film(7)) and sound != output.sound(Film(8))
  })
}

test "--no-curtains takes them out of a still, wherever it comes" with scenarios {
  (options, seed, frame) = each(
    ("--seed 7 --frame 105 --no-curtains --out still.svg", 7, 105),
    ("--seed 11 --frame 1750 --out still.svg --no-curtains", 11, 790),
    ("--no-curtains --seed 7 --frame 203 --out still.svg", 7, 203),
  )
  with_tool(() => {
    expect run_command(options) == CommandResult {}
    expect read_file("still.svg") == output.still(Film(seed, has_curtains: false), frame)
    expect read_file("still.svg") != output.still(Film(seed), frame)
  })
}

test "--no-curtains takes them out of a picture, at any width" with scenarios {
  set_time_limit(120s)
  (options, seed, frame, width) = each(
    ("--no-curtains --seed 7 --frame 545", 7, 545, 900),
    ("--seed 0 --frame 310 --format ppm --width 400 --no-curtains", 0, 310, 400),
  )
  var wanted = List<u8>()
  output.pictures(
    Film(seed, has_curtains: false),
    width,
    frame,
    frame + 1,
    one => wanted.extend(one),
  )
  with_tool(() => {
    expect run_command("{options} --out still.ppm") == CommandResult {}
    expect read_file_bytes("still.ppm") == wanted
  })
}

test "--no-curtains leaves the sound as it is" with scenarios {
  set_time_limit(120s)
  with_tool(() => {
    expect run_command("--seed 7 --no-curtains --out bare.wav") == CommandResult {}
    expect read_file_bytes("bare.wav") == output.sound(Film(7))
  })
}

test "--no-curtains doesn't make a width right for SVG" with scenarios {
  with_tool(() => {
    refused = run_command("--no-curtains --frame 0 --width 450")
    expect refused.exit_code == 2 and refused == run_command("--frame 0 --width 450")
  })
}

test "--help describes every option" with scenarios {
  help = """
    usage: other-corner [options]
    Draws four cousins carrying a sofa upstairs forever, as an animated SVG, or as pictures and
    sound.
      -s, --seed N    choose the house, the family and the sofa (1 by default)
      -f, --frame N   draw just this frame, counting from 0 (at least 0)
      --format NAME   what to make, if not by the ending of --out, or else svg (one of svg, ppm, wav)
      --width N       make PPM pictures this many pixels wide, instead of 900
      --no-curtains   leave out the curtains, with their rails and rings
      -o, --out FILE  save to this file instead of printing
      -h, --help

    """
  with_tool(() => {
    expect run_command("--help") == CommandResult { stdout: help }
  })
}
