// These tests run the real main on a simulated machine.
import server/scenarios { CommandResult, read_file, run_command }

fn with_tool(scene: fn()) { scenarios.run(main, autostart: false, scene) }

test "a frame is the same whether it's printed or saved" with scenarios {
  with_tool(() => {
    printed = run_command("--seed 7 --frame 3")
    expect printed.exit_code == 0 and printed.stdout.starts_with("<svg ")
    expect run_command("-s 7 -f 3 -o sofa.svg") == CommandResult {}
    expect read_file("sofa.svg") == printed.stdout
  })
}

test "the frame that's printed is the one that was asked for" with scenarios {
  (seed, frame) = each((-3, 959), (8, 203))
  with_tool(() => {
    expect run_command("--seed {seed} --frame {frame}").stdout == Film(seed).still(frame)
  })
}

test "frames go on for ever, by repeating the loop" with scenarios {
  with_tool(() => {
    expect run_command("--frame 963") == run_command("--frame 3")
    expect run_command("--frame 9223372036854775807").exit_code == 0
  })
}

test "a bad option exits with 2, and prints no picture" with scenarios {
  with_tool(() => {
    refused =
      run_command(each("--frame -1", "--seed sofa", "--seed 9223372036854775808", "upstairs"))
    expect refused.exit_code == 2 and refused.stdout == ""
  })
}

test "a file that can't be saved exits with 1" with scenarios {
  with_tool(() => {
    expect run_command("--frame 0 --out attic/sofa.svg").exit_code == 1
  })
}
