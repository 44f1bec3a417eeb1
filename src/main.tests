// These tests run the real main on a simulated machine.
import server/scenarios { CommandResult, run_command, write_file }

const header = "time,speed,heading,lean,wind_angle,wind_speed"

fn with_tool(scene: fn()) { scenarios.run(main, autostart: false, scene) }

test "samples prints the wind, and warns of skipped lines" with scenarios {
  with_tool(() => {
    write_file("log", "\u{feff}{header}\r\n0.5,3,270,0,53.13,5\r\n1,3\r\n2,3")
    expect run_command("samples log --mast 6") == CommandResult {
      stdout: "time,true_speed,true_angle,true_direction,stretch,kind\n"
        + "0.500,4.00,90.00,0.00,1,rejected: too short\n",
      stderr: "truewind: Skipped line 3 and 1 more like it: its cells don't match the header's.\n",
    }
  })
}

test "a log that can't be used is named" with scenarios {
  with_tool(() => {
    write_file("log", "time,speed\n")
    expect run_command("samples log --mast 6") == CommandResult {
      exit_code: 1,
      stderr: "truewind: log: the header has no column named heading\n",
    }

    expect run_command("samples x --mast 6")
      == CommandResult { exit_code: 2, stderr: "truewind: x: no such file or folder\n" }
  })
}

test "the mast's height is required, and has a range" with scenarios {
  with_tool(() => {
    write_file("log", header)
    for options in ["", " --mast -1", " --mast 101", " --mast nan"] {
      refused = run_command("samples log{options}")
      expect refused.exit_code == 2 and refused.stderr.contains("--mast")
    }
  })
}
