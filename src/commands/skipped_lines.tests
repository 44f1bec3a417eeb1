// The lines of a log that aren't samples, and how the user is told.
import server/scenarios { CommandResult, run_command, write_file }
import /src/main { expect_printed, filled_in, header, report_on, with_tool }

test "samples prints the wind, and warns of skipped lines" with scenarios {
  with_tool(() => {
    write_file("log", "\u{feff}{header}\r\n0.5,3,270,0,53.13,5\r\n1,3\r\n2,3")
    expect run_command("samples log --mast 6") == CommandResult {
      stdout: "time,true_speed,true_angle,true_direction,stretch,kind\n"
        + "0.500,4.00,90.00,0.00,1,rejected: too short\n",
      stderr: "truewind: Skipped line 3 and 1 more like it: its cells don't match the header's.\n",
    }
  })
}

test "a log with no samples says so" with scenarios {
  with_tool(() => {
    write_file("log", "{header}\n10:00:00,4,0,0,30,9\n")
    expect report_on("log").starts_with("""
      == log ==
      Samples: 0 (0 in legs, 0 in turns, 0 rejected)
      Skipped line 2: time isn't a number from 0 to 100000000000.
      Vane: not corrected. That takes 2:00 on each tack.
      """)
    expect report_on("log").contains("There's nothing to compare")
  })
}

test "a dead wind sensor's leg isn't scored" with scenarios {
  log = filled_in(1, """
    0,3.9,332,0,35.06,12.94,bench
    30,3.9,332,0,35.06,0,bench
    31,3.9,332,0,35.06,12.94,bench
    60,3.9,332,0,35.06,0,bench
    110,3.9,332,0,35.06,12.94,bench
    159,3.9,332,0,35.06,12.94,bench
    """)

  command = "report dead.csv --targets targets.csv --mast 6"
  expect_printed(command, [("dead.csv", log)], """
    == dead.csv ==
    Samples: 109 (89 in legs, 0 in turns, 20 rejected)
    Skipped line 32 and 50 more like it: wind_speed is 0 while the boat is moving.
    Vane: not corrected. That takes 2:00 on each tack.
          0 close-hauled tacks, with steady legs of 0:00 on port and 0:00 on starboard.

    Setup: bench
    Start     Time  Stretch                     Wind  Angle    Speed  Of target  Lost  Where
    00:00:00  0:10  rejected: settling
    00:00:10  0:49  starboard leg       10.0 kn 020°    48°  3.90 kn      96.5%   4 m  [----------] worst 96.5% at 00:00:20
    00:01:50  0:10  rejected: settling
    00:02:00  0:39  starboard leg       10.0 kn 020°    48°  3.90 kn      96.5%   3 m  [----------] worst 96.5% at 00:02:00

    In [brackets], each mark is a tenth of a leg, from its start to its end:
      . 97% of target or more   - 90% or more   # less   ? no target

    == Setups, best first ==
    Setup  Of target  Port  Starboard  Scored  No target  Rejected  Tacks  Each cost
    bench      96.5%     -      96.5%    1:28       0:00      0:20      0          -

    Like for like               bench
    upwind, 8 to 14 kn  96.5% in 1:28

    Careful: these scores include logs whose vane wasn't corrected: dead.csv

    """)
}

test "samples skips a wind of exactly 0, unless the boat has stopped" with scenarios {
  with_tool(() => {
    write_file(
      "dead.csv",
      """
        time,speed,heading,lean,wind_angle,wind_speed,setup
        0,3,20,0,90,4,bench
        1,0.5,20,0,90,0,bench
        2,3,20,0,90,0.00,bench
        3,3,20,0,90,4,bench
        10,0.49,20,0,90,0,bench
        20,3,20,0,90,0.1,bench

        """,
    )

    expect run_command("samples dead.csv --mast 6") == CommandResult {
      stdout: """
        time,true_speed,true_angle,true_direction,stretch,kind
        0.000,5.00,126.87,146.87,1,rejected: too short
        3.000,5.00,126.87,146.87,1,rejected: too short
        10.000,0.49,180.00,200.00,2,rejected: stopped
        20.000,3.00,178.09,198.09,3,rejected: too short

        """,
      stderr: "truewind: Skipped line 3 and 1 more like it: wind_speed is 0 while the boat is moving.\n",
    }
  })
}
