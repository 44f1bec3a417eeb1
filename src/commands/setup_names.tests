// Names that differ only in case are one setup.
import random
import unicode
import server/scenarios { run_command, write_file }
import /src/main { expect_printed, filled_in, header, report_on, with_tool }
import /src/simulator { any_outing }

test "changing the case of a setup's name changes no figure and no heading" (seed: u32)
    with scenarios {
  var rng = random.new(seed), boat = any_outing(seed)
  typed = boat.log_text()

  // Each setup begins as it was typed, and is respelled now and then, or on most lines.
  chance = [0.002, 0.05, 0.9][rng.below(3)]
  var setup = "", spelling = ""
  for edit pose in boat.poses {
    if pose.setup != setup {
      (setup, spelling) = (pose.setup, pose.setup)
    } else if rng.chance(chance) {
      spelling = if rng.chance(0.5) { unicode.upper(setup) } else { setup }
    }

    pose.setup = spelling
  }

  with_tool(() => {
    write_file("log", typed)
    (report, sheet) = (report_on("log"), run_command("samples log --mast 6"))
    write_file("log", boat.log_text())
    expect report_on("log") == report and run_command("samples log --mast 6") == sheet
  })
}

test "a heading keeps the spelling that it began with, even across a gap" with scenarios {
  with_tool(() => {
    names = [(0, "Bench"), (1, "bench"), (60, "BENCH"), (61, "sling"), (62, "bEnch"), (63, "Bench")]
    lines = names.map(((time, name)) => "{time},4,0,0,30,9,{name}\n")
    write_file("log", "{header},setup\n{lines.join("")}")
    expect report_on("log").lines().filter(line => line.starts_with("Setup: "))
      == ["Setup: Bench", "Setup: sling", "Setup: bEnch"]
  })
}

test "a capital letter in a setup's name doesn't change the ranking" with scenarios {
  log = filled_in(2, """
    0,3.8,335,0,37.04,12.97,bench
    38,3.8,335,0,37.04,12.97,Bench
    80,2,5,0,16.52,11.94,Bench
    82,2,35,0,-8.52,11.94,BENCH
    84,2,65,0,-33.94,11.50,BENCH
    86,3.7,65,0,-29.28,12.88,BENCH
    198,3.7,65,0,-29.28,12.88,bench
    236,2,35,0,-8.52,11.94,bench
    238,2,5,0,16.52,11.94,bench
    240,2,335,0,41.94,11.50,bench
    242,3.8,335,0,37.04,12.97,bench
    326,3.9,335,0,36.80,13.05,sling
    364,3.9,335,0,36.80,13.05,sling
    """)

  command = "report case.csv --targets targets.csv --mast 6"
  expect_printed(command, [("case.csv", log)], """
    == case.csv ==
    Samples: 183 (155 in legs, 18 in turns, 10 rejected)
    Vane: corrected. It read 4.0° to starboard, if the sailor pointed alike on both tacks.
          2 close-hauled tacks, with steady legs of 2:18 on port and 2:22 on starboard.

    Setup: bench
    Start     Time  Stretch                     Wind  Angle    Speed  Of target  Lost  Where
    00:00:00  0:10  rejected: settling
    00:00:10  1:08  starboard leg       10.0 kn 020°    45°  3.80 kn      95.3%   7 m  [---------.] worst 95.0% at 00:00:10
    00:01:18  0:18  tack                                                          6 m  3.8 kn down to 2.0, cost 2.9 s
    00:01:36  2:18  port leg            10.0 kn 020°    45°  3.70 kn      92.6%  21 m  [----------] worst 92.5% at 00:01:36
    00:03:54  0:18  tack                                                          5 m  3.7 kn down to 2.0, cost 2.7 s
    00:04:12  1:14  starboard leg       10.0 kn 020°    45°  3.80 kn      95.0%   8 m  [----------] worst 95.0% at 00:04:12

    Setup: sling
    Start     Time  Stretch                     Wind  Angle    Speed  Of target  Lost  Where
    00:05:26  0:10  rejected: settling
    00:05:36  0:28  starboard leg       10.0 kn 020°    45°  3.90 kn      97.5%   1 m  [..........]

    In [brackets], each mark is a tenth of a leg, from its start to its end:
      . 97% of target or more   - 90% or more   # less   ? no target

    == Setups, best first ==
    Setup  Of target   Port  Starboard  Scored  No target  Rejected  Tacks  Each cost
    sling      97.5%      -      97.5%    0:28       0:00      0:10      0          -
    bench      93.9%  92.6%      95.1%    4:40       0:00      0:10      2      2.8 s

    Like for like               sling          bench
    upwind, 8 to 14 kn  97.5% in 0:28  93.9% in 4:40

    """)
}

test "a Turkish name in capitals is the same setup, and keeps its tack" with scenarios {
  log = filled_in(1, """
    0,3.9,332,0,35.06,12.94,Kırmızı
    50,3.62,68,0,-35.78,12.71,KIRMIZI
    100,3.5,68,0,-36.10,12.61,ipek
    140,3.5,68,0,-36.10,12.61,İPEK
    179,3.5,68,0,-36.10,12.61,İPEK
    """)

  command = "report names.csv --targets targets.csv --mast 6"
  expect_printed(command, [("names.csv", log)], """
    == names.csv ==
    Samples: 180 (140 in legs, 20 in turns, 20 rejected)
    Vane: not corrected. That takes 2:00 on each tack.
          1 close-hauled tack, with steady legs of 0:35 on port and 0:35 on starboard.

    Setup: Kırmızı
    Start     Time  Stretch                     Wind  Angle    Speed  Of target  Lost  Where
    00:00:00  0:10  rejected: settling
    00:00:10  0:35  starboard leg       10.0 kn 020°    48°  3.90 kn      96.5%   3 m  [----------] worst 96.5% at 00:00:10
    00:00:45  0:20  tack                                                          1 m  3.9 kn down to 3.6, cost 0.4 s
    00:01:05  0:35  port leg            10.0 kn 020°    48°  3.62 kn      89.6%   8 m  [##########] worst 89.6% at 00:01:05

    Setup: ipek
    Start     Time  Stretch                     Wind  Angle    Speed  Of target  Lost  Where
    00:01:40  0:10  rejected: settling
    00:01:50  1:09  port leg            10.0 kn 020°    48°  3.50 kn      86.6%  19 m  [##########] worst 86.6% at 00:01:50

    In [brackets], each mark is a tenth of a leg, from its start to its end:
      . 97% of target or more   - 90% or more   # less   ? no target

    == Setups, best first ==
    Setup    Of target   Port  Starboard  Scored  No target  Rejected  Tacks  Each cost
    Kırmızı      93.1%  89.6%      96.5%    1:10       0:00      0:10      1      0.4 s
    ipek         86.6%  86.6%          -    1:09       0:00      0:10      0          -

    Like for like             Kırmızı           ipek
    upwind, 8 to 14 kn  93.1% in 1:10  86.6% in 1:09

    Careful: these scores include logs whose vane wasn't corrected: names.csv

    """)
}
