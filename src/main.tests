// These tests run the real main on a simulated machine.
import server/scenarios { CommandResult, run_command }

const garden = "--frame 600 --angle 25 --cycle 40s --ruler 1 32 30 35 28 31 33 29 34 30 27 32 31"
const garden_report: [u8] = embed "../test/golden/garden.txt"

fn with_tool(scene: fn()) { scenarios.run(main, autostart: false, scene) }

fn refusal(exit_code: u8, message: Str) -> CommandResult {
  CommandResult { exit_code, stderr: "conkers: {message}\n" }
}

test "the garden's report" with scenarios {
  with_tool(() => {
    expect run_command(garden) == CommandResult { stdout: garden_report.utf8_lossy() }
  })
}

test "a row that can't be hung exits with 1, and says why" with scenarios {
  with_tool(() => {
    expect run_command("{garden} 590")
      == refusal(1, "conker 13 leaves no room for a string under this frame")
    expect run_command("{garden} --cycle 2s") == refusal(
      1,
      "conker 6's string would be too short to measure. Try a longer cycle, a taller frame, "
        + "a finer ruler, or fewer or smaller conkers",
    )
    expect run_command("{garden} --frame 50 --cycle 300000000h")
      == refusal(1, "the cycle has too many swings to count. Try a shorter one")
  })
}

test "a smaller or larger clearance changes what fits" with scenarios {
  with_tool(() => {
    expect run_command("{garden} --frame 590 --clearance 0").stdout.contains("26   557.868")
    expect not run_command("{garden} --clearance 11").stdout.contains("557.868")
  })
}

test "a number that's out of range exits with 2" with scenarios {
  (arguments, message) = each(
    ("--angle 0", "--angle: has to be above 0 and at most 90 degrees"),
    ("--angle 90.001", "--angle: has to be above 0 and at most 90 degrees"),
    ("--ruler 0", "--ruler: has to be above 0 and at most 1e12 mm"),
    ("--frame -3", "--frame: has to be above 0 and at most 1e12 mm"),
    ("--clearance -1", "--clearance: has to be from 0 to 1e12 mm"),
    ("--cycle 0s", "--cycle: has to be longer than 0s"),
    ("0", "DIAMETER: has to be above 0 and at most 1e12 mm"),
  )

  with_tool(() => {
    expect run_command("{garden} {arguments}") == refusal(2, "{message} (see --help)")
  })
}

test "one conker isn't a wave" with scenarios {
  with_tool(() => {
    expect run_command("--frame 600 --angle 25 --cycle 40s --ruler 1 32")
      == refusal(2, "DIAMETER: needs at least two conkers to make a wave (see --help)")
  })
}
