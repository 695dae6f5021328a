// The warning about a wide --angle.
import server/scenarios { run_command }
import ../main { check_refused, check_report, saved_picture, with_tool }
import ../plan { Plan }
import ../samples { Family }
import ../setup { Setup }
import ./rows { command_line, garden }

test "the report ends with a warning above 30 degrees, but not at 30" with scenarios {
  (angle, others) = each(
    ("30", "--frame 600 --cycle 30s --ruler 1 32 30 35 28"),
    ("30.001", "--frame 600 --cycle 30s --ruler 1 32 30 35 28"),
    ("45", "--frame 800 --cycle 30s --ruler 5 --clearance 0 30 30"),
    ("90", "{garden} --ruler 0.5"),
  )

  check_report("angles/{angle}", "{others} --angle {angle}")
}

fn check_warnings(given: Setup, is_wide: Bool) {
  problem = "Warning: air shrinks wide swings, so real patterns may be more ragged than predicted."
  remedy = "For a clearer wave, plan again with an angle of 30° or less."
  run = run_command(command_line(given))
  expect run.exit_code == 0 and run.stderr == ""
  expect run.stdout.ends_with("swing.\n\n{problem}\n{remedy}\n") == is_wide

  svg = saved_picture()
  times = if is_wide { 1 } else { 0 }
  for sentence in [problem, remedy] {
    expect run.stdout.count(sentence) == times
    expect svg.count(">{sentence}</text>") == times
  }

  // Without a warning, the picture has no band, and keeps no room for one.
  if not is_wide {
    expect svg.contains(`viewBox="0 0 1000 812"`) and not svg.contains("warning")
  }
}

test "the list and the picture both start to warn just above 30 degrees" with scenarios {
  with_tool(() => {
    check_warnings(Setup { ..samples.garden(), angle: 30.001 }, true)
    check_warnings(Setup { ..samples.garden(), angle: 30 }, false)
  })
}

test "only the angle decides whether the list and the picture warn" (family: Family)
    with scenarios {
  given = family.setup()
  _ = Plan(given) catch _ { return }
  with_tool(() => check_warnings(given, given.angle > 30))
}

test "a wide release that's refused gets no warning" with scenarios {
  check_refused(
    "--frame 100 --angle 60 --cycle 30s --ruler 1 --clearance 70 30 30",
    1,
    "conker 1 leaves no room for a string under this frame",
  )
}
