// The conkers' sizes, --frame, --angle, --cycle, --ruler and --clearance.
import server/scenarios { run_command }
import ../main { check_refused, check_report, with_tool }
import ./rows { garden }

test "the garden's report" with scenarios { check_report("garden", garden) }

test "the report for a setup with no whole number in it" with scenarios {
  options = "--frame 600.5 --clearance 2.5 --angle 12.5 --cycle 40.5s --ruler 1.5875"
  check_report("fractions", "{options} 31.5 28.25 30.1 34.75 29.9 32.125 27.3")
}

test "the report for a frame and a ruler in inches, and a cycle in minutes" with scenarios {
  options = "--frame 1219.2 --angle 12.5 --cycle 1m30s --ruler 1.5875"
  check_report("inches", "{options} 31.5 28.25 30.1 34.75 29.9 32")
}

test "the report for a row whose big second conker is nearest the ground" with scenarios {
  check_report("big_conker", "--frame 600 --angle 25 --cycle 40s --ruler 1 30 300")
}

test "of two rulers, only the last counts" with scenarios {
  check_report("last_ruler", "--frame 560 --angle 25 --cycle 40s --ruler 1 --ruler 10 32 30 35")
}

test "the report for a clearance that was given" with scenarios {
  check_report(
    "clearance",
    "--frame 450 --angle 20 --cycle 20s --ruler 2 --clearance 12.50 30 28 33",
  )
}

test "a smaller or larger clearance changes what fits" with scenarios {
  with_tool(() => {
    expect run_command("{garden} --frame 590 --clearance 0").stdout.contains("26   557.868")
    expect not run_command("{garden} --clearance 11").stdout.contains("557.868")
  })
}

test "the clearance is printed with all of its digits, and no more" with scenarios {
  (typed, shown) = each(("0", "0"), ("0.000001", "0.000001"), ("100.0", "100"))
  with_tool(() => {
    expect run_command("{garden} --clearance {typed}").stdout
      .contains("knots.\nEvery conker hangs at least {shown} mm above the ground.\n")
  })
}

test "a number that's out of range exits with 2" with scenarios {
  (arguments, message) = each(
    ("--angle 0", "--angle: has to be above 0 and at most 90 degrees"),
    ("--angle 90.001", "--angle: has to be above 0 and at most 90 degrees"),
    ("--ruler 0", "--ruler: has to be above 0 and at most 1e12 mm"),
    ("--frame -3", "--frame: has to be above 0 and at most 1e12 mm"),
    ("--clearance -1", "--clearance: has to be from 0 to 1e12 mm"),
    ("--cycle 0s", "--cycle: has to be longer than 0s"),
    ("0", "DIAMETER: has to be above 0 and at most 1e12 mm"),
  )

  check_refused("{garden} {arguments}", 2, "{message} (see --help)")
}

test "one conker isn't a wave" with scenarios {
  check_refused(
    "--frame 600 --angle 25 --cycle 40s --ruler 1 32",
    2,
    "DIAMETER: needs at least two conkers to make a wave (see --help)",
  )
}

test "a row that can't be hung exits with 1, and says why" with scenarios {
  too_short = "conker 6's string would be too short to measure. Try a longer cycle, a taller frame, a finer ruler, or fewer or smaller conkers"
  (arguments, message) = each(
    ("{garden} 590", "conker 13 leaves no room for a string under this frame"),
    ("{garden} --cycle 2s", too_short),
    ("--frame 600 --angle 25 --cycle 2s --ruler 1 32 30 35 28 31 33", too_short),
    (
      "{garden} --frame 50 --cycle 300000000h",
      "the cycle has too many swings to count. Try a shorter one",
    ),
  )

  check_refused(arguments, 1, message)
}
