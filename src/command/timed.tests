// --timed. What it has in common with --tied is in tied.tests.
import server/scenarios { run_command }
import ../main { check_refused, check_report, saved_picture, with_tool }
import ../picture/drawn { lengths_in }
import ../plan { Plan }
import ../printed
import ../samples { Family }
import ./rows { command_line, four, garden }

test "the report for a row that was timed" with scenarios {
  check_report("retie/timed", "{four} --timed 30.03,29.7,30.067,30.4")
}

test "a list from timings says which Swings it assumes, and one from lengths doesn't" (
  family: Family,
) with scenarios {
  given = family.setup()
  planned = Plan(given) catch _ { return }
  timings = planned.conkers.map(_ => given.cycle.float_seconds().to_fixed(3)).join(",")
  lengths = planned.cuts().map(cut => "{cut}").join(",")
  with_tool(() => {
    expect printed.cautions(run_command("{command_line(given)} --tied {lengths}").stdout) == ""

    run = run_command("{command_line(given)} --timed {timings}")
    if run.stderr.contains("no string gives") { return }  // The shortest may round to no length.

    rows = printed.cutting_list(run.stdout)
    last = rows[rows.size - 1]
    expect printed.cautions(run.stdout)
      == "Check that you timed the Swings listed above, from {rows[0].swings} for conker 1 "
        + "to {last.swings} for conker {last.number}.\n"
        + "A new ruler, frame or clearance can change them, and then the lengths below are wrong.\n\n"
  })
}

// These are of the 27 to 38 swings that the list for a 5 mm ruler gives.
const coarse_timings =
  "40.108,40.049,40.231,40.047,40.293,39.885,39.684,39.860,39.969,40.154,39.923,40.305"

test "timings that are used again with a finer ruler come with a caution" with scenarios {
  check_report("retie/timed_for_another_ruler", "{garden} --timed {coarse_timings}")
}

test "a timed list's lengths can be given to --tied with another ruler" with scenarios {
  with_tool(() => {
    earlier = printed.reties(run_command("{garden} --ruler 5 --timed {coarse_timings}").stdout)
    lengths = earlier.map(line => "{line.hung}").join(",")
    first = printed.reties(run_command("{garden} --tied {lengths}").stdout)[0]
    expect F64(first.hung).is_near(519.0, 0.02) and not first.instruction.contains("too low")
  })
}

// The true times of the garden's cuts, after the first. That one has all the room that there is.
const other_true_timings =
  "39.995,39.991,39.989,39.979,39.998,39.987,39.999,39.975,39.997,39.994,40.027"

test "a perfect row that's timed to the millisecond is left, in the list and the picture"
    with scenarios {
  with_tool(() => {
    reties = printed.reties(run_command("{garden} --timed 40.005,{other_true_timings}").stdout)
    expect reties[0].hung == 558 and reties.all(line => line.instruction == "leave")

    svg = saved_picture()
    expect lengths_in(svg, "hung")[0] == 558 and lengths_in(svg, "retied")[0] == 558
  })
}

test "a perfectly timed row gets its list with its longest string glued" with scenarios {
  check_report("retie/perfectly_timed", "{garden} --timed 40.005,{other_true_timings} --glued 1")
}

test "a glued string that's timed a millisecond slower than the longest is too low" with scenarios {
  check_refused(
    "{garden} --timed 40.006,{other_true_timings} --glued 1",
    1,
    "conker 1 is glued, but hangs too low to keep the clearance. Check its measurement, or try a "
      + "taller frame or a smaller clearance",
  )
}

test "a bad time in --timed exits with 2" with scenarios {
  check_refused(
    "{four} --timed 30,30,30,{each("0", "-30", "", "30s", "inf", "30.0001")}",
    2,
    "--timed has to be seconds above 0, with at most 3 decimal places and commas between them "
      + "(see --help)",
  )
}

test "a wrong count of times exits with 2" with scenarios {
  check_refused(
    "{four} --timed {each("30,30,30", "30,30,30,30,30")}",
    2,
    "--timed needs one time per conker (see --help)",
  )
}

test "a time that no string gives exits with 1, and names the first such conker" with scenarios {
  (times, first) = each(("30,30,1.36,30", 3), ("30,1e7,1.36,30", 2), ("0.001,30,30,1", 1))
  check_refused(
    "{four} --timed {times}",
    1,
    "no string gives conker {first} that time. Check that it's for all of its swings",
  )
}
