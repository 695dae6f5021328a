// These tests run the real main on a simulated machine.
import server/scenarios { CommandResult, check_all_or_nothing, read_file, run_command }
import ./newton
import ./picture/drawn { check_panel_swings, fields, lengths_in, periods_in }
import ./printed
import ./samples { Family }

const garden = "--frame 600 --angle 25 --cycle 40s --ruler 1 32 30 35 28 31 33 29 34 30 27 32 31"
const golden_reports = embed "../test/golden/"

fn with_tool(scene: fn()) { scenarios.run(main, autostart: false, scene) }

// The run succeeds, and prints just what's in test/golden/NAME.txt.
fn check_report(name: Str, arguments: Str) {
  (_, expected) = golden_reports.first_where(((file, _)) => file == "{name}.txt")
    else panic("each case has its report")
  with_tool(() => {
    expect run_command(arguments) == CommandResult { stdout: expected.utf8_lossy() }
  })
}

// The run gives just this message, with no list and no picture.
fn check_refused(arguments: Str, exit_code: u8, message: Str) {
  with_tool(() => {
    expect run_command(arguments) == CommandResult { exit_code, stderr: "conkers: {message}\n" }
    expect read_file("conkers.svg") is none
  })
}

fn saved_picture() -> Text {
  read_file("conkers.svg") else panic("a run that succeeds saves its animation")
}

test "the garden's report" with scenarios { check_report("garden", garden) }

test "the report for a setup with no whole number in it" with scenarios {
  options = "--frame 600.5 --clearance 2.5 --angle 12.5 --cycle 40.5s --ruler 1.5875"
  check_report("fractions", "{options} 31.5 28.25 30.1 34.75 29.9 32.125 27.3")
}

test "the report ends with a warning above 30 degrees, but not at 30" with scenarios {
  (angle, others) = each(
    ("30", "--frame 600 --cycle 30s --ruler 1 32 30 35 28"),
    ("30.001", "--frame 600 --cycle 30s --ruler 1 32 30 35 28"),
    ("45", "--frame 800 --cycle 30s --ruler 5 --clearance 0 30 30"),
    ("90", "{garden} --ruler 0.5"),
  )

  check_report("angles/{angle}", "{others} --angle {angle}")
}

test "a wide release that's refused gets no warning" with scenarios {
  check_refused(
    "--frame 100 --angle 60 --cycle 30s --ruler 1 --clearance 70 30 30",
    1,
    "conker 1 leaves no room for a string under this frame",
  )
}

test "a row that can't be hung exits with 1, and says why" with scenarios {
  (arguments, message) = each(
    ("590", "conker 13 leaves no room for a string under this frame"),
    (
      "--cycle 2s",
      "conker 6's string would be too short to measure. Try a longer cycle, a taller frame, a finer ruler, or fewer or smaller conkers",
    ),
    ("--frame 50 --cycle 300000000h", "the cycle has too many swings to count. Try a shorter one"),
  )

  check_refused("{garden} {arguments}", 1, message)
}

test "a smaller or larger clearance changes what fits" with scenarios {
  with_tool(() => {
    expect run_command("{garden} --frame 590 --clearance 0").stdout.contains("26   557.868")
    expect not run_command("{garden} --clearance 11").stdout.contains("557.868")
  })
}

test "the report for a clearance that was given" with scenarios {
  check_report(
    "clearance",
    "--frame 450 --angle 20 --cycle 20s --ruler 2 --clearance 12.50 30 28 33",
  )
}

test "the clearance is printed with all of its digits, and no more" with scenarios {
  (typed, shown) = each(("0", "0"), ("0.000001", "0.000001"), ("100.0", "100"))
  with_tool(() => {
    expect run_command("{garden} --clearance {typed}").stdout
      .contains("knots.\nEvery conker hangs at least {shown} mm above the ground.\n")
  })
}

test "a number that's out of range exits with 2" with scenarios {
  (arguments, message) = each(
    ("--angle 0", "--angle: has to be above 0 and at most 90 degrees"),
    ("--angle 90.001", "--angle: has to be above 0 and at most 90 degrees"),
    ("--ruler 0", "--ruler: has to be above 0 and at most 1e12 mm"),
    ("--frame -3", "--frame: has to be above 0 and at most 1e12 mm"),
    ("--clearance -1", "--clearance: has to be from 0 to 1e12 mm"),
    ("--cycle 0s", "--cycle: has to be longer than 0s"),
    ("0", "DIAMETER: has to be above 0 and at most 1e12 mm"),
  )

  check_refused("{garden} {arguments}", 2, "{message} (see --help)")
}

test "one conker isn't a wave" with scenarios {
  check_refused(
    "--frame 600 --angle 25 --cycle 40s --ruler 1 32",
    2,
    "DIAMETER: needs at least two conkers to make a wave (see --help)",
  )
}

test "the animation is saved as conkers.svg, or where --svg says" with scenarios {
  with_tool(() => {
    expect run_command("{garden} --svg mine.svg").exit_code == 0
    expect read_file("conkers.svg") is none
    expect run_command(garden).exit_code == 0
    expect saved_picture().starts_with("<svg ")
    expect read_file("conkers.svg") == read_file("mine.svg")
  })
}

test "no list is printed unless its animation was saved" with scenarios {
  check_refused(
    "{garden} --svg shed/wave.svg",
    3,
    `can't save the animation: "shed/wave.svg": no such file or folder`,
  )
}

test "whatever fails, the animation is the old one or the new one" with scenarios {
  with_tool(() => {
    expect run_command("{garden} --ruler 5").exit_code == 0
    check_all_or_nothing(garden)
  })
}

fn command_line(given: Setup) -> Text {
  "--frame {given.frame} --clearance {given.clearance} --angle {given.angle} "
    + "--cycle {given.cycle} --ruler {given.ruler} "
    + given.diameters.map(diameter => "{diameter}").join(" ")
}

test "the command plans for just the numbers that were typed" (family: Family) with scenarios {
  given = family.setup()
  planned = Plan(given) catch e {
    check_refused(command_line(given), 1, "{advice(e)}")
    return
  }

  with_tool(() => {
    run = run_command(command_line(given))
    expect run == CommandResult { stdout: report.text(planned) }
    for row in printed.cutting_list(run.stdout) {
      expect row.cut + row.size + given.clearance <= given.frame
    }
  })
}

fn check_warnings(given: Setup, is_wide: Bool) {
  problem = "Warning: air shrinks wide swings, so real patterns may be more ragged than predicted."
  remedy = "For a clearer wave, plan again with an angle of 30° or less."
  run = run_command(command_line(given))
  expect run.exit_code == 0 and run.stderr == ""
  expect run.stdout.ends_with("swing.\n\n{problem}\n{remedy}\n") == is_wide

  svg = saved_picture()
  times = if is_wide { 1 } else { 0 }
  for sentence in [problem, remedy] {
    expect run.stdout.count(sentence) == times
    expect svg.count(">{sentence}</text>") == times
  }

  // Without a warning, the picture has no band, and keeps no room for one.
  if not is_wide {
    expect svg.contains(`viewBox="0 0 1000 812"`) and not svg.contains("warning")
  }
}

test "the list and the picture both start to warn just above 30 degrees" with scenarios {
  with_tool(() => {
    check_warnings(Setup { ..samples.garden(), angle: 30.001 }, true)
    check_warnings(Setup { ..samples.garden(), angle: 30 }, false)
  })
}

test "only the angle decides whether the list and the picture warn" (family: Family)
    with scenarios {
  given = family.setup()
  _ = Plan(given) catch _ { return }
  with_tool(() => check_warnings(given, given.angle > 30))
}

// The list rounds an ideal length to 3 places, and the picture doesn't.
fn check_ideal_panel(svg: Str, given: Setup, rows: [printed.Cut]) {
  (lengths, periods) = (lengths_in(svg, "ideal"), periods_in(svg, "ideal", "swing"))
  expect lengths.size == rows.size
  for at, row in rows {
    expect F64(lengths[at]).to_fixed(3) == row.ideal.to_fixed(3)
    expect newton.has_period(F64(lengths[at]), F64(row.size), F64(given.angle), periods[at])
    expect (periods[at] * F64(row.swings)).is_near(given.cycle.float_seconds(), 1e-9)
  }
}

test "the saved animation swings the very lengths that were printed" (family: Family)
    with scenarios {
  given = family.setup()
  with_tool(() => {
    run = run_command(command_line(given))
    if run.exit_code == 1 {
      expect run.stdout == "" and read_file("conkers.svg") is none
      return
    }

    svg = saved_picture()
    rows = printed.cutting_list(run.stdout)
    check_panel_swings(svg, "rounded", given, rows.map(row => row.cut))
    check_ideal_panel(svg, given, rows)
    for at, row in rows {
      expect row.size == given.diameters[at] and row.cut % given.ruler == 0
    }
  })
}

const four = "--frame 600 --angle 30 --cycle 30s --ruler 1 32 30 35 28"

test "the report for a row whose lengths were measured" with scenarios {
  (name, options, lengths) = each(
    ("garden", "{garden}", "553,510,474,441,407,384,357,336.5,314,297,275,263"),
    ("in_tune", "{four}", "533,483,436,402"),
    ("too_low", "{four} --angle 35 --ruler 2 --clearance 48", "521,473,427,393"),
    ("whole_swing", "{four}", "524,475,394,394"),
    ("coarse_ruler", "{four} --angle 25 --cycle 40s --ruler 10", "530,480,450,410"),
    ("no_way_found", "{garden} --ruler 5", "521,484,446,412,388,355,339,319,303,285,273,247"),
  )

  check_report("retie/{name}", "{options} --tied {lengths}")
}

test "a bad length in --tied exits with 2" with scenarios {
  length = each("0", "-1", "", "x", "nan", "1.0000001", "1000000000000.000001", "1e99")
  check_refused(
    "{four} --tied {each("{length},475,428,394", "524,475,428,{length}")}",
    2,
    "--tied has to be lengths above 0 and at most 1e12 mm, with at most 6 decimal places and "
      + "commas between them (see --help)",
  )
}

test "a wrong count of lengths exits with 2, even if the row can't be hung" with scenarios {
  check_refused(
    "{four} --frame {each(600, 20)} --tied {each("524,475,428", "524,475,428,394,360")}",
    2,
    "--tied needs one length per conker (see --help)",
  )
}

fn long_row(size: Int, option: Str, measure: Str) -> Text {
  "--frame 600 --angle 25 --cycle 200s --ruler 1{" 30".repeat(size)} "
    + "{option} {List.filled(size, measure).join(",")}"
}

test "101 conkers are too many to tune" with scenarios {
  option = each("--tied", "--timed")
  check_refused(long_row(101, option, "200"), 2, "{option} takes at most 100 conkers (see --help)")
}

test "the report for a row that was timed" with scenarios {
  check_report("retie/timed", "{four} --timed 30.03,29.7,30.067,30.4")
}

// These are of the 27 to 38 swings that the list for a 5 mm ruler gives.
const coarse_timings =
  "40.108,40.049,40.231,40.047,40.293,39.885,39.684,39.860,39.969,40.154,39.923,40.305"

test "timings that are used again with a finer ruler come with a caution" with scenarios {
  check_report("retie/timed_for_another_ruler", "{garden} --timed {coarse_timings}")
}

test "a timed list's lengths can be given to --tied with another ruler" with scenarios {
  with_tool(() => {
    earlier = printed.reties(run_command("{garden} --ruler 5 --timed {coarse_timings}").stdout)
    lengths = earlier.map(line => "{line.hung}").join(",")
    first = printed.reties(run_command("{garden} --tied {lengths}").stdout)[0]
    expect F64(first.hung).is_near(519.0, 0.02) and not first.instruction.contains("too low")
  })
}

test "a list from timings says which Swings it assumes, and one from lengths doesn't" (
  family: Family,
) with scenarios {
  given = family.setup()
  planned = Plan(given) catch _ { return }
  timings = planned.conkers.map(_ => given.cycle.float_seconds().to_fixed(3)).join(",")
  lengths = planned.cuts().map(cut => "{cut}").join(",")
  with_tool(() => {
    expect printed.cautions(run_command("{command_line(given)} --tied {lengths}").stdout) == ""

    run = run_command("{command_line(given)} --timed {timings}")
    if run.stderr.contains("no string gives") { return }  // The shortest may round to no length.

    rows = printed.cutting_list(run.stdout)
    last = rows[rows.size - 1]
    expect printed.cautions(run.stdout)
      == "Check that you timed the Swings listed above, from {rows[0].swings} for conker 1 "
        + "to {last.swings} for conker {last.number}.\n"
        + "A new ruler, frame or clearance can change them, and then the lengths below are wrong.\n\n"
  })
}

test "a bad time in --timed exits with 2" with scenarios {
  check_refused(
    "{four} --timed 30,30,30,{each("0", "-30", "", "30s", "inf", "30.0001")}",
    2,
    "--timed has to be seconds above 0, with at most 3 decimal places and commas between them "
      + "(see --help)",
  )
}

test "a wrong count of times exits with 2" with scenarios {
  check_refused(
    "{four} --timed {each("30,30,30", "30,30,30,30,30")}",
    2,
    "--timed needs one time per conker (see --help)",
  )
}

test "lengths and times together exit with 2" with scenarios {
  check_refused(
    "{four} --tied 524,475,428,394 --timed 30,30,30,30",
    2,
    "--tied and --timed can't be used together (see --help)",
  )
}

test "a time that no string gives exits with 1, and names the first such conker" with scenarios {
  (times, first) = each(("30,30,1.36,30", 3), ("30,1e7,1.36,30", 2), ("0.001,30,30,1", 1))
  check_refused(
    "{four} --timed {times}",
    1,
    "no string gives conker {first} that time. Check that it's for all of its swings",
  )
}

test "the saved animation shows the row that was measured" with scenarios {
  measured = each("--tied 524.84,464.82,430.46,405.05", "--timed 30.03,29.7,30.067,30.4")
  with_tool(() => {
    expect run_command("{four} {measured}").exit_code == 0
    svg = saved_picture()
    expect lengths_in(svg, "rounded") == [524, 475, 428, 394]
    expect lengths_in(svg, "hung") == [524.84, 464.82, 430.46, 405.05]
    expect lengths_in(svg, "retied") == [524.84, 475.82, 430.46, 395.05]
  })
}

const twins = "--frame 600 --angle 20 --cycle 30s --ruler 1 30 30 30 30"
const tied_twins = "{twins} --tied 538,478,448,405"
const tied_garden = "{garden} --tied 553,510,474,441,407,384,357,336.5,314,297,275,263"

test "the report for a row with glued strings" with scenarios {
  (name, options, glued) = each(
    ("glued_garden", "{tied_garden}", "9,7"),
    ("glued_timed", "{twins} --timed 30.01,29.98,29.55,30.02", "3"),
    ("glued_out_of_tune", "{tied_twins}", "1,2"),
    ("glued_apart", "{tied_garden} --glued 11", "7"),
    (
      "every_caution",
      "--frame 600 --angle 35 --cycle 30s --ruler 1 30 28 33 --timed 30,30.9,29.1 --glued 3",
      "2",
    ),
    (
      "all_glued",
      "--frame 600 --angle 35 --cycle 30s --ruler 1 30 28 33 --tied 519,471,425",
      "3,1,2",
    ),
  )

  check_report("retie/{name}", "{options} --glued {glued}")
}

test "a perfect row with 346 typed for a glued 364 comes with a caution" with scenarios {
  check_report(
    "retie/glued_typo",
    "{garden} --tied 558,517,477,447,415,387,346,339,320,303,283,268 --glued 7",
  )
}

test "the saved animation keeps a glued string, and marks only the others" with scenarios {
  with_tool(() => {
    expect run_command("{twins} --timed 30.01,29.98,29.55,30.02 --glued 3").exit_code == 0
    svg = saved_picture()
    expect lengths_in(svg, "hung") == [535.64, 483.42, 426.16, 401.55]
    expect lengths_in(svg, "retied") == [517.64, 468.42, 426.16, 389.55]
    expect fields(svg, ">Conker ", "<")
      == ["1: shorten by 18 mm", "2: shorten by 15 mm", "4: shorten by 12 mm"]
  })
}

test "glue without lengths or times exits with 2" with scenarios {
  check_refused("{twins} --glued 2", 2, "--glued needs --tied or --timed (see --help)")
}

test "a glued entry that's empty, repeated or not a whole number exits with 2" with scenarios {
  entries =
    each("", ",", "1,", ",1", "1,,2", "2,2", "2,1,02", "x", "1.5", "-1", "99999999999999999999")
  check_refused(
    "{tied_twins} --glued={entries}",
    2,
    "--glued has to be conkers' numbers from the list, with commas between them and none repeated "
      + "(see --help)",
  )
}

test "glue on a conker that isn't in the row exits with 2, even if the row can't be hung"
    with scenarios {
  check_refused(
    "{tied_twins} --frame {each(600, 20)} --glued {each("0", "5", "1,5", "0,4")}",
    2,
    "--glued takes numbers from 1 to the count of conkers (see --help)",
  )
}

test "a glued string that's too low exits with 1, and the first such conker is named"
    with scenarios {
  measured = each("--tied 561,560,560.000001,900", "--timed 32,30,40,50")
  check_refused(
    "{twins} {measured} --glued 4,3,2",
    1,
    "conker 3 is glued, but hangs too low to keep the clearance. Check its measurement, or try a "
      + "taller frame or a smaller clearance",
  )
}

test "a second --glued adds to the first" with scenarios {
  with_tool(() => {
    run = run_command("{tied_garden} --glued 11 --glued 7")
    expect printed.reties(run.stdout)[10].instruction == "leave, glued"
    expect run == run_command("{tied_garden} --glued 11,7")
  })
}

test "a conker that a second --glued names again exits with 2" with scenarios {
  check_refused(
    "{tied_twins} --glued 2,3 --glued {each("2", "1,03", "4 --glued 3")}",
    2,
    "--glued can't name a conker twice (see --help)",
  )
}

// Each conker that's named, and whether it starts a --glued of its own.
type OneOfSix = Int where 1 <= it <= 6
type Naming = List<(OneOfSix, Bool)> where 1 <= it.size <= 5

test "however the glued conkers are named, just those are glued, or a repeat is refused" (
  naming: Naming,
) with scenarios {
  row = "{twins} 30 30 "
    + each("--tied 538,478,448,405,360,341", "--timed 30.1,29.8,30.3,30.2,29.7,30.4")
  var options = ""
  for at, (named, is_apart) in naming {
    options.add(if at == 0 or is_apart { " --glued {named}" } else { ",{named}" })
  }

  glued = Set.of(naming.map(((named, _)) => Int(named))).keys().sorted()
  with_tool(() => {
    run = run_command("{row}{options}")
    if glued.size < naming.size {
      expect run.exit_code == 2 and run.stdout == "" and run.stderr.contains("--glued")
      return
    }

    left = printed.reties(run.stdout).filter(line => line.instruction == "leave, glued")
    expect left.map(line => line.number) == glued
    expect left.all(line => line.retied == line.hung)
    expect run == run_command("{row} --glued {glued.map(named => "{named}").join(",")}")
  })
}

test "a row that can be tuned at a second try isn't said to need a finer ruler" with scenarios {
  row = "{garden} --ruler 5"
  with_tool(() => {
    first = run_command("{row} --tied 521,484,446,412,388,355,339,319,303,285,273,247").stdout
    retied = printed.reties(first).map(line => "{line.retied}").join(",")
    expect run_command("{row} --tied {retied}").stdout.contains("\nThe row is then in tune.\n")
    expect first.contains(
      "\nNo way was found to tune the row with this ruler. A finer one may help.\n"
    )
  })
}

test "glue on strings that a tuning leaves isn't said to rule one out" with scenarios {
  row =
    "--frame 600 --angle 25 --cycle 40s --ruler 5 32 30 35 28 31 33 --tied 556,517,474,450,416,389"
  with_tool(() => {
    unglued = run_command(row).stdout
    expect unglued.contains("\nThe row is then in tune.\n")
    expect [0, 2].all(at => printed.reties(unglued)[at].instruction == "leave")
    expect run_command("{row} --glued 1,3").stdout
      .contains("\nNo way was found to tune the row with this ruler and these glued strings.\n")
  })
}

// The true times of the garden's cuts, after the first. That one has all the room that there is.
const other_true_timings =
  "39.995,39.991,39.989,39.979,39.998,39.987,39.999,39.975,39.997,39.994,40.027"

test "a perfect row that's timed to the millisecond is left, in the list and the picture"
    with scenarios {
  with_tool(() => {
    reties = printed.reties(run_command("{garden} --timed 40.005,{other_true_timings}").stdout)
    expect reties[0].hung == 558 and reties.all(line => line.instruction == "leave")

    svg = saved_picture()
    expect lengths_in(svg, "hung")[0] == 558 and lengths_in(svg, "retied")[0] == 558
  })
}

test "a perfectly timed row gets its list with its longest string glued" with scenarios {
  check_report("retie/perfectly_timed", "{garden} --timed 40.005,{other_true_timings} --glued 1")
}

test "a glued string that's timed a millisecond slower than the longest is too low" with scenarios {
  check_refused(
    "{garden} --timed 40.006,{other_true_timings} --glued 1",
    1,
    "conker 1 is glued, but hangs too low to keep the clearance. Check its measurement, or try a "
      + "taller frame or a smaller clearance",
  )
}

test "the help has --glued" with scenarios {
  with_tool(() => {
    expect run_command("--help").stdout.contains("\n  --glued N,N,...  ")
  })
}
