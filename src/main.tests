// Runs the real main on a simulated machine. The tests here follow a row through the whole command,
// and command/ has a file of tests for each option or group of options.
import server/scenarios { CommandResult, read_file, run_command }
import ./command/rows { command_line }
import ./newton
import ./picture/drawn { check_panel_swings, lengths_in, periods_in }
import ./printed
import ./samples { Family }

const golden_reports = embed "../test/golden/"

pub fn with_tool(scene: fn()) { scenarios.run(main, autostart: false, scene) }

// The run succeeds, and prints just what's in test/golden/NAME.txt.
pub fn check_report(name: Str, arguments: Str) {
  (_, expected) = golden_reports.first_where(((file, _)) => file == "{name}.txt")
    else panic("each case has its report")
  with_tool(() => {
    expect run_command(arguments) == CommandResult { stdout: expected.utf8_lossy() }
  })
}

// The run gives just this message, with no list and no picture.
pub fn check_refused(arguments: Str, exit_code: u8, message: Str) {
  with_tool(() => {
    expect run_command(arguments) == CommandResult { exit_code, stderr: "conkers: {message}\n" }
    expect read_file("conkers.svg") is none
  })
}

pub fn saved_picture() -> Text {
  read_file("conkers.svg") else panic("a run that succeeds saves its animation")
}

test "the command plans for just the numbers that were typed" (family: Family) with scenarios {
  given = family.setup()
  planned = Plan(given) catch e {
    check_refused(command_line(given), 1, "{e}")
    return
  }

  with_tool(() => {
    run = run_command(command_line(given))
    expect run == CommandResult { stdout: report.text(planned) }
    for row in printed.cutting_list(run.stdout) {
      expect row.cut + row.size + given.clearance <= given.frame
    }
  })
}

// The list rounds an ideal length to 3 places, and the picture doesn't.
fn check_ideal_panel(svg: Str, given: Setup, cuts: [printed.Cut]) {
  (lengths, periods) = (lengths_in(svg, "ideal"), periods_in(svg, "ideal", "swing"))
  expect lengths.size == cuts.size
  for at, row in cuts {
    expect F64(lengths[at]).to_fixed(3) == row.ideal.to_fixed(3)
    expect newton.has_period(F64(lengths[at]), F64(row.size), F64(given.angle), periods[at])
    expect (periods[at] * F64(row.swings)).is_near(given.cycle.float_seconds(), 1e-9)
  }
}

test "the saved animation swings the very lengths that were printed" (family: Family)
    with scenarios {
  given = family.setup()
  with_tool(() => {
    run = run_command(command_line(given))
    if run.exit_code == 1 {
      expect run.stdout == "" and read_file("conkers.svg") is none
      return
    }

    svg = saved_picture()
    cuts = printed.cutting_list(run.stdout)
    check_panel_swings(svg, "rounded", given, cuts.map(row => row.cut))
    check_ideal_panel(svg, given, cuts)
    for at, row in cuts {
      expect row.size == given.diameters[at] and row.cut % given.ruler == 0
    }
  })
}
