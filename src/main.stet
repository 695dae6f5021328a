import cli
import io
import ./measures { Glued, HungRow, Tied, Timed, glue_by_conker, has_repeat, numbers_in }
import ./output
import ./picture/picture
import ./plan { Plan }
import ./report
import ./setup { Cycle, Diameters, Gap, Length, Release, Setup }
import ./tuning { Tuning }

// Plans a pendulum wave of conkers. Saves an animation of it, and prints the cutting list.
data Options {
  diameters: Diameters,  // each conker's diameter in mm, from the slowest swinger to the fastest
  frame: Length,         // the height of the bar above the ground
  angle: Release,        // how far from the vertical the strings are let go
  cycle: Cycle,          // how long until the row lines up again, such as 40s
  ruler: Length,         // the smallest step that you can measure
  clearance: Gap?,       // the gap to keep between a conker and the ground (10 by default)
  svg: cli.File?,        // where to save the animation (conkers.svg by default)
  tied: Tied?,           // each string's length as hung, to be told which ones to retie
  timed: Timed?,         // or else the seconds that each conker took for its listed swings
  glued: List<Glued>,    // with --tied or --timed, the conkers whose strings can't be retied
}
  where tied is none or timed is none, "--tied and --timed can't be used together",
    tied is none or diameters.size <= 100, "--tied takes at most 100 conkers",
    timed is none or diameters.size <= 100, "--timed takes at most 100 conkers",
    tied is none or tied?.lengths.size == diameters.size, "--tied needs one length per conker",
    timed is none or timed?.timings.size == diameters.size, "--timed needs one time per conker",
    glued.is_empty() or tied is not none or timed is not none, "--glued needs --tied or --timed",
    is_in_row(glued, diameters.size), "--glued takes numbers from 1 to the count of conkers",
    not has_repeat(numbers_in(glued)), "--glued can't name a conker twice"

fn is_in_row(glued: [Glued], count: Int) -> Bool {
  numbers_in(glued).all(number => 1 <= number <= count)
}

Options is cli.Cli {
  diameters as "DIAMETER",
  frame as "--frame MM",
  angle as "--angle DEGREES",
  cycle as "--cycle TIME",
  ruler as "--ruler MM",
  clearance as "--clearance MM",
  tied as "--tied MM,MM,...",
  timed as "--timed S,S,...",
  glued as "--glued N,N,..."
}

fn Options.setup(self) -> Setup {
  Setup {
    frame: @frame,
    clearance: @clearance else 10,
    diameters: @diameters,
    angle: @angle,
    cycle: @cycle,
    ruler: @ruler,
  }
}

// Returns none if the row wasn't measured.
fn Options.hung_row(self, planned: Plan) -> HungRow? {
  lengths = match (@tied, @timed) {
    (none, none) => return none
    (some(tied), _) => tied.lengths
    (none, some(timed)) => timed.lengths(planned)
  }

  is_glued = glue_by_conker(@glued, @diameters.size)
  HungRow { lengths, is_glued, is_timed: @timed is not none }
}

// What to retie, if the row was measured.
fn Options.tuning(self, planned: Plan) -> Tuning? {
  // No conker that any --glued names has its string changed.
  claim if succeeds and result is some(tuned) {
    every given in @glued {
      every number in given.numbers { tuned.retied[number - 1] == tuned.hung.lengths[number - 1] }
    }
  }

  if @hung_row(planned) is some(hung) { Tuning(planned, hung) } else { none }
}

fn main() -> u8 {
  // A list is only printed once the animation of that very plan has been saved.
  claim before io.write_stdout(printed) {
    any report.text(listed, told) returned list {
      printed == list.bytes and any picture.svg(drawn, shown) returned svg {
        drawn == listed and shown == told and io.save(_, svg.bytes) returned _
      }
    }
  }

  // Apart from the help, nothing else is printed, and no run succeeds without its list.
  claim never uses Console except [io.write_stdout, cli.read, cli.report]
  claim never uses Stdout except [io.write_stdout, cli.read, cli.report]
  claim if result == 0 { cli.report called or io.write_stdout returned _ }

  options = cli.read<Options>("conkers") catch e { return cli.report(e) }
  planned = Plan(options.setup()) catch e { return io.report(1, "conkers: {e}") }
  tuned = options.tuning(planned) catch e { return io.report(1, "conkers: {e}") }

  path: Path = options.svg?.path() else "conkers.svg"
  output.save_animation(path, planned, tuned) catch e {
    return io.report(3, "conkers: can't save the animation: {e}")
  }

  io.write_stdout(report.text(planned, tuned)) catch e {
    return io.report(3, "conkers: the cutting list is incomplete: {e}")
  }

  0
}
