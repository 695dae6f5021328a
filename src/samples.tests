// Setups for the tests to share.
import ./measures { HungRow }
import ./plan { Plan }
import ./setup { Degrees, Length, Mm, Setup }
import ./tuning { Tuning }

pub fn garden() -> Setup {
  Setup {
    frame: 600,
    clearance: 10,
    diameters: [32, 30, 35, 28, 31, 33, 29, 34, 30, 27, 32, 31],
    angle: 25,
    cycle: 40s,
    ruler: 1,
  }
}

table Ruler | step: Length {
  fine      | 0.1
  inches    | 1.5875
  school    | 1
  coarse    | 25
}

// Drawn numbers lean toward small ones, so each measure is drawn as a whole part and a fraction.
// Drawn as one number of millionths, most frames would be too low to hang anything from.
type Millionths = Int where 0 <= it < 1_000_000
type Thousandths = Int where 0 <= it < 1000

type FrameHeight = Int where 1 <= it <= 3000
type Clearance = Int where 0 <= it <= 50
type Diameter = Int where 1 <= it <= 80
type MoreDiameters = List<(Diameter, Millionths)> where it.size <= 18
type Angle = Int where 1 <= it <= 90
type Seconds = Int where 1 <= it <= 120

// A setup of a size that a family might try, for a test to generate. Some can't be hung.
pub type Family {
  frame: (FrameHeight, Millionths),
  clearance: (Clearance, Millionths),
  first_two: [(Diameter, Millionths); 2],
  others: MoreDiameters,
  angle: (Angle, Thousandths),  // This fraction is taken off, to stay within a right angle.
  seconds: (Seconds, Millionths),
  ruler: Ruler,
}

fn millimetres(whole: Int, fraction: Millionths) -> Mm { Mm(whole) + Mm.units(fraction) }

pub fn Family.setup(self) -> Setup {
  var diameters = List<Length>()
  for (whole, fraction) in @first_two { diameters.push(millimetres(whole, fraction)) }
  for (whole, fraction) in @others { diameters.push(millimetres(whole, fraction)) }
  Setup {
    frame: millimetres(@frame.0, @frame.1),
    clearance: millimetres(@clearance.0, @clearance.1),
    diameters,
    angle: Degrees(@angle.0) - Degrees.units(@angle.1),
    cycle: @seconds.0 * 1s + @seconds.1 * 1us,
    ruler: @ruler.step,
  }
}

type Slip = Int where -12 <= it <= 12
type AnyLength = Int where 0 <= it <= 5000

// How a string might be tied. A slip is in steps of the ruler, or in half millimetres.
pub type Knot =
  | off_by_steps(Slip)
  | slipped(Slip, Millionths)
  | as_the_next
  | anywhere(AnyLength, Millionths)

// A row's knots repeat if there are fewer of them than conkers.
pub type Knots = List<Knot> where 1 <= it.size <= 20

pub fn hang(plan: Plan, knots: Knots) -> List<Length> {
  cuts = plan.cuts()
  List.filled_by(cuts.size, at => {
    length = match knots[at % knots.size] {
      :off_by_steps(steps) => cuts[at] + plan.setup.ruler * steps
      :slipped(halves, fraction) => cuts[at] + Mm(0.5) * halves + Mm.units(fraction)
      :as_the_next => cuts[(at + 1) % cuts.size]
      :anywhere(whole, fraction) => millimetres(whole, fraction)
    }

    Length.of(length) else Length(0.000001)
  })
}

// Whether each string is glued. This repeats as the knots do.
pub type Glue = List<Bool> where 1 <= it.size <= 20

pub fn glued_positions(plan: Plan, glue: Glue) -> List<Int> {
  List.filled_by(plan.conkers.size, at => at).filter(at => glue[at % glue.size])
}

// The same, without the strings that are too low, so that the row can be tuned.
pub fn glued_clear_of_ground(plan: Plan, hung: [Length], glue: Glue) -> List<Int> {
  given = plan.setup
  glued_positions(plan, glue)
    .filter(at => hung[at] + given.diameters[at] + given.clearance <= given.frame)
}

// Tunes a row whose lengths were measured, with glue on the strings at these positions.
pub fn tune(plan: Plan, lengths: [Length], glued: [Int] = []) -> Tuning {
  is_glued = List.filled_by(lengths.size, at => glued.has(at))
  Tuning(plan, HungRow { lengths, is_glued, is_timed: false })
}
