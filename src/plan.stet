// Picks each conker's number of swings, and the string that gives it.
import ./pendulum
import ./setup { Length, Mm, Setup }

// With more swings in a cycle than this, a float can't say where in its swing a conker is.
const max_first_swings = 1_000_000_000_000

// `ideal` is the string that makes exactly `swings` in a cycle, and `cut` is that on the ruler.
pub data Conker { diameter: Length, swings: Int, ideal: Length, cut: Length }

pub type Plan { pub readonly setup: Setup, pub readonly conkers: List<Conker> }
  // Every conker that the family gave is in the row, in their order.
  claim @conkers.size == @setup.diameters.size
  claim every at, conker in @conkers { conker.diameter == @setup.diameters[at] }
  // Neighbours differ by exactly one swing per cycle.
  claim @conkers[0].swings >= 1
  claim every at, conker in @conkers { conker.swings == @conkers[0].swings + at }
  claim every conker in @conkers { is_solved_for_its_swings(@setup, conker) }
  claim every conker in @conkers { clears_ground(@setup, conker) }
  claim every conker in @conkers { is_on_nearest_mark(@setup.ruler, conker) }

// The string is the one that the physics gives for this period, to the last place of a length.
pub spec fn is_string_for(setup: Setup, seconds: F64, diameter: Length, string: Length) -> Bool {
  pendulum.string_for(seconds, F64(diameter), setup.radians()) is some(solved)
    and Mm.from_float(solved, :half_even) == string
}

spec fn is_solved_for_its_swings(setup: Setup, conker: Conker) -> Bool {
  seconds = setup.cycle.float_seconds() / F64(conker.swings)
  is_string_for(setup, seconds, conker.diameter, conker.ideal)
}

spec fn clears_ground(setup: Setup, conker: Conker) -> Bool {
  lowest = max(conker.ideal.units, conker.cut.units) + conker.diameter.units
  setup.frame.units - lowest >= setup.clearance.units
}

// Of two marks that are equally near, only the longer will do.
spec fn is_on_nearest_mark(ruler: Length, conker: Conker) -> Bool {
  conker.cut.units % ruler.units == 0
    and -ruler.units < 2 * (conker.cut.units - conker.ideal.units) <= ruler.units
}

// Conkers are numbered from 1, as on the cutting list.
pub type Refusal = conker_too_big(number: Int) | string_too_short(number: Int) | cycle_too_long

pub Refusal is Shown {
  fn text(self) -> LogLine {
    match self {
      :conker_too_big(number) => "conker {number} leaves no room for a string under this frame"
      :string_too_short(number) => "conker {number}'s string would be too short to measure. Try a longer cycle, a taller frame, a finer ruler, or fewer or smaller conkers"
      :cycle_too_long => "the cycle has too many swings to count. Try a shorter one"
    }
  }
}

// A row whose first string is the longest that fits, since the ruler's error matters least then.
pub fn Plan.new(take setup: Setup) -> Plan {
  claim if succeeds { result.setup == old setup }

  if setup.diameters.find_where(diameter => room_for_string(setup, diameter) <= 0) is some(at) {
    fail Refusal.conker_too_big(at + 1)
  }

  var conkers = List<Conker>()
  first_swings = fewest_swings(setup)
  for at, diameter in setup.diameters {
    match solve_string(setup, diameter, first_swings + at) {
      :fits(conker) => conkers.push(conker)
      // Any slower row is too long for the frame, and any faster one is shorter still.
      :too_short => fail Refusal.string_too_short(at + 1)
      :too_long => {
        prove false  // This shows that the panic can't happen.
        panic("the search ends on a row in which no string is too long")
      }
    }
  }

  Plan { setup, conkers }
}

pub fn Plan.cuts(self) -> List<Length> { @conkers.map(conker => conker.cut) }

// The fewest swings for the first conker that leave no string too long. More swings only shorten
// the strings, so this can bisect.
fn fewest_swings(setup: Setup) -> Int {
  claim if succeeds { 1 <= result <= max_first_swings }
  claim if succeeds { not has_long_string(setup, result) }
  claim if succeeds and result > 1 { has_long_string(setup, result - 1) }

  if has_long_string(setup, max_first_swings) { fail Refusal.cycle_too_long }

  var too_few = 0, enough = max_first_swings
  while enough - too_few > 1 {
    middle = (too_few + enough) / 2
    if has_long_string(setup, middle) { too_few = middle } else { enough = middle }
  }

  enough
}

// A big conker may hang lower than a small one before it, so this looks at the whole row.
fn has_long_string(setup: Setup, first_swings: Int) -> Bool {
  for at, diameter in setup.diameters {
    if solve_string(setup, diameter, first_swings + at) is :too_long { return true }
  }

  false
}

type Solution = fits(Conker) | too_long | too_short

fn solve_string(setup: Setup, diameter: Length, swings: Int) -> Solution {
  claim if result is :fits(conker) {
    conker.diameter == diameter
      and conker.swings == swings
      and is_solved_for_its_swings(setup, conker)
      and clears_ground(setup, conker)
      and is_on_nearest_mark(setup.ruler, conker)
  }

  seconds = setup.cycle.float_seconds() / F64(swings)
  solved = pendulum.string_for(seconds, F64(diameter), setup.radians()) else return :too_short
  ideal = Mm.from_float(solved, :half_even) else return :too_long
  room = room_for_string(setup, diameter)
  if ideal > room { return :too_long }
  if ideal <= 0 { return :too_short }

  cut = nearest_mark(ideal, setup.ruler)
  if cut > room { return :too_long }
  if cut <= 0 { return :too_short }

  :fits(Conker { diameter, swings, ideal, cut })
}

pub fn room_for_string(setup: Setup, diameter: Length) -> Mm {
  setup.frame - setup.clearance - diameter
}

// A tie goes to the longer string.
fn nearest_mark(length: Length, ruler: Length) -> Mm {
  past_mark = length % ruler
  if past_mark * 2 < ruler { length - past_mark } else { length - past_mark + ruler }
}
