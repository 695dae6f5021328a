// What the family tells us of the row that they hung: a measure for each conker, and any glue.
import ./pendulum
import ./plan { Conker, Plan, room_for_string }
import ./setup { Length, Mm }

// The row as it hangs, with an entry for each conker. Tied, Timed and Glued are just what's typed,
// and the rest of the program sees only this.
pub data HungRow {
  lengths: List<Length>,
  is_glued: List<Bool>,
  is_timed: Bool,  // Whether the lengths were worked out from timings.
} where is_glued.size == lengths.size

// A list has commas between its entries. Returns none if any of them can't be read.
fn read_list<T>(text: Str, read_entry: fn(Str) -> T?) -> List<T>? {
  var entries = List<T>()
  for entry in text.split(',') { entries.push(try read_entry(entry)) }
  entries
}

fn list_text<T: Shown>(entries: [T]) -> Text { entries.map(entry => "{entry}").join(",") }

// The lengths as hung, as in "524,476.5,428".
pub data Tied { lengths: List<Length> }

pub Tied is Shown {
  fn text(self) -> Text { list_text(@lengths) }
}

pub Tied is FromText {
  misfit = "has to be lengths above 0 and at most 1e12 mm, with at most 6 decimal places and commas between them"

  fn read(text: Str) -> Tied? {
    Tied { lengths: try read_list(text, entry => Length.of(try Mm.read(entry))) }
  }
}

type Seconds = Decimal(3)
pub type Timing = Seconds where it > 0

// How long each conker took for its swings, as in "30.03,29.7,30.4".
pub data Timed { timings: List<Timing> }

pub Timed is Shown {
  fn text(self) -> Text { list_text(@timings) }
}

pub Timed is FromText {
  misfit = "has to be seconds above 0, with at most 3 decimal places and commas between them"

  fn read(text: Str) -> Timed? {
    Timed { timings: try read_list(text, entry => Timing.of(try Seconds.read(entry))) }
  }
}

// The numbers of the conkers whose strings are glued, as in "9,7".
pub data Glued { numbers: List<Int> }

pub Glued is Shown {
  fn text(self) -> Text { list_text(@numbers) }
}

pub Glued is FromText {
  misfit = "has to be conkers' numbers from the list, with commas between them and none repeated"

  fn read(text: Str) -> Glued? {
    numbers = try read_list(text, entry => Int.of(try entry.parse_digits(10)))
    if has_repeat(numbers) { return none }
    Glued { numbers }
  }
}

// The conkers that any --glued names.
pub fn numbers_in(glued: [Glued]) -> List<Int> { glued.flat_map(given => given.numbers) }

// This is asked twice, since two mistakes each have their own message. A repeat within one --glued
// is refused as that's read. A repeat across several can't be seen until all of them have been.
pub fn has_repeat(numbers: [Int]) -> Bool { Set.of(numbers).size < numbers.size }

// For each conker in a row of `count`, whether any --glued names it.
pub fn glue_by_conker(glued: [Glued], count: Size) -> List<Bool> {
  claim result.size == count
  claim every given in glued {
    every number in given.numbers { 1 <= number <= count and result[number - 1] }
  }

  claim every at in 0..count {
    if result[at] {
      any given in glued { given.numbers.has(at + 1) }
    }
  }

  var is_glued = List.filled(count, false)
  for number in numbers_in(glued) { is_glued[number - 1] = true }
  is_glued
}

// Conkers are numbered from 1, as on the cutting list.
pub data NoSuchString { number: Int }

pub NoSuchString is Shown {
  fn text(self) -> LogLine {
    "no string gives conker {@number} that time. Check that it's for all of its swings"
  }
}

// The lengths as hung.
pub fn Timed.lengths(self, plan: Plan) -> List<Length> {
  require @timings.size == plan.conkers.size

  // A conker that's timed as no slower than on its longest string keeps the clearance.
  claim if succeeds {
    result.size == plan.conkers.size and every at, conker in plan.conkers {
      if @timings[at] <= slowest_timing(plan, conker) {
        plan.setup.frame.units - result[at].units - conker.diameter.units
          >= plan.setup.clearance.units
      }
    }
  }

  var lengths = List<Length>()
  for at, conker in plan.conkers {
    lengths.push(timed_length(plan, conker, @timings[at]) else fail NoSuchString { number: at + 1 })
  }

  lengths
}

type Hundredths = Decimal(2)

// The string that makes the conker's swings in this time, to the nearest 0.01 mm.
fn timed_length(plan: Plan, conker: Conker, timing: Timing) -> Length? {
  period = F64(timing) / F64(conker.swings)
  solved = try pendulum.string_for(period, F64(conker.diameter), plan.setup.radians())
  rounded = try Hundredths.from_float(solved, :half_even)
  length = try Mm.from_decimal(rounded, :half_even)

  // Rounding the time, or the length, can make a string that just fits seem too low.
  longest = room_for_string(plan.setup, conker.diameter)
  if length > longest and timing <= slowest_timing(plan, conker) { return Length.of(longest) }
  Length.of(length)
}

// What the longest string that keeps the clearance takes for its swings, to the millisecond.
fn slowest_timing(plan: Plan, conker: Conker) -> Seconds {
  longest = room_for_string(plan.setup, conker.diameter)
  period = pendulum.period(F64(longest), F64(conker.diameter), plan.setup.radians())
  Seconds.from_float(period * F64(conker.swings), :half_up)
    else panic("a row is as slow as its frame allows, so this is far below the longest timing")
}
