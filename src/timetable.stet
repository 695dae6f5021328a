// When the row of ideal strings falls into each pattern. By p/q of the cycle, each conker has made
// p/q of a swing more than the one before it, so in lowest terms, every qth conker is in step.
part proofs/timetable

import ./plan { Conker, Plan }

// The eye can't pick out more groups than this.
const most_groups = 6

// Every fraction with a denominator up to `most_groups` is a whole number of these.
const ticks_per_cycle = 60

pub data Fraction { numerator: Int, denominator: Int }
  where 0 <= numerator <= denominator, denominator >= 1

// In a snake, the row is spread evenly along one whole wave.
pub type Pattern = line | snake | groups(Int)

pub data Event { at: Fraction, pattern: Pattern }

// Two conkers are in step when one has made a whole number of swings more than the other.
spec fn in_step(a: Conker, b: Conker, at: Fraction) -> Bool {
  (b.swings - a.swings) * at.numerator % at.denominator == 0
}

pub spec fn shows(row: [Conker], event: Event) -> Bool {
  at = event.at
  match event.pattern {
    :line => every i in 0..row.size { row[i].swings * at.numerator % at.denominator == 0 }
    :groups(count) => 2 <= count <= row.size and every i in 0..row.size {
      every j in i..row.size { in_step(row[i], row[j], at) == ((j - i) % count == 0) }
    }
    :snake => at.denominator == row.size and every i in 1..row.size {
      lead = (row[i].swings - row[i - 1].swings) * at.numerator
      lead == 1 or lead == row.size - 1
    }
  }
}

spec fn is_lowest(numerator: Int, denominator: Int) -> Bool {
  every factor in 2..=6 { numerator % factor != 0 or denominator % factor != 0 }
}

// What a row of this size should announce. It repeats the numbers from NOTES.md, and not the
// constants above, so that a slip in one of those can't change the rule too.
spec fn is_due(size: Int, event: Event) -> Bool {
  at = event.at
  match event.pattern {
    :line => at.denominator == 1
    :snake =>
      size >= 4 and at.denominator == size and (at.numerator == 1 or at.numerator == size - 1)
    :groups(count) => at.denominator == count
      and is_lowest(at.numerator, count)
      and (count == 2 or (3 <= count <= 6 and 2 * count <= size))
  }
}

spec fn is_before(a: Fraction, b: Fraction) -> Bool {
  a.numerator * b.denominator < b.numerator * a.denominator
}

spec fn is_in_order(found: [Event]) -> Bool {
  every i in 1..found.size { is_before(found[i - 1].at, found[i].at) }
}

// One cycle's patterns in order, from the release to the reunion.
pub fn events(plan: Plan) -> List<Event> {
  claim every event in result { shows(plan.conkers, event) }
  claim every event: Event { result.has(event) == is_due(plan.conkers.size, event) }
  claim is_in_order(result)

  size = plan.conkers.size
  has_snakes = size >= 4  // Fewer conkers make no curve.
  var found: List<Event> = [event_at(0, 1, :line)]
  if has_snakes { found.push(event_at(1, size, :snake)) }
  for tick in 1..ticks_per_cycle {
    invariant every event in found { shows(plan.conkers, event) }
    invariant every event in found { is_due(size, event) }
    invariant every event: Event {
      if is_due(size, event) and is_reached(event, tick) { found.has(event) }
    }

    invariant every event in found { is_reached(event, tick) }
    invariant is_in_order(found)

    if grouping_at(plan, tick) is some(event) { found.push(event) }
  }

  if has_snakes { found.push(event_at(size - 1, size, :snake)) }
  found.push(event_at(1, 1, :line))
  found
}

fn grouping_at(plan: Plan, tick: Int) -> Event? {
  require 0 < tick < ticks_per_cycle
  claim if result is some(event) { shows(plan.conkers, event) }
  claim if result is some(event) {
    is_due(plan.conkers.size, event) and is_grouping_at(event, tick)
  }

  claim every event: Event {
    if is_due(plan.conkers.size, event) and is_grouping_at(event, tick) { result == event }
  }

  common = tick.gcd(ticks_per_cycle)
  count = ticks_per_cycle / common
  proof reduces(tick)
  if not is_worth_announcing(count, plan.conkers.size) { return none }

  numerator = tick / common
  prove count >= 2 and is_lowest(numerator, count)
  proof splits(plan, Fraction { numerator, denominator: count })
  event_at(numerator, count, :groups(count))
}

fn event_at(numerator: Int, denominator: Int, pattern: Pattern) -> Event {
  Event { at: Fraction { numerator, denominator }, pattern }
}

// A group needs two members, though even the shortest row visibly splits at half time.
fn is_worth_announcing(groups: Int, conkers: Int) -> Bool {
  groups == 2 or (groups <= most_groups and 2 * groups <= conkers)
}

pub fn Fraction.value(self) -> F64 { F64(@numerator) / F64(@denominator) }

pub fn Fraction.label(self) -> Text {
  if @denominator == 1 { "{@numerator}" } else { "{@numerator}/{@denominator}" }
}

pub fn Event.seconds(self, plan: Plan) -> F64 {
  // It's the event's fraction of the cycle, but for a float's rounding.
  spec micros = F64(plan.setup.cycle.micros()) * F64(@at.numerator) / F64(@at.denominator)
  claim (result * 1e6 - micros).abs() <= 1e-14 * micros + 1e-9

  plan.setup.cycle.float_seconds() * @at.value()
}

// Which conkers swing together. A group holds positions in the row, from 0.
pub type InStep = everyone | nobody | groups(List<List<Int>>)

spec fn has_whole_row(groups: [List<Int>], size: Int) -> Bool {
  every i: Int {
    (0 <= i < size) == any group in groups { group.has(i) }
  }
}

// Two conkers share a group if they're in step, and not otherwise.
spec fn are_groups_at(groups: [List<Int>], row: [Conker], at: Fraction) -> Bool {
  every g, one in groups {
    every h, other in groups {
      every i in one {
        every j in other { in_step(row[i], row[j], at) == (g == h) }
      }
    }
  }
}

pub fn Event.who_is_in_step(self, plan: Plan) -> InStep {
  proved require shows(plan.conkers, self)

  spec row = plan.conkers
  claim if result is :everyone {
    every a in row {
      every b in row { in_step(a, b, @at) }
    }
  }

  claim if result is :nobody {
    every i in 0..row.size {
      every j in i + 1..row.size { not in_step(row[i], row[j], @at) }
    }
  }

  claim if result is :groups(groups) {
    @pattern == :groups(groups.size)
      and has_whole_row(groups, row.size)
      and are_groups_at(groups, row, @at)
  }

  match @pattern {
    :line => :everyone
    :snake => :nobody
    :groups(count) => {
      groups = List.filled_by(count, first => members(first, count, plan.conkers.size))
      prove every i in 0..row.size { groups[i % count].has(i) }
      prove every i in 0..row.size {
        every j in 0..row.size { in_step(row[i], row[j], @at) == (i % count == j % count) }
      } by {
        same_remainder(row, @at, count, i, j)
      }

      :groups(groups)
    }
  }
}

fn members(first: Int, step: Int, size: Size) -> List<Int> {
  require step > 0
  claim every i: Int { result.has(i) == (0 <= i < size and i % step == first) }

  List.filled_by(size, i => i).filter(i => i % step == first)
}

pub fn Event.title(self) -> Text {
  match @pattern {
    :line => if @at.numerator == 0 { "let go" } else { "in line" }
    :snake => "a snake"
    :groups(count) => "{count} groups"
  }
}
