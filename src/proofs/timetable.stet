// Terms and lemmas that only the timetable's proofs use.
part of timetable

// Whether `events` has come to this event before it looks at this tick.
spec fn is_reached(event: Event, tick: Int) -> Bool {
  match event.pattern {
    :line => event.at.numerator == 0
    :snake => event.at.numerator == 1
    :groups(_) => event.at.numerator * ticks_per_cycle < tick * event.at.denominator
  }
}

spec fn is_on_tick(at: Fraction, tick: Int) -> Bool {
  at.numerator * ticks_per_cycle == tick * at.denominator
}

spec fn is_grouping_at(event: Event, tick: Int) -> Bool {
  event.pattern is :groups(_) and is_on_tick(event.at, tick)
}

// A tick has only one fraction in lowest terms, and dividing by the common factor finds it.
proof fn reduces(tick: Int) {
  require 0 < tick < ticks_per_cycle
  claim every at: Fraction {
    if at.denominator <= 6 and is_lowest(at.numerator, at.denominator) and is_on_tick(at, tick) {
      common = tick.gcd(ticks_per_cycle)
      at.numerator == tick / common and at.denominator == ticks_per_cycle / common
    }
  } by {
    cases at.denominator
  }
}

proof fn splits(plan: Plan, at: Fraction) {
  require 2 <= at.denominator <= most_groups, is_lowest(at.numerator, at.denominator)
  claim every i in 0..plan.conkers.size {
    every j in i..plan.conkers.size {
      in_step(plan.conkers[i], plan.conkers[j], at) == ((j - i) % at.denominator == 0)
    }
  } by {
    cases at.denominator
  }
}

// In a split, two conkers are in step just when their positions leave the same remainder.
proof fn same_remainder(row: [Conker], at: Fraction, count: Int, i: Int, j: Int) {
  require shows(row, Event { at, pattern: :groups(count) }), 0 <= i < row.size, 0 <= j < row.size
  claim in_step(row[i], row[j], at) == (i % count == j % count)
}
