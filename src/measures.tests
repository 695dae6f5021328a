import ./newton
import ./samples { Family, garden }
import ./setup { Setup }

type Milliseconds = Int where 1 <= it <= 200_000

// Where the conker is after a quarter of the swing that was timed. A longer string is further back.
fn angle_at_quarter(plan: Plan, conker: Conker, string: F64, took: F64) -> F64 {
  seconds = took / F64(conker.swings) / 4.0
  newton.simulate_angle(string, F64(conker.diameter), F64(plan.setup.angle), seconds)
}

// Whether the timed string is within this many millimetres of `length`.
fn is_timed_near(plan: Plan, conker: Conker, length: F64, margin: F64, timing: Timing) -> Bool {
  angle_at_quarter(plan, conker, length + margin, F64(timing)) > 0.0
    and angle_at_quarter(plan, conker, length - margin, F64(timing)) < 0.0
}

fn check_timed_length(plan: Plan, conker: Conker, timing: Timing) {
  some(length) = timed_length(plan, conker, timing) else {
    expect angle_at_quarter(plan, conker, 0.00501, F64(timing)) > 0.0
    return
  }

  // The simulation can be off by a few hundred-millionths of the length.
  error = 1e-7 * F64(length + conker.diameter)
  is_nearest =
    length % Mm(0.01) == 0 and is_timed_near(plan, conker, F64(length), 0.005 + error, timing)

  // This is the least time that rounds to the timing.
  quickest = F64(timing) - 0.0005
  longest = plan.setup.frame - plan.setup.clearance - conker.diameter
  if length == longest and not is_nearest {
    // The timing rounds to a length that's too low, but the longest string may have given it.
    first_too_low = F64(longest - longest % Mm(0.01)) + 0.005
    expect angle_at_quarter(plan, conker, first_too_low - error, F64(timing)) < 0.0
    expect angle_at_quarter(plan, conker, F64(longest) + error, quickest) > 0.0
  } else {
    expect is_nearest
    if length > longest {
      // A far shorter string would have swung back again, so one that's no shorter stands in for
      // it.
      stand_in = max(F64(longest), F64(length) / 2.0)
      expect angle_at_quarter(plan, conker, stand_in - error, quickest) < 0.0
    }
  }
}

test "by Newton's law, a timed length is the nearest 0.01 mm, or the longest that fits" (
  family: Family,
  took: Milliseconds,
) {
  plan = Plan(family.setup()) catch _ { return }
  for conker in plan.conkers { check_timed_length(plan, conker, Seconds.units(took)) }
}

test "a timing near the longest string's gives the nearest 0.01 mm, or that string" (
  family: Family,
) {
  given = family.setup()
  plan = Plan(given) catch _ { return }
  for at, conker in plan.conkers {
    limit = timing_of(plan, F64(given.frame - given.clearance - conker.diameter), at)
    for more in -2..=2 {
      check_timed_length(plan, conker, limit + Seconds.units(more))
    }
  }
}

fn timing_of(plan: Plan, string: F64, at: Int = 0) -> Timing {
  conker = plan.conkers[at]
  period = pendulum.period(string, F64(conker.diameter), plan.setup.radians())
  Seconds.from_float(period * F64(conker.swings), :half_even) else panic("that time fits")
}

test "a timed length has to round to above 0 and at most 1e12 mm, but may be too low" {
  plan = Plan(Setup { ..garden(), cycle: 10h })
  first = plan.conkers[0]
  expect timed_length(plan, first, timing_of(plan, 0.004)) is none
  expect timed_length(plan, first, timing_of(plan, 0.006)) == Length(0.01)
  expect timed_length(plan, first, timing_of(plan, 5000.0)) == Length(5000)
  expect timed_length(plan, first, timing_of(plan, 1.0001e12)) is none
}

test "any time at all gives a length, if it's between those of the shortest and the longest" (
  timing: Timing,
) {
  plan = Plan(garden())
  found = timed_length(plan, plan.conkers[0], timing)
  if timing_of(plan, 0.01) < timing < timing_of(plan, 0.999e12) { expect found is not none }
}

// How far a string is from the longest that fits, in millionths of a millimetre.
type Slack = Int where 0 <= it <= 1_000_000

test "a string that keeps the clearance, timed to the millisecond, is never too low" (
  family: Family,
  slack: Slack,
) {
  given = family.setup()
  plan = Plan(given) catch _ { return }
  for at, conker in plan.conkers {
    longest = given.frame - given.clearance - conker.diameter
    for string in [longest, max(longest - Mm.units(slack), conker.cut)] {
      if timed_length(plan, conker, timing_of(plan, F64(string), at)) is some(length) {
        expect length <= longest
      }
    }
  }
}

test "the longest string's timing gives that length with all of its digits" {
  plan = Plan(Setup { ..garden(), frame: 600.006789, cycle: each(40s, 10h) })
  expect timed_length(plan, plan.conkers[0], timing_of(plan, 558.006789)) == Length(558.006789)
}

test "the longest string's timing gives that length, even if it rounds to over 1e12 mm" {
  plan = Plan(Setup { ..garden(), frame: 1_000_000_000_000, cycle: 100h })
  longest = Length(999_999_999_958)
  expect timed_length(plan, plan.conkers[0], timing_of(plan, F64(longest))) == longest
}
