import ./newton
import ./samples { Family, garden }
import ./setup { Setup }

type Milliseconds = Int where 1 <= it <= 200_000

// Where the conker is after a quarter of the swing that was timed. A longer string is further back.
fn angle_at_quarter(plan: Plan, conker: Conker, string: F64, timing: Timing) -> F64 {
  seconds = F64(timing) / F64(conker.swings) / 4.0
  newton.simulate_angle(string, F64(conker.diameter), F64(plan.setup.angle), seconds)
}

test "by Newton's law, a timed length is the nearest 0.01 mm" (family: Family, took: Milliseconds) {
  plan = Plan(family.setup()) catch _ { return }
  timing: Timing = Seconds.units(took)
  for conker in plan.conkers {
    if timed_length(plan, conker, timing) is some(length) {
      expect length % Mm(0.01) == 0

      // The simulation can be off by a few hundred-millionths of the length.
      margin = 0.005 + 1e-7 * F64(length + conker.diameter)
      expect angle_at_quarter(plan, conker, F64(length) + margin, timing) > 0.0
      expect angle_at_quarter(plan, conker, F64(length) - margin, timing) < 0.0
    } else {
      expect angle_at_quarter(plan, conker, 0.00501, timing) > 0.0
    }
  }
}

fn timing_of(plan: Plan, string: F64, at: Int = 0) -> Timing {
  conker = plan.conkers[at]
  period = pendulum.period(string, F64(conker.diameter), plan.setup.radians())
  Seconds.from_float(period * F64(conker.swings), :half_even) else panic("that time fits")
}

test "a timed length has to round to above 0 and at most 1e12 mm, but may be too low" {
  plan = Plan(Setup { ..garden(), cycle: 10h })
  first = plan.conkers[0]
  expect timed_length(plan, first, timing_of(plan, 0.004)) is none
  expect timed_length(plan, first, timing_of(plan, 0.006)) == Length(0.01)
  expect timed_length(plan, first, timing_of(plan, 5000.0)) == Length(5000)
  expect timed_length(plan, first, timing_of(plan, 1.0001e12)) is none
}

test "any time at all gives a length, if it's between those of the shortest and the longest" (
  timing: Timing,
) {
  plan = Plan(garden())
  found = timed_length(plan, plan.conkers[0], timing)
  if timing_of(plan, 0.01) < timing < timing_of(plan, 0.999e12) { expect found is not none }
}

// How far a string is from the longest that fits, in millionths of a millimetre.
type Slack = Int where 0 <= it <= 1_000_000

test "a string that keeps the clearance, timed to the millisecond, is never too low" (
  family: Family,
  slack: Slack,
) {
  given = family.setup()
  plan = Plan(given) catch _ { return }
  for at, conker in plan.conkers {
    longest = given.frame - given.clearance - conker.diameter
    for string in [longest, max(longest - Mm.units(slack), conker.cut)] {
      if timed_length(plan, conker, timing_of(plan, F64(string), at)) is some(length) {
        expect length <= longest
      }
    }
  }
}
