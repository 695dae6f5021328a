import ./newton
import ./samples { Family, garden }

test nearest_mark {
  412.499999, 1 => 412
  412.5, 1      => 413
  415, 5        => 415
  100, 1.5875   => 100.0125
  2, 5          => 0
}

test "the garden's row starts at 26 swings, with no room to spare" {
  plan = Plan(garden())
  expect plan.conkers.map(conker => conker.swings) == List.filled_by(12, at => 26 + at)
  expect plan.conkers[0].cut == 600 - 10 - 32
}

test "by Newton's law, each ideal string makes its swings in one cycle" (family: Family) {
  plan = Plan(family.setup()) catch _ { return }
  degrees = F64(plan.setup.angle)
  for conker in plan.conkers {
    period = plan.setup.cycle.float_seconds() / F64(conker.swings)
    expect newton.has_period(F64(conker.ideal), F64(conker.diameter), degrees, period)
  }
}

// Tries each count in turn, in floats, and returns the first with which the whole row can be hung.
fn first_workable_count(given: Setup) -> Int? {
  ruler = F64(given.ruler)
  room = F64(given.frame) - F64(given.clearance)
  for first in 1..5000 {
    var fits = true
    for at, diameter in given.diameters {
      seconds = given.cycle.float_seconds() / F64(first + at)
      ideal = try pendulum.string_for(seconds, F64(diameter), F64(given.angle).to_radians())
      cut = (ideal / ruler).round() * ruler
      if cut == 0.0 { return none }
      if max(ideal, cut) + F64(diameter) > room + 1e-9 { fits = false }
    }

    if fits { return first }
  }

  panic("5,000 swings in two minutes is too fast for any conker")
}

test "the row is the slowest that fits, and is refused only if none does" (family: Family) {
  given = family.setup()
  if first_workable_count(given) is some(first) {
    expect Plan(given).conkers[0].swings == first
  } else {
    expect Plan(given) fails _
  }
}

test "a string that only fits until it's rounded up makes the row faster" {
  // The first ideal string is 516.3 mm, and this frame has room for 518.
  tight = Setup { ..garden(), frame: 560 }
  expect Plan(tight).conkers[0].swings == 27
  expect Plan(Setup { ..tight, ruler: 10 }).conkers[0].swings == 28
}

test "a string may use the very last millimetre" {
  exact = Setup { ..garden(), frame: 562, ruler: 10 }
  expect Plan(exact).conkers[0].cut == 520
  expect Plan(Setup { ..exact, frame: 561.999999 }).conkers[0].swings == 28
}

test "a big conker later in the row can be the one that reaches the ground" {
  expect Plan(Setup { ..garden(), diameters: [30, 30] }).conkers[0].swings == 26

  // On the longest string that fits, the big one would make 29.03 swings, so it needs 30.
  expect Plan(Setup { ..garden(), diameters: [30, 300] }).conkers[1].swings == 30
}

test "a row that can't be hung is refused, with the reason" {
  expect Plan(Setup { ..garden(), diameters: [30, 590] }) fails :conker_too_big(2)
  expect Plan(Setup { ..garden(), cycle: 2s }) fails :string_too_short(6)
  expect Plan(Setup { ..garden(), ruler: 2000 }) fails :string_too_short(1)
  expect Plan(Setup { ..garden(), frame: 50, cycle: 300_000_000h }) fails :cycle_too_long
}

test "any setup at all is planned or refused" (given: Setup) {
  plan = Plan(given) catch _ { return }
  expect plan.conkers.all(conker => conker.cut + conker.diameter <= given.frame)
}
