import ./newton
import ./samples { Family, garden }
import ./setup { Setup }

test "by Newton's law, a rounded conker's period is that of the length to cut" (family: Family) {
  plan = Plan(family.setup()) catch _ { return }
  degrees = F64(plan.setup.angle)
  for conker in plan.conkers {
    period = swinger(plan, conker, :rounded).period
    expect newton.has_period(F64(conker.cut), F64(conker.diameter), degrees, period)
  }
}

test "a string that's cut long falls behind, and one that's cut short gains" (family: Family) {
  plan = Plan(family.setup()) catch _ { return }
  for conker in plan.conkers {
    if conker.cut > conker.ideal { expect drift(plan, conker, conker.cut) < 0.0 }
    if conker.cut < conker.ideal { expect drift(plan, conker, conker.cut) > 0.0 }
  }
}

test "the shortest arc may pass through zero" {
  expect shortest_arc([0.25]) == 0.0
  expect shortest_arc([0.125, -0.125]) == 0.25
  expect shortest_arc([0.625, 0.375, 0.5]) == 0.25
  expect shortest_arc([0.0, 1.0, -3.0]) == 0.0
  expect shortest_arc([0.0, 0.25, 0.5, 0.75]) == 0.75
}

test verdict {
  :line, 0.12      => :clear
  :line, 0.125     => :ragged
  :snake, 0.37     => :ragged
  :snake, 0.375    => :lost
  :groups(5), 0.04 => :clear
  :groups(5), 0.12 => :ragged
  :groups(5), 0.16 => :lost
}

test "no split is lost at a scatter under 1/8, which a row that's in tune never reaches" {
  expect verdict(:groups(each(2..=6)), 0.125 - F64.epsilon() / 16.0) != :lost
}

fn verdicts(given: Setup) -> List<Verdict> {
  plan = Plan(given) catch _ { panic("the test's row can be hung") }
  timetable.events(plan).map(event => verdict(event.pattern, scatter(plan, plan.cuts(), event)))
}

test "a fine ruler keeps every pattern, and a coarse one loses the reunion" {
  expect verdicts(Setup { ..garden(), ruler: 0.1 }).all(found => found == :clear)
  expect verdicts(Setup { ..garden(), ruler: 25 }).last() == :lost
}

test "two strings that round to the same length never split, but do line up" {
  twins = Setup { ..garden(), diameters: [30, 30], ruler: 250 }
  expect verdicts(twins) == [:clear, :lost, :clear]
}

test "a string of any length has its own drift, and a whole swing gained scatters no reunion" {
  plan = Plan(Setup { ..garden(), diameters: [30, 30] })
  [first, second] = plan.conkers else panic("the row has two conkers")
  lengths = [second.ideal, second.ideal]
  expect drift(plan, first, second.ideal).is_near(1.0, 1e-6)
  expect drifts(plan, lengths)[1].is_near(0.0, 1e-6)
  expect timetable.events(plan).map(event => scatter(plan, lengths, event).round_to(6))
    == [0.0, 0.5, 0.0]
}
