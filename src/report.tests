// These tests judge the report by what it prints and what the family gave, and not by the plan.
import ./newton
import ./printed { Announcement, Cut }
import ./samples { Family, garden }
import ./setup { Length, Mm, Setup }

// How far a number can move when it's printed to this many places.
fn rounding(places: Int) -> F64 { 0.5 / F64(10).powi(places) + 1e-9 }

fn check_cutting_list(given: Setup, cuts: [Cut]) {
  expect cuts.size == given.diameters.size
  for at, row in cuts {
    expect row.number == at + 1 and row.size == given.diameters[at]
    expect row.swings == cuts[0].swings + at
    expect row.cut + row.size + given.clearance <= given.frame
    expect row.cut % given.ruler == 0
    expect F64(row.cut).is_near(row.ideal, F64(given.ruler) / 2.0 + rounding(3))

    // If the drift is right, the conker reaches the bottom between these two guesses at when.
    swings = F64(row.swings) + row.drift
    margin = rounding(3) + 1e-6 * swings
    expect angle_at_quarter(given, row, swings + margin) > 0.0
    expect angle_at_quarter(given, row, swings - margin) < 0.0
  }
}

fn check_clearance(given: Setup, cuts: [Cut], promised: Mm) {
  expect promised == given.clearance
  for row in cuts {
    room = given.frame - promised - row.size
    expect row.cut <= room and row.ideal <= F64(room) + rounding(3)
  }
}

// Where the cut string is after what would be a quarter of a swing, at this many in a cycle.
fn angle_at_quarter(given: Setup, row: Cut, swings: F64) -> F64 {
  seconds = given.cycle.float_seconds() / swings / 4.0
  newton.simulate_angle(F64(row.cut), F64(row.size), F64(given.angle), seconds)
}

// The conkers' numbers, grouped by how far through a swing their printed counts put them.
fn groups_at(event: Announcement, cuts: [Cut]) -> List<Text> {
  var by_phase = Map<Int, List<Text>>()
  for row in cuts {
    phase = row.swings * event.numerator % event.denominator
    by_phase.get_or_insert(phase, []).push("{row.number}")
  }

  by_phase.values().map(numbers => numbers.join(" "))
}

// Tries each conker as the one that's furthest behind.
fn scatter_at(part: F64, cuts: [Cut]) -> F64 {
  var shortest = 1.0
  for last in cuts {
    var lead = 0.0
    for row in cuts {
      lead = max(lead, ((row.drift - last.drift) * part).floor_mod(1.0))
    }

    shortest = min(shortest, lead)
  }

  shortest
}

fn judge(part_of_gap: F64) -> Str {
  if part_of_gap < 0.25 { "clear" } else if part_of_gap < 0.75 { "ragged" } else { "lost" }
}

fn check_announcement(given: Setup, cuts: [Cut], event: Announcement) {
  part = F64(event.numerator) / F64(event.denominator)
  expect event.seconds.is_near(given.cycle.float_seconds() * part, rounding(2))

  // The scatter is rounded, and so are the two drifts that it lies between.
  expect event.scatter.is_near(scatter_at(part, cuts), 3.0 * rounding(3))

  groups = groups_at(event, cuts)
  expected = if groups.size == 1 {
    if event.numerator == 0 { "let go: all" } else { "in line: all" }
  } else if groups.size == cuts.size and cuts.size >= 4 {
    "a snake: none"
  } else {
    "{groups.size} groups: {groups.join(" | ")}"
  }

  expect "{event.pattern}: {event.in_step}" == expected

  // A scatter that's printed just on a limit may have been on either side of it.
  gap = if event.pattern.ends_with("groups") { 1.0 / F64(groups.size) } else { 0.5 }
  expect [-rounding(3), rounding(3)].any(
    error => event.verdict == judge((event.scatter + error) / gap)
  )
}

fn check_report(given: Setup, report: Str) {
  cuts = printed.cutting_list(report)
  check_cutting_list(given, cuts)
  check_clearance(given, cuts, printed.clearance(report))
  for event in printed.announcements(report) { check_announcement(given, cuts, event) }
}

test "the printed numbers follow from the setup and from each other" (family: Family) {
  plan = Plan(family.setup()) catch _ { return }
  check_report(family.setup(), text(plan))
}

test "a row of any size prints its whole timetable, with the right groups and seconds" {
  diameters = List.filled(each(2..=61), Length(31.5))
  given = Setup { ..garden(), diameters, cycle: 100.5s }
  plan = Plan(given)
  report = text(plan)
  check_report(given, report)
  expect printed.announcements(report).map(event => (event.numerator, event.denominator))
    == timetable.events(plan).map(event => (event.at.numerator, event.at.denominator))
}
