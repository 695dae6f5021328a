// These tests judge the report by what it prints and what the family gave, and not by the plan.
import ./newton
import ./pendulum
import ./printed { Announcement, Cut, Retie }
import ./samples { Family, Glue, Knots, garden, glued_clear_of_ground, hang, tune }
import ./setup { Length, Mm, Setup }

// How far a number can move when it's printed to this many places.
fn rounding(places: Int) -> F64 { 0.5 / F64(10).powi(places) + 1e-9 }

fn check_cutting_list(given: Setup, cuts: [Cut]) {
  expect cuts.size == given.diameters.size
  for at, row in cuts {
    expect row.number == at + 1 and row.size == given.diameters[at]
    expect row.swings == cuts[0].swings + at
    expect row.cut + row.size + given.clearance <= given.frame
    expect row.cut % given.ruler == 0
    expect F64(row.cut).is_near(row.ideal, F64(given.ruler) / 2.0 + rounding(3))
    check_drift(given, row)
  }
}

// If the drift is right, the conker reaches the bottom between these two guesses at when.
fn check_drift(given: Setup, row: Cut) {
  swings = F64(row.swings) + row.drift
  margin = rounding(3) + 1e-6 * swings
  expect angle_at_quarter(given, row, swings + margin) > 0.0
  expect angle_at_quarter(given, row, swings - margin) < 0.0
}

fn check_clearance(given: Setup, cuts: [Cut], promised: Mm) {
  expect promised == given.clearance
  for row in cuts {
    room = given.frame - promised - row.size
    expect row.cut <= room and row.ideal <= F64(room) + rounding(3)
  }
}

// Where the cut string is after what would be a quarter of a swing, at this many in a cycle.
fn angle_at_quarter(given: Setup, row: Cut, swings: F64) -> F64 {
  seconds = given.cycle.float_seconds() / swings / 4.0
  newton.simulate_angle(F64(row.cut), F64(row.size), F64(given.angle), seconds)
}

// The conkers' numbers, grouped by how far through a swing their printed counts put them.
fn groups_at(event: Announcement, cuts: [Cut]) -> List<Text> {
  var by_phase = Map<Int, List<Text>>()
  for row in cuts {
    phase = row.swings * event.numerator % event.denominator
    by_phase.get_or_insert(phase, []).push("{row.number}")
  }

  by_phase.values().map(numbers => numbers.join(" "))
}

// Tries each conker as the one that's furthest behind.
fn scatter_at(part: F64, cuts: [Cut]) -> F64 {
  var shortest = 1.0
  for last in cuts {
    var lead = 0.0
    for row in cuts {
      lead = max(lead, ((row.drift - last.drift) * part).floor_mod(1.0))
    }

    shortest = min(shortest, lead)
  }

  shortest
}

fn judge(part_of_gap: F64) -> Str {
  if part_of_gap < 0.25 { "clear" } else if part_of_gap < 0.75 { "ragged" } else { "lost" }
}

fn check_announcement(given: Setup, cuts: [Cut], event: Announcement) {
  part = F64(event.numerator) / F64(event.denominator)
  expect event.seconds.is_near(given.cycle.float_seconds() * part, rounding(2))

  // The scatter is rounded, and so are the two drifts that it lies between.
  expect event.scatter.is_near(scatter_at(part, cuts), 3.0 * rounding(3))

  groups = groups_at(event, cuts)
  expected = if groups.size == 1 {
    if event.numerator == 0 { "let go: all" } else { "in line: all" }
  } else if groups.size == cuts.size and cuts.size >= 4 {
    "a snake: none"
  } else {
    "{groups.size} groups: {groups.join(" | ")}"
  }

  expect "{event.pattern}: {event.in_step}" == expected

  // A scatter that's printed just on a limit may have been on either side of it.
  gap = if event.pattern.ends_with("groups") { 1.0 / F64(groups.size) } else { 0.5 }
  expect [-rounding(3), rounding(3)].any(
    error => event.verdict == judge((event.scatter + error) / gap)
  )
}

fn check_report(given: Setup, report: Str) {
  cuts = printed.cutting_list(report)
  check_cutting_list(given, cuts)
  check_clearance(given, cuts, printed.clearance(report))
  for event in printed.announcements(report) { check_announcement(given, cuts, event) }
}

test "the printed numbers follow from the setup and from each other" (family: Family) {
  plan = Plan(family.setup()) catch _ { return }
  check_report(family.setup(), text(plan))
}

test "a row of any size prints its whole timetable, with the right groups and seconds" {
  diameters = List.filled(each(2..=61), Length(31.5))
  given = Setup { ..garden(), diameters, cycle: 100.5s }
  plan = Plan(given)
  report = text(plan)
  check_report(given, report)
  expect printed.announcements(report).map(event => (event.numerator, event.denominator))
    == timetable.events(plan).map(event => (event.at.numerator, event.at.denominator))
}

fn check_instruction(given: Setup, size: Mm, row: Retie, is_glued: Bool) {
  room = given.frame - given.clearance - size
  expect 0 < row.retied <= room and (row.retied - row.hung) % given.ruler == 0
  if is_glued {
    expect row.retied == row.hung and row.instruction == "leave, glued"
    return
  }

  change = (row.retied - row.hung).abs().text().without_trailing_zeros()
  verb = if row.retied < row.hung { "shorten" } else { "lengthen" }
  action = if row.retied == row.hung { "leave" } else { "{verb} by {change} mm" }
  expect row.instruction == if row.hung > room { "{action}, too low" } else { action }
}

// Checks what's said of the row as hung, or as retied, with its lengths in place of the cuts.
fn check_row(given: Setup, report: Str, cuts: [Cut], row_spread: F64, verdict_column: Int) {
  for row in cuts { check_drift(given, row) }
  in_order = cuts.sorted_by(row => row.drift)
  expect row_spread.is_near(in_order[cuts.size - 1].drift - in_order[0].drift, 3.0 * rounding(3))

  judged = printed.retied_verdicts(report)
  announced = printed.announcements(report)
  expect judged.size == announced.size
  for at, event in announced {
    expect judged[at][0] == "{event.numerator}/{event.denominator}".trim_suffix("/1")
    expect judged[at][1] == event.pattern

    scatter = scatter_at(F64(event.numerator) / F64(event.denominator), cuts)
    gap = if event.pattern.ends_with("groups") { 1.0 / F64(event.denominator) } else { 0.5 }
    expect [-2.0, 2.0].any(
      errors => judged[at][verdict_column] == judge((scatter + errors * rounding(3)) / gap)
    )
  }
}

// The printed drifts are rounded, so this works them out again.
fn check_glue_cautions(given: Setup, as_hung: [Cut], glued: [Int], report: Str) {
  var expected = ""
  for at, row in as_hung {
    period = pendulum.period(F64(row.cut), F64(row.size), given.radians())
    gained = given.cycle.float_seconds() / period - F64(row.swings)
    if glued.has(at) and not (-0.5 < gained < 0.5) {
      expected.add("Conker {row.number} is glued and far from its ideal length. ")
      expected.add("Check its measurement before you retie.\n")
    }
  }

  expect printed.cautions(report) == if expected == "" { "" } else { "{expected}\n" }
}

fn check_what_to_retie(given: Setup, hung: [Length], glued: [Int], report: Str) {
  reties = printed.reties(report)
  expect reties.map(row => (row.number, row.hung))
    == List.filled_by(hung.size, at => (at + 1, Mm(hung[at])))

  var as_hung = List<Cut>(), retied = List<Cut>()
  for at, row in printed.cutting_list(report) {
    check_instruction(given, row.size, reties[at], glued.has(at))
    as_hung.push(Cut { ..row, cut: reties[at].hung, drift: reties[at].hung_drift })
    retied.push(Cut { ..row, cut: reties[at].retied, drift: reties[at].drift })
  }

  check_glue_cautions(given, as_hung, glued, report)
  (before, after) = printed.spreads(report)
  check_row(given, report, as_hung, before, 2)
  check_row(given, report, retied, after, 3)

  moves = reties.count(row => not row.instruction.starts_with("leave"))
  expect report.contains("\nRetie {moves} of {hung.size} strings. ")
  if printed.ending(report) == "The row is then in tune." {
    judged = printed.retied_verdicts(report).map(row => row[3])
    expect after <= 0.125 and judged.last() == "clear" and not judged.has("lost")
  } else {
    // Not every way is tried, so the list can't say that there's none.
    ending = if glued.is_empty() {
      "No way was found to tune the row with this ruler. A finer one may help."
    } else {
      "No way was found to tune the row with this ruler and these glued strings."
    }

    expect after >= 0.125 and printed.ending(report) == ending
  }
}

test "what to retie follows from the lengths as hung" (family: Family, knots: Knots) {
  plan = Plan(family.setup()) catch _ { return }
  hung = hang(plan, knots)
  check_what_to_retie(family.setup(), hung, [], text(plan, tune(plan, hung)))
}

test "what to retie follows from the glue too, which changes no cut and nothing as hung" (
  family: Family,
  knots: Knots,
  glue: Glue,
) {
  plan = Plan(family.setup()) catch _ { return }
  hung = hang(plan, knots)
  glued = glued_clear_of_ground(plan, hung, glue)
  (report, unglued) = (text(plan, tune(plan, hung, glued)), text(plan, tune(plan, hung)))
  check_what_to_retie(family.setup(), hung, glued, report)

  expect report.cut_text("WHAT TO RETIE").0 == unglued.cut_text("WHAT TO RETIE").0
  expect printed.reties(report).map(row => (row.hung, row.hung_drift))
    == printed.reties(unglued).map(row => (row.hung, row.hung_drift))
}

// Either side of half a swing, the drift is printed as 0.500.
test "glued strings are doubted from half a swing either way, in the conkers' order" {
  given = garden()
  plan = Plan(given)
  (drift, doubted) = each((0.4999, 0), (0.5001, 2), (-0.4999, 0), (-0.5001, 2))
  var hung = plan.cuts()
  for at in [3, 5, 8] {
    period = given.cycle.float_seconds() / (F64(plan.conkers[at].swings) + drift)
    string = pendulum.string_for(period, F64(given.diameters[at]), given.radians())
    hung[at] = Mm.from_float(string else panic("it has a string"), :half_even) else panic("it fits")
  }

  report = text(plan, tune(plan, hung, [8, 0, 3]))
  expect report.count("far from its ideal length") == doubted
  check_what_to_retie(given, hung, [8, 0, 3], report)
}

test "what to retie is added before any warning, and changes nothing else" (
  family: Family,
  knots: Knots,
) {
  plan = Plan(family.setup()) catch _ { return }
  (start, some(rest)) = text(plan, tune(plan, hang(plan, knots))).cut_text("\nWHAT TO RETIE\n")
    else panic("it has that section")
  warning = if rest.cut_text("\nWarning").1 is some(words) { "\nWarning{words}" } else { "" }
  expect start.ends_with("watch for a whole swing.\n") and start + warning == text(plan)
}
