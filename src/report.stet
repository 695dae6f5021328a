// The text that the family takes to the garden.
import unicode
import ./air
import ./motion
import ./plan { Plan }
import ./setup { exact_text }
import ./timetable { InStep }
import ./tuning { Tuning, is_in_tune, spread }

pub fn text(plan: Plan, tuned: Tuning? = none) -> Text {
  proved require if tuned is some(found) { found.plan == plan }

  claim if air.warning(plan.setup.angle) is some((problem, remedy)) {
    result.ends_with("\n{problem}\n{remedy}\n")
  }

  // This is the clearance that every conker in a Plan is proved to keep.
  claim result.contains(
    "Every conker hangs at least {exact_text(plan.setup.clearance)} mm above the ground.\n"
  )

  var list = ["{plan.setup.summary()}.\n", cutting_list(plan), what_to_watch(plan)].join("\n")
  if tuned is some(found) { list.add("\n{what_to_retie(found)}") }
  (problem, remedy) = air.warning(plan.setup.angle) else return list
  "{list}\n{problem}\n{remedy}\n"
}

fn cutting_list(plan: Plan) -> Text {
  var rows: List<List<Text>> = [["Conker", "Size mm", "Swings", "Ideal mm", "CUT mm", "Drift"]]
  for at, conker in plan.conkers {
    rows.push([
      "{at + 1}",
      exact_text(conker.diameter),
      "{conker.swings}",
      F64(conker.ideal).to_fixed(3),
      exact_text(conker.cut),
      signed(motion.drift(plan, conker, conker.cut)),
    ])
  }

  "CUTTING LIST\n"
    + unicode.format_table(rows, List.filled(6, unicode.Align.right))
    + "\nMeasure from the bar to the top of the conker, and leave extra string for the knots.\n"
    + "Every conker hangs at least {exact_text(plan.setup.clearance)} mm above the ground.\n"
    + "Swings are there and back, per cycle. Drift is the swings that rounding gains in a cycle.\n"
}

fn signed(swings: F64) -> Text {
  digits = swings.abs().to_fixed(3)
  if digits == "0.000" { digits } else if swings < 0.0 { "-{digits}" } else { "+{digits}" }
}

test signed {
  0.0124  => "+0.012"
  -1.5    => "-1.500"
  -0.0001 => "0.000"
}

fn what_to_watch(plan: Plan) -> Text {
  var rows: List<List<Text>> = [["Cycle", "Seconds", "Pattern", "As cut", "Scatter", "In step"]]
  for event in timetable.events(plan) {
    scatter = motion.scatter(plan, plan.cuts(), event)
    rows.push([
      event.at.label(),
      event.seconds(plan).to_fixed(2),
      event.title(),
      motion.verdict(event.pattern, scatter).name,
      scatter.to_fixed(3),
      in_step_text(event.who_is_in_step(plan)),
    ])
  }

  "WHAT TO WATCH FOR\n"
    + unicode.format_table(rows, [:right, :right, :left, :left, :right])
    + "\nScatter is how far rounding pulls the conkers out of the pattern, as a part of a swing.\n"
    + "Two groups may be passing each other just then, so watch for a whole swing.\n"
}

// Lists the conkers that swing together, as in "1 3 5 | 2 4".
fn in_step_text(in_step: InStep) -> Text {
  match in_step {
    :everyone => "all"
    :nobody => "none"
    :groups(groups) => groups.map(group => group.map(at => "{at + 1}").join(" ")).join(" | ")
  }
}

expect in_step_text(:groups([[0, 3, 6], [1, 4], [2, 5]])) == "1 4 7 | 2 5 | 3 6"

fn what_to_retie(tuned: Tuning) -> Text {
  "WHAT TO RETIE\n{cautions(tuned)}{instructions(tuned)}\n{outcome(tuned)}\n{verdicts(tuned)}"
}

// What the advice takes on trust, and only the family can check.
fn cautions(tuned: Tuning) -> Text {
  var lines = if tuned.hung.is_timed { swings_caution(tuned.plan) } else { "" }
  for at, drift in motion.drifts(tuned.plan, tuned.hung.lengths) {
    if tuned.hung.is_glued[at] and is_far_from_ideal(drift) {
      lines.add("Conker {at + 1} is glued and far from its ideal length. ")
      lines.add("Check its measurement before you retie.\n")
    }
  }

  if lines.is_empty() { "" } else { "{lines}\n" }
}

fn is_far_from_ideal(drift: F64) -> Bool { drift.abs() >= 0.5 }

expect is_far_from_ideal(0.5) and is_far_from_ideal(-0.5) and not is_far_from_ideal(0.49999999999)

fn swings_caution(plan: Plan) -> Text {
  count = plan.conkers.size
  "Check that you timed the Swings listed above, from {plan.conkers[0].swings} for conker 1 "
    + "to {plan.conkers[count - 1].swings} for conker {count}.\n"
    + "A new ruler, frame or clearance can change them, and then the lengths below are wrong.\n"
}

fn instructions(tuned: Tuning) -> Text {
  var rows: List<List<Text>> = [["Conker", "Hung mm", "Drift", "Retied mm", "Drift", "Do"]]
  for at, conker in tuned.plan.conkers {
    rows.push([
      "{at + 1}",
      exact_text(tuned.hung.lengths[at]),
      signed(motion.drift(tuned.plan, conker, tuned.hung.lengths[at])),
      exact_text(tuned.retied[at]),
      signed(motion.drift(tuned.plan, conker, tuned.retied[at])),
      tuned.instruction(at),
    ])
  }

  unicode.format_table(rows, List.filled(5, unicode.Align.right))
}

fn outcome(tuned: Tuning) -> Text {
  before = spread(tuned.plan, tuned.hung.lengths)
  after = spread(tuned.plan, tuned.retied)

  // Not every way is tried, so a row that ends out of tune may still have one.
  ending = if is_in_tune(after) {
    "The row is then in tune."
  } else if not tuned.hung.is_glued.has(true) {
    "No way was found to tune the row with this ruler. A finer one may help."
  } else {
    "No way was found to tune the row with this ruler and these glued strings."
  }

  "Retie {tuned.moved().size} of {tuned.hung.lengths.size} strings. "
    + "The spread goes from {before.to_fixed(3)} to {after.to_fixed(3)} of a swing.\n"
    + "{ending}\n"
}

fn verdicts(tuned: Tuning) -> Text {
  var rows: List<List<Text>> = [["Cycle", "Pattern", "As hung", "Retied"]]
  for event in timetable.events(tuned.plan) {
    rows.push([
      event.at.label(),
      event.title(),
      motion.verdict(event.pattern, motion.scatter(tuned.plan, tuned.hung.lengths, event)).name,
      motion.verdict(event.pattern, motion.scatter(tuned.plan, tuned.retied, event)).name,
    ])
  }

  unicode.format_table(rows, [:right])
}
