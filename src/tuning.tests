import ./samples { Family, Glue, Knots, garden, glued_clear_of_ground, glued_positions, hang, tune }
import ./setup { Mm, Setup }
import ./timetable

// A slow model, from the rule's own words. It tries every set of strings to keep, and every length
// for the others, and shares only the period's formula with the program.
data Hanging { length: Length, drift: F64 }
data Outcome { lengths: List<Length>, spread: F64, moves: Int, aim: F64 }

fn hanging(plan: Plan, at: Int, length: Length) -> Hanging {
  given = plan.setup
  period = pendulum.period(F64(length), F64(given.diameters[at]), F64(given.angle).to_radians())
  Hanging { length, drift: given.cycle.float_seconds() / period - F64(plan.conkers[at].swings) }
}

fn keeps_clear(given: Setup, at: Int, length: Mm) -> Bool {
  length + given.diameters[at] + given.clearance <= given.frame
}

// From the shortest to the longest.
fn every_hanging(plan: Plan, at: Int, hung: Length) -> List<Hanging> {
  var length: Mm = hung, found = List<Hanging>()
  while length > 0 { length -= plan.setup.ruler }
  loop {
    length += plan.setup.ruler
    if not keeps_clear(plan.setup, at, length) { return found }
    found.push(hanging(plan, at, length))
  }
}

fn least_and_greatest(row: [Hanging]) -> (F64, F64) {
  in_order = row.sorted_by(one => one.drift)
  if row.is_empty() { (0.0, 0.0) } else { (in_order[0].drift, in_order[row.size - 1].drift) }
}

fn retie_by_model(plan: Plan, hung: [Length], glued: [Int] = []) -> List<Length> {
  positions = List.filled_by(hung.size, at => at)
  options = positions.map(at => every_hanging(plan, at, hung[at]))
  var outcomes = List<Outcome>()
  for set in 0..(1 << hung.size) {
    kept = positions.filter(at => ((set >> at) & 1) == 1)
    if kept.any(at => not keeps_clear(plan.setup, at, hung[at])) { continue }
    if glued.any(at => not kept.has(at)) { continue }

    (low, high) = least_and_greatest(kept.map(at => hanging(plan, at, hung[at])))
    aim = (low + high) / 2.0
    row = positions.map(at => {
      if kept.has(at) { return hanging(plan, at, hung[at]) }
      options[at].min_by(one => (one.drift - aim).abs()) else panic("some length fits")
    })

    (least, greatest) = least_and_greatest(row)
    moves = positions.count(at => row[at].length != hung[at])
    outcomes.push(Outcome {
      lengths: row.map(one => one.length),
      spread: greatest - least,
      moves,
      aim,
    })
  }

  smallest =
    outcomes.map(one => one.spread).min() else panic("keeping only what's glued is a choice")
  considered = outcomes.filter(one => one.spread < 1.0 / 8.0 or one.spread == smallest)
  considered.sorted_by(one => (one.moves, one.aim.abs(), one.aim))[0].lengths
}

test "the strings to retie are those that trying every choice finds" (
  family: Family,
  knots: Knots,
) {
  given = family.setup()
  plan = Plan(Setup { ..given, diameters: copy given.diameters.first_items(6) }) catch _ { return }
  hung = hang(plan, knots)
  expect tune(plan, hung).retied == retie_by_model(plan, hung)
}

// Conkers of one size on one ruler's marks have drifts that tie exactly.
test "every row of three twins near their marks is retied as the slow model says" {
  ruler = each(Length(2), 5, 10, 100)
  plan = Plan(Setup { ..garden(), diameters: [30, 30, 30], ruler, clearance: each(10, 50) })
  for steps in 0..7 * 7 * 7 {
    hung =
      List.filled_by(3, at => Length(plan.conkers[at].cut + ruler * (steps / 7.pow(at) % 7 - 3)))
    expect tune(plan, hung).retied == retie_by_model(plan, hung)
  }
}

test "the strings to retie are the best of the choices that keep every glued one" (
  family: Family,
  knots: Knots,
  glue: Glue,
) {
  given = family.setup()
  plan = Plan(Setup { ..given, diameters: copy given.diameters.first_items(6) }) catch _ { return }
  hung = hang(plan, knots)
  glued = glued_clear_of_ground(plan, hung, glue)
  expect tune(plan, hung, glued).retied == retie_by_model(plan, hung, glued)
}

test "three twins near their marks, glued in any way, are retied as the slow model says" {
  ruler = each(Length(2), 10, 100)
  plan = Plan(Setup { ..garden(), diameters: [30, 30, 30], ruler })
  glue: Glue = [each(false, true), each(false, true), each(false, true)]
  for steps in 0..5 * 5 * 5 {
    hung =
      List.filled_by(3, at => Length(plan.conkers[at].cut + ruler * (steps / 5.pow(at) % 5 - 2)))
    glued = glued_clear_of_ground(plan, hung, glue)
    expect tune(plan, hung, glued).retied == retie_by_model(plan, hung, glued)
  }
}

test "a glued string may just keep the clearance, but is refused if it's any longer" {
  plan = Plan(garden())
  var hung = plan.cuts()
  hung[1] = 560
  expect tune(plan, hung, [1]).retied[1] == 560
  hung[1] = 560.000001
  expect tune(plan, hung, [1]) fails GluedTooLow { number: 2 }
  expect tune(plan, hung, [0, 2]).moved() == [1]
}

test "of two lengths that are equally near the aim, the shorter is taken" {
  plan = Plan(Setup { ..garden(), ruler: 10 })
  conker = plan.conkers[0]
  midway = (motion.drift(plan, conker, 503) + motion.drift(plan, conker, 513)) / 2.0
  expect nearest_length(plan, conker, 3, midway) == 503
  expect nearest_length(plan, conker, 3, midway - 1e-12) == 513
}

test "an aim that's out of reach gets the longest or the shortest length that fits" {
  plan = Plan(Setup { ..garden(), ruler: 2 })
  conker = plan.conkers[0]
  for aim in [-1.0, -26.0, -100.0] {
    expect nearest_length(plan, conker, 700, aim) == 558
    expect nearest_length(plan, conker, 700.5, aim) == 556.5
  }

  expect nearest_length(plan, conker, 700, 1000.0) == 2
  expect nearest_length(plan, conker, 700.5, 1000.0) == 0.5
}

test "a spread of just 1/8 is out of tune" {
  expect is_in_tune(0.12499999999) and not is_in_tune(0.125)
}

fn is_preferred(a: (F64, Int, F64), b: (F64, Int, F64)) -> Bool {
  Choice { lengths: [], spread: a.0, moves: a.1, aim: a.2 }.is_better_than(Choice {
    lengths: [],
    spread: b.0,
    moves: b.1,
    aim: b.2,
  })
}

test "choices rank by tune or spread, then by moves, then by aim" {
  (better, worse) = each(
    ((0.12, 9, 1.0), (0.125, 0, 0.0)),
    ((0.2, 9, 1.0), (0.3, 0, 0.0)),
    ((0.12, 1, 1.0), (0.01, 2, 0.0)),
    ((0.3, 1, 1.0), (0.3, 2, 0.0)),
    ((0.12, 1, 0.1), (0.01, 1, -0.2)),
    ((0.12, 1, -0.1), (0.01, 1, 0.1)),
  )

  expect is_preferred(better, worse) and not is_preferred(worse, better)
}

fn glued_in(tuning: Tuning) -> List<Int> {
  List.filled_by(tuning.retied.size, at => at).filter(at => tuning.hung.is_glued[at])
}

fn check_no_harm(tuning: Tuning) {
  (plan, hung) = (tuning.plan, tuning.hung.lengths)
  positions = List.filled_by(plan.conkers.size, at => at)
  expect positions.all(at => keeps_clear(plan.setup, at, tuning.retied[at]))
  expect glued_in(tuning).all(at => tuning.retied[at] == hung[at])

  (before, after) = (spread(plan, hung), spread(plan, tuning.retied))
  if positions.all(at => keeps_clear(plan.setup, at, hung[at])) {
    expect after <= before
    if before < 0.125 { expect tuning.retied == hung }
  }

  if after < 0.125 {
    verdicts = timetable.events(plan)
      .map(event => motion.verdict(event.pattern, motion.scatter(plan, tuning.retied, event)))
    expect verdicts.last() == :clear and not verdicts.has(:lost)
  }
}

test "retying does no harm, and neither does retying again" (family: Family, knots: Knots) {
  plan = Plan(family.setup()) catch _ { return }
  tuning = tune(plan, hang(plan, knots))
  check_no_harm(tuning)
  check_no_harm(tune(plan, tuning.retied))
}

test "a glued row is retied without harm, or its first glued string that's too low is named" (
  family: Family,
  knots: Knots,
  glue: Glue,
) {
  plan = Plan(family.setup()) catch _ { return }
  (hung, glued) = (hang(plan, knots), glued_positions(plan, glue))
  if glued.first_where(at => not keeps_clear(plan.setup, at, hung[at])) is some(low) {
    expect tune(plan, hung, glued.reversed()) fails GluedTooLow(named) and named.number == low + 1
  }

  sound = glued_clear_of_ground(plan, hung, glue)
  tuning = tune(plan, hung, sound)
  expect glued_in(tuning) == sound
  check_no_harm(tuning)
  check_no_harm(tune(plan, tuning.retied, glued))
}

test "any lengths at all are retied without harm" (given: Setup, lengths: [Length; 5]) {
  plan = Plan(given) catch _ { return }
  check_no_harm(tune(plan, List.filled_by(plan.conkers.size, at => lengths[at % 5])))
}

// The shared drift puts the row across a whole or a half swing, where a scatter wraps around.
test "a row that's only just in tune is left alone, and loses no pattern" {
  plan = Plan(Setup { ..garden(), ruler: 0.000001, frame: 750, cycle: 20s })
  (common, odd_one) = (each(-0.06, 0.0, 0.44, 0.94), each(0, 5, 11))
  var hung = plan.conkers.map(conker => nearest_length(plan, conker, 1, common))
  hung[odd_one] = nearest_length(plan, plan.conkers[odd_one], 1, common + 0.1249999)
  expect 0.1249998 < spread(plan, hung) < 0.125
  check_no_harm(tune(plan, hung))
}
