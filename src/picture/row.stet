// What one panel swings.
import ../motion { Strings, Swinger }
import ../plan { Plan }
import ../setup { Length }
import ../tuning { Tuning, is_too_low }

pub data Row {
  conkers: List<Swinger>,
  has_rings: Bool,
  to_fit: List<Swinger>,  // Panels that are side by side share these, and so share a scale.
  marked: List<Int> = [],
  is_cropped: Bool = false,
}

pub fn Row.planned(plan: Plan, strings: Strings) -> Row {
  Row { conkers: swingers(plan, strings), has_rings: strings is :rounded, to_fit: both_rows(plan) }
}

pub fn Row.as_hung(tuned: Tuning) -> Row {
  Row { ..row_with_lengths(tuned, tuned.hung.lengths), marked: tuned.moved() }
}

pub fn Row.retied(tuned: Tuning) -> Row { row_with_lengths(tuned, tuned.retied) }

// A string that's too low may be of any length, so fitting it could shrink the rest to nothing.
// It's cropped instead.
fn row_with_lengths(tuned: Tuning, lengths: [Length]) -> Row {
  plan = tuned.plan
  var conkers = List<Swinger>(), to_fit = both_rows(plan)
  for at, conker in plan.conkers {
    conkers.push(motion.swinger_on(plan, conker, lengths[at]))
    for length in [tuned.hung.lengths[at], tuned.retied[at]] {
      if not is_too_low(plan, conker, length) {
        to_fit.push(motion.swinger_on(plan, conker, length))
      }
    }
  }

  Row { conkers, has_rings: true, to_fit, is_cropped: true }
}

fn both_rows(plan: Plan) -> List<Swinger> { swingers(plan, :ideal) + swingers(plan, :rounded) }

fn swingers(plan: Plan, strings: Strings) -> List<Swinger> {
  plan.conkers.map(conker => motion.swinger(plan, conker, strings))
}
