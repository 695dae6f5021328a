// Chooses which strings of a row to retie, and by how much.
import ./measures { HungRow }
import ./motion
import ./pendulum
import ./plan { Conker, Plan, room_for_string }
import ./setup { Length, exact_text }

// The row as it's hung now, and each conker's length once it has been retied as told.
pub type Tuning {
  pub readonly plan: Plan,
  pub readonly hung: HungRow,
  pub readonly retied: List<Length>,
}
  claim @hung.lengths.size == @plan.conkers.size and @retied.size == @hung.lengths.size
  claim can_be_retied(@plan, @hung.lengths, @retied)
  // A glued string ends just as it's hung.
  claim every at, is_glued in @hung.is_glued {
    if is_glued { @retied[at] == @hung.lengths[at] }
  }
  // Unless a string is too low, the spread never widens, and a row that's in tune is left alone.
  claim if none_is_too_low(@plan, @hung.lengths) {
    not (spread(@plan, @retied) > spread(@plan, @hung.lengths))
  }
  claim if none_is_too_low(@plan, @hung.lengths) and spread(@plan, @hung.lengths) < 0.125 {
    @retied == @hung.lengths
  }

spec fn clears_ground(plan: Plan, conker: Conker, string: Length) -> Bool {
  plan.setup.frame.units - string.units - conker.diameter.units >= plan.setup.clearance.units
}

spec fn none_is_too_low(plan: Plan, lengths: [Length]) -> Bool {
  lengths.size == plan.conkers.size
    and every at, length in lengths { clears_ground(plan, plan.conkers[at], length) }
}

spec fn glued_strings_clear_ground(plan: Plan, hung: HungRow) -> Bool {
  every at, length in hung.lengths {
    if hung.is_glued[at] { clears_ground(plan, plan.conkers[at], length) }
  }
}

// Every string moves by whole steps of the ruler, and ends clear of the ground.
spec fn can_be_retied(plan: Plan, hung: [Length], retied: [Length]) -> Bool {
  retied.size == hung.size and none_is_too_low(plan, retied) and every at, length in retied {
    (length.units - hung[at].units) % plan.setup.ruler.units == 0
  }
}

// Conkers are numbered from 1, as on the cutting list.
pub data GluedTooLow { number: Int }

pub GluedTooLow is Shown {
  fn text(self) -> LogLine {
    "conker {@number} is glued, but hangs too low to keep the clearance. Check its measurement, or try a taller frame or a smaller clearance"
  }
}

pub fn Tuning.new(take plan: Plan, take hung: HungRow) -> Tuning {
  require hung.lengths.size == plan.conkers.size
  claim if succeeds { result.plan == old plan and result.hung == old hung }

  // A row is refused if a glued string is too low, and for nothing else.
  claim succeeds == glued_strings_clear_ground(old plan, old hung)

  refuse_low_glue(plan, hung)
  retied = best_choice(plan, hung.lengths, hung.is_glued).lengths
  Tuning { plan, hung, retied }
}

// A glued string that's too low can be neither left nor shortened, so there's no advice to give.
fn refuse_low_glue(plan: Plan, hung: HungRow) {
  require hung.lengths.size == plan.conkers.size
  claim succeeds == glued_strings_clear_ground(plan, hung)

  for at, conker in plan.conkers {
    if hung.is_glued[at] and is_too_low(plan, conker, hung.lengths[at]) {
      fail GluedTooLow { number: at + 1 }
    }
  }
}

// The positions of the strings to retie.
pub fn Tuning.moved(self) -> List<Int> {
  claim every at: Int {
    result.has(at) == (0 <= at < @hung.lengths.size and @retied[at] != @hung.lengths[at])
  }

  List.filled_by(@hung.lengths.size, at => at).filter(at => @retied[at] != @hung.lengths[at])
}

// What to do to one conker's string, in the words of the list and the picture.
pub fn Tuning.instruction(self, at: Int) -> Text {
  if @hung.is_glued[at] { return "leave, glued" }

  (now, wanted) = (@hung.lengths[at], @retied[at])
  if wanted == now { return "leave" }
  if wanted > now { return "lengthen by {exact_text(wanted - now)} mm" }

  reason = if is_too_low(@plan, @plan.conkers[at], now) { ", too low" } else { "" }
  "shorten by {exact_text(now - wanted)} mm{reason}"
}

// The greatest drift less the least. Unlike in a scatter, a whole swing counts.
pub fn spread(plan: Plan, lengths: [Length]) -> F64 {
  (least, greatest) = ends(motion.drifts(plan, lengths)) else panic("a row has conkers")
  greatest - least
}

fn ends(drifts: [F64]) -> (F64, F64)? { (try drifts.min(), try drifts.max()) }

pub fn is_in_tune(row_spread: F64) -> Bool { row_spread < 0.125 }

pub fn is_too_low(plan: Plan, conker: Conker, string: Length) -> Bool {
  claim result == not clears_ground(plan, conker, string)

  string > room_for_string(plan.setup, conker.diameter)
}

fn count_moves(hung: [Length], retied: [Length]) -> Int {
  require retied.size == hung.size
  claim result >= 0 and (result == 0) == (retied == hung)

  var moves = 0
  for at, length in hung {
    if retied[at] != length { moves += 1 }
  }

  moves
}

// How a choice ends.
data Choice { lengths: List<Length>, spread: F64, moves: Int, aim: F64 }

spec fn is_outcome(plan: Plan, hung: [Length], choice: Choice) -> Bool {
  can_be_retied(plan, hung, choice.lengths)
    and identical(choice.spread, spread(plan, choice.lengths))
    and choice.moves >= 0
    and (choice.moves == 0) == (choice.lengths == hung)
}

spec fn is_no_worse(choice: Choice, other: Choice) -> Bool {
  if other.spread < 0.125 {
    choice.spread < 0.125 and choice.moves <= other.moves
  } else {
    not (choice.spread > other.spread)
  }
}

// Every string that's picked stays as it's hung, unless it's too low.
spec fn keeps_picked(plan: Plan, hung: [Length], is_picked: [Bool], choice: Choice) -> Bool {
  every at, length in hung {
    if is_picked[at] and clears_ground(plan, plan.conkers[at], length) {
      choice.lengths[at] == length
    }
  }
}

fn best_choice(plan: Plan, hung: [Length], is_glued: [Bool]) -> Choice {
  require hung.size == plan.conkers.size, is_glued.size == hung.size
  claim is_outcome(plan, hung, result)
  claim keeps_picked(plan, hung, is_glued, result)
  claim if none_is_too_low(plan, hung) { not (result.spread > spread(plan, hung)) }
  claim if none_is_too_low(plan, hung) and spread(plan, hung) < 0.125 { result.lengths == hung }

  // The first choice keeps all that it can, and is only given up for a better one.
  var best = choose(plan, hung, List.filled(hung.size, true))
  spec first = best

  // Only the ends of what's kept set the aim. Moving a string between them can't narrow the spread,
  // so it's enough to try each range of drifts, and then to keep only what's glued.
  drifts = motion.drifts(plan, hung)
  for least in drifts {
    invariant is_outcome(plan, hung, best) and is_no_worse(best, first)

    for greatest in drifts {
      if greatest < least { continue }
      is_picked = List.filled_by(hung.size, at => is_glued[at] or least <= drifts[at] <= greatest)
      other = choose(plan, hung, is_picked)
      if other.is_better_than(best) { best = other }
    }
  }

  afresh = choose(plan, hung, is_glued)
  if afresh.is_better_than(best) { afresh } else { best }
}

// Keeps the strings that are picked, unless they're too low, and moves the others toward them.
fn choose(plan: Plan, hung: [Length], is_picked: [Bool]) -> Choice {
  require hung.size == plan.conkers.size, is_picked.size == hung.size
  claim is_outcome(plan, hung, result)
  claim if none_is_too_low(plan, hung) and not is_picked.has(false) { result.lengths == hung }
  claim keeps_picked(plan, hung, is_picked, result)

  is_kept = List.filled_by(
    hung.size,
    at => is_picked[at] and not is_too_low(plan, plan.conkers[at], hung[at]),
  )

  aim = aim_of(plan, hung, is_kept)
  lengths = List.filled_by(hung.size, at => if is_kept[at] {
    hung[at]
  } else {
    nearest_length(plan, plan.conkers[at], hung[at], aim)
  })

  Choice { spread: spread(plan, lengths), moves: count_moves(hung, lengths), aim, lengths }
}

fn aim_of(plan: Plan, hung: [Length], is_kept: [Bool]) -> F64 {
  var kept = List<F64>()
  for at, conker in plan.conkers {
    if is_kept[at] { kept.push(motion.drift(plan, conker, hung[at])) }
  }

  (least, greatest) = ends(kept) else return 0.0
  (least + greatest) / 2.0
}

fn Choice.is_better_than(self, other: Choice) -> Bool {
  are_both_in_tune = is_in_tune(@spread) and is_in_tune(other.spread)
  if not are_both_in_tune and @spread != other.spread { return @spread < other.spread }
  if @moves != other.moves { return @moves < other.moves }
  (@aim.abs(), @aim) < (other.aim.abs(), other.aim)
}

// Of the lengths that fit and are whole ruler steps from `hung`, the one whose drift is nearest the
// aim. A tie goes to the shorter.
fn nearest_length(plan: Plan, conker: Conker, hung: Length, aim: F64) -> Length {
  proved require plan.conkers.has(conker)
  claim clears_ground(plan, conker, result)
  claim (result.units - hung.units) % plan.setup.ruler.units == 0

  ruler = plan.setup.ruler

  // This always fits, since it's at most one step, and the length to cut is at least one.
  shortest = if hung % ruler == 0 { ruler } else { hung % ruler }
  most_steps = (room_for_string(plan.setup, conker.diameter) - shortest).units / ruler.units

  // Drift falls as a string gets longer, so the answer is next to the length that hits the aim.
  exact_steps = (string_for_drift(plan, conker, aim) - F64(shortest)) / F64(ruler)
  steps = exact_steps.floor().to_int_clamped(0, most_steps)
  shorter = shortest + ruler * steps
  if steps == most_steps { return shorter }

  longer = shorter + ruler
  longer_miss = (motion.drift(plan, conker, longer) - aim).abs()
  shorter_miss = (motion.drift(plan, conker, shorter) - aim).abs()
  if longer_miss < shorter_miss { longer } else { shorter }
}

// It's infinite if no string is that slow, and 0 if none is that fast.
fn string_for_drift(plan: Plan, conker: Conker, drift: F64) -> F64 {
  swings = F64(conker.swings) + drift
  if swings <= 0.0 { return F64.infinity() }

  seconds = plan.setup.cycle.float_seconds() / swings
  pendulum.string_for(seconds, F64(conker.diameter), plan.setup.radians()) else 0.0
}
