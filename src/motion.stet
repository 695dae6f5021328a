// How the row moves, on ideal strings, on those from the cutting list, and on any others.
import ./pendulum
import ./plan { Conker, Plan, is_string_for }
import ./setup { Length }
import ./timetable { Event }

pub type Strings = ideal | rounded

// A conker on one kind of string. Its period is in seconds.
pub data Swinger { string: Length, diameter: Length, period: F64 }

pub fn Swinger.radius(self) -> F64 { F64(@diameter) / 2.0 }
pub fn Swinger.to_center(self) -> F64 { F64(@string) + @radius() }

pub fn swinger(plan: Plan, conker: Conker, strings: Strings) -> Swinger {
  proved require plan.conkers.has(conker)

  // An ideal conker makes just its swings in a cycle, on the string solved for that period.
  claim if strings is :ideal {
    result.string == conker.ideal
      and result.diameter == conker.diameter
      and identical(result.period, plan.setup.cycle.float_seconds() / F64(conker.swings))
      and is_string_for(plan.setup, result.period, result.diameter, result.string)
  }

  // A rounded conker hangs on just the length that's cut, and that length sets its timing.
  claim if strings is :rounded {
    result.string == conker.cut
      and result.diameter == conker.diameter
      and identical(
        result.period,
        pendulum.period(F64(conker.cut), F64(conker.diameter), plan.setup.radians()),
      )
  }

  match strings {
    :ideal => Swinger {
      string: conker.ideal,
      diameter: conker.diameter,
      period: plan.setup.cycle.float_seconds() / F64(conker.swings),
    }
    :rounded => swinger_on(plan, conker, conker.cut)
  }
}

// A conker on a string of any length, which sets its timing.
pub fn swinger_on(plan: Plan, conker: Conker, string: Length) -> Swinger {
  period = pendulum.period(F64(string), F64(conker.diameter), plan.setup.radians())
  Swinger { string, diameter: conker.diameter, period }
}

// The swings that a conker gains in one cycle on this string. It's negative if the string is long.
pub fn drift(plan: Plan, conker: Conker, string: Length) -> F64 {
  proved require plan.conkers.has(conker)

  plan.setup.cycle.float_seconds() / swinger_on(plan, conker, string).period - F64(conker.swings)
}

pub fn drifts(plan: Plan, lengths: [Length]) -> List<F64> {
  require lengths.size == plan.conkers.size

  List.filled_by(lengths.size, at => drift(plan, plan.conkers[at], lengths[at]))
}

// How far these lengths pull the conkers out of the event's pattern, as a part of one swing.
// A drift that they all share only makes the pattern a little early or late, so it doesn't count.
pub fn scatter(plan: Plan, lengths: [Length], event: Event) -> F64 {
  shortest_arc(drifts(plan, lengths).map(gained => gained * event.at.value()))
}

// The shortest arc that holds all of these points on a circle. Both are measured in whole turns.
fn shortest_arc(turns: [F64]) -> F64 {
  require not turns.is_empty()

  points = turns.map(turn => turn.floor_mod(1.0)).sorted_by(point => point)
  var arc = points[points.size - 1] - points[0]
  for at in 1..points.size { arc = min(arc, 1.0 - (points[at] - points[at - 1])) }
  arc
}

pub type Verdict = clear | ragged | lost

// Judges a scatter against the gap between neighbouring groups. A line or a snake is judged as two
// groups are, since half a swing is as far out of step as a conker can be.
pub fn verdict(pattern: timetable.Pattern, scattered: F64) -> Verdict {
  gap = match pattern {
    :line | :snake => 0.5
    :groups(count) => 1.0 / F64(count)
  }

  if scattered < gap / 4.0 { :clear } else if scattered < gap * 0.75 { :ragged } else { :lost }
}
