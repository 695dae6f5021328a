import ../motion { Strings }
import ../newton
import ../samples { Family }
import ./drawn { fields, numbers, only_number }

// A conker or a ring, in seconds and pixels.
data Ball { period: F64, reach: F64, radius: F64 }

fn balls(view: Str, radius_start: Str, radius_end: Str) -> List<Ball> {
  groups = fields(view, `<g class="sway"`, "</g>").filter(group => group.contains(radius_start))
  groups.map(group => {
    out = only_number(group, "--reach: ", "px")
    expect only_number(group, "translate(0 ", ")") == out  // For a viewer that can't animate.
    Ball {
      period: only_number(group, "animation-duration: ", "s"),
      reach: out,
      radius: only_number(group, radius_start, radius_end),
    }
  })
}

fn conkers_in(view: Str) -> List<Ball> { balls(view, "'#conker' transform='scale(", ")") }
fn rings_in(view: Str) -> List<Ball> { balls(view, "'ring' r='", "'") }

fn view_of(plan: Plan, strings: Strings) -> Text {
  draw(plan, Row.planned(plan, strings)).into_text()
}

test "from above, each string reaches its conker and keeps time with it" (family: Family) {
  plan = Plan(family.setup()) catch _ { return }
  for strings in Strings.all {
    view = view_of(plan, strings)
    lines = fields(view, `<line class="string stretch"`, "/>")
    conkers = conkers_in(view)
    expect lines.size == plan.conkers.size and conkers.size == lines.size
    for at, line in lines {
      expect only_number(line, `y2="`, `"`) == conkers[at].reach
      expect only_number(line, "animation-duration: ", "s") == conkers[at].period
    }
  }
}

test "from above, each ring is just where its ideal conker is" (family: Family) {
  plan = Plan(family.setup()) catch _ { return }
  expect rings_in(view_of(plan, :rounded)) == conkers_in(view_of(plan, :ideal))
}

test "from above, swings are in proportion to the lengths, and fill the view" (family: Family) {
  plan = Plan(family.setup()) catch _ { return }
  arms = plan.conkers.map(conker => F64(conker.ideal) + F64(conker.diameter) / 2.0)
    + plan.conkers.map(conker => F64(conker.cut) + F64(conker.diameter) / 2.0)
  longest = arms.max_by(arm => arm) else panic("a row has conkers")
  conkers = conkers_in(view_of(plan, :ideal) + view_of(plan, :rounded))
  for at, arm in arms {
    expect conkers[at].reach.is_near(max_reach * arm / longest, 0.001)
  }
}

test "a string stretches just as its conker sways, by Newton's law" (family: Family) {
  plan = Plan(family.setup()) catch _ { return }
  style = animations(plan).map(sheet => sheet.into_text()).join("")
  sways = numbers(style, "var(--reach) * ", ")")
  expect sways.size == 101 and numbers(style, "scaleY(", ")") == sways

  degrees = F64(plan.setup.angle)
  first = motion.swinger(plan, plan.conkers[0], :rounded)
  for percent, sway in sways {
    seconds = first.period * F64(percent) / 100.0
    angle = newton.simulate_angle(F64(first.string), F64(first.diameter), degrees, seconds)
    expect sway.is_near(angle.to_radians().sin() / degrees.to_radians().sin(), 1e-5)
  }
}
