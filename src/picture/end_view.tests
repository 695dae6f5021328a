import ../motion { Strings }
import ../newton
import ../samples { Family }
import ./drawn { fields, numbers, only_number }

// A conker or a ring. Its center is measured from the bar.
data Ball { period: F64, release: F64, center: F64, radius: F64 }

// The groups that swing with this shape in them. All that's in a group turns together.
fn groups_with(view: Str, shape: Str) -> List<Text> {
  fields(view, `<g class="swing"`, "</g>").filter(group => group.contains(shape))
}

fn ball(group: Str, center: F64, radius: F64) -> Ball {
  period = only_number(group, "animation-duration: ", "s")
  Ball { period, release: only_number(group, "rotate(", ")"), center, radius }
}

fn conker_in(group: Str) -> Ball {
  ball(group, only_number(group, "translate(0 ", ")"), only_number(group, "scale(", ")"))
}

fn ring_in(group: Str) -> Ball {
  ball(group, only_number(group, ` cy="`, `"`), only_number(group, ` r="`, `"`))
}

fn zoom_of(view: Str) -> F64 { only_number(view, `<g transform="scale(`, ")") }

fn view_of(plan: Plan, strings: Strings) -> Text {
  draw(plan, Row.planned(plan, strings)).into_text()
}

test "from the end, each conker hangs by its top from the end of its string" (family: Family) {
  given = family.setup()
  plan = Plan(given) catch _ { return }
  for strings in Strings.all {
    groups = groups_with(view_of(plan, strings), "#conker")
    expect groups.size == given.diameters.size
    for at, group in groups {
      conker = conker_in(group)
      expect (conker.center - conker.radius).is_near(only_number(group, `y2="`, `"`), 1e-9)
      expect 2.0 * conker.radius == F64(given.diameters[at])
      expect conker.release == F64(given.angle)
    }
  }
}

test "from the end, each ring is just where its ideal conker is" (family: Family) {
  plan = Plan(family.setup()) catch _ { return }
  rings = groups_with(view_of(plan, :rounded), `class="ring"`)
  ideal = groups_with(view_of(plan, :ideal), "#conker")
  expect rings.map(group => ring_in(group)) == ideal.map(group => conker_in(group))
}

test "both rows are drawn to one scale, inside the view and clear of the ground" (family: Family) {
  given = family.setup()
  plan = Plan(given) catch _ { return }
  zoom = zoom_of(view_of(plan, :ideal))
  for strings in Strings.all {
    view = view_of(plan, strings)
    expect zoom_of(view) == zoom

    ground = numbers(view, `class="grass" x="-225" y="`, `"`).first()
    if ground is some(y) { expect (y / zoom).is_near(F64(given.frame), 1e-9) }
    if ground is none { expect F64(given.frame) * zoom > height }

    for group in groups_with(view, "#conker") {
      conker = conker_in(group)
      lowest = conker.center + conker.radius
      widest = conker.center * conker.release.to_radians().sin() + conker.radius
      expect lowest <= F64(given.frame - given.clearance) + 1e-9
      expect lowest * zoom <= height + 1e-9 and widest * zoom <= half_width + 1e-9
    }
  }
}

test "the swing's keyframes follow Newton's law" (family: Family) {
  plan = Plan(family.setup()) catch _ { return }
  degrees = F64(plan.setup.angle)
  first = motion.swinger(plan, plan.conkers[0], :rounded)
  style = animation(plan).into_text()
  for percent in 0..=100 {
    seconds = first.period * F64(percent) / 100.0
    expected = newton.simulate_angle(F64(first.string), F64(first.diameter), degrees, seconds)
    expect only_number(style, "\n{percent}% \{ transform: rotate(", "deg)").is_near(expected, 2e-5)
  }
}
