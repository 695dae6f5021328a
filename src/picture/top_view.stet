// The row from above, where its snakes and groups show best. The origin is the middle of the bar.
// Swings are stretched to fill the view, so that a narrow release is as easy to read as a wide one.
import markup
import ../motion { Swinger }
import ../pendulum
import ../plan { Plan }
import ./keyframes
import ./row { Row }

// The room to draw in, in pixels.
const width = 430.0
const max_reach = 56.0
const max_radius = 11.0

// Conkers that are closer together than this have no room for their numbers.
const label_width = 16.0

// The numbers stand below the furthest that a conker swings.
const label_baseline = 84.0

// A lane has room for the biggest conker at the end of the widest swing, and for its number.
const lane_top = -(max_reach + max_radius)
const gap_below_label = 6.0
const lane_bottom = label_baseline + gap_below_label

pub const mark_color = "#ffd978"

// How far out a conker is after this many swings, from 1 where it was let go to -1 opposite.
pub fn sideways(plan: Plan, swings: F64) -> F64 {
  release = plan.setup.radians()
  pendulum.angle_after(swings, release).sin() / release.sin()
}

// A conker sways, and its string stretches to follow it.
pub fn animations(plan: Plan) -> List<Html> {
  [
    keyframes.sampled(
      "sway",
      swings => "translateY(calc(var(--reach) * {sideways(plan, swings).to_fixed(5)}))",
    ),
    keyframes.sampled("stretch", swings => "scaleY({sideways(plan, swings).to_fixed(5)})"),
  ]
}

// Pixels to the millimetre, for swings and for conkers, and pixels between neighbours.
data Scale { reach: F64, radius: F64, spacing: F64 }

fn Scale.new(plan: Plan, to_fit: [Swinger]) -> Scale {
  var longest = 0.0, biggest = 0.0
  for swinger in to_fit {
    longest = max(longest, swinger.to_center())
    biggest = max(biggest, swinger.radius())
  }

  spacing = width / F64(plan.conkers.size)
  Scale { reach: max_reach / longest, radius: min(max_radius, 0.45 * spacing) / biggest, spacing }
}

pub fn draw(plan: Plan, shown: Row) -> Html {
  scale = Scale(plan, shown.to_fit)
  var places = List<Html>()
  for at, conker in plan.conkers {
    var shapes: Html = ""
    if shown.has_rings {
      shapes.add(ring(scale, motion.swinger(plan, conker, :ideal)))
    }

    shapes.add(on_string(scale, shown.conkers[at]))
    if scale.spacing >= label_width {
      shapes.add("<text class='small' y='{label_baseline}'>{at + 1}</text>")
    }

    places.push("<g transform='translate({across(scale, at)})'>{shapes}</g>\n")
  }

  lanes = shown.marked.map(at => lane(scale, at))
  "{lanes}<path class='wood' d='M -220 0 H 220'/>\n{places}"
}

fn across(scale: Scale, at: Int) -> F64 {
  ((F64(at) + 0.5) * scale.spacing - width / 2.0).round_to(3)
}

// A band behind a conker's whole swing, and its number.
fn lane(scale: Scale, at: Int) -> Html {
  half = min(0.46 * scale.spacing, 1.5 * max_radius).round_to(3)
  """
    <rect class="lane" transform="translate({across(scale, at)})" x="{-half}" y="{lane_top}" width="{2.0 * half}" height="{lane_bottom - lane_top}" rx="5" fill="{mark_color}"/>

    """
}

fn on_string(scale: Scale, swinger: Swinger) -> Html {
  conker: Html = "<use href='#conker' transform='scale({radius(scale, swinger)})'/>"
  """
    <line class="string stretch" style="animation-duration: {swinger.period}s" y2="{reach(scale, swinger)}"/>
    {swaying(scale, swinger, conker)}
    """
}

fn ring(scale: Scale, swinger: Swinger) -> Html {
  swaying(scale, swinger, "<circle class='ring' r='{radius(scale, swinger)}'/>")
}

fn swaying(scale: Scale, swinger: Swinger, shape: Html) -> Html {
  out = reach(scale, swinger)
  """
    <g class="sway" style="animation-duration: {swinger.period}s; --reach: {out}px" transform="translate(0 {out})">{shape}</g>
    """
}

// A conker that's too low to be in the scale stays in view, so that its timing still shows.
fn reach(scale: Scale, swinger: Swinger) -> F64 {
  min(swinger.to_center() * scale.reach, max_reach).round_to(3)
}

fn radius(scale: Scale, swinger: Swinger) -> F64 { (swinger.radius() * scale.radius).round_to(3) }
