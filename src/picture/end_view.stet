// The row to scale, as it's seen along the bar. The origin is the bar, and inside the scaled group
// a unit is a millimetre, so each string is drawn with the very number that's on the cutting list.
import markup
import ../motion { Swinger }
import ../pendulum
import ../plan { Plan }
import ../setup { exact_text }
import ./keyframes
import ./layout { panel_width, top_to_bar }
import ./row { Row }

// The room to draw in, in pixels.
const half_width = 220.0
const height = 270.0

// The grass goes on below that room, so that it shows even when the ground is at the very bottom.
const grass_bottom = height + 12.0

// A cropped string stops this far inside its panel, so that it doesn't cover the card's outline.
const crop_inset = 1

// Every conker is let go from the same angle, so they differ only in how fast they play this.
pub fn animation(plan: Plan) -> Html {
  keyframes.sampled(
    "swing",
    swings => "rotate({pendulum.angle_after(swings, plan.setup.radians()).to_degrees().to_fixed(5)}deg)",
  )
}

pub fn draw(plan: Plan, shown: Row) -> Html {
  var shapes = List<Html>()

  // The rings go behind, so that they can't hide a small conker.
  if shown.has_rings {
    for conker in plan.conkers {
      swinger = motion.swinger(plan, conker, :ideal)
      shapes.push(swinging(plan, swinger, ring(swinger)))
    }
  }

  for swinger in shown.conkers { shapes.push(swinging(plan, swinger, on_string(swinger))) }

  zoom = pixels_per_mm(plan, shown.to_fit)
  scaled: Html = """
    <g transform="scale({zoom})">
    {shapes}</g>
    """

  """
    {frame(F64(plan.setup.frame) * zoom)}
    {if shown.is_cropped { cropped(scaled) } else { scaled }}
    <circle r="6" fill="#8a6a3f"/>
    """
}

// A picture with a cropped row needs this once. It runs from the top of a panel to below the grass.
pub fn crop() -> Html {
  width = panel_width - 2 * crop_inset
  above_bar = top_to_bar - crop_inset
  """
    <clipPath id="crop"><rect x="{-width / 2}" y="{-above_bar}" width="{width}" height="{F64(above_bar) + grass_bottom}"/></clipPath>
    """
}

fn cropped(shapes: Html) -> Html { "<g clip-path='url(#crop)'>{shapes}</g>" }

// The ground is left out if it would make the conkers tiny.
fn pixels_per_mm(plan: Plan, to_fit: [Swinger]) -> F64 {
  var lowest = 0.0, widest = 0.0
  for swinger in to_fit {
    lowest = max(lowest, swinger.to_center() + swinger.radius())
    widest = max(widest, swinger.to_center() * plan.setup.radians().sin() + swinger.radius())
  }

  min(half_width / widest, height / min(F64(plan.setup.frame), 2.0 * lowest))
}

fn frame(ground: F64) -> Html {
  foot = min(ground, height)
  legs: Html = """
    <path class="wood" opacity="0.45" d="M {-0.6 * foot} {foot} L 0 0 L {0.6 * foot} {foot}"/>
    """

  if ground > height + 1.0 { return legs }
  """
    {legs}<rect class="grass" x="-225" y="{ground}" width="450" height="{grass_bottom - ground}" rx="5"/>
    """
}

// A viewer that can't animate shows the `transform`, which is the moment of release.
fn swinging(plan: Plan, swinger: Swinger, shape: Html) -> Html {
  """
    <g class="swing" style="animation-duration: {swinger.period}s" transform="rotate({F64(plan.setup.angle)})">{shape}</g>

    """
}

fn on_string(swinger: Swinger) -> Html {
  """
    <line class="string" y2="{exact_text(swinger.string)}"/><use href="#conker" transform="translate(0 {swinger.to_center()}) scale({swinger.radius()})"/>
    """
}

fn ring(swinger: Swinger) -> Html {
  """
    <circle class="ring" cy="{swinger.to_center()}" r="{swinger.radius()}"/>
    """
}
