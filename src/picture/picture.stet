// The animated SVG, with the ideal row beside the rounded one. If the row was measured, it's also
// shown as hung and as retied.
//
// It moves by CSS and not by SMIL, whose durations some browsers round to a millisecond. Over a
// cycle, that error would be as large as the ruler's.
import markup
import ../air
import ../motion { Strings }
import ../plan { Plan }
import ../tuning { Tuning }
import ./end_view
import ./row { Row }
import ./timeline
import ./top_view

const look: Html = embed "look.html"

// This starts every animation, so it has to come last. A browser paints a file as it arrives, and
// would otherwise let each conker go as soon as it had read it.
const let_go: Html = embed "let_go.html"

const banner_height = 68
const panel_height = 534
const line_height = 25

// From the top of the title to the bottom of the timeline.
const planned_height = 812

const about_rings = "Blue rings show where the ideal conkers are"

pub fn svg(plan: Plan, tuned: Tuning? = none) -> Text {
  proved require if tuned is some(found) { found.plan == plan }

  var warning: Html = "", top = 0
  if air.warning(plan.setup.angle) is some((problem, remedy)) {
    warning = banner(problem, remedy)
    top = -banner_height
  }

  var retying: Html = "", bottom = planned_height
  if tuned is some(found) {
    retying = tuned_panels(found)
    bottom += hung_height(found) + 20
  }

  page: Html = """
    <svg xmlns="http://www.w3.org/2000/svg" viewBox="0 {top} 1000 {bottom - top}">
    <title>Conkers in a pendulum wave</title>
    {look}
    {end_view.animation(plan)}
    {top_view.animations(plan)}
    <rect width="100%" height="100%" fill="#f6ecd9"/>{warning}
    <text class="title" x="500" y="42">Conkers in a pendulum wave</text>
    <text x="500" y="66">{plan.setup.summary()}</text>
    <g id="ideal" transform="translate(255 84)">{planned_panel(plan, :ideal)}</g>
    <g id="rounded" transform="translate(745 84)">{planned_panel(plan, :rounded)}</g>
    <g transform="translate(20 642)">{timeline.draw(plan)}</g>{retying}
    {let_go}
    </svg>

    """

  page.xml()
}

// The picture grows upward to hold this. Below the title, a big conker could swing into it.
fn banner(problem: Str, remedy: Str) -> Html {
  """
    <g id="warning" transform="translate(0 {-banner_height})">
    <rect width="1000" height="{banner_height}" fill="#a82e1f"/>
    <text x="500" y="28" style="font-size: 19px; fill: #fff">{problem}</text>
    <text x="500" y="53" style="font-size: 19px; fill: #fff">{remedy}</text>
    </g>
    """
}

fn planned_panel(plan: Plan, strings: Strings) -> Html {
  (heading, note) = match strings {
    :ideal => ("Ideal strings", "Each conker makes one more swing per cycle than the last")
    :rounded => ("Rounded to the ruler", about_rings)
  }

  panel(plan, Row.planned(plan, strings), heading, note)
}

fn tuned_panels(tuned: Tuning) -> Html {
  as_hung = panel(tuned.plan, Row.as_hung(tuned), "As hung", about_rings, hung_height(tuned))
  retied = panel(tuned.plan, Row.retied(tuned), "Retied", about_rings)
  """
    {end_view.crop()}
    <g id="hung" transform="translate(255 {planned_height})">{as_hung}{instructions(tuned)}</g>
    <g id="retied" transform="translate(745 {planned_height})">{retied}</g>
    """
}

// "As hung" grows by a line for each string to retie, since a conker's lane has no room for words.
fn hung_height(tuned: Tuning) -> Int {
  lines = tuned.moved().size
  if lines == 0 { panel_height } else { panel_height + lines * line_height + 18 }
}

fn instructions(tuned: Tuning) -> List<Html> {
  var lines = List<Html>()
  for line, at in tuned.moved() {
    lines.push("""
      <g class="instruction" transform="translate(0 {panel_height + 8 + line * line_height})">
      <rect x="-215" width="430" height="{line_height - 3}" rx="5" fill="{top_view.mark_color}"/>
      <text x="-205" y="16" style="font-size: 15px; text-anchor: start">Conker {at + 1}: {tuned.instruction(at)}</text>
      </g>

      """)
  }

  lines
}

// A panel's origin is the middle of its top edge.
fn panel(plan: Plan, shown: Row, heading: Str, note: Str, height: Int = panel_height) -> Html {
  """
    <rect class="card" x="-235" width="470" height="{height}" rx="10"/>
    <text class="heading" y="28">{heading}</text>
    <text class="small" y="46">{note}</text>
    <g transform="translate(0 68)">{end_view.draw(plan, shown)}</g>
    <text class="small" y="367">From above</text>
    <g transform="translate(0 438)">{top_view.draw(plan, shown)}</g>
    """
}
