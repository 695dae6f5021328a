// The animated SVG, with the ideal row beside the rounded one. If the row was measured, it's also
// shown as hung and as retied.
//
// It moves by CSS and not by SMIL, whose durations some browsers round to a millisecond. Over a
// cycle, that error would be as large as the ruler's.
import markup
import ../air
import ../motion { Strings }
import ../plan { Plan }
import ../tuning { Tuning }
import ./end_view
import ./layout { margin, page_width, panel_width, top_to_bar }
import ./row { Row }
import ./timeline
import ./top_view

const look: Html = embed "look.html"

// This starts every animation, so it has to come last. A browser paints a file as it arrives, and
// would otherwise let each conker go as soon as it had read it.
const let_go: Html = embed "let_go.html"

// These sizes are in pixels.
const left_middle = margin + panel_width / 2
const right_middle = page_width - left_middle

const banner_height = 68
const panel_height = 534

// The instructions in "As hung" keep clear of the lanes above them, and the card's edge below.
const line_height = 25
const gap_above_instructions = 8
const gap_below_instructions = 10

// From the top of the title to the bottom of the timeline.
const planned_height = 812

const about_rings = "Blue rings show where the ideal conkers are"

pub fn svg(plan: Plan, tuned: Tuning? = none) -> Text {
  proved require if tuned is some(found) { found.plan == plan }

  var warning: Html = "", top = 0
  if air.warning(plan.setup.angle) is some((problem, remedy)) {
    warning = banner(problem, remedy)
    top = -banner_height
  }

  var retying: Html = "", bottom = planned_height
  if tuned is some(found) {
    retying = tuned_panels(found)
    bottom += hung_height(found) + margin
  }

  page: Html = """
    <svg xmlns="http://www.w3.org/2000/svg" viewBox="0 {top} {page_width} {bottom - top}">
    <title>Conkers in a pendulum wave</title>
    {look}
    {end_view.animation(plan)}
    {top_view.animations(plan)}
    <rect width="100%" height="100%" fill="#f6ecd9"/>{warning}
    <text class="title" x="{page_width / 2}" y="42">Conkers in a pendulum wave</text>
    <text x="{page_width / 2}" y="66">{plan.setup.summary()}</text>
    <g id="ideal" transform="translate({left_middle} 84)">{planned_panel(plan, :ideal)}</g>
    <g id="rounded" transform="translate({right_middle} 84)">{planned_panel(plan, :rounded)}</g>
    <g transform="translate({margin} 642)">{timeline.draw(plan)}</g>{retying}
    {let_go}
    </svg>

    """

  page.xml()
}

// The picture grows upward to hold this. Below the title, a big conker could swing into it.
fn banner(problem: Str, remedy: Str) -> Html {
  """
    <g id="warning" transform="translate(0 {-banner_height})">
    <rect width="{page_width}" height="{banner_height}" fill="#a82e1f"/>
    <text x="{page_width / 2}" y="28" style="font-size: 19px; fill: #fff">{problem}</text>
    <text x="{page_width / 2}" y="53" style="font-size: 19px; fill: #fff">{remedy}</text>
    </g>
    """
}

fn planned_panel(plan: Plan, strings: Strings) -> Html {
  (heading, note) = match strings {
    :ideal => ("Ideal strings", "Each conker makes one more swing per cycle than the last")
    :rounded => ("Rounded to the ruler", about_rings)
  }

  panel(plan, Row.planned(plan, strings), heading, note)
}

fn tuned_panels(tuned: Tuning) -> Html {
  as_hung = panel(tuned.plan, Row.as_hung(tuned), "As hung", about_rings, hung_height(tuned))
  retied = panel(tuned.plan, Row.retied(tuned), "Retied", about_rings)
  """
    {end_view.crop()}
    <g id="hung" transform="translate({left_middle} {planned_height})">{as_hung}{instructions(tuned)}</g>
    <g id="retied" transform="translate({right_middle} {planned_height})">{retied}</g>
    """
}

// "As hung" grows by a line for each string to retie, since a conker's lane has no room for words.
fn hung_height(tuned: Tuning) -> Int {
  lines = tuned.moved().size
  if lines == 0 { return panel_height }
  instruction_top(lines) + gap_below_instructions
}

fn instruction_top(line: Int) -> Int { panel_height + gap_above_instructions + line * line_height }

fn instructions(tuned: Tuning) -> List<Html> {
  var lines = List<Html>()
  for line, at in tuned.moved() {
    lines.push("""
      <g class="instruction" transform="translate(0 {instruction_top(line)})">
      <rect x="-215" width="430" height="{line_height - 3}" rx="5" fill="{top_view.mark_color}"/>
      <text x="-205" y="16" style="font-size: 15px; text-anchor: start">Conker {at + 1}: {tuned.instruction(at)}</text>
      </g>

      """)
  }

  lines
}

// A panel's origin is the middle of its top edge.
fn panel(plan: Plan, shown: Row, heading: Str, note: Str, height: Int = panel_height) -> Html {
  """
    <rect class="card" x="{-panel_width / 2}" width="{panel_width}" height="{height}" rx="10"/>
    <text class="heading" y="28">{heading}</text>
    <text class="small" y="46">{note}</text>
    <g transform="translate(0 {top_to_bar})">{end_view.draw(plan, shown)}</g>
    <text class="small" y="367">From above</text>
    <g transform="translate(0 438)">{top_view.draw(plan, shown)}</g>
    """
}
