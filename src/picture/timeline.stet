// One cycle as a track with a moving marker, and below it a card for each announced pattern, with
// a still of the rounded row at that moment. The origin is the left end of the track.
import markup
import ../motion
import ../plan { Plan }
import ../timetable { Event }
import ./layout { margin, page_width }
import ./top_view

// These sizes are in pixels. The longest timetable has 15 cards, which just fit.
const width = F64(page_width - 2 * margin)
const card_width = 60.0
const still_width = 52.0
const still_reach = 15.0

// There's one for each group in the largest split.
const group_colors: List<Text> = ["#8f3d17", "#e0961b", "#4f7d28", "#c8402f", "#5b4b9a", "#2b2b2b"]

pub fn draw(plan: Plan) -> Html {
  events = timetable.events(plan)
  var cards = List<Html>()
  for at, event in events {
    middle = card_width / 2.0 + (width - card_width) * F64(at) / F64(events.size - 1)
    cards.push(card(plan, event, middle.round_to(3)))
  }

  """
    <path class="wood" d="M 0 0 H {width}"/>
    {cards}<g class="marker" style="animation-duration: {plan.setup.cycle.float_seconds()}s; --reach: {width}px"><use href="#conker" transform="scale(8)"/></g>
    <text class="small" x="{width / 2.0}" y="156">Each card shows the rounded row in its first cycle, colored by group. It drifts further with every cycle, so reload to let go again.</text>
    """
}

// The card glows as the marker passes its moment.
fn card(plan: Plan, event: Event, middle: F64) -> Html {
  cycle = plan.setup.cycle.float_seconds()
  seconds = event.seconds(plan)
  on_track = (width * event.at.value()).round_to(3)
  verdict = motion.verdict(event.pattern, motion.scatter(plan, plan.cuts(), event))
  """
    <path class="string" d="M {on_track} -5 V 6 L {middle} 26"/>
    <g transform="translate({middle} 26)">
    <rect class="card" x="{-card_width / 2.0}" width="{card_width}" height="110" rx="6"/>
    <rect class="glow" x="{-card_width / 2.0}" width="{card_width}" height="110" rx="6" style="animation-duration: {cycle}s; animation-delay: {seconds - cycle}s"/>
    <text y="17">{event.at.label()}</text>
    <text class="small" y="31">{seconds.to_fixed(1)} s</text>
    <g transform="translate(0 56)">{still(plan, event)}</g>
    <text class="small" y="89">{event.title()}</text>
    <text class="small {verdict}" y="103">{verdict}</text>
    </g>

    """
}

fn still(plan: Plan, event: Event) -> List<Html> {
  spacing = still_width / F64(plan.conkers.size)
  radius = (0.55 * spacing).clamp(1.0, 4.0).round_to(2)
  groups = if event.pattern is :groups(count) { count } else { 1 }
  var dots = List<Html>()
  for at, conker in plan.conkers {
    swings = event.seconds(plan) / motion.swinger(plan, conker, :rounded).period
    x = ((F64(at) + 0.5) * spacing - still_width / 2.0).round_to(2)
    y = (still_reach * top_view.sideways(plan, swings)).round_to(2)
    dots.push("<circle cx='{x}' cy='{y}' r='{radius}' fill='{group_colors[at % groups]}'/>")
  }

  dots
}
