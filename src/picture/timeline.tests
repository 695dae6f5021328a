import ../printed
import ../report
import ../samples { Family, garden }
import ../setup { Setup }
import ./drawn { fields, numbers, only_number }

fn card_at(ruler: setup.Length, label: Str) -> Text {
  plan = Plan(Setup { ..garden(), ruler }) catch _ { panic("the garden's row can be hung") }
  event = timetable.events(plan).first_where(found => found.at.label() == label)
    else panic("that moment is announced")
  card(plan, event, 0.0).into_text()
}

test "at half time, a finely cut row is two colors at opposite ends of the swing" {
  half = card_at(0.001, "1/2")
  expect half.count("cy='15' r='2.38' fill='#8f3d17'") == 6
  expect half.count("cy='-15' r='2.38' fill='#e0961b'") == 6
  expect half.contains(">20.0 s<") and half.contains(">2 groups<") and half.contains(">clear<")
}

test "a card points at its moment on the track, and glows then" {
  quarter = card_at(1, "1/4")
  expect quarter.contains(`d="M 240 `)
  expect quarter.contains("animation-duration: 40s; animation-delay: -30s")
}

test "the reunion's still shows the rounded row, and not the ideal one" {
  expect card_at(0.001, "1").count("cy='15'") == 12
  expect card_at(25, "1").count("cy='15'") < 3
  expect card_at(25, "1").contains(">lost<")
}

test "the timeline keeps the printed timetable's times, patterns and groups" (family: Family) {
  plan = Plan(family.setup()) catch _ { return }
  cycle = plan.setup.cycle.float_seconds()
  (track, some(marker)) = draw(plan).into_text().cut_text(`class="marker"`) else panic("it has one")
  expect only_number(marker, "animation-duration: ", "s") == cycle

  cards = track.split_text(`class="glow"`).list()[1..]
  announced = printed.announcements(report.text(plan))
  expect cards.size == announced.size
  for at, event in announced {
    shown = cards[at]
    seconds = cycle * F64(event.numerator) / F64(event.denominator)
    expect only_number(shown, "animation-duration: ", "s") == cycle
    expect (cycle + only_number(shown, "animation-delay: ", "s")).is_near(seconds, 1e-9)
    expect only_number(shown, `y="31">`, " s<").is_near(seconds, 0.05 + 1e-9)
    expect shown.contains(">{event.pattern}<") and shown.contains(">{event.verdict}<")

    colored = groups_by_color(shown)
    if event.in_step is "all" | "none" {
      expect colored.size == 1
    } else {
      expect colored.join(" | ") == event.in_step
    }
  }
}

test "each card has its fraction, and a still of the printed row at that moment" (family: Family) {
  plan = Plan(family.setup()) catch _ { return }
  list = report.text(plan)
  cuts = printed.cutting_list(list)
  cards = draw(plan).into_text().split_text(`class="glow"`).list()[1..]
  for at, event in printed.announcements(list) {
    fraction = "{event.numerator}/{event.denominator}"
    expect cards[at].contains(">{fraction.trim_suffix("/1")}<")

    across = numbers(cards[at], "cx='", "'")
    out = numbers(cards[at], "cy='", "'")
    expect across.size == cuts.size
    for dot in 1..across.size { expect across[dot - 1] < across[dot] }

    // A drift is printed to 3 places, which can move a dot by up to 0.08 pixels.
    for dot, row in cuts {
      swings = (F64(row.swings) + row.drift) * F64(event.numerator) / F64(event.denominator)
      expect out[dot].is_near(still_reach * top_view.sideways(plan, swings), 0.1)
    }
  }
}

fn groups_by_color(shown: Str) -> List<Text> {
  var by_color = Map<Text, List<Text>>()
  for at, color in fields(shown, "fill='", "'") {
    by_color.get_or_insert(color, []).push("{at + 1}")
  }

  by_color.values().map(numbers => numbers.join(" "))
}
