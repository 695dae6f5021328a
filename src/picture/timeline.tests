import ../samples { garden }
import ../setup { Setup }

fn card_at(ruler: setup.Length, label: Str) -> Text {
  plan = Plan(Setup { ..garden(), ruler }) catch _ { panic("the garden's row can be hung") }
  event = timetable.events(plan).first_where(found => found.at.label() == label)
    else panic("that moment is announced")
  card(plan, event, 0.0).into_text()
}

test "at half time, a finely cut row is two colors at opposite ends of the swing" {
  half = card_at(0.001, "1/2")
  expect half.count("cy='15' r='2.38' fill='#8f3d17'") == 6
  expect half.count("cy='-15' r='2.38' fill='#e0961b'") == 6
  expect half.contains(">20.0 s<") and half.contains(">2 groups<") and half.contains(">clear<")
}

test "a card points at its moment on the track, and glows then" {
  quarter = card_at(1, "1/4")
  expect quarter.contains(`d="M 240 `)
  expect quarter.contains("animation-duration: 40s; animation-delay: -30s")
}

test "the reunion's still shows the rounded row, and not the ideal one" {
  expect card_at(0.001, "1").count("cy='15'") == 12
  expect card_at(25, "1").count("cy='15'") < 3
  expect card_at(25, "1").contains(">lost<")
}
