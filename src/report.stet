// The text that the family takes to the garden.
import unicode
import ./plan { Plan }
import ./setup { exact_text }
import ./timetable { Pattern }

pub fn text(plan: Plan) -> Text {
  ["{plan.setup.summary()}.\n", cutting_list(plan), what_to_watch(plan)].join("\n")
}

fn cutting_list(plan: Plan) -> Text {
  var rows: List<List<Text>> = [["Conker", "Size mm", "Swings", "Ideal mm", "CUT mm"]]
  for at, conker in plan.conkers {
    rows.push([
      "{at + 1}",
      exact_text(conker.diameter),
      "{conker.swings}",
      F64(conker.ideal).to_fixed(3),
      exact_text(conker.cut),
    ])
  }

  "CUTTING LIST\n"
    + unicode.format_table(rows, List.filled(5, unicode.Align.right))
    + "\nMeasure from the bar to the top of the conker, and leave extra string for the knots.\n"
}

fn what_to_watch(plan: Plan) -> Text {
  var rows: List<List<Text>> = [["Cycle", "Seconds", "Pattern", "In step"]]
  for event in timetable.events(plan) {
    rows.push([
      event.at.label(),
      event.seconds(plan).to_fixed(2),
      event.title(),
      in_step(event.pattern, plan.conkers.size),
    ])
  }

  "WHAT TO WATCH FOR\n" + unicode.format_table(rows, [:right, :right])
}

// Lists the conkers that swing together, as in "1 3 5 | 2 4".
fn in_step(pattern: Pattern, size: Int) -> Text {
  match pattern {
    :line => "all"
    :snake => "none"
    :groups(count) => List.filled_by(count, first => members(first, count, size)).join(" | ")
  }
}

fn members(first: Int, step: Int, size: Int) -> Text {
  var numbers = List<Text>()
  for at in first..size by step { numbers.push("{at + 1}") }
  numbers.join(" ")
}

expect in_step(:groups(3), 7) == "1 4 7 | 2 5 | 3 6"
