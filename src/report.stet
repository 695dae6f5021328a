// The text that the family takes to the garden.
import unicode
import ./plan { Plan }
import ./setup { exact_text }

pub fn text(plan: Plan) -> Text { ["{plan.setup.summary()}.\n", cutting_list(plan)].join("\n") }

fn cutting_list(plan: Plan) -> Text {
  var rows: List<List<Text>> = [["Conker", "Size mm", "Swings", "Ideal mm", "CUT mm"]]
  for at, conker in plan.conkers {
    rows.push([
      "{at + 1}",
      exact_text(conker.diameter),
      "{conker.swings}",
      F64(conker.ideal).to_fixed(3),
      exact_text(conker.cut),
    ])
  }

  "CUTTING LIST\n"
    + unicode.format_table(rows, List.filled(5, unicode.Align.right))
    + "\nMeasure from the bar to the top of the conker, and leave extra string for the knots.\n"
}
