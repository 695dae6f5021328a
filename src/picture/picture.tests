import ../printed
import ../report
import ../samples { Family, Glue, Knots, garden, glued_clear_of_ground, hang, tune }
import ../setup { Setup }
import ./drawn { check_panel_swings, fields, numbers, panel_in }

test "each panel says which strings it shows, and numbers its conkers as the list does" {
  picture = svg(Plan(garden()))
  (ideal, rounded) = (panel_in(picture, "ideal"), panel_in(picture, "rounded"))
  expect fields(ideal, `class="heading" y="28">`, "<") == ["Ideal strings"]
  expect fields(rounded, `class="heading" y="28">`, "<") == ["Rounded to the ruler"]
  for shown in [ideal, rounded] {
    expect numbers(shown, "y='84'>", "<") == List.filled_by(12, at => F64(at + 1))
  }
}

fn check_swings_printed_lengths(tuned: Tuning) {
  plan = tuned.plan
  picture = svg(plan, tuned)
  reties = printed.reties(report.text(plan, tuned))
  ideal = panel_in(picture, "ideal")
  for (id, heading, lengths) in [
    ("hung", "As hung", reties.map(line => line.hung)),
    ("retied", "Retied", reties.map(line => line.retied)),
  ] {
    shown = panel_in(picture, id)
    expect fields(shown, `class="heading" y="28">`, "<") == [heading]
    expect numbers(shown, `class="ring" cy="`, `"`)
      == numbers(ideal, `/><use href="#conker" transform="translate(0 `, ")")
    check_panel_swings(picture, id, plan.setup, lengths)
  }
}

test "the tuned panels swing the printed lengths, beside the ideal rings" (
  family: Family,
  knots: Knots,
) {
  plan = Plan(family.setup()) catch _ { return }
  check_swings_printed_lengths(tune(plan, hang(plan, knots)))
}

test "the tuned panels are added before all is let go, and change nothing else" (
  family: Family,
  knots: Knots,
) {
  plan = Plan(family.setup()) catch _ { return }
  (_, some(plain)) = svg(plan).cut('\n') else panic("the first line has the picture's size")
  (_, some(tuned)) = svg(plan, tune(plan, hang(plan, knots))).cut('\n')
    else panic("the first line has the picture's size")
  ending = plain.find_bytes("\n<style>\n.swing") else panic("it ends by letting go")
  expect tuned.starts_with(plain[..ending]) and tuned.ends_with(plain[ending..])
}

fn zoom_in(shown: Str) -> F64 { numbers(shown, `<g transform="scale(`, ")")[0] }

test "the tuned panels share a scale, which fits every conker that isn't too low" (
  family: Family,
  knots: Knots,
) {
  given = family.setup()
  plan = Plan(given) catch _ { return }
  picture = svg(plan, tune(plan, hang(plan, knots)))
  zoom = zoom_in(panel_in(picture, "hung"))
  for shown in [panel_in(picture, "hung"), panel_in(picture, "retied")] {
    expect zoom_in(shown) == zoom
    expect numbers(shown, "--reach: ", "px").all(reach => reach <= 56.0)
    for at, length in numbers(shown, `class="string" y2="`, `"`) {
      radius = F64(given.diameters[at]) / 2.0
      if length + 2.0 * radius > F64(given.frame - given.clearance) { continue }
      expect (length + 2.0 * radius) * zoom <= 270.0 + 1e-9
      expect ((length + radius) * given.radians().sin() + radius) * zoom <= 220.0 + 1e-9
    }
  }
}

test "a string that's far too low shrinks nothing" {
  plan = Plan(Setup { ..garden(), angle: each(25, 90) })
  var hung = plan.cuts()
  hung[4] = each(4150, 1_000_000_000_000)
  picture = svg(plan, tune(plan, hung))
  (as_hung, rounded) = (panel_in(picture, "hung"), panel_in(picture, "rounded"))
  expect zoom_in(as_hung) == zoom_in(rounded)
  expect numbers(as_hung, "--reach: ", "px")[..9] == numbers(rounded, "--reach: ", "px")[..9]
}

fn check_marks(tuned: Tuning) {
  plan = tuned.plan
  picture = svg(plan, tuned)
  reties = printed.reties(report.text(plan, tuned))
  to_retie = reties.filter(line => not line.instruction.starts_with("leave"))
  as_hung = panel_in(picture, "hung")
  expect fields(as_hung, ">Conker ", "<")
    == to_retie.map(line => "{line.number}: {line.instruction}")

  places = numbers(as_hung, "<g transform='translate(", ")")
  expect numbers(as_hung, `class="lane" transform="translate(`, ")")
    == to_retie.map(line => places[line.number - 1])
  expect picture.count(`"lane"`) == to_retie.size and picture.count(">Conker ") == to_retie.size
}

test "only \"As hung\" marks the conkers to retie, with the list's words" (
  family: Family,
  knots: Knots,
) {
  plan = Plan(family.setup()) catch _ { return }
  check_marks(tune(plan, hang(plan, knots)))
}

test "a glued row's picture swings the list's lengths, and marks its strings to retie" (
  family: Family,
  knots: Knots,
  glue: Glue,
) {
  plan = Plan(family.setup()) catch _ { return }
  hung = hang(plan, knots)
  tuned = tune(plan, hung, glued_clear_of_ground(plan, hung, glue))
  check_swings_printed_lengths(tuned)
  check_marks(tuned)
}
