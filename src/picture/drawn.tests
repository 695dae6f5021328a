// Reads an SVG's text back, for the tests to check.
import ../newton
import ../printed { number }
import ../setup { Mm, Setup }

// The text that follows each `start`, up to the next `end`.
pub fn fields(svg: Str, start: Str, end: Str) -> List<Text> {
  svg.split_text(start).list()[1..].map(piece => "{piece.cut_text(end).0}")
}

pub fn numbers(svg: Str, start: Str, end: Str) -> List<F64> {
  fields(svg, start, end).map(field => number(field))
}

pub fn only_number(svg: Str, start: Str, end: Str) -> F64 {
  [found] = numbers(svg, start, end) else panic("there's just one such number")
  found
}

// What follows this panel's id, up to the next panel.
pub fn panel_in(picture: Str, id: Str) -> Text { fields(picture, "<g id=\"{id}\"", "<g id=")[0] }

// The lengths of a panel's strings, as they're seen from the end.
pub fn lengths_in(picture: Str, id: Str) -> List<Mm> {
  fields(panel_in(picture, id), `class="string" y2="`, `"`).map(field => printed.length(field))
}

// The class is "swing" for the view from the end, and "sway" for the one from above.
pub fn periods_in(picture: Str, id: Str, class: Str) -> List<F64> {
  numbers(panel_in(picture, id), "class=\"{class}\" style=\"animation-duration: ", "s")
}

// The panel swings just these lengths, by Newton's law, and its rings keep time with the ideal row.
pub fn check_panel_swings(picture: Str, id: Str, given: Setup, lengths: [Mm]) {
  expect lengths.size == given.diameters.size and lengths_in(picture, id) == lengths

  // From the end, all the rings come first. From above, each comes just before its conker.
  (from_end, from_above) = (periods_in(picture, id, "swing"), periods_in(picture, id, "sway"))
  expect from_end[..lengths.size] == periods_in(picture, "ideal", "swing")
  for at, length in lengths {
    period = from_end[lengths.size + at]
    expect newton.has_period(F64(length), F64(given.diameters[at]), F64(given.angle), period)
    expect from_above[2 * at] == from_end[at] and from_above[2 * at + 1] == period
  }
}
