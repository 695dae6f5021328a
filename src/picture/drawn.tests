// Reads an SVG's text back, for the tests to check.
import ../printed { number }

// The text that follows each `start`, up to the next `end`.
pub fn fields(svg: Str, start: Str, end: Str) -> List<Text> {
  svg.split_text(start).list()[1..].map(piece => "{piece.cut_text(end).0}")
}

pub fn numbers(svg: Str, start: Str, end: Str) -> List<F64> {
  fields(svg, start, end).map(field => number(field))
}

pub fn only_number(svg: Str, start: Str, end: Str) -> F64 {
  [found] = numbers(svg, start, end) else panic("there's just one such number")
  found
}
