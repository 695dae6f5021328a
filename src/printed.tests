// Reads the printed report back, as the family would, for the tests to check.
import ./setup { Mm }

// A row of the cutting list.
pub data Cut { number: Int, size: Mm, swings: Int, ideal: F64, cut: Mm, drift: F64 }

// A row of the timetable.
pub data Announcement {
  numerator: Int,
  denominator: Int,
  seconds: F64,
  pattern: Text,
  verdict: Text,
  scatter: F64,
  in_step: Text,
}

// A row of what to retie.
pub data Retie { number: Int, hung: Mm, hung_drift: F64, retied: Mm, drift: F64, instruction: Text }

pub fn cutting_list(report: Str) -> List<Cut> {
  rows_under(report, "CUTTING LIST").map(row => {
    [position, size, swings, ideal, cut, drift] = row else panic("a cut has six cells")
    expect ideal == number(ideal).to_fixed(3)
    Cut {
      number: whole(position),
      size: length(size),
      swings: whole(swings),
      ideal: number(ideal),
      cut: length(cut),
      drift: number(drift),
    }
  })
}

// How far above the ground the list says that every conker hangs.
pub fn clearance(report: Str) -> Mm {
  (_, some(rest)) = report.cut_text("\nEvery conker hangs at least ") else panic("the list says so")
  length(rest.cut_text(" mm above the ground.\n").0)
}

pub fn announcements(report: Str) -> List<Announcement> {
  rows_under(report, "WHAT TO WATCH FOR").map(row => {
    [at, seconds, pattern, verdict, scatter, in_step] = row else panic("an event has six cells")
    (numerator, denominator) = at.cut('/')
    Announcement {
      numerator: whole(numerator),
      denominator: whole(denominator else "1"),
      seconds: number(seconds),
      pattern,
      verdict,
      scatter: number(scatter),
      in_step,
    }
  })
}

// What stands between the heading WHAT TO RETIE and its table.
pub fn cautions(report: Str) -> Text {
  (_, some(rest)) = report.cut_text("\nWHAT TO RETIE\n") else panic("the report has that heading")
  rest.cut_text("Conker  ").0
}

pub fn reties(report: Str) -> List<Retie> {
  rows_under(report, "WHAT TO RETIE\n{cautions(report)}".trim_suffix("\n")).map(row => {
    [position, hung, hung_drift, retied, drift, instruction] = row else panic("it has six cells")
    Retie {
      number: whole(position),
      hung: length(hung),
      hung_drift: number(hung_drift),
      retied: length(retied),
      drift: number(drift),
      instruction,
    }
  })
}

// The spread as hung, and as retied.
pub fn spreads(report: Str) -> (F64, F64) {
  (_, some(rest)) = report.cut_text("The spread goes from ") else panic("the list says so")
  (before, some(after)) =
    rest.cut_text(" of a swing.\n").0.cut_text(" to ") else panic("it has two")
  (number(before), number(after))
}

// All that's said of whether the row ends in tune.
pub fn ending(report: Str) -> Text {
  (_, some(rest)) = report.cut_text("The spread goes from ") else panic("the list says so")
  (_, some(ended)) = rest.cut_text("\n\n").0.cut('\n') else panic("the list says how it ends")
  ended
}

// For each pattern, its fraction, its name, and its verdicts as hung and as retied.
pub fn retied_verdicts(report: Str) -> List<List<Text>> { rows_under(report, "{ending(report)}\n") }

// A table's cells, without its column names. Cells are two spaces or more apart.
fn rows_under(report: Str, heading: Str) -> List<List<Text>> {
  (_, some(rest)) = report.cut_text("{heading}\n") else panic("the report has that heading")
  rest.cut_text("\n\n").0.lines()[1..].map(line => {
    line.split_text("  ").filter(cell => not cell.is_blank()).map(cell => "{cell.trim()}")
  })
}

pub fn number(text: Str) -> F64 { text.to_float() else panic("that's a number") }
fn whole(text: Str) -> Int { text.to_int() else panic("that's a whole number") }

// A length has just one spelling, so two that are equal were written with the same digits.
pub fn length(text: Str) -> Mm {
  found = Mm.read(text) else panic("that's a length")
  expect text == found.text().without_trailing_zeros()
  found
}
