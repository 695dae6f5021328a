// What the family measured of the row that they hung, with one number for each conker.
import ./setup { Length, Mm }

// The lengths as hung, as in "524,476.5,428".
pub data Tied { lengths: List<Length> }

pub Tied is Shown {
  fn text(self) -> Text { @lengths.map(length => length.text()).join(",") }
}

pub Tied is FromText {
  misfit = "has to be lengths above 0 and at most 1e12 mm, with at most 6 decimal places and commas between them"

  fn read(text: Str) -> Tied? {
    var lengths = List<Length>()
    for number in text.split(',') { lengths.push(try Length.of(try Mm.read(number))) }
    Tied { lengths }
  }
}
