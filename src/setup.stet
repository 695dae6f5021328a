// What the family tells us about their frame, their conkers and their ruler.

// Lengths are exact, so that a ruler's marks, such as 1.5875 mm for 1/16 inch, never blur.
pub type Mm = Decimal(6)

// The upper limit only leaves room to add a few lengths without overflow.
pub type Length = Mm where 0 < it <= 1_000_000_000_000, "has to be above 0 and at most 1e12 mm"
pub type Gap = Mm where 0 <= it <= 1_000_000_000_000, "has to be from 0 to 1e12 mm"

pub type Degrees = Decimal(3)

// Above a right angle, the string would go slack.
pub type Release = Degrees where 0 < it <= 90, "has to be above 0 and at most 90 degrees"

pub type Cycle = Duration where it > 0s, "has to be longer than 0s"
pub type Diameters = List<Length> where it.size >= 2, "needs at least two conkers to make a wave"

pub data Setup {
  frame: Length,
  clearance: Gap,
  diameters: Diameters,
  angle: Release,
  cycle: Cycle,
  ruler: Length,
}

pub fn Setup.radians(self) -> F64 { F64(@angle).to_radians() }

// A length with all of its digits, and no more.
pub fn exact_text(length: Mm) -> Text { length.text().without_trailing_zeros() }

// The setup in a sentence, so that a saved list or picture says what it was made for.
pub fn Setup.summary(self) -> Text {
  "{@diameters.size} conkers on a {exact_text(@frame)} mm frame, "
    + "released from {@angle.text().without_trailing_zeros()}°, "
    + "with a cycle of {@cycle} and a ruler marked every {exact_text(@ruler)} mm"
}
