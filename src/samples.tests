// Setups for the tests to share.
import ./setup { Length, Mm, Setup }

pub fn garden() -> Setup {
  Setup {
    frame: 600,
    clearance: 10,
    diameters: [32, 30, 35, 28, 31, 33, 29, 34, 30, 27, 32, 31],
    angle: 25,
    cycle: 40s,
    ruler: 1,
  }
}

table Ruler | step: Length {
  fine      | 0.1
  inches    | 1.5875
  school    | 1
  coarse    | 25
}

type FrameHeight = Int where 1 <= it <= 3000
type Diameter = Int where 1 <= it <= 80
type MoreDiameters = List<Diameter> where it.size <= 18
type Angle = Int where 1 <= it <= 90
type Seconds = Int where 1 <= it <= 120

// A setup of a size that a family might try, for a test to generate. Some can't be hung.
pub type Family {
  frame: FrameHeight,
  first_two: [Diameter; 2],
  others: MoreDiameters,
  angle: Angle,
  seconds: Seconds,
  ruler: Ruler,
}

pub fn Family.setup(self) -> Setup {
  var diameters = List<Length>()
  for diameter in @first_two { diameters.push(Mm(diameter)) }
  for diameter in @others { diameters.push(Mm(diameter)) }
  Setup {
    frame: Mm(@frame),
    clearance: 10,
    diameters,
    angle: setup.Degrees(@angle),
    cycle: @seconds * 1s,
    ruler: @ruler.step,
  }
}
