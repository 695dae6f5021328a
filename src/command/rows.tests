// Command lines for the tests to share. Except for --glued, adding an option again replaces it.
import ../setup { Setup }

pub const garden =
  "--frame 600 --angle 25 --cycle 40s --ruler 1 32 30 35 28 31 33 29 34 30 27 32 31"

pub const pair = "--frame 600 --angle 30 --cycle 30s --ruler 1 32 30"
pub const four = "--frame 600 --angle 30 --cycle 30s --ruler 1 32 30 35 28"
pub const twins = "--frame 600 --angle 20 --cycle 30s --ruler 1 30 30 30 30"

pub fn command_line(given: Setup) -> Text {
  "--frame {given.frame} --clearance {given.clearance} --angle {given.angle} "
    + "--cycle {given.cycle} --ruler {given.ruler} "
    + given.diameters.map(diameter => "{diameter}").join(" ")
}
