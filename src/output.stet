// Saves the animation, without losing the cutting list that's printed after it.
import io
import ./picture/picture
import ./plan { Plan }
import ./tuning { Tuning }

pub type SameFile {}

pub SameFile is Shown {
  fn text(self) -> LogLine { "the cutting list is being printed to the same file" }
}

pub fn save_animation(path: Path, plan: Plan, tuned: Tuning?) {
  proved require if tuned is some(found) { found.plan == plan }

  // Saving replaces the file, so a list that's going there would be lost. If the system can't say
  // where the list is going, that's no reason to refuse.
  is_shared = is_printing_to(path) catch _ { false }
  if is_shared { fail SameFile {} }

  io.save(path, picture.svg(plan, tuned))
}

// Whether standard output goes to this file. A pipe or a terminal doesn't count.
fn is_printing_to(path: Path) -> Bool {
  is_file = io.stat(path)?.kind == :file
  is_file and io.is_same_file(path, "/dev/stdout")
}
