// The physics has no air, so the list and the picture warn where that may matter.
import ./setup { Release }

// This is a rule of thumb, since we don't know the conkers' weights.
const widest_without_warning = 30

// The warning's two sentences, if this release needs them.
pub fn warning(angle: Release) -> (Text, Text)? {
  claim (result is not none) == (angle > 30)

  if angle <= widest_without_warning { return none }
  (
    "Warning: air shrinks wide swings, so real patterns may be more ragged than predicted.",
    "For a clearer wave, plan again with an angle of {widest_without_warning}° or less.",
  )
}
