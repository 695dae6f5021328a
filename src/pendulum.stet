// The physics of one conker: a uniform ball on a weightless string, let go from rest, in no air.
// Lengths are in millimetres, times in seconds and angles in radians.
import math { pi, tau }

const gravity = 9806.65

// The arithmetic-geometric mean of 1 and x. It converges quadratically, so 16 rounds are enough for
// any positive x up to 1.
fn mean_with_one(x: F64) -> F64 {
  var arithmetic = 1.0, geometric = x
  for _ in 0..16 {
    next = (arithmetic + geometric) / 2.0
    geometric = (arithmetic * geometric).sqrt()
    arithmetic = next
  }

  arithmetic
}

// How many times as long a swing from this angle takes as a tiny swing does.
pub fn slowdown(release: F64) -> F64 { 1.0 / mean_with_one((release / 2.0).cos()) }

// The time for one swing, there and back. The string runs from the bar to the top of the conker.
pub fn period(string: F64, diameter: F64, release: F64) -> F64 {
  radius = diameter / 2.0
  to_center = string + radius

  // A ball turns as it swings, so it keeps time with a point that hangs a little lower.
  to_point = to_center + 0.4 * radius * radius / to_center
  tau * (to_point / gravity).sqrt() * slowdown(release)
}

// The inverse of `period`. Returns none if the conker would be too slow even with no string at all.
pub fn string_for(seconds: F64, diameter: F64, release: F64) -> F64? {
  radius = diameter / 2.0
  to_point = gravity * (seconds / (tau * slowdown(release))).powi(2)
  if to_point <= 1.4 * radius { return none }

  to_center = (to_point + (to_point * to_point - 1.6 * radius * radius).sqrt()) / 2.0
  to_center - radius
}

// The string's angle from the vertical after this many swings, which needn't be a whole number.
// A wide swing isn't a cosine, so this sums the Fourier series of the exact, elliptic solution.
// Up to a right angle, each term is under a twentieth of the last, and 12 terms are enough.
pub fn angle_after(swings: F64, release: F64) -> F64 {
  nome = (-pi * mean_with_one((release / 2.0).cos()) / mean_with_one((release / 2.0).sin())).exp()
  turn = tau * swings.floor_mod(1.0)
  var angle = 0.0
  for term in 0..12 {
    harmonic = F64(2 * term + 1)
    weight = 8.0 * nome.pow(harmonic / 2.0) / (harmonic * (1.0 + nome.pow(harmonic)))
    angle += (-1.0).powi(term) * weight * (harmonic * turn).cos()
  }

  angle
}
