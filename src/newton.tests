// A slow model for the tests. It follows a conker by Newton's law in small steps of time, and
// shares no formula or constant with the program.

// The angle in degrees, `seconds` after a release from `degrees`. Lengths are in millimetres.
pub fn simulate_angle(string: F64, diameter: F64, degrees: F64, seconds: F64) -> F64 {
  radius = diameter / 2000.0
  arm = string / 1000.0 + radius
  inertia = arm * arm + 2.0 / 5.0 * radius * radius
  pull = 9.80665 * arm / inertia

  // These are Runge-Kutta-Nyström steps, at least 200 to each swing.
  steps = (seconds * pull.sqrt() * 32.0).to_int() else panic("the time is finite")
  step = seconds / F64(steps + 1)
  var angle = degrees.to_radians(), speed = 0.0
  for _ in 0..=steps {
    start = -pull * angle.sin()
    middle = -pull * (angle + step * speed / 2.0 + step * step * start / 8.0).sin()
    end = -pull * (angle + step * speed + step * step * middle / 2.0).sin()
    angle += step * speed + step * step * (start + 2.0 * middle) / 6.0
    speed += step * (start + 4.0 * middle + end) / 6.0
  }

  angle.to_degrees()
}

// Whether one swing takes this long. A quarter of a swing ends at the bottom, where a small error
// in time shows most. The tolerance shrinks with the release, so that a narrow swing can't hide
// one.
pub fn has_period(string: F64, diameter: F64, degrees: F64, seconds: F64) -> Bool {
  simulate_angle(string, diameter, degrees, seconds / 4.0).is_near(0.0, 1e-6 * degrees)
}
