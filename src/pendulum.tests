import ./newton

type Millimetres = Int where 1 <= it <= 5000
type Degrees = Int where 1 <= it <= 90
type Hundredths = Int where 0 <= it <= 300

test "a seconds pendulum is 993.6 mm long" { expect period(993.621, 0.0, 0.0).is_near(2.0, 1e-6) }

test "wide swings are as slow as the published tables say" {
  expect slowdown(F64(10).to_radians()).is_near(1.001907, 1e-6)
  expect slowdown(F64(60).to_radians()).is_near(1.073182, 1e-6)
  expect slowdown(F64(90).to_radians()).is_near(1.180341, 1e-6)
}

test "the period and the motion agree with Newton's law" (
  string: Millimetres,
  diameter: Millimetres,
  degrees: Degrees,
  hundredths: Hundredths,
) {
  release = F64(degrees).to_radians()
  swings = F64(hundredths) / 100.0
  seconds = swings * period(F64(string), F64(diameter), release)
  expected = newton.simulate_angle(F64(string), F64(diameter), F64(degrees), seconds)
  expect angle_after(swings, release).to_degrees().is_near(expected, 1e-4)
}

test "a string is found again from its period" (
  string: Millimetres,
  diameter: Millimetres,
  degrees: Degrees,
) {
  release = F64(degrees).to_radians()
  seconds = period(F64(string), F64(diameter), release)
  expect string_for(seconds, F64(diameter), release) is some(found)
    and found.is_near(F64(string), 1e-8)
}

test "no string makes a conker faster than one that's hinged on the bar" {
  fastest = period(0.0, 30.0, 0.3)
  expect string_for(fastest * 0.999, 30.0, 0.3) is none
  expect string_for(fastest * 1.001, 30.0, 0.3) is some(string) and 0.0 < string < 0.1
}
