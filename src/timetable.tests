import ./samples { garden }
import ./setup { Length, Setup }

fn row_of(size: Int) -> Plan {
  Plan(Setup { ..garden(), diameters: List.filled(size, Length(30)), cycle: 120s })
}

fn outline(size: Int) -> Text {
  events(row_of(size)).map(event => "{event.at.label()} {event.title()}").join(", ")
}

test outline {
  2 => "0 let go, 1/2 2 groups, 1 in line"
  3 => "0 let go, 1/2 2 groups, 1 in line"
  4 => "0 let go, 1/4 a snake, 1/2 2 groups, 3/4 a snake, 1 in line"
  6 => "0 let go, 1/6 a snake, 1/3 3 groups, 1/2 2 groups, 2/3 3 groups, 5/6 a snake, 1 in line"
}

test "every split into two to six pairs or better is announced once, in order" {
  size = each(2..=20)
  found = events(row_of(size))
  for at in 1..found.size { expect found[at - 1].at.value() < found[at].at.value() }

  // Euler's totient counts the fractions in lowest terms with each denominator.
  for count, totient in [0, 0, 1, 2, 2, 4, 2, 6] {
    expected = if count == 2 or (count <= 6 and size / 2 >= count) { totient } else { 0 }
    expect found.count(event => event.pattern == :groups(count)) == expected
  }
}
