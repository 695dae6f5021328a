// --glued, with --tied or --timed.
import server/scenarios { run_command }
import ../main { check_refused, check_report, saved_picture, with_tool }
import ../picture/drawn { fields, lengths_in }
import ../printed
import ./rows { garden, twins }

const tied_twins = "{twins} --tied 538,478,448,405"
const tied_garden = "{garden} --tied 553,510,474,441,407,384,357,336.5,314,297,275,263"

test "the report for a row with glued strings" with scenarios {
  (name, options, glued) = each(
    ("glued_garden", "{tied_garden}", "9,7"),
    ("glued_timed", "{twins} --timed 30.01,29.98,29.55,30.02", "3"),
    ("glued_out_of_tune", "{tied_twins}", "1,2"),
    ("glued_apart", "{tied_garden} --glued 11", "7"),
    ("glued_inches", "{twins} --ruler 1.5875 --tied 575,481,448,400.5", "2"),
    (
      "every_caution",
      "--frame 600 --angle 35 --cycle 30s --ruler 1 30 28 33 --timed 30,30.9,29.1 --glued 3",
      "2",
    ),
    (
      "all_glued",
      "--frame 600 --angle 35 --cycle 30s --ruler 1 30 28 33 --tied 519,471,425",
      "3,1,2",
    ),
  )

  check_report("retie/{name}", "{options} --glued {glued}")
}

test "a perfect row with 346 typed for a glued 364 comes with a caution" with scenarios {
  check_report(
    "retie/glued_typo",
    "{garden} --tied 558,517,477,447,415,387,346,339,320,303,283,268 --glued 7",
  )
}

test "glue on strings that a tuning leaves isn't said to rule one out" with scenarios {
  row =
    "--frame 600 --angle 25 --cycle 40s --ruler 5 32 30 35 28 31 33 --tied 556,517,474,450,416,389"
  with_tool(() => {
    unglued = run_command(row).stdout
    expect unglued.contains("\nThe row is then in tune.\n")
    expect [0, 2].all(at => printed.reties(unglued)[at].instruction == "leave")
    expect run_command("{row} --glued 1,3").stdout
      .contains("\nNo way was found to tune the row with this ruler and these glued strings.\n")
  })
}

test "the saved animation keeps a glued string, and marks only the others" with scenarios {
  with_tool(() => {
    expect run_command("{twins} --timed 30.01,29.98,29.55,30.02 --glued 3").exit_code == 0
    svg = saved_picture()
    expect lengths_in(svg, "hung") == [535.64, 483.42, 426.16, 401.55]
    expect lengths_in(svg, "retied") == [517.64, 468.42, 426.16, 389.55]
    expect fields(svg, ">Conker ", "<")
      == ["1: shorten by 18 mm", "2: shorten by 15 mm", "4: shorten by 12 mm"]
  })
}

test "a second --glued adds to the first" with scenarios {
  with_tool(() => {
    run = run_command("{tied_garden} --glued 11 --glued 7")
    expect printed.reties(run.stdout)[10].instruction == "leave, glued"
    expect run == run_command("{tied_garden} --glued 11,7")
  })
}

// Each conker that's named, and whether it starts a --glued of its own.
type OneOfSix = Int where 1 <= it <= 6
type Naming = List<(OneOfSix, Bool)> where 1 <= it.size <= 5

test "however the glued conkers are named, just those are glued, or a repeat is refused" (
  naming: Naming,
) with scenarios {
  row = "{twins} 30 30 "
    + each("--tied 538,478,448,405,360,341", "--timed 30.1,29.8,30.3,30.2,29.7,30.4")
  var options = ""
  for at, (named, is_apart) in naming {
    options.add(if at == 0 or is_apart { " --glued {named}" } else { ",{named}" })
  }

  glued = Set.of(naming.map(((named, _)) => Int(named))).keys().sorted()
  with_tool(() => {
    run = run_command("{row}{options}")
    if glued.size < naming.size {
      expect run.exit_code == 2 and run.stdout == "" and run.stderr.contains("--glued")
      return
    }

    left = printed.reties(run.stdout).filter(line => line.instruction == "leave, glued")
    expect left.map(line => line.number) == glued
    expect left.all(line => line.retied == line.hung)
    expect run == run_command("{row} --glued {glued.map(named => "{named}").join(",")}")
  })
}

test "glue without lengths or times exits with 2" with scenarios {
  check_refused("{twins} --glued 2", 2, "--glued needs --tied or --timed (see --help)")
}

test "a glued entry that's empty, repeated or not a whole number exits with 2" with scenarios {
  entries =
    each("", ",", "1,", ",1", "1,,2", "2,2", "2,1,02", "x", "1.5", "-1", "99999999999999999999")
  check_refused(
    "{tied_twins} --glued={entries}",
    2,
    "--glued has to be conkers' numbers from the list, with commas between them and none repeated "
      + "(see --help)",
  )
}

test "a conker that a second --glued names again exits with 2" with scenarios {
  check_refused(
    "{tied_twins} --glued 2,3 --glued {each("2", "1,03", "4 --glued 3")}",
    2,
    "--glued can't name a conker twice (see --help)",
  )
}

test "glue on a conker that isn't in the row exits with 2, even if the row can't be hung"
    with scenarios {
  check_refused(
    "{tied_twins} --frame {each(600, 20)} --glued {each("0", "5", "1,5", "0,4")}",
    2,
    "--glued takes numbers from 1 to the count of conkers (see --help)",
  )
}

test "a glued string that's too low exits with 1, and the first such conker is named"
    with scenarios {
  measured = each("--tied 561,560,560.000001,900", "--timed 32,30,40,50")
  check_refused(
    "{twins} {measured} --glued {each("4,3,2", "4,3 --glued 2")}",
    1,
    "conker 3 is glued, but hangs too low to keep the clearance. Check its measurement, or try a "
      + "taller frame or a smaller clearance",
  )
}

test "the help has --glued" with scenarios {
  with_tool(() => {
    expect run_command("--help").stdout.contains("\n  --glued N,N,...  ")
  })
}
