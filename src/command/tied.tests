// --tied, and what it has in common with --timed.
import server/scenarios { run_command }
import ../main { check_refused, check_report, saved_picture, with_tool }
import ../picture/drawn { lengths_in }
import ../printed
import ./rows { four, garden, pair }

test "the report for a row whose lengths were measured" with scenarios {
  (name, options, lengths) = each(
    ("garden", "{garden}", "553,510,474,441,407,384,357,336.5,314,297,275,263"),
    ("in_tune", "{four}", "533,483,436,402"),
    ("too_low", "{four} --angle 35 --ruler 2 --clearance 48", "521,473,427,393"),
    ("whole_swing", "{four}", "524,475,394,394"),
    ("coarse_ruler", "{four} --angle 25 --cycle 40s --ruler 10", "530,480,450,410"),
    ("no_way_found", "{garden} --ruler 5", "521,484,446,412,388,355,339,319,303,285,273,247"),
  )

  check_report("retie/{name}", "{options} --tied {lengths}")
}

test "a row that can be tuned at a second try isn't said to need a finer ruler" with scenarios {
  row = "{garden} --ruler 5"
  with_tool(() => {
    first = run_command("{row} --tied 521,484,446,412,388,355,339,319,303,285,273,247").stdout
    retied = printed.reties(first).map(line => "{line.retied}").join(",")
    expect run_command("{row} --tied {retied}").stdout.contains("\nThe row is then in tune.\n")
    expect first.contains(
      "\nNo way was found to tune the row with this ruler. A finer one may help.\n"
    )
  })
}

test "the saved animation shows the row that was measured" with scenarios {
  measured = each("--tied 524.84,464.82,430.46,405.05", "--timed 30.03,29.7,30.067,30.4")
  with_tool(() => {
    expect run_command("{four} {measured}").exit_code == 0
    svg = saved_picture()
    expect lengths_in(svg, "rounded") == [524, 475, 428, 394]
    expect lengths_in(svg, "hung") == [524.84, 464.82, 430.46, 405.05]
    expect lengths_in(svg, "retied") == [524.84, 475.82, 430.46, 395.05]
  })
}

test "a bad length in --tied exits with 2" with scenarios {
  length = each("0", "-1", "", "x", "nan", "1.0000001", "1000000000000.000001", "1e99")
  check_refused(
    "{four} --tied {each("{length},475,428,394", "524,475,428,{length}")}",
    2,
    "--tied has to be lengths above 0 and at most 1e12 mm, with at most 6 decimal places and "
      + "commas between them (see --help)",
  )
}

test "a wrong count of lengths exits with 2, even if the row can't be hung" with scenarios {
  check_refused(
    "{four} --frame {each(600, 20)} --tied {each("524,475,428", "524,475,428,394,360")}",
    2,
    "--tied needs one length per conker (see --help)",
  )
}

fn long_row(size: Int, option: Str, measure: Str) -> Text {
  "--frame 600 --angle 25 --cycle 200s --ruler 1{" 30".repeat(size)} "
    + "{option} {List.filled(size, measure).join(",")}"
}

test "101 conkers are too many to tune" with scenarios {
  option = each("--tied", "--timed")
  check_refused(long_row(101, option, "200"), 2, "{option} takes at most 100 conkers (see --help)")
}

test "lengths and times together exit with 2" with scenarios {
  check_refused(
    each(
      "{four} --tied 524,475,428,394 --timed 30,30,30,30",
      "{pair} --tied 524,475 --timed 30,30",
    ),
    2,
    "--tied and --timed can't be used together (see --help)",
  )
}
