// --svg, and saving the animation.
import server/scenarios { check_all_or_nothing, read_file, run_command }
import ../main { check_refused, saved_picture, with_tool }
import ./rows { garden, pair }

test "the animation is saved as conkers.svg, or where --svg says" with scenarios {
  with_tool(() => {
    expect run_command("{garden} --svg mine.svg").exit_code == 0
    expect read_file("conkers.svg") is none
    expect run_command(garden).exit_code == 0
    expect saved_picture().starts_with("<svg ")
    expect read_file("conkers.svg") == read_file("mine.svg")
  })
}

test "no list is printed unless its animation was saved" with scenarios {
  check_refused(
    "{each(garden, pair)} --svg shed/wave.svg",
    3,
    `can't save the animation: "shed/wave.svg": no such file or folder`,
  )
}

test "whatever fails, the animation is the old one or the new one" with scenarios {
  with_tool(() => {
    expect run_command("{garden} --ruler 5").exit_code == 0
    check_all_or_nothing(garden)
  })
}
