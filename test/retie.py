#!/usr/bin/env python3
"""Checks in Chromium that what to retie can be read, and that no string spoils the picture.

It also checks that the panels as hung and as retied play in time with the others.
"""
import re

from playback import check_plays_as_one_however_it_arrives
from program import GARDEN, show
from screen import Screen, is_inside, skip_without_chromium

IN_INCHES = f"{GARDEN} --ruler 1.5875"
NEAR = "553,510,474,441,{},384,357,336.5,314,297,275,263"

# All twelve have to be retied, and the words for each are as long as they can be.
LONGEST = ",".join(["999999999999.999999"] * 12)


def check_instructions(screen, arguments, count):
    report = show(screen, arguments)
    told = re.findall(r"^ +(\d+) .*  ((?:shorten|lengthen) .*)$", report, re.M)
    assert len(told) == count, report

    screen.pause(0)
    [card], lines, lanes, numbers, conkers = [screen.boxes(f"#hung {selector}") for selector in
        [".card", ".instruction text", ".lane", "text[y='84']", ".sway use"]]
    assert [line["text"] for line in lines] == [f"Conker {at}: {what}" for at, what in told], lines

    assert is_inside(card, screen.window_box()), card
    for above, line in zip([lanes[0], *lines], lines):
        assert is_inside(line, card) and line["top"] >= above["bottom"], (line, above, card)
        assert line["height"] >= 14, line

    for (at, _), lane in zip(told, lanes, strict=True):
        for shapes in [numbers, conkers]:
            assert [n + 1 for n, shape in enumerate(shapes) if is_inside(shape, lane)] == [int(at)]


def check_low_string_stays_in_its_view(screen, angle, length):
    """Outside the view from the end, it's painted just as if that string weren't there."""
    show(screen, f"{IN_INCHES} --angle {angle} --tied {NEAR.format(length)}")
    [card], [grass] = [screen.boxes(f"#hung {selector}") for selector in [".card", ".grass"]]
    screen.pause(300)
    painted = screen.pixels()
    screen.run("""document.querySelectorAll("#hung .swing:has(use)")[4].remove();""")
    screen.pause(300)
    without = screen.pixels()

    changed = [(x, y) for y, row in enumerate(painted) if row != without[y]
               for x in range(len(row)) if row[x] != without[y][x]]
    assert len(changed) > 100, f"a string of {length} mm isn't drawn"
    for x, y in changed:
        assert card["left"] <= x < card["right"] and card["top"] <= y < grass["bottom"], (length, x, y)


skip_without_chromium()
with Screen() as screen:
    check_instructions(screen, f"{IN_INCHES} --angle 25 --tied {NEAR.format(407)}", 6)
    check_instructions(screen, f"{IN_INCHES} --angle 90 --tied {LONGEST}", 12)
    for angle, length in [(25, 4070), (90, 700), (25, "1e12")]:
        check_low_string_stays_in_its_view(screen, angle, length)

    low = "--tied 553,510,474,441,1e12,384,357,336.5,3140,297,275,263"
    check_plays_as_one_however_it_arrives(screen, f"{GARDEN} {low}", 20)
