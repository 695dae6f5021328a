#!/usr/bin/env python3
"""Takes screenshots in Chromium while the animation is playing, and checks their pixels.

browser.py reads where each shape is laid out. That can be right while the screen is wrong, since a
browser may paint some animations by one clock and the rest by another.
"""
import time

from playback import (check_all_start_together, check_frame_shows_one_moment,
                      check_looks_as_when_paused, check_plays_as_one_however_it_arrives)
from program import GARDEN, run, show
from screen import Screen, skip_without_chromium

CROWD = "--frame 2000 --angle 90 --cycle 90s --ruler 25" + " 30" * 30

# Holds the animation at a moment, though the browser still takes it to be playing.
LINGER = """
for (const animation of document.getAnimations()) {
  animation.playbackRate = 1e-9;
  animation.currentTime = %f;
}
await new Promise(painted => requestAnimationFrame(() => requestAnimationFrame(painted)));
"""


def play(screen, arguments):
    show(screen, arguments)
    time.sleep(2)  # By now the row has spread out, so some conkers are moving each way.


def check_rings_show_no_drift_when_there_is_none(screen):
    play(screen, f"{GARDEN} --ruler 0.000001")
    rows = screen.pixels()
    for at in range(12):
        # This is one conker's lane, in the rounded row from above.
        middle = round(530 + (at + 0.5) * 430 / 12)
        lane = [(y, *rows[y][x]) for y in range(453, 592) for x in range(middle - 14, middle + 15)]
        conker_bottom = max(y for y, _, _, blue in lane if blue < 90)
        ring_bottom = max(y for y, red, _, blue in lane if blue > red)

        # The ring's stroke, and the shading at its edge, take up two pixels.
        gap = ring_bottom - conker_bottom
        assert gap <= 2, f"ring {at + 1} is {gap} pixels below its conker"


def check_marker_keeps_time_with_the_row(screen):
    play(screen, "--frame 600 --angle 25 --cycle 4s --ruler 1 32 30 35")  # The marker is fast here.
    check_frame_shows_one_moment(screen)


def check_nothing_vanishes_as_conkers_pass_under_the_bar(screen):
    """At a quarter of the cycle, every other ideal conker hangs straight down."""
    show(screen, f"{GARDEN} --ruler 5")
    screen.run(LINGER % 10_000.0001)
    check_looks_as_when_paused(screen, screen.pixels(), 10_000.05)


def check_rows_start_together_when_one_arrives_late(screen):
    svg = run(f"{GARDEN} --ruler 5").svg
    cut = svg.index(b'<g id="rounded"')
    screen.open_slowly([svg[:cut], svg[cut:]])
    check_all_start_together(screen)


skip_without_chromium()
with Screen() as screen:
    check_rings_show_no_drift_when_there_is_none(screen)
    check_marker_keeps_time_with_the_row(screen)
    check_nothing_vanishes_as_conkers_pass_under_the_bar(screen)
    check_rows_start_together_when_one_arrives_late(screen)
    for row in [f"{GARDEN} --ruler 5", CROWD]:
        for piece_count in [1, 20]:
            check_plays_as_one_however_it_arrives(screen, row, piece_count)
