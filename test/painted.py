#!/usr/bin/env python3
"""Takes screenshots in Chromium while the animation is playing, and checks their pixels.

browser.py reads where each shape is laid out. That can be right while the screen is wrong, since a
browser may paint some animations by one clock and the rest by another.
"""
import os
import shutil
import subprocess
import sys
import time

from screen import Screen

GARDEN = "--frame 600 --angle 25 --cycle 40s 32 30 35 28 31 33 29 34 30 27 32 31"


def play(screen, arguments):
    subprocess.run([os.environ["PROGRAM"], *arguments.split()], check=True, capture_output=True)
    screen.open("conkers.svg")
    time.sleep(2)  # By now the row has spread out, so some conkers are moving each way.


def check_rings_show_no_drift_when_there_is_none(screen):
    play(screen, f"--ruler 0.000001 {GARDEN}")
    rows = screen.pixels()
    for at in range(12):
        # This is one conker's lane, in the rounded row from above.
        middle = round(530 + (at + 0.5) * 430 / 12)
        lane = [(y, *rows[y][x]) for y in range(453, 592) for x in range(middle - 14, middle + 15)]
        conker_bottom = max(y for y, _, _, blue in lane if blue < 90)
        ring_bottom = max(y for y, red, _, blue in lane if blue > red)

        # The ring's stroke, and the shading at its edge, take up two pixels.
        gap = ring_bottom - conker_bottom
        assert gap <= 2, f"ring {at + 1} is {gap} pixels below its conker"


if not shutil.which("chromium"):
    with open(os.environ["SKIP_FILE"], "w") as reason:
        reason.write("Chromium isn't installed")
    sys.exit(0)

with Screen() as screen:
    check_rings_show_no_drift_when_there_is_none(screen)
