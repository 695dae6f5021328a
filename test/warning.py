#!/usr/bin/env python3
"""Checks in Chromium that the picture's warning stands out, is whole, and covers nothing."""
import os
import shutil
import subprocess
import sys

from screen import Screen

GARDEN = "--frame 600 --angle 30.001 --cycle 40s --ruler 0.5 32 30 35 28 31 33 29 34 30 27 32 31"

# With almost no string, these reach as far above the bar as a conker can.
GIANTS = "--frame 312 --angle 90 --cycle 1000s --ruler 0.1 300 300"

# Reads where everything is at the release, when the conkers are highest.
LAYOUT = """
for (const animation of document.getAnimations()) {
  animation.pause();
  animation.currentTime = 0;
}
const boxes = selector => [...document.querySelectorAll(selector)]
  .map(shape => ({...shape.getBoundingClientRect().toJSON(), text: shape.textContent}));
return ["#warning rect", "#warning text", "svg > text, svg > g:not(#warning)"].map(boxes);
"""


def is_inside(inner, outer):
    return (outer["left"] <= inner["left"] < inner["right"] <= outer["right"]
            and outer["top"] <= inner["top"] < inner["bottom"] <= outer["bottom"])


def check_warning(screen, arguments):
    report = subprocess.check_output([os.environ["PROGRAM"], *arguments.split()], encoding="utf-8")
    screen.open("conkers.svg")
    [band], sentences, others = screen.run(LAYOUT)
    assert [sentence["text"] for sentence in sentences] == report.splitlines()[-2:], sentences

    width, height = screen.size
    window = {"left": 0, "top": 0, "right": width, "bottom": height}
    assert is_inside(band, window), band
    assert all(is_inside(sentence, band) for sentence in sentences), (sentences, band)
    assert sentences[0]["bottom"] <= sentences[1]["top"], sentences

    # These are the title, the summary, the two panels and the timeline.
    assert len(others) == 5, others
    for other in others:
        assert is_inside(other, {**window, "top": band["bottom"]}), (other, band)

    rows = screen.pixels()
    for box in sentences:
        painted = [pixel for row in rows[int(box["top"]):int(box["bottom"])]
                   for pixel in row[int(box["left"]):int(box["right"])]]
        white = sum(min(pixel) > 200 for pixel in painted) / len(painted)
        red = sum(r > 2 * max(g, b) for r, g, b in painted) / len(painted)
        assert white > 0.03 and red > 0.5, f"{box['text']} is {white:.0%} white on {red:.0%} red"


if not shutil.which("chromium"):
    with open(os.environ["SKIP_FILE"], "w") as reason:
        reason.write("Chromium isn't installed")
    sys.exit(0)

with Screen() as screen:
    for row in [GARDEN, GIANTS]:
        check_warning(screen, row)
