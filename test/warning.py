#!/usr/bin/env python3
"""Checks in Chromium that the picture's warning stands out, is whole, and covers nothing."""
from program import GARDEN, show
from screen import Screen, is_inside, skip_without_chromium

# With almost no string, these reach as far above the bar as a conker can.
GIANTS = "--frame 312 --angle 90 --cycle 1000s --ruler 0.1 300 300"


def check_warning(screen, arguments):
    report = show(screen, arguments)
    screen.pause(0)  # The conkers are highest at the release.
    [band], sentences = screen.boxes("#warning rect"), screen.boxes("#warning text")
    assert [sentence["text"] for sentence in sentences] == report.splitlines()[-2:], sentences

    window = screen.window_box()
    assert is_inside(band, window), band
    assert all(is_inside(sentence, band) for sentence in sentences), (sentences, band)
    assert sentences[0]["bottom"] <= sentences[1]["top"], sentences

    # These are the title, the summary, the two panels and the timeline.
    others = screen.boxes("svg > text, svg > g:not(#warning)")
    assert len(others) == 5, others
    for other in others:
        assert is_inside(other, {**window, "top": band["bottom"]}), (other, band)

    rows = screen.pixels()
    for box in sentences:
        painted = [pixel for row in rows[int(box["top"]):int(box["bottom"])]
                   for pixel in row[int(box["left"]):int(box["right"])]]
        white = sum(min(pixel) > 200 for pixel in painted) / len(painted)
        red = sum(r > 2 * max(g, b) for r, g, b in painted) / len(painted)
        assert white > 0.03 and red > 0.5, f"{box['text']} is {white:.0%} white on {red:.0%} red"


skip_without_chromium()
with Screen() as screen:
    for row in [f"{GARDEN} --angle 30.001 --ruler 0.5", GIANTS]:
        check_warning(screen, row)
