#!/usr/bin/env python3
"""Takes screenshots in Chromium while the animation is playing, and checks their pixels.

browser.py reads where each shape is laid out. That can be right while the screen is wrong, since a
browser may paint some animations by one clock and the rest by another.
"""
import os
import shutil
import subprocess
import sys
import time

from screen import Screen

GARDEN = "--frame 600 --angle 25 --cycle 40s 32 30 35 28 31 33 29 34 30 27 32 31"
CROWD = "--frame 2000 --angle 90 --cycle 90s" + " 30" * 30

# Paints each frame's time, in microseconds, as the colors of the first two pixels. It also holds
# each frame up, as a slow machine would, which pulls a browser's clocks further apart.
STAMP = """
const svg = document.documentElement, [clock] = document.getAnimations();
const dots = [0, 1].map(() => svg.appendChild(document.createElementNS(svg.namespaceURI, "rect")));
await new Promise(stamped => requestAnimationFrame(function stamp() {
  const digits = Math.round(clock.currentTime * 1000).toString(16).padStart(12, "0");
  dots.forEach((dot, at) => dot.style = `x: ${at}px; y: ${svg.viewBox.baseVal.y}px;
    width: 1px; height: 1px; fill: #${digits.substr(6 * at, 6)}`);
  for (const start = Date.now(); Date.now() < start + 50;);
  if (clock.playState == "running") requestAnimationFrame(stamp);
  stamped();
}));
"""

PAUSE = """
for (const animation of document.getAnimations()) {
  animation.pause();
  animation.currentTime = %f;
}
await new Promise(painted => requestAnimationFrame(() => requestAnimationFrame(painted)));
"""

# Holds the animation at a moment, though the browser still takes it to be playing.
LINGER = """
for (const animation of document.getAnimations()) {
  animation.playbackRate = 1e-9;
  animation.currentTime = %f;
}
await new Promise(painted => requestAnimationFrame(() => requestAnimationFrame(painted)));
"""


def save(arguments):
    subprocess.run([os.environ["PROGRAM"], *arguments.split()], check=True, capture_output=True)
    with open("conkers.svg", "rb") as svg:
        return svg.read()


def play(screen, arguments):
    save(arguments)
    screen.open("conkers.svg")
    time.sleep(2)  # By now the row has spread out, so some conkers are moving each way.


def check_rings_show_no_drift_when_there_is_none(screen):
    play(screen, f"--ruler 0.000001 {GARDEN}")
    rows = screen.pixels()
    for at in range(12):
        # This is one conker's lane, in the rounded row from above.
        middle = round(530 + (at + 0.5) * 430 / 12)
        lane = [(y, *rows[y][x]) for y in range(453, 592) for x in range(middle - 14, middle + 15)]
        conker_bottom = max(y for y, _, _, blue in lane if blue < 90)
        ring_bottom = max(y for y, red, _, blue in lane if blue > red)

        # The ring's stroke, and the shading at its edge, take up two pixels.
        gap = ring_bottom - conker_bottom
        assert gap <= 2, f"ring {at + 1} is {gap} pixels below its conker"


def check_looks_as_when_paused(screen, playing, ms):
    screen.run(PAUSE % ms)
    paused = screen.pixels()
    width, height = screen.size
    rows = range(1, height)  # The first has the stamp.

    # A page reads its clock to only 0.1 ms, so an edge may be shaded a little differently.
    wrong = [(x, y) for y in rows if playing[y] != paused[y] for x in range(width)
             if max(abs(a - b) for a, b in zip(playing[y][x], paused[y][x])) > 128]
    assert not wrong, f"at {ms:.1f} ms, {len(wrong)} pixels are wrong, such as {wrong[0]}"


def check_frame_shows_one_moment(screen):
    """A frame that's caught in play looks just as the animation does when it's paused then."""
    screen.run(STAMP)
    playing = screen.pixels()
    micros = int.from_bytes(bytes(playing[0][0] + playing[0][1]), "big")
    check_looks_as_when_paused(screen, playing, micros / 1000)


def check_marker_keeps_time_with_the_row(screen):
    play(screen, "--frame 600 --angle 25 --cycle 4s --ruler 1 32 30 35")  # The marker is fast here.
    check_frame_shows_one_moment(screen)


def check_nothing_vanishes_as_conkers_pass_under_the_bar(screen):
    """At a quarter of the cycle, every other ideal conker hangs straight down."""
    save(f"--ruler 5 {GARDEN}")
    screen.open("conkers.svg")
    screen.run(LINGER % 10_000.0001)
    check_looks_as_when_paused(screen, screen.pixels(), 10_000.05)


def check_all_start_together(screen):
    starts = screen.run("""
      const animations = await Promise.all(document.getAnimations().map(one => one.ready));
      return [...new Set(animations.map(one => one.startTime))];""")
    assert len(starts) == 1, f"things are let go at each of these ms: {starts}"


def check_rows_start_together_when_one_arrives_late(screen):
    svg = save(f"--ruler 5 {GARDEN}")
    cut = svg.index(b'<g id="rounded"')
    screen.open_slowly([svg[:cut], svg[cut:]])
    check_all_start_together(screen)


def check_plays_as_one_however_it_arrives(screen, arguments, piece_count):
    svg = save(arguments)
    size = len(svg) // piece_count + 1
    screen.open_slowly([svg[at:at + size] for at in range(0, len(svg), size)])
    check_all_start_together(screen)
    time.sleep(2)
    check_frame_shows_one_moment(screen)


if __name__ == "__main__":
    if not shutil.which("chromium"):
        with open(os.environ["SKIP_FILE"], "w") as reason:
            reason.write("Chromium isn't installed")
        sys.exit(0)

    with Screen() as screen:
        check_rings_show_no_drift_when_there_is_none(screen)
        check_marker_keeps_time_with_the_row(screen)
        check_nothing_vanishes_as_conkers_pass_under_the_bar(screen)
        check_rows_start_together_when_one_arrives_late(screen)
        for row in [f"--ruler 5 {GARDEN}", f"--ruler 25 {CROWD}"]:
            for piece_count in [1, 20]:
                check_plays_as_one_however_it_arrives(screen, row, piece_count)
