"""Checks that all of a picture plays by one clock, for the scripts to share."""
import time

from program import run

# Paints each frame's time, in microseconds, as the colors of the first two pixels. It also holds
# each frame up, as a slow machine would, which pulls a browser's clocks further apart.
STAMP = """
const svg = document.documentElement, [clock] = document.getAnimations();
const dots = [0, 1].map(() => svg.appendChild(document.createElementNS(svg.namespaceURI, "rect")));
await new Promise(stamped => requestAnimationFrame(function stamp() {
  const digits = Math.round(clock.currentTime * 1000).toString(16).padStart(12, "0");
  dots.forEach((dot, at) => dot.style = `x: ${at}px; y: ${svg.viewBox.baseVal.y}px;
    width: 1px; height: 1px; fill: #${digits.substr(6 * at, 6)}`);
  for (const start = Date.now(); Date.now() < start + 50;);
  if (clock.playState == "running") requestAnimationFrame(stamp);
  stamped();
}));
"""


def check_looks_as_when_paused(screen, playing, ms):
    screen.pause(ms)
    paused = screen.pixels()
    width, height = screen.size
    rows = range(1, height)  # The first has the stamp.

    # A page reads its clock to only 0.1 ms, so an edge may be shaded a little differently.
    wrong = [(x, y) for y in rows if playing[y] != paused[y] for x in range(width)
             if max(abs(a - b) for a, b in zip(playing[y][x], paused[y][x])) > 128]
    assert not wrong, f"at {ms:.1f} ms, {len(wrong)} pixels are wrong, such as {wrong[0]}"


def check_frame_shows_one_moment(screen):
    """A frame that's caught in play looks just as the animation does when it's paused then."""
    screen.run(STAMP)
    playing = screen.pixels()
    micros = int.from_bytes(bytes(playing[0][0] + playing[0][1]), "big")
    check_looks_as_when_paused(screen, playing, micros / 1000)


def check_all_start_together(screen):
    starts = screen.run("""
      const animations = await Promise.all(document.getAnimations().map(one => one.ready));
      return [...new Set(animations.map(one => one.startTime))];""")
    assert len(starts) == 1, f"things are let go at each of these ms: {starts}"


def check_plays_as_one_however_it_arrives(screen, arguments, piece_count):
    svg = run(arguments).svg
    size = len(svg) // piece_count + 1
    screen.open_slowly([svg[at:at + size] for at in range(0, len(svg), size)])
    check_all_start_together(screen)
    time.sleep(2)
    check_frame_shows_one_moment(screen)
