#!/usr/bin/env python3
"""Plays the animation in Chromium, and checks where each conker is drawn.

The rounded conkers have to be where Newton's law puts the lengths on the printed cutting list, and
the ideal ones have to be in the printed groups. In every view, a conker has to be on the end of its
string, and a ring on its ideal conker. The timeline has to point at the pattern that's showing.
With --tied, the rows as hung and as retied have to be where their printed lengths put them too.
"""
import json
import math
import os
import re
import subprocess
from fractions import Fraction

from program import run
from screen import skip_without_chromium

RELEASE, CYCLE = 52.5, 30.5
SIZES = ["31.5", "30", "35.25", "28", "31", "33.3", "29", "34"]
ROW = f"--frame 700 --angle {RELEASE} --cycle {CYCLE}s --ruler 5 {' '.join(SIZES)}"

# For each moment, this reads the string's angle from the end, and the conker's offset from above.
# It also reads where each shape is in its panel, once the styles have moved it.
PROBE = """
const shapes = (panel, selector, points) => {
  const root = document.getElementById(panel);
  return [...root.querySelectorAll(selector)].map(shape => {
    const matrix = root.getCTM().inverse().multiply(shape.getCTM());
    return points(shape).map(([x, y]) => new DOMPoint(x, y).matrixTransform(matrix))
      .map(point => [point.x, point.y]);
  });
};
const ends = line => ["1", "2"].map(end => ["x", "y"].map(axis => line[axis + end].baseVal.value));
const centerAndTop = shape => {
  const box = shape.getBBox(), x = box.x + box.width / 2;
  return [[x, box.y + box.height / 2], [x, box.y]];
};
const view = (panel, bar, string, moving) => ({
  bar: shapes(panel, bar, centerAndTop)[0][0],
  strings: shapes(panel, string, ends),
  conkers: shapes(panel, `${moving} use`, centerAndTop),
  rings: shapes(panel, `${moving} .ring`, centerAndTop),
});
const pose = panel => ({
  angles: [...document.querySelectorAll(`#${panel} .swing:has(.string)`)].map(conker => {
    const matrix = new DOMMatrix(getComputedStyle(conker).transform);
    return Math.atan2(matrix.b, matrix.a) * 180 / Math.PI;
  }),
  offsets: [...document.querySelectorAll(`#${panel} .sway:has(use)`)].map(conker =>
    new DOMMatrix(getComputedStyle(conker).transform).f),
  end: view(panel, ":scope > g > circle", ".swing .string", ".swing"),
  above: view(panel, ".wood:not([opacity])", ".stretch", ".sway"),
});
const timeline = () => {
  const marker = document.querySelector(".marker");
  const track = marker.parentNode.querySelector(".wood").getBBox();
  return {
    part: (new DOMMatrix(getComputedStyle(marker).transform).e - track.x) / track.width,
    glows: [...document.querySelectorAll(".glow")].map(card => +getComputedStyle(card).opacity),
  };
};
const fixedStrokes = () => [...document.querySelectorAll("svg *")]
  .filter(shape => getComputedStyle(shape).vectorEffect != "none")
  .map(shape => [shape.outerHTML, [..."abcd"].map(entry => shape.getCTM()[entry])]);
document.body.textContent = JSON.stringify(moments.map(seconds => {
  for (const animation of document.getAnimations()) animation.currentTime = seconds * 1000;
  return {
    ideal: pose("ideal"),
    rounded: pose("rounded"),
    tuned: ["hung", "retied"].filter(panel => document.getElementById(panel)).map(pose),
    timeline: timeline(),
    fixed_strokes: fixedStrokes(),
  };
}));
"""


def newton(string, diameter, seconds):
    """The angle in degrees after this time, by leapfrog steps."""
    arm, radius = (string + diameter / 2) / 1000, diameter / 2000
    pull = 9.80665 * arm / (arm**2 + 0.4 * radius**2)
    steps = int(seconds * 2000) + 1
    step, angle, speed = seconds / steps, math.radians(RELEASE), 0
    for _ in range(steps):
        angle += speed * step / 2
        speed -= pull * math.sin(angle) * step
        angle += speed * step / 2
    return math.degrees(angle)


def play(svg, moments):
    with open("page.html", "w", encoding="utf-8") as page:
        page.write(f"<!doctype html><meta charset=utf-8><body>{svg.decode()}")
        page.write(f"<script>const moments = {moments};{PROBE}</script>")
    browser = ["chromium", "--headless", "--no-sandbox", "--user-data-dir=profile", "--dump-dom"]
    dom = subprocess.check_output(
        browser + ["file://" + os.path.abspath("page.html")], encoding="utf-8", timeout=120)
    return json.loads(re.search("<body>(.*?)\n?</body>", dom, re.S)[1])


def check_swings(panel, released, lengths, seconds):
    for at, (length, size) in enumerate(zip(lengths, SIZES, strict=True)):
        expected = newton(length, float(size), seconds)
        assert abs(panel["angles"][at] - expected) < 0.05, (seconds, at, expected, panel)

        out = math.sin(math.radians(expected)) / math.sin(math.radians(RELEASE))
        released_at = released["offsets"][at]
        assert abs(panel["offsets"][at] / released_at - out) < 0.002, (seconds, at, out, panel)


def check_strings(view, is_from_above, where):
    """Each string runs from the bar to its conker's top, or from above, to its center."""
    assert len(view["strings"]) == len(SIZES), where
    for (start, end), (center, top) in zip(view["strings"], view["conkers"], strict=True):
        bar = (center[0], view["bar"][1]) if is_from_above else view["bar"]
        assert math.dist(start, bar) < 0.01, (where, start, bar)
        assert math.dist(end, center if is_from_above else top) < 0.01, (where, end, center, top)


def check_rings(rings, ideal_conkers, where):
    for ring, conker in zip(rings, ideal_conkers, strict=True):
        assert max(map(math.dist, ring, conker)) < 0.01, (where, ring, conker)


def check_timeline(timeline, seconds, moments):
    """The marker is at this moment, and only its card glows. A cycle's ends are one moment."""
    def is_now(part):
        return abs(math.remainder(part - seconds / CYCLE, 1)) < 1e-5

    assert is_now(timeline["part"]), (seconds, timeline)
    for moment, glow in zip(moments, timeline["glows"], strict=True):
        assert abs(glow - (1 if is_now(moment / CYCLE) else 0)) < 0.001, (seconds, timeline)


def check_none_is_squashed(fixed_strokes, seconds):
    """A shape whose stroke keeps its width is only ever moved, turned or scaled evenly.

    A browser makes room for such a stroke by undoing the shape's transform. The flatter the shape,
    the more memory that takes, until there's none left to paint the rest of the picture.
    """
    for shape, (a, b, c, d) in fixed_strokes:
        assert math.dist((a, b), (d, -c)) < 1e-6 * math.hypot(a, b), (seconds, shape, (a, b, c, d))


def check_ringed_panel(panel, released, ideal, lengths, seconds):
    """The panel swings these lengths, and its rings are on the ideal panel's conkers."""
    assert len(panel["angles"]) == len(SIZES)
    check_swings(panel, released, lengths, seconds)
    for view in ["end", "above"]:
        where = (seconds, lengths, view)
        check_strings(panel[view], view == "above", where)
        check_rings(panel[view]["rings"], ideal[view]["conkers"], where)


def check_ideal_panel(panel, in_step, seconds):
    angles = panel["angles"]
    assert len(angles) == len(SIZES)
    for view in ["end", "above"]:
        check_strings(panel[view], view == "above", (seconds, "ideal", view))

    if in_step == "all":
        assert all(abs(angle - RELEASE) < 0.01 for angle in angles), (seconds, angles)
    elif in_step != "none":
        for group in in_step.split("|"):
            together = [angles[int(number) - 1] for number in group.split()]
            assert max(together) - min(together) < 0.01, (seconds, group, angles)


def read_cuts(report):
    cutting_list, _ = report.split("WHAT TO WATCH FOR")
    cuts = re.findall(r"^ +\d+ +[\d.]+ +\d+ +\S+ +(\d+) ", cutting_list, re.M)
    assert len(cuts) == 8, report
    return [float(cut) for cut in cuts]


def read_timetable(report):
    """Each pattern's time in seconds, and who is in step then."""
    _, timetable = report.partition("WHAT TO RETIE")[0].split("WHAT TO WATCH FOR")
    events = re.findall(r"^ +([\d/]+) .* \d\.\d{3}  (.*)$", timetable, re.M)
    assert len(events) == 9, report
    return [float(Fraction(at) * CYCLE) for at, _ in events], [in_step for _, in_step in events]


def read_reties(report):
    """The lengths as hung, and as retied."""
    lines = re.findall(r"^ +\d+ +(\S+) +\S+ +(\S+) +\S+  (?:leave|shorten|lengthen)", report, re.M)
    return [float(hung) for hung, _ in lines], [float(retied) for _, retied in lines]


def check_planned_row():
    report, svg = run(ROW)
    cuts = read_cuts(report)
    moments, groupings = read_timetable(report)
    poses = play(svg, moments)
    for seconds, in_step, pose in zip(moments, groupings, poses, strict=True):
        check_ideal_panel(pose["ideal"], in_step, seconds)
        check_ringed_panel(pose["rounded"], poses[0]["rounded"], pose["ideal"], cuts, seconds)
        check_timeline(pose["timeline"], seconds, moments)
        check_none_is_squashed(pose["fixed_strokes"], seconds)


def check_measured_row():
    # No string that fits is longer than the plan's first, so all four panels have one scale.
    slips = [-9, 0, 11.5, 900, -20, 0.25, 3, -7]
    tied = [cut + slip for cut, slip in zip(read_cuts(run(ROW).report), slips, strict=True)]
    report, svg = run(f"{ROW} --tied {','.join(map(str, tied))}")
    hung, retied = read_reties(report)
    assert hung == tied, report

    moments, _ = read_timetable(report)
    poses = play(svg, moments)
    for seconds, pose in zip(moments, poses, strict=True):
        check_none_is_squashed(pose["fixed_strokes"], seconds)
        panels = zip(pose["tuned"], poses[0]["tuned"], [hung, retied], strict=True)
        for panel, released, lengths in panels:
            check_ringed_panel(panel, released, pose["ideal"], lengths, seconds)


skip_without_chromium()
check_planned_row()
check_measured_row()
