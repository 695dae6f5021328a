# Conkers in a Pendulum Wave

Hang a row of conkers so that they swing into a snake, split into groups and line up again. This
command picks each conker's number of swings, and solves its string's length, allowing for the
conker's size and for wide swings. It prints a cutting list and a timetable of the patterns, and
saves an animated SVG of the ideal strings beside the ones that your ruler can measure.

## Run it

    stet build
    tmp/main --frame 600 --angle 25 --cycle 40s --ruler 5 32 30 35 28 31 33 29 34 30 27 32 31 > tmp/list.txt

Read tmp/list.txt, and open conkers.svg in a browser. Then try `--ruler 1` to see what careful
cutting buys. [test/golden/garden.txt](test/golden/garden.txt) is the list for that.

| Argument | What it is |
|-|-|
| `DIAMETER...` | Two or more conkers' sizes in mm, from the longest string to the shortest |
| `--frame MM` | The height of the bar above the ground |
| `--angle DEGREES` | How far from the vertical the strings are let go, up to 90 |
| `--cycle TIME` | How long until the row lines up again, such as `40s` or `1m30s` |
| `--ruler MM` | The smallest step that you can measure. 1/16 inch is `1.5875` |
| `--clearance MM` | The gap to keep above the ground, 10 by default |
| `--svg FILE` | Where to save the animation, conkers.svg by default. An old one is replaced |

It exits with 1 if the row can't be hung, 2 for a wrong argument, and 3 if it can't write its output.
The physics has no air, and weightless strings. [NOTES.md](NOTES.md) has the other choices.

## What's proved
These hold for every row that is planned.
- It has all of your conkers, in order, and each is given exactly one more swing than the last.
- Every string, ideal or rounded, fits the frame with its conker and the clearance. That is checked
  for each string as the row is chosen, and the search is proved to end on a row that isn't too long.
- Every length to cut is a mark on the ruler, within half a step of the ideal length.
- At each announced fraction of the cycle, those swing counts put the row in just that pattern.
- A rounded conker's length and period, as they're handed to the picture, come from the length to cut.
- The list is printed only after the animation has been saved.

## What's only tested
- The physics, including that an ideal string really makes its swings. It's compared with a
  step-by-step simulation of Newton's law.
- That the row is the slowest that fits, and is refused only if none does.
- That no pattern is left out of the timetable, that it's in order, and its verdicts on rounding.
- The printed text and the SVG. Tests read the lengths back from both and compare them, and a script
  plays the SVG in Chromium and checks where each conker is drawn. No other browser was tried.
