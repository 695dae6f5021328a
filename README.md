# Conkers in a Pendulum Wave

Hang a row of conkers so that they swing into a snake, split into groups and line up again. This
command picks each conker's number of swings, and solves its string's length, allowing for the
conker's size and for wide swings. It prints a cutting list and a timetable of the patterns, and
saves an animated SVG of the ideal strings beside the ones that your ruler can measure.

## Run it

    stet build
    tmp/main --frame 600 --angle 25 --cycle 40s --ruler 5 32 30 35 28 31 33 29 34 30 27 32 31 > tmp/list.txt

Read tmp/list.txt, and open conkers.svg in a browser. Then try `--ruler 1` to see what careful
cutting buys. [test/golden/garden.txt](test/golden/garden.txt) is the list for that.

| Argument | What it is |
|-|-|
| `DIAMETER...` | Two or more conkers' sizes in mm, from the slowest swinger to the fastest |
| `--frame MM` | The height of the bar above the ground |
| `--angle DEGREES` | How far from the vertical the strings are let go, up to 90 |
| `--cycle TIME` | How long until the row lines up again, such as `40s` or `1m30s` |
| `--ruler MM` | The smallest step that you can measure. 1/16 inch is `1.5875` |
| `--clearance MM` | The gap to keep above the ground, 10 by default |
| `--svg FILE` | Where to save the animation, conkers.svg by default. An old one is replaced |

It exits with 1 if the row can't be hung, 2 for a wrong argument, and 3 if it can't write its output.
The physics has no air, and weightless strings. [NOTES.md](NOTES.md) has the other choices.

## Wide releases
The verdicts "clear", "ragged" and "lost" count only the rounding of the strings. Air shrinks wide
swings, so real patterns may be more ragged than that. When the angle is above 30°, the list and the
picture both warn of it, and the command still exits with 0. That limit is a rule of thumb, from a
rough simulation with assumed weights.

## What's proved
These hold for every row that is planned. Most proofs stop at the numbers that are handed to the list
and the picture. Printing and drawing those is only tested.
- The row has all of your conkers, in order, and each is given exactly one more swing than the last.
- Every string, ideal or rounded, fits the frame with its conker and the clearance. That is checked
  for each string as the row is chosen, and the search is proved to end on a row that isn't too long.
- The list has a line that gives that same clearance. How its digits are written is only tested.
- A warning is called for above 30°, and at no other angle, and the list then ends with it.
- Every length to cut is a mark on the ruler, within half a step of the ideal length. A tie goes to
  the longer mark.
- An ideal conker's period is the cycle over its swings, and its length is the one that the physics
  solves for that period. A rounded conker has the length to cut, and the period that the physics
  gives for that length. That the physics is right is only tested.
- The timetable has the release, the reunion and every snake and split that NOTES.md calls for,
  once each and in order, and nothing else.
- At each announced fraction of the cycle, the swing counts put the row in just that pattern. Its
  time in seconds is that fraction of the cycle, but for a float's rounding.
- "In step" follows from the swing counts. A split lists every conker, and two share a group only if
  they're in step, and always if they are. "All" and "none" are true whenever they're given.
- The list is printed only after the animation of the same plan has been saved. Apart from the help,
  nothing else goes to standard output, and no run succeeds without printing its list.

## What's only tested
Most of these tests run on generated setups, whose frames, clearances, sizes, angles and cycles have
fractions. They have up to 20 conkers, on a frame of up to about 3 m.
- The physics, including that an ideal string really makes its swings. It's compared with a
  step-by-step simulation of Newton's law.
- That the row is planned for the numbers that you typed, is the slowest that fits, and is refused
  only if none does.
- The printed text, with its drift, scatter and verdicts. Tests read every column back, and check it
  against the setup and the other columns. They also try a row of each size from 2 to 61.
- The SVG. Tests read back that both panels swing the printed lengths, that each conker is on the end
  of its string and each ring on its ideal conker, and that the timeline matches the timetable.
- The warning's words, that the picture shows them above 30°, and that neither it nor the list does
  otherwise. A script checks on two rows in Chromium that they're whole and cover nothing.
- The animation as it plays. A script steps one row through its patterns in Chromium, and checks where
  each conker, string and ring is laid out, and where the timeline points. Another checks on a few rows
  that everything starts together, even if the file arrives slowly, and that a frame caught in play
  looks like the paused one. No other browser was tried.
- That the animation is saved where you asked, and never over the file that the list is going to.
