# Conkers in a Pendulum Wave

A row of conkers, hung from one bar on strings of just the right lengths, swings into a snake, splits into
groups and lines up again. This command helps a family to build one. You tell it about your frame, your
conkers and your ruler. It prints a list of the strings to cut and a timetable of the patterns, and it saves
an animation of the row. Once the row is hung, it can also tell you which strings to retie.

## Plan a row
Say that you have twelve conkers, a bar that's 600 mm above the ground, and a ruler marked in millimetres.
You'll let the row go from 25°, and you want it to line up again after 40 seconds. Build the command, and
run it with the conkers' diameters at the end:

    stet build
    tmp/main --frame 600 --angle 25 --cycle 40s --ruler 1 32 30 35 28 31 33 29 34 30 27 32 31

Here are a few lines of [what it prints](test/golden/garden.txt). The cutting list comes first.

    Conker  Size mm  Swings  Ideal mm  CUT mm   Drift
         1       32      26   557.868     558  -0.003
         2       30      27   517.143     517  +0.004
        12       31      37   267.620     268  -0.025

Conker 1 is to make 26 swings, there and back, in the cycle of 40 seconds, and each of the others makes one
more than the one before it. Its ideal string is 557.868 mm long, which allows for the conker's size and for
the width of its swing. The nearest mark on your ruler is 558 mm, so that's the length to use. Measure it
from the bar to the top of the conker, and leave extra string for the knots. The drift is the swings that a
conker gains in a cycle, so this one falls behind by 0.003 of a swing.

The timetable says what to watch for once you've let them all go together.

    Cycle  Seconds  Pattern   As cut  Scatter  In step
        0     0.00  let go    clear     0.000  all
     1/12     3.33  a snake   clear     0.004  none
      1/2    20.00  2 groups  clear     0.023  1 3 5 7 9 11 | 2 4 6 8 10 12
        1    40.00  in line   clear     0.046  all

After 3.33 seconds, the row is a snake. Halfway through the cycle, the odd conkers swing as one group and the
even ones as another. At 40 seconds comes the reunion, when they're all in line again. The scatter is how far
rounding to your ruler pulls the conkers out of a pattern, as a part of a swing. "As cut" says whether that
leaves the pattern clear, ragged or lost.

Open conkers.svg in a browser to watch the ideal strings beside the rounded ones. Then try `--ruler 5` to see
what a coarser ruler costs.

The physics has weightless strings and no air, since the command doesn't know the conkers' weights. Air
shrinks wide swings, so real patterns may be more ragged than predicted. When the angle is above 30°, the
list and the picture both warn of that, but still give the whole plan. That limit is a rule of thumb, from a
rough simulation with assumed weights.

## Tune the row
Knots are seldom where you meant them to be, and a few millimetres can lose the reunion. Say that you've
hung the twelve conkers above.

1. Measure each string, from the bar to the top of its conker. The lengths needn't be marks on the ruler.
2. Run the same command again, with those lengths.

       tmp/main --frame 600 --angle 25 --cycle 40s --ruler 1 32 30 35 28 31 33 29 34 30 27 32 31 \
         --tied 553,510,474,441,407,384,357,336.5,314,297,275,263

3. Read WHAT TO RETIE, in [the list that it prints](test/golden/retie/garden.txt).

       Conker  Hung mm   Drift  Retied mm   Drift  Do
            4      441  +0.198        441  +0.198  leave
            5      407  +0.298        411  +0.156  lengthen by 4 mm

       Retie 6 of 12 strings. The spread goes from 0.404 to 0.107 of a swing.
       The row is then in tune.

   The spread is the greatest drift less the least, and the row is in tune when that's under 1/8. A drift
   that all share does no harm, so six strings are left, though each is shorter than its cut, and the
   others are brought to match them. The reunion then goes from lost to clear. A string that's marked
   `too low` hangs too near the ground, and always has to be shortened.
4. Open conkers.svg. Below the timeline, "As hung" marks the conkers to retie, and "Retied" shows how
   the row will swing afterward.
5. Retie those six, then measure and run it again to check your knots.

If the list says that no way was found to tune the row, its advice gives the smallest spread that it found.
Not every way is tried, with glue or without, so there may still be one. Retying as told and running it again
sometimes finds it, and a finer ruler may help.

### If some knots are glued
Give those conkers' numbers, in any order. Their strings are left as hung, and the others are tuned to match.
Say that 7 and 9 are glued in the row above:

    tmp/main --frame 600 --angle 25 --cycle 40s --ruler 1 32 30 35 28 31 33 29 34 30 27 32 31 \
      --tied 553,510,474,441,407,384,357,336.5,314,297,275,263 --glued 9,7

[The list](test/golden/retie/glued_garden.txt) now has seven strings to retie, and not six.

    Conker  Hung mm   Drift  Retied mm   Drift  Do
         7      357  +0.310        357  +0.310  leave, glued
         8    336.5  +0.117      332.5  +0.306  shorten by 4 mm
         9      314  +0.330        314  +0.330  leave, glued

One typo in a glued string's measurement can have you retie all the others. So if its drift as hung is half a
swing or more, either way, the list asks you to check it first. A smaller slip gets no such line.

A glued string that's too low can't be shortened, so the command refuses the row. A taller frame or a smaller
clearance may make room for it.

### If you'd rather time the conkers
Let each conker go from the planned angle, and time the number of swings that the cutting list gives it,
which is 26 for the first here and 37 for the last. A perfect string takes just the cycle. Give the seconds
in place of the lengths, and the list turns each into a length:

    tmp/main --frame 600 --angle 25 --cycle 40s --ruler 1 32 30 35 28 31 33 29 34 30 27 32 31 \
      --timed 39.83,39.731,39.869,39.729,39.607,39.85,39.616,39.859,39.615,39.616,39.458,39.673

Read [More about timings](#more-about-timings) before you retie.

## The arguments
| Argument | What it is |
|-|-|
| `DIAMETER...` | Two or more conkers' sizes in mm, from the slowest swinger to the fastest |
| `--frame MM` | The height of the bar above the ground |
| `--angle DEGREES` | How far from the vertical the strings are let go, up to 90 |
| `--cycle TIME` | How long until the row lines up again, such as `40s` or `1m30s` |
| `--ruler MM` | The smallest step that you can measure. 1/16 inch is `1.5875` |
| `--clearance MM` | The gap to keep between a conker and the ground, 10 by default |
| `--svg FILE` | Where to save the animation, conkers.svg by default. An old one is replaced |
| `--tied MM,MM,...` | Each string's length as hung, in order, to be told what to retie |
| `--timed S,S,...` | Or else the seconds, to 3 places at most, that each conker took for its listed Swings |
| `--glued N,N,...` | With `--tied` or `--timed`, the numbers of the conkers whose strings can't be retied. If you give it more than once, they all count |

A row can have any number of conkers, but one that you tune can have at most 100.

The command exits with 0 when it has printed its list, even one with a warning or a caution. It exits with 1
if the row can't be hung, no string gives a timing or a glued string is too low, and with 2 for a wrong
argument. It exits with 3 if it can't write its output. That includes a list and an animation that would go to
the same file, and then it writes neither.

[NOTES.md](NOTES.md) has the rules that must always hold, and the finer points that this page leaves out.

## More about timings
The advice is only as good as the measuring.
- Time from a video. A stopwatch's 0.1 s is too coarse: it's up to 0.09 of a swing in the row above, and the
  whole spread has to be under 0.125.
- Recount if a drift is near a whole swing, such as +0.9 or -1.1. Counting one swing too few or too many
  looks just like that, and you'd be told to retie a good string.
- Timings hold only for the Swings that you counted, and the command can't know what those were. A new
  ruler, frame or clearance can change the listed Swings, and then the same timings give wrong lengths. So
  every timed list asks you to check them. To change any of those without timing again, pass the earlier
  list's Hung mm to `--tied`.
- A string that only just keeps the clearance can seem too low once its time is rounded to the millisecond.
  If it's timed as no slower than the longest string that fits, the list takes it to be that string. One
  that's really too low, but by less than a millisecond can show, passes too. In the row above, that's under
  0.03 mm.

## What's proved
`stet prove --thorough` shows that these hold for every row that is planned. Most of them are about the
numbers behind the list and the picture, and they take the physics as given.

These are proved of the cutting list:
- The row has all of your conkers, in order, and each is given exactly one more swing than the last.
- Every string, ideal or rounded, fits the frame with its conker and the clearance. Each is checked as
  the row is chosen, and the search never settles on a row with a string that's too long.
- The list has a line for that same clearance.
- Every length to cut is a mark on the ruler, within half a step of the ideal length. A tie goes to
  the longer mark.
- An ideal string has the length that the physics gives for its swings in one cycle. A rounded string
  has the length to cut, and swings at the pace that the physics gives for that length.
- Above 30°, the list ends with a warning.

These are proved of the timetable, for ideal strings:
- It has the release, the reunion and every snake and split that NOTES.md calls for, once each and in
  order, and nothing else.
- At each announced fraction of the cycle, the swing counts put the row in just that pattern. Its
  time in seconds is that fraction of the cycle, but for a tiny rounding error.
- A split's groups have every conker, and two share a group just when they're in step. When all or none of
  the conkers are said to be in step, that's true.

These are proved of retying:
- Every retied length is above 0, is a whole number of ruler steps from the length as hung, and fits the
  frame with its conker and the clearance.
- The strings to retie are just those whose lengths change.
- Unless a string is too low, retying never widens the spread that the command works out, and a row whose
  spread is under 1/8 is left alone.
- A string that any `--glued` names keeps its length.
- The command works out a time limit for each conker, and a timing within it never gives a length that's
  too low.
- Choosing what to retie changes no swing count, cut or length as hung, with glue or without.
- Once the lengths as hung are known, you're refused advice only if a glued string is too low, and always
  if one is.

These are proved of the output:
- The list is printed only after the animation of the same plan, and of the same retying, has been saved.
- Apart from the help, nothing else goes to standard output, and no run succeeds without printing its list.

## What's only tested
`stet test --thorough --scripts` checks the rest. Most of its tests run on generated setups, whose frames,
clearances, sizes, angles and cycles have fractions. They have up to 20 conkers, on a frame of up to about 3 m.

**The physics** turns a length into the time of a swing, and back. Tests compare it with a step-by-step
simulation of Newton's law, and check that an ideal string really makes its swings.

**Reading what you type** is tested by running the whole command. The row has to be planned and tuned for
just the numbers that you gave, with every `--glued`, and a refusal has to name the right conker.

**The choice of row** is tested to be the slowest that fits, and to be refused only if none does.

**A timing** is tested to give the right length. So is its limit, which has to be the time of the conker's
longest string, to the millisecond. A string that keeps the clearance, and is timed rightly, must never be
called too low.

**The advice** is tested to be the best of the choices in NOTES.md, with glue or without. On rows of up to 6
conkers, it's compared with a slow model that works out its own spreads, and tries every set of strings to
keep and every length for the others. When the list says that the row is then in tune, the retied reunion has
to be clear, with no pattern lost.

**The printed list** is read back as a family would read it, and plans of every size from 2 to 61 are tried.
- Each column is checked against the setup and the other columns. That covers the drifts, scatters and
  verdicts, and the words under "Do". The spreads and the clearance's digits are checked too.
- Measuring a row must only add to its list and its picture, and glue must change no printed drift as hung.
- Every timed list, and no other, has to ask you to check the Swings, and give the right counts.
- The list has to ask you to check just the glued strings that are half a swing or more out.

**The warning** is tested to have the right words, to be in the picture above 30°, and to be in neither the
list nor the picture otherwise.

**The picture** is read back too. Every panel has to swing the printed lengths, with each conker on the end
of its string and each ring on its ideal conker. The timeline has to match the timetable, and "As hung" has
to mark just the strings to retie. The file has to be saved where you asked, and never over the list.

**The animation as it plays** is checked by scripts, on a few rows in Chromium. No other browser was tried.
- One row is stepped through its patterns, to check where each conker, string and ring is laid out, and where
  the timeline points.
- Everything has to start together, even if the file arrives slowly, and a frame that's caught in play has to
  look like the paused one.
- The instructions have to be readable, a string that's far too low has to stay in its view, and the warning
  has to be whole and cover nothing.
