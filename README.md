# Conkers in a Pendulum Wave

Hang a row of conkers so that they swing into a snake, split into groups and line up again. This
command picks each conker's number of swings, and solves its string's length, allowing for the
conker's size and for wide swings. It prints a cutting list and a timetable of the patterns, and
saves an animated SVG of the ideal strings beside the ones that your ruler can measure. Once the
row is hung, it tells you which strings to retie.

## Run it

    stet build
    tmp/main --frame 600 --angle 25 --cycle 40s --ruler 5 32 30 35 28 31 33 29 34 30 27 32 31 > tmp/list.txt

Read tmp/list.txt, and open conkers.svg in a browser. Then try `--ruler 1` to see what careful
cutting buys. [test/golden/garden.txt](test/golden/garden.txt) is the list for that.

| Argument | What it is |
|-|-|
| `DIAMETER...` | Two or more conkers' sizes in mm, from the slowest swinger to the fastest |
| `--frame MM` | The height of the bar above the ground |
| `--angle DEGREES` | How far from the vertical the strings are let go, up to 90 |
| `--cycle TIME` | How long until the row lines up again, such as `40s` or `1m30s` |
| `--ruler MM` | The smallest step that you can measure. 1/16 inch is `1.5875` |
| `--clearance MM` | The gap to keep above the ground, 10 by default |
| `--svg FILE` | Where to save the animation, conkers.svg by default. An old one is replaced |
| `--tied MM,MM,...` | Each string's length as hung, in order, to be told what to retie |
| `--timed S,S,...` | Or else the seconds, to 3 places at most, that each conker took for its listed Swings |
| `--glued N,N,...` | With `--tied` or `--timed`, the numbers of the conkers whose strings can't be retied. You can give it more than once |

It exits with 1 if the row can't be hung, no string gives a timing or a glued string is too low, 2 for a
wrong argument, and 3 if it can't write its output.
The physics has no air, and weightless strings. [NOTES.md](NOTES.md) has the other choices.

## Tune the row
Knots are seldom where you meant them to be, and a few millimetres can lose the reunion. Say that you've
hung the twelve conkers above from the list for `--ruler 1`.

1. Measure each string, from the bar to the top of its conker. The lengths needn't be marks on the ruler.
2. Run the same command again, with those lengths. It takes up to 100 conkers.

       tmp/main --frame 600 --angle 25 --cycle 40s --ruler 1 32 30 35 28 31 33 29 34 30 27 32 31 \
         --tied 553,510,474,441,407,384,357,336.5,314,297,275,263

3. Read WHAT TO RETIE, after the timetable. [Here is all of it](test/golden/retie/garden.txt).

       Conker  Hung mm   Drift  Retied mm   Drift  Do
            4      441  +0.198        441  +0.198  leave
            5      407  +0.298        411  +0.156  lengthen by 4 mm

       Retie 6 of 12 strings. The spread goes from 0.404 to 0.107 of a swing.
       The row is then in tune.

   A drift is the swings that a conker gains in a cycle, and the spread is the greatest drift less the
   least. Under 1/8, the row is in tune. A drift that all share does no harm, so six strings are left,
   though each is shorter than its cut, and the others are brought to match them. The reunion then goes
   from lost to clear. A string that's marked `too low` always has to be shortened.

   If the list says that no way was found to tune the row, its advice gives the smallest spread that it
   found. Not every way is tried, so there may still be one. Retying as told and running it again
   sometimes finds it, and a finer ruler may help.
4. Open conkers.svg. Below the timeline, "As hung" marks the conkers to retie, and "Retied" shows how
   the row will swing afterward.
5. Retie those six, then measure and run it again to check your knots.

You can time the conkers and not measure them. Let each go from the planned angle, and time the number
of swings, there and back, that the cutting list gives it: 26 for the first here, and 37 for the last. A
perfect string takes just the cycle. In place of `--tied`, give the seconds, and the list turns each
into a length:

    --timed 39.83,39.731,39.869,39.729,39.607,39.85,39.616,39.859,39.615,39.616,39.458,39.673

A string that only just keeps the clearance can seem too low once its time is rounded to the millisecond.
So if it's timed as no slower than the longest string that fits, the list takes it to be that string. One
that's really too low, but by less than a millisecond can show, passes too. In this row, that's under
0.03 mm.

The advice is only as good as the measuring.
- Time from a video. A stopwatch's 0.1 s is too coarse: it's up to 0.09 of a swing in this row, and the
  whole spread has to be under 0.125.
- Recount if a drift is near a whole swing, such as +0.9 or -1.1. Counting one swing too few or too many
  looks just like that, and you'd be told to retie a good string.
- Timings hold only for the Swings that you counted, and the command can't know what those were. A new
  ruler, frame or clearance can change the listed Swings, and then the same timings give wrong lengths. So
  every timed list asks you to check them. To change any of those without timing again, pass the earlier
  list's Hung mm to `--tied`.

## Glued strings
If you've fixed some knots with glue, give those conkers' numbers, in any order. Their strings are left
as hung, and the others are tuned to match. Say that 7 and 9 are glued in the row above:

    tmp/main --frame 600 --angle 25 --cycle 40s --ruler 1 32 30 35 28 31 33 29 34 30 27 32 31 \
      --tied 553,510,474,441,407,384,357,336.5,314,297,275,263 --glued 9,7

    Conker  Hung mm   Drift  Retied mm   Drift  Do
         7      357  +0.310        357  +0.310  leave, glued
         8    336.5  +0.117      332.5  +0.306  shorten by 4 mm
         9      314  +0.330        314  +0.330  leave, glued

[The whole list](test/golden/retie/glued_garden.txt) now has seven strings to retie, and not six.
- The others are matched to a glued string, so one typo in its measurement can have you retie them all.
  If its drift as hung is half a swing or more, either way, the list asks you to check it first. A smaller
  slip gets no such line.
- If the list says that no way was found with this ruler and these glued strings, its advice gives the
  smallest spread that it found. Here too, not every way is tried.
- A glued string that's too low can't be shortened to keep the clearance. So the command names that conker
  and exits with 1, with no list or picture. A taller frame or a smaller clearance may make room for it.
  Either can change the listed Swings, so check those before you reuse any timings.

## Wide releases
The verdicts "clear", "ragged" and "lost" count only the rounding of the strings. Air shrinks wide
swings, so real patterns may be more ragged than that. When the angle is above 30°, the list and the
picture both warn of it, and the command still exits with 0. That limit is a rule of thumb, from a
rough simulation with assumed weights.

## What's proved
These hold for every row that is planned. The proofs are about the numbers behind the list and the
picture. Unless a rule says otherwise, reading what you type, and printing and drawing the answers, are
only tested. So is the physics, which turns a length into the time of a swing, and back.

The cutting list:
- The row has all of your conkers, in order, and each is given exactly one more swing than the last.
- Every string, ideal or rounded, fits the frame with its conker and the clearance. Each is checked as
  the row is chosen, and the search never settles on a row with a string that's too long.
- The list has a line that gives that same clearance. How its digits are written is only tested.
- Every length to cut is a mark on the ruler, within half a step of the ideal length. A tie goes to
  the longer mark.
- An ideal string has the length that the physics gives for its swings in one cycle. A rounded string
  has the length to cut, and swings at the pace that the physics gives for that length.
- Above 30°, the list ends with a warning. That the picture has it too, and that neither has it at 30°
  or less, is only tested.

The timetable, for ideal strings:
- It has the release, the reunion and every snake and split that NOTES.md calls for, once each and in
  order, and nothing else.
- At each announced fraction of the cycle, the swing counts put the row in just that pattern. Its
  time in seconds is that fraction of the cycle, but for a tiny rounding error.
- Under "In step", a split lists every conker, and two share a group just when they're in step. "All"
  and "none" are true whenever they're given.

Retying:
- Every retied length is above 0, is a whole number of ruler steps from the length as hung, and fits the
  frame with its conker and the clearance.
- The strings to retie are just those whose lengths change. The words under "Do", and the picture's
  marks, are only tested.
- Unless a string is too low, retying never widens the spread, and a row whose spread is under 1/8 is left
  alone. That the spread is worked out rightly, and that retying narrows it, are only tested.
- A string that any `--glued` names keeps its length, so it's never one of the strings to retie.
- A timing that's no more than that of the conker's longest string, to the millisecond, never gives a
  length that's too low. That this limit is worked out rightly is only tested.
- Choosing what to retie changes no swing count, cut or length as hung, with glue or without.
- Once the lengths as hung are known, you're refused advice only if a glued string is too low, and always
  if one is.

The output:
- The list is printed only after the animation of the same plan, and of the same retying, has been saved.
  Apart from the help, nothing else goes to standard output, and no run succeeds without printing its list.

## What's only tested
Most of these tests run on generated setups, whose frames, clearances, sizes, angles and cycles have
fractions. They have up to 20 conkers, on a frame of up to about 3 m.
- The physics, including that an ideal string really makes its swings. It's compared with a
  step-by-step simulation of Newton's law.
- That the row is planned for the numbers that you typed, is the slowest that fits, and is refused
  only if none does.
- The printed text, with its drift, scatter and verdicts. Tests read every column back, and check it
  against the setup and the other columns. They also try a row of each size from 2 to 61.
- The SVG. Tests read back that both panels swing the printed lengths, that each conker is on the end
  of its string and each ring on its ideal conker, and that the timeline matches the timetable.
- That the strings to retie are the best of the choices in NOTES.md, with glue or without. On rows of up to
  6 conkers, it's compared with a slow model that tries every set of strings to keep, and every length for
  the others.
- That when the list says the row is then in tune, the retied reunion is clear and no pattern is lost.
- That the row is tuned for the lengths that you typed, and that a timing gives the right length.
- That a string that keeps the clearance, timed rightly to the millisecond, is never called too low.
- That every `--glued` is read as you typed it, that a refusal names the right conker, that the list says
  `leave, glued` for just those strings, and that it prints the same drifts as hung as without glue.
- That every timed list, and no other, asks you to check the Swings, and gives the right counts.
- That the list asks you to check just the glued strings that are half a swing or more out.
- WHAT TO RETIE, whose every column is read back, and that "As hung" and "Retied" swing its lengths. The
  rest of the list and the picture is the same with them as without.
- That the picture's instructions can be read, and that a string that's far too low stays in its view. A
  script checks those on a few rows of twelve in Chromium.
- The warning's words, that the picture shows them above 30°, and that neither it nor the list does
  otherwise. A script checks on two rows in Chromium that they're whole and cover nothing.
- The animation as it plays. A script steps one row through its patterns in Chromium, and checks where
  each conker, string and ring is laid out, and where the timeline points. Another checks on a few rows
  that everything starts together, even if the file arrives slowly, and that a frame caught in play
  looks like the paused one. No other browser was tried.
- That the animation is saved where you asked, and never over the file that the list is going to.
