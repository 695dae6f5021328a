# Notes

## Rules that always hold
1. With ideal strings, each conker makes exactly one more swing per cycle than the one before it.
2. No conker hangs nearer the ground than the list says. Every string, whether ideal, as cut or retied as
   told, fits the frame with its conker and the clearance.
3. An ideal string really gives its number of swings, at the angle that we release it from.
4. Every length on the cutting list is a mark on our ruler, and no mark is nearer the ideal length.
5. A grouping is announced at an exact fraction of the cycle, and the ideal row is then in just
   those groups.
6. The rounded animation, "As hung" and "Retied" each swing precisely the lengths that the list prints.
7. The list and the picture both warn when the release is above 30°, and neither does otherwise.
8. Unless a string is too low, retying never widens the spread, and a row that's in tune is left alone.
9. When the list says that the row is then in tune, the retied reunion is clear and no retied pattern
   is lost.
10. `--tied`, `--timed` and `--glued` only add to the plan's list and picture. They change no swing count or
    cut, and glue changes no length or drift as hung.
11. We're never told to retie a string that any `--glued` names. If one is too low, leaving it would break
    rule 2, so the command exits with 1, names the first such conker, prints no list and saves nothing.
12. A string that keeps the clearance, timed rightly to the millisecond, is never called too low.

## Other rules
These are the ones that neither SPEC.md nor README.md gives.

### Arguments
- Lengths have up to 6 decimal places, and angles 3. To keep the arithmetic sound, a length above
  1e12 mm is refused, and so is a cycle in which the first conker would make over 1e12 swings.
- Each entry in `--glued` is a conker's number, in digits alone. None is repeated, in one `--glued` or
  across several. Of any other option that's given twice, only the last counts.
- A mistake in `--tied`, `--timed` or `--glued` exits with 2, even if the row couldn't be hung either. A
  timing above about 9e15 s can't be read, and counts as one.

### The plan and its timetable
- A conker is a uniform ball that turns with its string. Gravity is 9.80665 m/s².
- The first conker makes the fewest swings with which the whole row fits, both ideal and rounded. A
  string is never rounded down to make it fit.
- Conkers are in a group when they are at the same point of their swing, and moving the same way.
- Splits into 3 to 6 groups are announced when each group has two conkers or more, and the split
  into 2 always is. A row of n conkers, from 4 up, is a snake at 1/n and (n-1)/n of the cycle.
- A pattern is clear while its scatter is under 1/4 of the gap between its groups, ragged under 3/4, and
  otherwise lost. For a line or a snake, that gap is half a swing.

### Retying
- The spread comes from unrounded drifts, and a whole swing counts in full. A verdict ignores whole swings,
  so a row that's out of tune can still have a clear reunion.
- A choice keeps any set of the strings as hung that has every glued one, and none that's too low. Its aim
  is midway between the least and greatest drift that it keeps, or 0 if it keeps none. Every other string
  moves by whole ruler steps, perhaps none, to the length whose drift is nearest the aim, of those that
  are above 0 and keep the clearance. A tie goes to the shorter.
- Of the choices that end in tune or, if none does, with the smallest spread, we take the one that moves
  the fewest strings, then the one whose aim is nearest 0, then the lower aim.
- A row that ends out of tune exits with 0. With `--glued`, its list names both the ruler and the glued
  strings, whichever of the two is to blame.

### Timings
- A timing gives a length to the nearest 0.01 mm, and the drift is that length's.
- Take the longest string that keeps a conker's clearance, and round its time for the listed Swings to the
  nearest millisecond, with a half going up. A timing that's no more than that, but gives a length that's
  too low, gives exactly that longest length instead. Rule 2 is then about that length.
- Any other timing may give any length that `--tied` takes. So one that puts a conker too low, or even under
  the ground, is treated just as that length would be. If timings give no such length, the refusal names
  the first of those conkers.

### The list
- The clearance is printed exactly, and without trailing zeros.
- WHAT TO RETIE comes after the timetable's notes, and before any warning.
- The cautions stand directly under that heading, and one blank line follows the last of them. The two lines
  about the Swings come first, and give the first and last conkers' counts. Then each glued string that's
  far out, by its unrounded drift, has a line, in the conkers' order.

### The picture
- The animation runs in real time, and the row is let go just once. So the rounded row drifts further
  with each cycle, as a real one would. The list's predictions are for the first cycle.
- Every row is held at the release until the whole file has arrived.
- The warning has the list's two sentences, whole, on a band above the title, where they cover nothing.
- In "As hung", each conker to retie has a yellow lane from above, and a line below with the list's words.
- "As hung" and "Retied" share a scale. A string that's too low doesn't count toward it. From the end, it's
  cut off at the edge of the view, and from above, its conker swings no further than the view allows.
