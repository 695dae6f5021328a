# Notes

## Open questions about the spec
None.

## Rules that always hold
1. With ideal strings, each conker makes exactly one more swing per cycle than the one before it.
2. No conker, ideal or as cut, hangs nearer the ground than the list says: every string fits the
   frame with its conker and the clearance.
3. An ideal string really gives its number of swings, at the angle that we release it from.
4. Every length on the cutting list is a mark on our ruler, and no mark is nearer the ideal length.
5. A grouping is announced at an exact fraction of the cycle, and the ideal row is then in just
   those groups.
6. The rounded animation swings precisely the lengths on the cutting list.
7. The list and the picture both warn when the release is above 30°, and neither does otherwise.
8. Retied as told, no conker hangs nearer the ground than the list says.
9. Unless a string is too low, retying never widens the spread, and a row that's in tune is left alone.
10. When the list says that the row is then in tune, the retied reunion is clear and no retied pattern
    is lost.
11. "As hung" and "Retied" swing precisely the printed lengths.
12. `--tied` and `--timed` only add to the list and the picture. They change no swing count or cut.
13. We're never told to retie a string that any `--glued` names.
14. `--glued` changes no swing count or cut, and no length or drift as hung.
15. A glued string that's too low is refused, since leaving it would break rule 8, and shortening it
    rule 13. The command exits with 1, names the first such conker, prints no list and saves nothing.
16. A string that keeps the clearance, timed rightly to the millisecond, is never called too low.

## Other rules
- The frame's height is the drop from the bar to the ground. The clearance is the gap under a conker,
  and is 10 mm unless `--clearance` is given. The list always says it, exactly and without trailing
  zeros.
- A length runs from the bar to the top of the conker, without knots.
- The physics has no air, since we don't know the conkers' weights. The warning about it changes no
  length, time or verdict, and the run still exits with 0.
- The warning ends the list. The picture has the same two sentences, whole, on a band above its title,
  where they cover nothing.
- A swing is there and back.
- A conker is a uniform ball that turns with its weightless string. Gravity is 9.80665 m/s².
- The first conker makes the fewest swings with which the whole row fits, both ideal and rounded. A
  string is never rounded down to make it fit. A length halfway between two marks is rounded up.
- Splits into 3 to 6 groups are announced when each group has two conkers or more, and the split
  into 2 always is. A row of n conkers, from 4 up, is a snake at 1/n and (n-1)/n of the cycle.
- Conkers are in a group when they are at the same point of their swing, and moving the same way.
- As cut, a pattern is clear while its scatter is under 1/4 of the gap between its groups, ragged
  under 3/4, and otherwise lost. For a line or a snake, that gap is half a swing.
- The animation runs in real time, and the row is let go just once. So the rounded row drifts further
  with each cycle, as a real one would. The cutting list's predictions are for the first cycle.
- The picture holds every row at the release until the whole file has arrived.
- The cutting list is printed only once its animation has been saved. If both would go to one file,
  neither is written, and the command exits with 3.
- Lengths have up to 6 decimal places, and angles 3. To keep the arithmetic sound, a length above
  1e12 mm is refused, and so is a cycle in which the first conker would make over 1e12 swings.
- A row's spread is its greatest drift less its least, unrounded, and a whole swing counts in full. It's
  in tune when that's under 1/8. A verdict ignores whole swings, so a row that's out of tune can still
  have a clear reunion.
- A choice keeps any set of the strings as hung that has every glued one, and none that's too low. Its aim
  is midway between the least and greatest drift that it keeps, or 0 if it keeps none. Every other string
  moves by whole ruler steps, perhaps none, to the length whose drift is nearest the aim, of those that
  are above 0 and keep the clearance. A tie goes to the shorter.
- Of the choices that end in tune or, if none does, with the smallest spread, we take the one that moves
  the fewest strings, then the one whose aim is nearest 0, then the lower aim.
- A timing has up to 3 decimal places. It gives a length to the nearest 0.01 mm, and the drift is that
  length's. If it gives no allowed length, the command exits with 1, and names the first such conker.
- Take the longest string that keeps a conker's clearance, and round its time for the listed Swings to the
  nearest millisecond, with a half going up. A timing that's no more than that, but gives a length that's
  too low, gives exactly that longest length instead. Rule 8 is then about that length.
- Any other timing may give any length that `--tied` takes: above 0 and at most 1e12 mm. So one that puts a
  conker too low, or even under the ground, is treated just as that length would be.
- `--glued` goes with `--tied` or `--timed`. Each entry is a conker's number, in digits alone, and none
  is repeated, in one `--glued` or across several. Every `--glued` counts. Of any other option that's given
  twice, only the last does.
- A mistake in `--tied`, `--timed` or `--glued` exits with 2, even if the row couldn't be hung either. A
  timing above about 9e15 s can't be read, and counts as one.
- If a row ends out of tune, the list says only that no way was found "with this ruler", and that a finer
  one may help. With `--glued`, it says "with this ruler and these glued strings", whichever of the two is
  to blame. The command still exits with 0.
- WHAT TO RETIE comes after the timetable's notes, and before any warning.
- With `--timed`, two lines directly under that heading always ask us to check that we timed the listed
  Swings, and give the first and last conkers' counts.
- Next comes a line for each glued string whose unrounded drift as hung is half a swing or more, either
  way, in the conkers' order. It asks us to check that measurement.
- One blank line follows the last of those cautions, if there are any. They change no advice, exit code
  or picture.
- In "As hung", each conker to retie has a yellow lane from above, and a line below with the list's words.
- "As hung" and "Retied" are below the timeline, and share a scale. A string that's too low doesn't count
  toward it. From the end, it's cut off at the edge of the view, and from above, its conker swings no
  further than the view allows.
