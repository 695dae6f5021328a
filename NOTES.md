# Notes

## Open questions about the spec
None.

## Rules that always hold
1. With ideal strings, each conker makes exactly one more swing per cycle than the one before it.
2. No conker, ideal or as cut, hangs nearer the ground than the list says: every string fits the
   frame with its conker and the clearance.
3. An ideal string really gives its number of swings, at the angle that we release it from.
4. Every length on the cutting list is a mark on our ruler, and no mark is nearer the ideal length.
5. A grouping is announced at an exact fraction of the cycle, and the ideal row is then in just
   those groups.
6. The rounded animation swings precisely the lengths on the cutting list.
7. The list and the picture both warn when the release is above 30°, and neither does otherwise.

## Other rules
- The frame's height is the drop from the bar to the ground. The clearance is the gap under a conker,
  and is 10 mm unless `--clearance` is given. The list always says it, exactly and without trailing
  zeros.
- A length runs from the bar to the top of the conker, without knots.
- The physics has no air, since we don't know the conkers' weights. The warning about it changes no
  length, time or verdict, and the run still exits with 0.
- The warning ends the list. The picture has the same two sentences, whole, on a band above its title,
  where they cover nothing.
- A swing is there and back.
- A conker is a uniform ball that turns with its weightless string. Gravity is 9.80665 m/s².
- The first conker makes the fewest swings with which the whole row fits, both ideal and rounded. A
  string is never rounded down to make it fit. A length halfway between two marks is rounded up.
- Splits into 3 to 6 groups are announced when each group has two conkers or more, and the split
  into 2 always is. A row of n conkers, from 4 up, is a snake at 1/n and (n-1)/n of the cycle.
- Conkers are in a group when they are at the same point of their swing, and moving the same way.
- As cut, a pattern is clear while its scatter is under 1/4 of the gap between its groups, ragged
  under 3/4, and otherwise lost. For a line or a snake, that gap is half a swing.
- The animation runs in real time, and the row is let go just once. So the rounded row drifts further
  with each cycle, as a real one would. The cutting list's predictions are for the first cycle.
- The picture holds both rows at the release until the whole file has arrived.
- The cutting list is printed only once its animation has been saved. If both would go to one file,
  neither is written, and the command exits with 3.
- Lengths have up to 6 decimal places, and angles 3. To keep the arithmetic sound, a length above
  1e12 mm is refused, and so is a cycle in which the first conker would make over 1e12 swings.
