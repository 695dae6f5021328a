# Notes

## Open questions about the spec
- **What does the frame allow?** We take the frame's height as the drop from the bar to the ground,
  and keep the bottom of every conker 10 mm above it. `--clearance` changes that gap.
- **Does a string's length include its knots?** No. It runs from the bar to the top of the conker,
  since that is what sets the timing. The cutting list says to leave extra for tying.
- **Should air slow the conkers?** The family gives no weights, so it doesn't. Real swings shrink,
  and a wide release then runs a little faster than predicted. By a rough simulation of README.md's
  row, air alone would leave the reunion clear from 45°, but ragged from 60° and lost from 90°.
  Nothing warns of that.

## Rules that always hold
1. With ideal strings, each conker makes exactly one more swing per cycle than the one before it.
2. No conker hits the ground: every string, ideal or rounded, fits the frame with its conker on it.
3. An ideal string really gives its number of swings, at the angle that we release it from.
4. Every length on the cutting list is a mark on our ruler, and no mark is nearer the ideal length.
5. A grouping is announced at an exact fraction of the cycle, and the ideal row is then in just
   those groups.
6. The rounded animation swings precisely the lengths on the cutting list.

## Other rules
- A swing is there and back.
- A conker is a uniform ball that turns with its weightless string. Gravity is 9.80665 m/s².
- The first conker makes the fewest swings with which the whole row fits, both ideal and rounded. A
  string is never rounded down to make it fit. A length halfway between two marks is rounded up.
- Splits into 3 to 6 groups are announced when each group has two conkers or more, and the split
  into 2 always is. A row of n conkers, from 4 up, is a snake at 1/n and (n-1)/n of the cycle.
- Conkers are in a group when they are at the same point of their swing, and moving the same way.
- As cut, a pattern is clear while its scatter is under 1/4 of the gap between its groups, ragged
  under 3/4, and otherwise lost. For a line or a snake, that gap is half a swing.
- The animation runs in real time, and the row is let go just once. So the rounded row drifts further
  with each cycle, as a real one would. The cutting list's predictions are for the first cycle.
- The picture holds both rows at the release until the whole file has arrived.
- The cutting list is printed only once its animation has been saved. If both would go to one file,
  neither is written, and the command exits with 3.
- Lengths have up to 6 decimal places, and angles 3. To keep the arithmetic sound, a length above
  1e12 mm is refused, and so is a cycle in which the first conker would make over 1e12 swings.
