3 conkers on a 560 mm frame, released from 25°, with a cycle of 40s and a ruler marked every 10 mm.

CUTTING LIST
Conker  Size mm  Swings  Ideal mm  CUT mm   Drift
     1       32      28   478.762     480  -0.035
     2       30      29   446.226     450  -0.118
     3       35      30   413.388     410  +0.118

Measure from the bar to the top of the conker, and leave extra string for the knots.
Every conker hangs at least 10 mm above the ground.
Swings are there and back, per cycle. Drift is the swings that rounding gains in a cycle.

WHAT TO WATCH FOR
Cycle  Seconds  Pattern   As cut  Scatter  In step
    0     0.00  let go    clear     0.000  all
  1/2    20.00  2 groups  clear     0.118  1 3 | 2
    1    40.00  in line   ragged    0.236  all

Scatter is how far rounding pulls the conkers out of the pattern, as a part of a swing.
Two groups may be passing each other just then, so watch for a whole swing.
