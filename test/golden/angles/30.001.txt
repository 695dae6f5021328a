4 conkers on a 600 mm frame, released from 30.001°, with a cycle of 30s and a ruler marked every 1 mm.

CUTTING LIST
Conker  Size mm  Swings  Ideal mm  CUT mm   Drift
     1       32      20   523.758     524  -0.004
     2       30      21   474.564     475  -0.009
     3       35      22   428.463     428  +0.011
     4       28      23   394.086     394  +0.002

Measure from the bar to the top of the conker, and leave extra string for the knots.
Every conker hangs at least 10 mm above the ground.
Swings are there and back, per cycle. Drift is the swings that rounding gains in a cycle.

WHAT TO WATCH FOR
Cycle  Seconds  Pattern   As cut  Scatter  In step
    0     0.00  let go    clear     0.000  all
  1/4     7.50  a snake   clear     0.005  none
  1/2    15.00  2 groups  clear     0.010  1 3 | 2 4
  3/4    22.50  a snake   clear     0.016  none
    1    30.00  in line   clear     0.021  all

Scatter is how far rounding pulls the conkers out of the pattern, as a part of a swing.
Two groups may be passing each other just then, so watch for a whole swing.

Warning: air shrinks wide swings, so real patterns may be more ragged than predicted.
For a clearer wave, plan again with an angle of 30° or less.
