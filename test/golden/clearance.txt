3 conkers on a 450 mm frame, released from 20°, with a cycle of 20s and a ruler marked every 2 mm.

CUTTING LIST
Conker  Size mm  Swings  Ideal mm  CUT mm   Drift
     1       30      16   367.012     368  -0.021
     2       28      17   324.369     324  +0.009
     3       33      18   285.162     286  -0.025

Measure from the bar to the top of the conker, and leave extra string for the knots.
Every conker hangs at least 12.5 mm above the ground.
Swings are there and back, per cycle. Drift is the swings that rounding gains in a cycle.

WHAT TO WATCH FOR
Cycle  Seconds  Pattern   As cut  Scatter  In step
    0     0.00  let go    clear     0.000  all
  1/2    10.00  2 groups  clear     0.017  1 3 | 2
    1    20.00  in line   clear     0.034  all

Scatter is how far rounding pulls the conkers out of the pattern, as a part of a swing.
Two groups may be passing each other just then, so watch for a whole swing.
