6 conkers on a 1219.2 mm frame, released from 12.5°, with a cycle of 90s and a ruler marked every 1.5875 mm.

CUTTING LIST
Conker  Size mm  Swings  Ideal mm     CUT mm   Drift
     1     31.5      41  1174.014    1174.75  -0.013
     2    28.25      42  1119.667  1119.1875  +0.009
     3     30.1      43  1066.604     1066.8  -0.004
     4    34.75      44  1015.635       1016  -0.008
     5     29.9      45   972.680   973.1375  -0.010
     6       32      46   929.134   928.6875  +0.011

Measure from the bar to the top of the conker, and leave extra string for the knots.
Every conker hangs at least 10 mm above the ground.
Swings are there and back, per cycle. Drift is the swings that rounding gains in a cycle.

WHAT TO WATCH FOR
Cycle  Seconds  Pattern   As cut  Scatter  In step
    0     0.00  let go    clear     0.000  all
  1/6    15.00  a snake   clear     0.004  none
  1/3    30.00  3 groups  clear     0.008  1 4 | 2 5 | 3 6
  1/2    45.00  2 groups  clear     0.012  1 3 5 | 2 4 6
  2/3    60.00  3 groups  clear     0.016  1 4 | 2 5 | 3 6
  5/6    75.00  a snake   clear     0.020  none
    1    90.00  in line   clear     0.024  all

Scatter is how far rounding pulls the conkers out of the pattern, as a part of a swing.
Two groups may be passing each other just then, so watch for a whole swing.
