7 conkers on a 600.5 mm frame, released from 12.5°, with a cycle of 40.5s and a ruler marked every 1.5875 mm.

CUTTING LIST
Conker  Size mm  Swings  Ideal mm    CUT mm   Drift
     1     31.5      27   539.664    539.75  -0.002
     2    28.25      28   502.336    501.65  +0.019
     3     30.1      29   466.363   466.725  -0.011
     4    34.75      30   432.386     431.8  +0.020
     5     29.9      31   406.302     406.4  -0.004
     6   32.125      32   379.211  379.4125  -0.008
     7     27.3      33   358.075   358.775  -0.031

Measure from the bar to the top of the conker, and leave extra string for the knots.
Every conker hangs at least 2.5 mm above the ground.
Swings are there and back, per cycle. Drift is the swings that rounding gains in a cycle.

WHAT TO WATCH FOR
Cycle  Seconds  Pattern   As cut  Scatter  In step
    0     0.00  let go    clear     0.000  all
  1/7     5.79  a snake   clear     0.007  none
  1/3    13.50  3 groups  clear     0.017  1 4 7 | 2 5 | 3 6
  1/2    20.25  2 groups  clear     0.025  1 3 5 7 | 2 4 6
  2/3    27.00  3 groups  clear     0.034  1 4 7 | 2 5 | 3 6
  6/7    34.71  a snake   clear     0.043  none
    1    40.50  in line   clear     0.051  all

Scatter is how far rounding pulls the conkers out of the pattern, as a part of a swing.
Two groups may be passing each other just then, so watch for a whole swing.
