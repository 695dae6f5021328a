4 conkers on a 600 mm frame, released from 30°, with a cycle of 30s and a ruler marked every 1 mm.

CUTTING LIST
Conker  Size mm  Swings  Ideal mm  CUT mm   Drift
     1       32      20   523.759     524  -0.004
     2       30      21   474.566     475  -0.009
     3       35      22   428.464     428  +0.011
     4       28      23   394.087     394  +0.002

Measure from the bar to the top of the conker, and leave extra string for the knots.
Every conker hangs at least 10 mm above the ground.
Swings are there and back, per cycle. Drift is the swings that rounding gains in a cycle.

WHAT TO WATCH FOR
Cycle  Seconds  Pattern   As cut  Scatter  In step
    0     0.00  let go    clear     0.000  all
  1/4     7.50  a snake   clear     0.005  none
  1/2    15.00  2 groups  clear     0.010  1 3 | 2 4
  3/4    22.50  a snake   clear     0.016  none
    1    30.00  in line   clear     0.021  all

Scatter is how far rounding pulls the conkers out of the pattern, as a part of a swing.
Two groups may be passing each other just then, so watch for a whole swing.

WHAT TO RETIE
Check that you timed the Swings listed above, from 20 for conker 1 to 23 for conker 4.
A new ruler, frame or clearance can change them, and then the lengths below are wrong.

Conker  Hung mm   Drift  Retied mm   Drift  Do
     1   524.84  -0.020     524.84  -0.020  leave
     2   464.82  +0.212     475.82  -0.027  lengthen by 11 mm
     3   430.46  -0.049     430.46  -0.049  leave
     4   405.05  -0.303     395.05  -0.027  shorten by 10 mm

Retie 2 of 4 strings. The spread goes from 0.515 to 0.029 of a swing.
The row is then in tune.

Cycle  Pattern   As hung  Retied
    0  let go    clear    clear
  1/4  a snake   ragged   clear
  1/2  2 groups  ragged   clear
  3/4  a snake   lost     clear
    1  in line   lost     clear
