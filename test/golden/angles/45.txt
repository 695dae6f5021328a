2 conkers on a 800 mm frame, released from 45°, with a cycle of 30s and a ruler marked every 5 mm.

CUTTING LIST
Conker  Size mm  Swings  Ideal mm  CUT mm   Drift
     1       30      17   700.130     700  +0.002
     2       30      18   622.849     625  -0.030

Measure from the bar to the top of the conker, and leave extra string for the knots.
Every conker hangs at least 0 mm above the ground.
Swings are there and back, per cycle. Drift is the swings that rounding gains in a cycle.

WHAT TO WATCH FOR
Cycle  Seconds  Pattern   As cut  Scatter  In step
    0     0.00  let go    clear     0.000  all
  1/2    15.00  2 groups  clear     0.016  1 | 2
    1    30.00  in line   clear     0.032  all

Scatter is how far rounding pulls the conkers out of the pattern, as a part of a swing.
Two groups may be passing each other just then, so watch for a whole swing.

Warning: air shrinks wide swings, so real patterns may be more ragged than predicted.
For a clearer wave, plan again with an angle of 30° or less.
