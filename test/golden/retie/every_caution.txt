3 conkers on a 600 mm frame, released from 35°, with a cycle of 30s and a ruler marked every 1 mm.

CUTTING LIST
Conker  Size mm  Swings  Ideal mm  CUT mm   Drift
     1       30      20   518.025     518   0.000
     2       28      21   469.460     469  +0.010
     3       33      22   423.909     424  -0.002

Measure from the bar to the top of the conker, and leave extra string for the knots.
Every conker hangs at least 10 mm above the ground.
Swings are there and back, per cycle. Drift is the swings that rounding gains in a cycle.

WHAT TO WATCH FOR
Cycle  Seconds  Pattern   As cut  Scatter  In step
    0     0.00  let go    clear     0.000  all
  1/2    15.00  2 groups  clear     0.006  1 3 | 2
    1    30.00  in line   clear     0.012  all

Scatter is how far rounding pulls the conkers out of the pattern, as a part of a swing.
Two groups may be passing each other just then, so watch for a whole swing.

WHAT TO RETIE
Check that you timed the Swings listed above, from 20 for conker 1 to 22 for conker 3.
A new ruler, frame or clearance can change them, and then the lengths below are wrong.
Conker 2 is glued and far from its ideal length. Check its measurement before you retie.
Conker 3 is glued and far from its ideal length. Check its measurement before you retie.

Conker  Hung mm   Drift  Retied mm   Drift  Do
     1   518.02   0.000     518.02   0.000  leave
     2   498.92  -0.612     498.92  -0.612  leave, glued
     3   397.85  +0.680     397.85  +0.680  leave, glued

Retie 0 of 3 strings. The spread goes from 1.292 to 1.292 of a swing.
No way was found to tune the row with this ruler and these glued strings.

Cycle  Pattern   As hung  Retied
    0  let go    clear    clear
  1/2  2 groups  lost     lost
    1  in line   lost     lost

Warning: air shrinks wide swings, so real patterns may be more ragged than predicted.
For a clearer wave, plan again with an angle of 30° or less.
