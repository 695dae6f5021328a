4 conkers on a 600 mm frame, released from 20°, with a cycle of 30s and a ruler marked every 1 mm.

CUTTING LIST
Conker  Size mm  Swings  Ideal mm  CUT mm   Drift
     1       30      20   535.273     535  +0.005
     2       30      21   484.082     484  +0.002
     3       30      22   439.709     440  -0.007
     4       30      23   400.993     401   0.000

Measure from the bar to the top of the conker, and leave extra string for the knots.
Every conker hangs at least 10 mm above the ground.
Swings are there and back, per cycle. Drift is the swings that rounding gains in a cycle.

WHAT TO WATCH FOR
Cycle  Seconds  Pattern   As cut  Scatter  In step
    0     0.00  let go    clear     0.000  all
  1/4     7.50  a snake   clear     0.003  none
  1/2    15.00  2 groups  clear     0.006  1 3 | 2 4
  3/4    22.50  a snake   clear     0.009  none
    1    30.00  in line   clear     0.012  all

Scatter is how far rounding pulls the conkers out of the pattern, as a part of a swing.
Two groups may be passing each other just then, so watch for a whole swing.

WHAT TO RETIE
Check that you timed the Swings listed above, from 20 for conker 1 to 23 for conker 4.
A new ruler, frame or clearance can change them, and then the lengths below are wrong.

Conker  Hung mm   Drift  Retied mm   Drift  Do
     1   535.64  -0.007     517.64  +0.328  shorten by 18 mm
     2   483.42  +0.014     468.42  +0.337  shorten by 15 mm
     3   426.16  +0.335     426.16  +0.335  leave, glued
     4   401.55  -0.015     389.55  +0.323  shorten by 12 mm

Retie 3 of 4 strings. The spread goes from 0.350 to 0.015 of a swing.
The row is then in tune.

Cycle  Pattern   As hung  Retied
    0  let go    clear    clear
  1/4  a snake   clear    clear
  1/2  2 groups  ragged   clear
  3/4  a snake   ragged   clear
    1  in line   ragged   clear
