4 conkers on a 600 mm frame, released from 20°, with a cycle of 30s and a ruler marked every 1.5875 mm.

CUTTING LIST
Conker  Size mm  Swings  Ideal mm    CUT mm   Drift
     1       30      20   535.273  534.9875  +0.005
     2       30      21   484.082  484.1875  -0.002
     3       30      22   439.709  439.7375  -0.001
     4       30      23   400.993  401.6375  -0.018

Measure from the bar to the top of the conker, and leave extra string for the knots.
Every conker hangs at least 10 mm above the ground.
Swings are there and back, per cycle. Drift is the swings that rounding gains in a cycle.

WHAT TO WATCH FOR
Cycle  Seconds  Pattern   As cut  Scatter  In step
    0     0.00  let go    clear     0.000  all
  1/4     7.50  a snake   clear     0.006  none
  1/2    15.00  2 groups  clear     0.011  1 3 | 2 4
  3/4    22.50  a snake   clear     0.017  none
    1    30.00  in line   clear     0.023  all

Scatter is how far rounding pulls the conkers out of the pattern, as a part of a swing.
Two groups may be passing each other just then, so watch for a whole swing.

WHAT TO RETIE
Conker  Hung mm   Drift  Retied mm   Drift  Do
     1      575  -0.685    533.725  +0.028  shorten by 41.275 mm, too low
     2      481  +0.065        481  +0.065  leave, glued
     3      448  -0.198    438.475  +0.030  shorten by 9.525 mm
     4    400.5  +0.014      400.5  +0.014  leave

Retie 2 of 4 strings. The spread goes from 0.750 to 0.051 of a swing.
The row is then in tune.

Cycle  Pattern   As hung  Retied
    0  let go    clear    clear
  1/4  a snake   ragged   clear
  1/2  2 groups  ragged   clear
  3/4  a snake   lost     clear
    1  in line   lost     clear
