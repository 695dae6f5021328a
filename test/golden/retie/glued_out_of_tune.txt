4 conkers on a 600 mm frame, released from 20°, with a cycle of 30s and a ruler marked every 1 mm.

CUTTING LIST
Conker  Size mm  Swings  Ideal mm  CUT mm   Drift
     1       30      20   535.273     535  +0.005
     2       30      21   484.082     484  +0.002
     3       30      22   439.709     440  -0.007
     4       30      23   400.993     401   0.000

Measure from the bar to the top of the conker, and leave extra string for the knots.
Every conker hangs at least 10 mm above the ground.
Swings are there and back, per cycle. Drift is the swings that rounding gains in a cycle.

WHAT TO WATCH FOR
Cycle  Seconds  Pattern   As cut  Scatter  In step
    0     0.00  let go    clear     0.000  all
  1/4     7.50  a snake   clear     0.003  none
  1/2    15.00  2 groups  clear     0.006  1 3 | 2 4
  3/4    22.50  a snake   clear     0.009  none
    1    30.00  in line   clear     0.012  all

Scatter is how far rounding pulls the conkers out of the pattern, as a part of a swing.
Two groups may be passing each other just then, so watch for a whole swing.

WHAT TO RETIE
Conker  Hung mm   Drift  Retied mm   Drift  Do
     1      538  -0.049        538  -0.049  leave, glued
     2      478  +0.129        478  +0.129  leave, glued
     3      448  -0.198        438  +0.041  shorten by 10 mm
     4      405  -0.110        400  +0.027  shorten by 5 mm

Retie 2 of 4 strings. The spread goes from 0.327 to 0.178 of a swing.
No way was found to tune the row with this ruler and these glued strings.

Cycle  Pattern   As hung  Retied
    0  let go    clear    clear
  1/4  a snake   clear    clear
  1/2  2 groups  ragged   clear
  3/4  a snake   ragged   ragged
    1  in line   ragged   ragged
