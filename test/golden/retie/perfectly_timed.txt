12 conkers on a 600 mm frame, released from 25°, with a cycle of 40s and a ruler marked every 1 mm.

CUTTING LIST
Conker  Size mm  Swings  Ideal mm  CUT mm   Drift
     1       32      26   557.868     558  -0.003
     2       30      27   517.143     517  +0.004
     3       35      28   477.221     477  +0.006
     4       28      29   447.251     447  +0.008
     5       31      30   415.450     415  +0.016
     6       33      31   387.034     387  +0.001
     7       29      32   364.238     364  +0.010
     8       34      33   339.016     339  +0.001
     9       30      34   320.420     320  +0.021
    10       27      35   303.050     303  +0.003
    11       32      36   283.083     283  +0.005
    12       31      37   267.620     268  -0.025

Measure from the bar to the top of the conker, and leave extra string for the knots.
Every conker hangs at least 10 mm above the ground.
Swings are there and back, per cycle. Drift is the swings that rounding gains in a cycle.

WHAT TO WATCH FOR
Cycle  Seconds  Pattern   As cut  Scatter  In step
    0     0.00  let go    clear     0.000  all
 1/12     3.33  a snake   clear     0.004  none
  1/6     6.67  6 groups  clear     0.008  1 7 | 2 8 | 3 9 | 4 10 | 5 11 | 6 12
  1/5     8.00  5 groups  clear     0.009  1 6 11 | 2 7 12 | 3 8 | 4 9 | 5 10
  1/4    10.00  4 groups  clear     0.012  1 5 9 | 2 6 10 | 3 7 11 | 4 8 12
  1/3    13.33  3 groups  clear     0.015  1 4 7 10 | 2 5 8 11 | 3 6 9 12
  2/5    16.00  5 groups  clear     0.018  1 6 11 | 2 7 12 | 3 8 | 4 9 | 5 10
  1/2    20.00  2 groups  clear     0.023  1 3 5 7 9 11 | 2 4 6 8 10 12
  3/5    24.00  5 groups  clear     0.028  1 6 11 | 2 7 12 | 3 8 | 4 9 | 5 10
  2/3    26.67  3 groups  clear     0.031  1 4 7 10 | 2 5 8 11 | 3 6 9 12
  3/4    30.00  4 groups  clear     0.035  1 5 9 | 2 6 10 | 3 7 11 | 4 8 12
  4/5    32.00  5 groups  clear     0.037  1 6 11 | 2 7 12 | 3 8 | 4 9 | 5 10
  5/6    33.33  6 groups  clear     0.038  1 7 | 2 8 | 3 9 | 4 10 | 5 11 | 6 12
11/12    36.67  a snake   clear     0.042  none
    1    40.00  in line   clear     0.046  all

Scatter is how far rounding pulls the conkers out of the pattern, as a part of a swing.
Two groups may be passing each other just then, so watch for a whole swing.

WHAT TO RETIE
Check that you timed the Swings listed above, from 26 for conker 1 to 37 for conker 12.
A new ruler, frame or clearance can change them, and then the lengths below are wrong.

Conker  Hung mm   Drift  Retied mm   Drift  Do
     1      558  -0.003        558  -0.003  leave, glued
     2   517.01  +0.003     517.01  +0.003  leave
     3      477  +0.006        477  +0.006  leave
     4      447  +0.008        447  +0.008  leave
     5      415  +0.016        415  +0.016  leave
     6   386.99  +0.002     386.99  +0.002  leave
     7   363.99  +0.010     363.99  +0.010  leave
     8      339  +0.001        339  +0.001  leave
     9      320  +0.021        320  +0.021  leave
    10      303  +0.003        303  +0.003  leave
    11   282.99  +0.006     282.99  +0.006  leave
    12      268  -0.025        268  -0.025  leave

Retie 0 of 12 strings. The spread goes from 0.046 to 0.046 of a swing.
The row is then in tune.

Cycle  Pattern   As hung  Retied
    0  let go    clear    clear
 1/12  a snake   clear    clear
  1/6  6 groups  clear    clear
  1/5  5 groups  clear    clear
  1/4  4 groups  clear    clear
  1/3  3 groups  clear    clear
  2/5  5 groups  clear    clear
  1/2  2 groups  clear    clear
  3/5  5 groups  clear    clear
  2/3  3 groups  clear    clear
  3/4  4 groups  clear    clear
  4/5  5 groups  clear    clear
  5/6  6 groups  clear    clear
11/12  a snake   clear    clear
    1  in line   clear    clear
