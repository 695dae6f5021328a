12 conkers on a 600 mm frame, released from 90°, with a cycle of 40s and a ruler marked every 0.5 mm.

CUTTING LIST
Conker  Size mm  Swings  Ideal mm  CUT mm   Drift
     1       32      23   523.085     523  +0.002
     2       30      24   480.090     480  +0.002
     3       35      25   438.674   438.5  +0.005
     4       28      26   407.821     408  -0.006
     5       31      27   375.580   375.5  +0.003
     6       33      28   347.074     347  +0.003
     7       29      29   324.463   324.5  -0.002
     8       34      30   299.609   299.5  +0.005
     9       30      31   281.550   281.5  +0.003
    10       27      32   264.829     265  -0.010
    11       32      33   245.571   245.5  +0.004
    12       31      34   230.889     231  -0.008

Measure from the bar to the top of the conker, and leave extra string for the knots.
Every conker hangs at least 10 mm above the ground.
Swings are there and back, per cycle. Drift is the swings that rounding gains in a cycle.

WHAT TO WATCH FOR
Cycle  Seconds  Pattern   As cut  Scatter  In step
    0     0.00  let go    clear     0.000  all
 1/12     3.33  a snake   clear     0.001  none
  1/6     6.67  6 groups  clear     0.002  1 7 | 2 8 | 3 9 | 4 10 | 5 11 | 6 12
  1/5     8.00  5 groups  clear     0.003  1 6 11 | 2 7 12 | 3 8 | 4 9 | 5 10
  1/4    10.00  4 groups  clear     0.004  1 5 9 | 2 6 10 | 3 7 11 | 4 8 12
  1/3    13.33  3 groups  clear     0.005  1 4 7 10 | 2 5 8 11 | 3 6 9 12
  2/5    16.00  5 groups  clear     0.006  1 6 11 | 2 7 12 | 3 8 | 4 9 | 5 10
  1/2    20.00  2 groups  clear     0.007  1 3 5 7 9 11 | 2 4 6 8 10 12
  3/5    24.00  5 groups  clear     0.009  1 6 11 | 2 7 12 | 3 8 | 4 9 | 5 10
  2/3    26.67  3 groups  clear     0.010  1 4 7 10 | 2 5 8 11 | 3 6 9 12
  3/4    30.00  4 groups  clear     0.011  1 5 9 | 2 6 10 | 3 7 11 | 4 8 12
  4/5    32.00  5 groups  clear     0.012  1 6 11 | 2 7 12 | 3 8 | 4 9 | 5 10
  5/6    33.33  6 groups  clear     0.012  1 7 | 2 8 | 3 9 | 4 10 | 5 11 | 6 12
11/12    36.67  a snake   clear     0.014  none
    1    40.00  in line   clear     0.015  all

Scatter is how far rounding pulls the conkers out of the pattern, as a part of a swing.
Two groups may be passing each other just then, so watch for a whole swing.

Warning: air shrinks wide swings, so real patterns may be more ragged than predicted.
For a clearer wave, plan again with an angle of 30° or less.
