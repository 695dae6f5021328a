12 conkers on a 600 mm frame, released from 25°, with a cycle of 40s and a ruler marked every 1 mm.

CUTTING LIST
Conker  Size mm  Swings  Ideal mm  CUT mm
     1       32      26   557.868     558
     2       30      27   517.143     517
     3       35      28   477.221     477
     4       28      29   447.251     447
     5       31      30   415.450     415
     6       33      31   387.034     387
     7       29      32   364.238     364
     8       34      33   339.016     339
     9       30      34   320.420     320
    10       27      35   303.050     303
    11       32      36   283.083     283
    12       31      37   267.620     268

Measure from the bar to the top of the conker, and leave extra string for the knots.

WHAT TO WATCH FOR
Cycle  Seconds  Pattern         In step
    0     0.00  let go in line  all
 1/12     3.33  a snake         none
  1/6     6.67  6 groups        1 7 | 2 8 | 3 9 | 4 10 | 5 11 | 6 12
  1/5     8.00  5 groups        1 6 11 | 2 7 12 | 3 8 | 4 9 | 5 10
  1/4    10.00  4 groups        1 5 9 | 2 6 10 | 3 7 11 | 4 8 12
  1/3    13.33  3 groups        1 4 7 10 | 2 5 8 11 | 3 6 9 12
  2/5    16.00  5 groups        1 6 11 | 2 7 12 | 3 8 | 4 9 | 5 10
  1/2    20.00  2 groups        1 3 5 7 9 11 | 2 4 6 8 10 12
  3/5    24.00  5 groups        1 6 11 | 2 7 12 | 3 8 | 4 9 | 5 10
  2/3    26.67  3 groups        1 4 7 10 | 2 5 8 11 | 3 6 9 12
  3/4    30.00  4 groups        1 5 9 | 2 6 10 | 3 7 11 | 4 8 12
  4/5    32.00  5 groups        1 6 11 | 2 7 12 | 3 8 | 4 9 | 5 10
  5/6    33.33  6 groups        1 7 | 2 8 | 3 9 | 4 10 | 5 11 | 6 12
11/12    36.67  a snake         none
    1    40.00  back in line    all
