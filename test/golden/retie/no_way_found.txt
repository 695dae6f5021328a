12 conkers on a 600 mm frame, released from 25°, with a cycle of 40s and a ruler marked every 5 mm.

CUTTING LIST
Conker  Size mm  Swings  Ideal mm  CUT mm   Drift
     1       32      27   516.119     515  +0.028
     2       30      28   479.787     480  -0.006
     3       35      29   443.656     445  -0.042
     4       28      30   416.991     415  +0.069
     5       31      31   388.066     390  -0.074
     6       33      32   362.173     360  +0.092
     7       29      33   341.605     340  +0.075
     8       34      34   318.343     320  -0.084
     9       30      35   301.496     300  +0.083
    10       27      36   285.682     285  +0.041
    11       32      37   267.097     265  +0.137
    12       31      38   252.878     255  -0.149

Measure from the bar to the top of the conker, and leave extra string for the knots.
Every conker hangs at least 10 mm above the ground.
Swings are there and back, per cycle. Drift is the swings that rounding gains in a cycle.

WHAT TO WATCH FOR
Cycle  Seconds  Pattern   As cut  Scatter  In step
    0     0.00  let go    clear     0.000  all
 1/12     3.33  a snake   clear     0.024  none
  1/6     6.67  6 groups  ragged    0.048  1 7 | 2 8 | 3 9 | 4 10 | 5 11 | 6 12
  1/5     8.00  5 groups  ragged    0.057  1 6 11 | 2 7 12 | 3 8 | 4 9 | 5 10
  1/4    10.00  4 groups  ragged    0.072  1 5 9 | 2 6 10 | 3 7 11 | 4 8 12
  1/3    13.33  3 groups  ragged    0.095  1 4 7 10 | 2 5 8 11 | 3 6 9 12
  2/5    16.00  5 groups  ragged    0.115  1 6 11 | 2 7 12 | 3 8 | 4 9 | 5 10
  1/2    20.00  2 groups  ragged    0.143  1 3 5 7 9 11 | 2 4 6 8 10 12
  3/5    24.00  5 groups  lost      0.172  1 6 11 | 2 7 12 | 3 8 | 4 9 | 5 10
  2/3    26.67  3 groups  ragged    0.191  1 4 7 10 | 2 5 8 11 | 3 6 9 12
  3/4    30.00  4 groups  lost      0.215  1 5 9 | 2 6 10 | 3 7 11 | 4 8 12
  4/5    32.00  5 groups  lost      0.229  1 6 11 | 2 7 12 | 3 8 | 4 9 | 5 10
  5/6    33.33  6 groups  lost      0.239  1 7 | 2 8 | 3 9 | 4 10 | 5 11 | 6 12
11/12    36.67  a snake   ragged    0.263  none
    1    40.00  in line   ragged    0.286  all

Scatter is how far rounding pulls the conkers out of the pattern, as a part of a swing.
Two groups may be passing each other just then, so watch for a whole swing.

WHAT TO RETIE
Conker  Hung mm   Drift  Retied mm   Drift  Do
     1      521  -0.123        531  -0.370  lengthen by 10 mm
     2      484  -0.118        494  -0.393  lengthen by 10 mm
     3      446  -0.073        456  -0.380  lengthen by 10 mm
     4      412  +0.175        427  -0.342  lengthen by 15 mm
     5      388  +0.003        398  -0.374  lengthen by 10 mm
     6      355  +0.307        370  -0.325  lengthen by 15 mm
     7      339  +0.121        349  -0.337  lengthen by 10 mm
     8      319  -0.033        324  -0.283  lengthen by 5 mm
     9      303  -0.083        308  -0.354  lengthen by 5 mm
    10      285  +0.041        290  -0.257  lengthen by 5 mm
    11      273  -0.379        273  -0.379  leave
    12      247  +0.422        257  -0.288  lengthen by 10 mm

Retie 11 of 12 strings. The spread goes from 0.801 to 0.137 of a swing.
No way was found to tune the row with this ruler. A finer one may help.

Cycle  Pattern   As hung  Retied
    0  let go    clear    clear
 1/12  a snake   clear    clear
  1/6  6 groups  lost     clear
  1/5  5 groups  lost     clear
  1/4  4 groups  lost     clear
  1/3  3 groups  lost     clear
  2/5  5 groups  lost     ragged
  1/2  2 groups  lost     clear
  3/5  5 groups  lost     ragged
  2/3  3 groups  lost     ragged
  3/4  4 groups  lost     ragged
  4/5  5 groups  lost     ragged
  5/6  6 groups  lost     ragged
11/12  a snake   lost     ragged
    1  in line   lost     ragged
