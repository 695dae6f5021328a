4 conkers on a 600 mm frame, released from 25°, with a cycle of 40s and a ruler marked every 10 mm.

CUTTING LIST
Conker  Size mm  Swings  Ideal mm  CUT mm   Drift
     1       32      27   516.119     520  -0.098
     2       30      28   479.787     480  -0.006
     3       35      29   443.656     440  +0.115
     4       28      30   416.991     420  -0.104

Measure from the bar to the top of the conker, and leave extra string for the knots.
Every conker hangs at least 10 mm above the ground.
Swings are there and back, per cycle. Drift is the swings that rounding gains in a cycle.

WHAT TO WATCH FOR
Cycle  Seconds  Pattern   As cut  Scatter  In step
    0     0.00  let go    clear     0.000  all
  1/4    10.00  a snake   clear     0.055  none
  1/2    20.00  2 groups  clear     0.110  1 3 | 2 4
  3/4    30.00  a snake   ragged    0.165  none
    1    40.00  in line   ragged    0.220  all

Scatter is how far rounding pulls the conkers out of the pattern, as a part of a swing.
Two groups may be passing each other just then, so watch for a whole swing.

WHAT TO RETIE
Conker  Hung mm   Drift  Retied mm   Drift  Do
     1      530  -0.345        510  +0.156  shorten by 20 mm
     2      480  -0.006        470  +0.281  shorten by 10 mm
     3      450  -0.197        440  +0.115  shorten by 10 mm
     4      410  +0.246        410  +0.246  leave

Retie 3 of 4 strings. The spread goes from 0.591 to 0.165 of a swing.
No way was found to tune the row with this ruler. A finer one may help.

Cycle  Pattern   As hung  Retied
    0  let go    clear    clear
  1/4  a snake   ragged   clear
  1/2  2 groups  ragged   clear
  3/4  a snake   lost     clear
    1  in line   lost     ragged
