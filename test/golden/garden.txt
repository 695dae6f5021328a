12 conkers on a 600 mm frame, released from 25°, with a cycle of 40s and a ruler marked every 1 mm.

CUTTING LIST
Conker  Size mm  Swings  Ideal mm  CUT mm
     1       32      26   557.868     558
     2       30      27   517.143     517
     3       35      28   477.221     477
     4       28      29   447.251     447
     5       31      30   415.450     415
     6       33      31   387.034     387
     7       29      32   364.238     364
     8       34      33   339.016     339
     9       30      34   320.420     320
    10       27      35   303.050     303
    11       32      36   283.083     283
    12       31      37   267.620     268

Measure from the bar to the top of the conker, and leave extra string for the knots.
