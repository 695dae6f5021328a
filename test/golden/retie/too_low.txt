4 conkers on a 600 mm frame, released from 35°, with a cycle of 30s and a ruler marked every 2 mm.

CUTTING LIST
Conker  Size mm  Swings  Ideal mm  CUT mm   Drift
     1       32      20   517.001     518  -0.019
     2       30      21   468.436     468  +0.009
     3       35      22   422.878     422  +0.022
     4       28      23   388.976     388  +0.028

Measure from the bar to the top of the conker, and leave extra string for the knots.
Every conker hangs at least 48 mm above the ground.
Swings are there and back, per cycle. Drift is the swings that rounding gains in a cycle.

WHAT TO WATCH FOR
Cycle  Seconds  Pattern   As cut  Scatter  In step
    0     0.00  let go    clear     0.000  all
  1/4     7.50  a snake   clear     0.012  none
  1/2    15.00  2 groups  clear     0.023  1 3 | 2 4
  3/4    22.50  a snake   clear     0.035  none
    1    30.00  in line   clear     0.047  all

Scatter is how far rounding pulls the conkers out of the pattern, as a part of a swing.
Two groups may be passing each other just then, so watch for a whole swing.

WHAT TO RETIE
Conker  Hung mm   Drift  Retied mm   Drift  Do
     1      521  -0.075        519  -0.037  shorten by 2 mm, too low
     2      473  -0.098        473  -0.098  leave
     3      427  -0.102        427  -0.102  leave
     4      393  -0.114        393  -0.114  leave

Retie 1 of 4 strings. The spread goes from 0.039 to 0.076 of a swing.
The row is then in tune.

Cycle  Pattern   As hung  Retied
    0  let go    clear    clear
  1/4  a snake   clear    clear
  1/2  2 groups  clear    clear
  3/4  a snake   clear    clear
    1  in line   clear    clear

Warning: air shrinks wide swings, so real patterns may be more ragged than predicted.
For a clearer wave, plan again with an angle of 30° or less.
