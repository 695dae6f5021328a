#!/bin/sh
# Runs the built program, $PROGRAM, in an empty folder.
set -e

"$PROGRAM" --frame 600 --angle 25 --cycle 40s --ruler 1 32 30 35 28 > list.txt
grep -q '1  *32  *26  *557.868  *558' list.txt

# A list that can't be written is a failure.
code=0
"$PROGRAM" --frame 600 --angle 25 --cycle 40s --ruler 1 32 30 > /dev/full 2> err || code=$?
test "$code" = 3
grep -q 'the cutting list is incomplete' err
