#!/bin/sh
# Runs the built program, $PROGRAM, in an empty folder.
set -e

"$PROGRAM" --frame 600 --angle 25 --cycle 40s --ruler 1 32 30 35 28 > list.txt
grep -q '1  *32  *26  *557.868  *558' list.txt

# A list that can't be written is a failure.
code=0
"$PROGRAM" --frame 600 --angle 25 --cycle 40s --ruler 1 32 30 > /dev/full 2> err || code=$?
test "$code" = 3
grep -q 'the cutting list is incomplete' err

# So is a list that would be lost, because it's going to the file that the animation replaces.
code=0
"$PROGRAM" --frame 600 --angle 25 --cycle 40s --ruler 1 32 30 > conkers.svg 2> err || code=$?
test "$code" = 3
grep -q 'the cutting list is being printed to the same file' err

# Only the command line limits the row. This one is far longer than any garden.
"$PROGRAM" --frame 3000 --angle 25 --cycle 10h --ruler 1 $(yes 30 | head -n 20000) > list.txt
grep -q '^ 20000  *30 ' list.txt
test "$(grep -c 'class="string" y2=' conkers.svg)" = 40000

# The longest row that can be tuned, with so fine a ruler that each string has a billion lengths.
row="--frame 1040 --angle 25 --cycle 200s --ruler 0.000001 $(yes 30 | head -n 100)"
for measured in "--tied $(seq -s, 301 400)" "--timed $(seq -s, 101 200)"; do
  "$PROGRAM" $row $measured > list.txt
  grep -q '^The row is then in tune.$' list.txt
  test "$(grep -c 'class="string" y2=' conkers.svg)" = 400

  # The others can be shortened to match the first string, but a row that's all glued stays as it is.
  "$PROGRAM" $row $measured --glued 1 > list.txt
  grep -q '^ *1 .* leave, glued$' list.txt
  grep -q '^The row is then in tune.$' list.txt
  "$PROGRAM" $row $measured --glued "$(seq -s, 100)" > list.txt
  test "$(grep -c 'leave, glued$' list.txt)" = 100
  grep -q '^No way was found to tune the row with this ruler and these glued strings.$' list.txt
  "$PROGRAM" $row $measured $(seq -f --glued=%g 100) | cmp - list.txt
done

# The ends of every range leave no broken numbers in the list or the picture.
for extreme in \
  '--frame 1e12 --angle 90 --cycle 300000000h --ruler 0.000001 0.000001 1e11' \
  '--frame 1e12 --angle 0.001 --cycle 1000h --ruler 1e9 1e9 1e9' \
  '--frame 0.001 --clearance 0 --angle 0.001 --cycle 1ms --ruler 0.000001 0.000001 0.000001'
do
  for measured in '' '--tied 0.000001,1e12' '--tied 1e12,0.000001'; do
    "$PROGRAM" $extreme $measured > list.txt
    if grep -iwE 'nan|inf|infinity' list.txt conkers.svg; then exit 1; fi
  done
done
