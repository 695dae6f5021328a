#!/bin/sh
# Sends the list and the animation to every pair of these names, most of which are for one file.
# A run has to leave both of them whole if their files differ, and has to fail if they don't.
set -e

row='--frame 600 --angle 25 --cycle 40s --ruler 1 32 30'
"$PROGRAM" $row --svg expected.svg > expected.txt
mkdir shed
ln -s wave link
ln -s . here
set -- other wave ./wave shed/../wave "$PWD/wave" link here/wave

for list in "$@"; do
  for svg in "$@"; do
    echo "--svg $svg > $list"
    rm -f wave other
    code=0
    "$PROGRAM" $row --svg "$svg" > "$list" 2> err || code=$?
    if [ "$svg" -ef "$list" ]; then
      test "$code" = 3
      test -s err
    else
      test "$code" = 0
      cmp "$list" expected.txt
      cmp "$svg" expected.svg
    fi
  done
done

# A pipe isn't replaced, so it can take both.
"$PROGRAM" $row --svg /dev/stdout | cat > both
cat expected.svg expected.txt | cmp - both
