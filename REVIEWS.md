# Reviews

## 2027-01-08, at 78e2c32
No bug found.

### What I tried
- 2,400 random rows of 2 to 9 conkers, measured by `--tied` or `--timed`, with glue and without. I compared
  them with a separate model that has its own physics and tries every set of strings to keep. The swings,
  cuts, advice and refusals all agreed, as did the SVG's lengths, periods and instructions. Some strings
  were just on the clearance, 0.000001 mm past it, or as short or as long as is allowed.
- Empty, repeated, signed, huge and non-ASCII entries in `--glued`, all strings glued, and odd cycles.
- 20,000 conkers (0.6 s), and tuning 100 on a 0.000001 mm ruler (0.1 s).
- Saving to a folder, through good, dangling and looped links, and to the list's own file, also by a hard
  link. Printing to a full and a closed output.
- Three pictures in Chromium: glue with a string that's far too low, a release of 90°, and 40 conkers.

### For the owner to decide
Each of these follows a ticket or NOTES.md, but could hurt a family. The worst is first. ROW stands for
`--frame 600 --angle 25 --cycle 40s 32 30 35 28 31 33 29 34 30 27 32 31`.

1. **A second `--glued` silently drops the first, so you can be told to retie a glued string.**
   `ROW --ruler 1 --tied 553,510,474,441,407,384,357,336.5,314,297,275,263 --glued 11 --glued 7` says
   `lengthen by 3 mm` for conker 11, and exits with 0. NOTES.md says that only the last counts, but its
   rule 13 says that this never happens. Should both count, or should the repeat be refused?
2. **One mistyped glued length has you retie every good string, with no warning.**
   `ROW --ruler 1 --tied 558,517,477,447,415,387,36.4,339,320,303,283,268 --glued 7` is a perfectly cut
   row, with 36.4 typed for 364. The list says to shorten the other eleven by 239 to 515 mm, and that the
   row still stays out of tune. With 346 for 364, it says to shorten them by 12 to 34 mm, and promises a
   row in tune. Should the list ask you to check a glued string that's far from its cut?
3. **"The row needs a finer ruler to be in tune" can be untrue.**
   `ROW --ruler 5 --tied 521,484,446,412,388,355,339,319,303,285,273,247` says so, and ends at a spread of
   0.137. Retie as told and run it again, and it moves one more string and is in tune, at 0.123, with the
   same ruler. The rule tries only some aims. Of my 69 random rows that got this line, at least 21 could
   be tuned by whole steps of their own ruler. Should more aims be tried, or the line say less?
4. **A glued string that's 1 mm long can cost you the whole list** (the open question in NOTES.md).
   README.md's first string is cut at 558 mm, which is all the room it has. So
   `ROW --ruler 1 --tied 559,517,477,447,415,387,364,339,320,303,283,268 --glued 1` exits with 1, though
   the row is in tune and 9 mm off the ground. `--clearance 9` gets the list. The message also suggests a
   taller frame, without README.md's caution that this can spoil timings.
   `--frame 600 --angle 25 --cycle 40s --ruler 1 32 30 35 --timed 40.04,40,40 --glued 1` is refused too.
   With `--frame 650`, the Swings change, and it calls that 559.02 mm string 605.97 mm. With `--frame 700`,
   it's refused again. Should the message carry that caution?

## 2027-01-08, at ee83e3c
No bug found. This second look went where the one above didn't.

### What I tried
- 4,800 random rows of 10 to 100 conkers, tied or timed, against separate physics. The ideal lengths, the
  timetable, its groups and scatters, the drifts as hung and as retied, and every verdict agreed. Each row
  that was promised to be in tune needed nothing more when I retied it as told and ran it again.
- 41,000 runs with sizes from 0.000001 to 1e12 mm, angles from 0.001° to 90°, and up to 1e12 swings. There
  was no panic, NaN, ill-formed SVG or run of over 3 s. 150,000 conkers take 5 s.
- Other ways to write a number or a cycle, such as `1,600`, `6e2`, `1m30` and `1m 30s`. Each was read
  rightly or refused.
- Saving with 40 runs at once, to a named pipe, under odd names, and with a write that's cut short, which
  leaves the old picture whole.
- The picture in laptop-sized Chromium windows, with two big conkers, and with one swing per cycle. With
  `--tied`, README.md's picture has 6 px instructions in a window 650 px high, but zooming enlarges them.
- Doing what the list says, and then running it again with a finer ruler or with glue.

### For the owner to decide
These follow a ticket or NOTES.md too, and the worst is first. ROW is as above.

5. **Taking the advice to use a finer ruler can turn your timings into wrong lengths, with no warning.**
   Hang README.md's first row, for `--ruler 5`, at 519,481,449,418,394,360,336,316,301,288,266,257 mm. Then
   `ROW --ruler 5 --timed 40.108,40.049,40.231,40.047,40.293,39.885,39.684,39.860,39.969,40.154,39.923,40.305`
   says that it needs a finer ruler. With `--ruler 1`, the Swings start at 26 and not 27, so the same
   timings give lengths that are 15 to 42 mm too long. Conker 1 is called 560.97 mm and `too low`, though
   it's 49 mm off the ground. Of 452 such rows, 154 got a false `too low`, and 64 were promised to be in
   tune but wouldn't be. README.md cautions only about changing the frame or the clearance. Should that
   line, or README.md, say to check the Swings after changing the ruler too?
6. **A perfect row, timed rightly to the millisecond, is called too low.** These are the true times of
   README.md's cuts for `--ruler 1`:
   `ROW --ruler 1 --timed 40.005,39.995,39.991,39.989,39.979,39.998,39.987,39.999,39.975,39.997,39.994,40.027`.
   Rounding the first time makes its 558 mm into 558.01, so the list says `shorten by 1 mm, too low`. With
   `--glued 1`, it exits with 1. So 4 above can happen with no slip at all. Should a timed length have
   some slack before it's too low?
7. **Gluing just the strings that you were told to leave can lose the tuning.**
   `--frame 600 --angle 25 --cycle 40s --ruler 5 32 30 35 28 31 33 --tied 556,517,474,450,416,389` leaves 1
   and 3, and ends in tune, at a spread of 0.114. With `--glued 1,3`, it ends at 0.136, and says that the
   row "stays out of tune with this ruler and these glued strings", which the first list shows is untrue.
   This happened to 28 of 1,592 tuned rows with a 5 mm ruler, and to none of 3,934 with 1 or 2 mm. As in 3
   above, only some aims are tried. Should a list that already leaves every glued string count as a choice?

## What the owner decided
The ticket "Five ways that the retying advice misleads us" settles 1 to 7 above, and NOTES.md has the rules
that it gave. The refusal in 4 stands, and 3 and 7 change only the list's words.
