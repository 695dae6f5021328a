# Reviews

## 2027-01-08, at 78e2c32
No bug found.

### What I tried
- 2,400 random rows of 2 to 9 conkers, measured by `--tied` or `--timed`, with glue and without. I compared
  them with a separate model that has its own physics and tries every set of strings to keep. The swings,
  cuts, advice and refusals all agreed, as did the SVG's lengths, periods and instructions. Some strings
  were just on the clearance, 0.000001 mm past it, or as short or as long as is allowed.
- Empty, repeated, signed, huge and non-ASCII entries in `--glued`, all strings glued, and odd cycles.
- 20,000 conkers (0.6 s), and tuning 100 on a 0.000001 mm ruler (0.1 s).
- Saving to a folder, through good, dangling and looped links, and to the list's own file, also by a hard
  link. Printing to a full and a closed output.
- Three pictures in Chromium: glue with a string that's far too low, a release of 90°, and 40 conkers.

### For the owner to decide
Each of these follows a ticket or NOTES.md, but could hurt a family. The worst is first. ROW stands for
`--frame 600 --angle 25 --cycle 40s 32 30 35 28 31 33 29 34 30 27 32 31`.

1. **A second `--glued` silently drops the first, so you can be told to retie a glued string.**
   `ROW --ruler 1 --tied 553,510,474,441,407,384,357,336.5,314,297,275,263 --glued 11 --glued 7` says
   `lengthen by 3 mm` for conker 11, and exits with 0. NOTES.md says that only the last counts, but its
   rule 13 says that this never happens. Should both count, or should the repeat be refused?
2. **One mistyped glued length has you retie every good string, with no warning.**
   `ROW --ruler 1 --tied 558,517,477,447,415,387,36.4,339,320,303,283,268 --glued 7` is a perfectly cut
   row, with 36.4 typed for 364. The list says to shorten the other eleven by 239 to 515 mm, and that the
   row still stays out of tune. With 346 for 364, it says to shorten them by 12 to 34 mm, and promises a
   row in tune. Should the list ask you to check a glued string that's far from its cut?
3. **"The row needs a finer ruler to be in tune" can be untrue.**
   `ROW --ruler 5 --tied 521,484,446,412,388,355,339,319,303,285,273,247` says so, and ends at a spread of
   0.137. Retie as told and run it again, and it moves one more string and is in tune, at 0.123, with the
   same ruler. The rule tries only some aims. Of my 69 random rows that got this line, at least 21 could
   be tuned by whole steps of their own ruler. Should more aims be tried, or the line say less?
4. **A glued string that's 1 mm long can cost you the whole list** (the open question in NOTES.md).
   README.md's first string is cut at 558 mm, which is all the room it has. So
   `ROW --ruler 1 --tied 559,517,477,447,415,387,364,339,320,303,283,268 --glued 1` exits with 1, though
   the row is in tune and 9 mm off the ground. `--clearance 9` gets the list. The message also suggests a
   taller frame, without README.md's caution that this can spoil timings.
   `--frame 600 --angle 25 --cycle 40s --ruler 1 32 30 35 --timed 40.04,40,40 --glued 1` is refused too.
   With `--frame 650`, the Swings change, and it calls that 559.02 mm string 605.97 mm. With `--frame 700`,
   it's refused again. Should the message carry that caution?
