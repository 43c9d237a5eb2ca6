# Reviews

## 2027-01-09, at 8bf2e40: no bug found

**What I tried**
- 30,000 random days and strategies, against a separate model written for this review. They used every
  instruction and selection word but `shuffled`, with ties, one-way roads, several runs, flexible starts
  and small budgets. Every word and figure of each report matched, and so did the exit code. About
  11,500 had a valid plan, 600 a flexible start that a closing time cut short, and 400 a circle.
- Both examples with 20 seeds each. Reports repeat exactly, and flexible starts change only times.
- About 100 odd or damaged inputs: repeated and misspelled fields, extreme numbers, control characters
  in names, keywords as names, nesting at and past 500, and a file that's cut short or doubled. Also a
  link, a pipe, the report fed back in, and a full disk. Each was read rightly or gave a clear error.
- Days of 200 to 20,000 farms, a table of 2 million roads, 50 million steps of circles (20 MB), and
  undoing about 8 million moves at once (3 GB). Nothing crashed.

**For the owner to decide.** README.md or NOTES.md allows each of these, but each could hurt a user.
1. **A tanker can be sent the wrong way along a one-way road.** Put the depot at (0, 0), Ash at (5, 0)
   and Birch at (5, 1), with a one-way road of 8 km from Ash to Birch. A strategy that swaps farms turns
   the route Ash, Birch round, and reports "7.000 km shorter", since the way back counts as a 1 km
   straight line. Nothing warns of it. Should a one-way road need a listed way back?
2. **On a night shift, an opening time after midnight can be lost.** A tanker leaves at 22:00, and Ash
   has `"opens": "02:00"`, meant as 26:00, and no `closes`. The plan is called valid, and pumps at 22:06
   beside the window "from 02:00". Should that get a warning?
3. **A flexible start can use up all the slack at a farm.** In the example in NOTES.md, the tanker sets
   off at 05:17 and finishes at Ash at 05:30, just as it closes. From 05:00 it had 17 minutes to spare.
   This is the open question there.
4. **A tactic that only drops a farm can look the best.** On examples/valley.json, with `lift` as
   `drop a` and `put` as `move a after b`, `lift` saves 15.607 km and `put` loses 13.855, for a real
   gain of 1.752. Only `lift`'s -1 under "farms placed" gives it away.
5. **A strategy that selects often is much slower than README.md's timings.** A million steps of
   `repeat { first a in farms by detour, b in farms near a top 3 { improve { swap a with b } } }` took
   4 seconds with 2,000 farms, 23 with a road for every pair of those, and 54 with 20,000 farms and no
   roads. On that last day, examples/tricks.milk took 8.

## 2027-01-09, at e478b76: no bug found

This one looked where the review above didn't.

**What I tried**
- `shuffled`, with 2,400 seeds each for farms, for tankers, and for a retry after an undo. Every order
  of four farms came up about equally often, and so did each of five tankers.
- 3,000 random days of 25 to 300 farms with many ties, against a new model written from README.md. The
  strategies had comments, tabs and Windows line ends between their words, or no spaces at all. The
  stops, times, steps, exit code and every figure of a tactic but the rate matched. 1,235 had a valid plan.
- 300 runs of up to 1.5 million steps against the same model. In 54, more than 65,536 moves led to the
  best plan, which is enough for circles to be let go on the way. All matched.
- About 140 odd spellings of strategies, counts, distances, times, numbers and options, with nulls, UTF-16,
  and names in other scripts. Each was read rightly or refused. A lone carriage return doesn't end a comment.
- A strategy of 200,000 lines, one of 1,000 tactics, and both examples looped for 50 million steps (11 s and
  30 MB each). A million steps took 10 s with 2,000 farms on one run, and 13 s with 5,000 tankers.

**For the owner to decide,** beside the five above.
1. **A long road can be dodged by a straight line, and that's called a saving.** Put the depot at (0, 0),
   Ash at (5, 0), Birch at (5, 1) and Cedar at (5, -1), and list a road of 24 km from the depot to Ash, as
   if it lay over a river. From the route Ash, Birch, Cedar, examples/tricks.milk gives Birch, Ash, Cedar,
   "19.901 km shorter", by two straight lines of 1 km that nobody listed. NOTES.md allows it, and it needs
   no one-way road. Should the timetable mark straight lines on a day that lists roads?
2. **A farm that no tanker can hold isn't named.** In examples/valley.json, mistype Ashgrove's 5300 litres
   as 53000. The report says that no valid plan was found, and that all three tankers are over capacity
   in the closest one. It doesn't print that plan or mention Ashgrove. Should it name such a farm?
3. **A farm that's entered twice is collected twice, if one name ends in a space.** Add a copy of Ashgrove
   named `"Ashgrove "` to that day. The plan is called valid, and Clover's timetable has two rows that both
   read Ashgrove, 5,300 litres. NOTES.md says that names are matched exactly. Should that be refused?
4. **Circles do pile up over loops that are written one after another.** On that day, let tactic `c` be
   `first a in farms, b in farms after a { repeat 30000 { swap a with b; swap a with b } }`. With
   `--steps 10000000`, a `main` of `repeat 100 { c }` takes 35 MB, but one with `c` written out 100
   times takes 1.6 GB. README.md says that circles don't pile up during a long loop. I haven't called it
   a bug, since no single loop here is long, the run ends in seconds, and few would write that.
