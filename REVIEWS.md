# Reviews

## 2027-01-09, at 8bf2e40: no bug found

**What I tried**
- 30,000 random days and strategies, against a separate model written for this review. They used every
  instruction and selection word but `shuffled`, with ties, one-way roads, several runs, flexible starts
  and small budgets. Every word and figure of each report matched, and so did the exit code. About
  11,500 had a valid plan, 600 a flexible start that a closing time cut short, and 400 a circle.
- Both examples with 20 seeds each. Reports repeat exactly, and flexible starts change only times.
- About 100 odd or damaged inputs: repeated and misspelled fields, extreme numbers, control characters
  in names, keywords as names, nesting at and past 500, and a file that's cut short or doubled. Also a
  link, a pipe, the report fed back in, and a full disk. Each was read rightly or gave a clear error.
- Days of 200 to 20,000 farms, a table of 2 million roads, 50 million steps of circles (20 MB), and
  undoing about 8 million moves at once (3 GB). Nothing crashed.

**For the owner to decide.** README.md or NOTES.md allows each of these, but each could hurt a user.
1. **A tanker can be sent the wrong way along a one-way road.** Put the depot at (0, 0), Ash at (5, 0)
   and Birch at (5, 1), with a one-way road of 8 km from Ash to Birch. A strategy that swaps farms turns
   the route Ash, Birch round, and reports "7.000 km shorter", since the way back counts as a 1 km
   straight line. Nothing warns of it. Should a one-way road need a listed way back?
2. **On a night shift, an opening time after midnight can be lost.** A tanker leaves at 22:00, and Ash
   has `"opens": "02:00"`, meant as 26:00, and no `closes`. The plan is called valid, and pumps at 22:06
   beside the window "from 02:00". Should that get a warning?
3. **A flexible start can use up all the slack at a farm.** In the example in NOTES.md, the tanker sets
   off at 05:17 and finishes at Ash at 05:30, just as it closes. From 05:00 it had 17 minutes to spare.
   This is the open question there.
4. **A tactic that only drops a farm can look the best.** On examples/valley.json, with `lift` as
   `drop a` and `put` as `move a after b`, `lift` saves 15.607 km and `put` loses 13.855, for a real
   gain of 1.752. Only `lift`'s -1 under "farms placed" gives it away.
5. **A strategy that selects often is much slower than README.md's timings.** A million steps of
   `repeat { first a in farms by detour, b in farms near a top 3 { improve { swap a with b } } }` took
   4 seconds with 2,000 farms, 23 with a road for every pair of those, and 54 with 20,000 farms and no
   roads. On that last day, examples/tricks.milk took 8.
