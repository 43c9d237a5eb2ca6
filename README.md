# milkrun

`milkrun` is a command for a dairy's dispatcher, who has to plan which tanker collects the milk from
which farms, and in what order. It tries your own tricks for improving those routes, and undoes the
experiments that fail. Then it prints a timetable for the best valid plan that it found, and shows which
tricks earned their time.

You give it two files:
- **[The day](#the-day)** lists the farms with their milk and collection windows, the tankers, and the
  routes to start from.
- **[The strategy](#the-strategy)** has your tricks, such as swapping two farms and then reversing part
  of a run. Each trick is called a tactic, and is written in a small language.

A plan is **valid** if it collects each farm once and within its window, overloads no tanker, and has
each tanker back in time.

## Improving a day's routes

From the top of this project, build the program and run it on a day of 14 farms and three tankers:

    stet build    # writes the program to tmp/main
    tmp/main examples/valley.json examples/tricks.milk

It prints this report. Each `...` stands for lines that are left out here.

```text
Starting plan: 283.423 km, valid
Best plan: 144.637 km, 138.786 km shorter
The strategy finished in 191,333 steps.

Bluebell: 46.176 km, 21,700 of 22,000 litres
  stop       arrive  pump   leave  window       litres  drive
  Creamery                  05:00
  Ashgrove   05:11   05:11  05:27  05:00-09:00   5,300  straight
  Jackdaw    05:45   07:30  07:47  07:30-12:00   5,400  straight
  High Moor  07:55   07:55  08:06  05:00-09:00   2,000  straight
  Fellgate   08:11   08:11  08:26  05:00-09:00   4,400  straight
  Elm Tree   08:32   08:32  08:47  06:00-11:00   4,600  straight
  Creamery   09:02                                      straight

...

tactic          attempts  successes    steps  moves kept  farms placed  km saved  km/1000 steps
place              7,050      7,050  176,250          26            21   -98.567         -0.559
...
trade                 45          7    1,074           7             0    54.712         50.942
swap_and_turn         38          0      433           0             0     0.000          0.000
settle                 2          2    3,329          18             0   136.008         40.856
rebuild            1,000      1,000  186,000          42             0     2.778          0.015
main                   1          1  191,333          60             0   138.786          0.725

Tried, but added nothing to the plan: collect_missed, swap_and_turn
```

The report begins by comparing your starting plan with the best one. Each tanker then has a timetable,
which says when it arrives at each farm, begins to pump and leaves. Bluebell reaches Jackdaw at 05:45,
and waits there until it opens at 07:30. The table at the end says what each tactic cost and gained.
Here `trade` saved about 55 km in 1,074 steps, while `rebuild` took 186,000 steps to save under 3 km.
[The report](#the-report) explains the rest.

A step is one instruction of the strategy. The program runs the tactic `main` for up to 1,000,000 steps,
unless you choose otherwise with `--tactic` and `--steps`. `--seed` decides how selections are shuffled,
and is 1 unless you give it. The same files and options always give the same report. The first of these
commands uses all three options, and the second plans a day on which tankers unload and go out again:

    tmp/main examples/valley.json examples/tricks.milk --tactic settle --steps 2000 --seed 7
    tmp/main examples/two_tankers.json examples/reloads.milk

The program exits with 0 if it printed a plan, even if the strategy failed or ran out of steps. It exits
with 1 if it found no valid plan, 2 for a mistake in the input, and 3 if it couldn't write the report.

## The day

The day is a JSON file. This one uses every field.

```json
{
  "depot": {"name": "Creamery", "x": 0, "y": 0},
  "speed_kmh": 45,
  "farms": [
    {"name": "Ash", "x": 4.4, "y": 6.8, "litres": 5300, "opens": "05:00", "closes": "09:00", "minutes": 16},
    {"name": "Elm", "x": -9, "y": 6.5, "litres": 4600}
  ],
  "tankers": [
    {"name": "Clover", "capacity": 9000, "leaves": "05:00", "back_by": "12:30",
     "runs": 2, "unload_minutes": 30, "flexible_start": true, "route": ["Elm", "Creamery", "Ash"]}
  ],
  "roads": [
    {"from": "Creamery", "to": "Elm", "km": 24, "minutes": 40, "one_way": true},
    {"from": "Elm", "to": "Creamery", "km": 19, "one_way": true}
  ]
}
```

- A farm's pumping takes `minutes`, and has to begin and end between `opens` and `closes`. A tanker
  that's early waits. For 1 a.m. the next day, write `25:00`.
- To catch `02:00` that's meant as `26:00`, a day is refused if a farm without `closes` opens more than
  12 hours before the earliest `leaves` of any tanker. `00:00` still means any time. **An earlier tanker
  hides the slip,** even one with no farms, and so does a `closes` that's written for the next day.
- A run goes from the depot and back, and `capacity` applies to each. A tanker may make up to `runs`
  of them, from 1 to 20. Between two it unloads for `unload_minutes`, and leaves at once. `back_by`
  applies only to its last arrival, with no unloading added.
- A tanker sets off at `leaves`. With `"flexible_start": true`, its timetable starts later by the
  minutes that it would have waited for farms to open, over all its runs, and it's back at the same
  time. **If that would miss a farm's closing time, it sets off as late as the windows allow,** and
  still waits for the rest. Plans are ranked and faults are counted from `leaves` either way.
- The `route`s are the starting plan, which may be invalid and may leave farms out. The depot's name
  ends one run and begins the next. A route is refused if it has the depot first, last or twice in a
  row, or has too many runs.
- A drive takes the road between two places if one is listed. Otherwise it's a straight line, with
  `x` and `y` in kilometres. A place needs no position if it has roads to and from all the others.
- A road goes both ways, unless it's `one_way`. Then the way back has to be listed too, as another
  one-way road, or the day is refused.
- Each place, the depot included, needs its own name, and so does each tanker. Two that differ only by
  white space at either end, such as a space, a tab or a no-break space, are refused. **Other
  look-alikes are different names,** such as `Ash` and `ash`, or `Elm Tree` with two spaces inside.
  Routes and roads have to match a name exactly, with any white space.
- You can leave out `speed_kmh` (50), `opens`, `closes`, `minutes`, `back_by`, `runs` (1),
  `unload_minutes` (0), `flexible_start` (false), `route`, `roads` and `one_way`. A road without
  `minutes` is driven at `speed_kmh`.

## The strategy

A strategy is a text file of named tactics. A tactic selects farms or tankers, and makes moves on them.

```
# Swap two farms and then reverse part of a run. Keep that only if it's better in the end.
tactic swap_and_turn(farm a) {
  first b in farms not with a near a top 3 {
    improve {
      swap a with b
      best c in farms with a { reverse a to c }
    }
  }
}

tactic main {
  repeat { first a in farms by detour { swap_and_turn(a) } }
}
```

A tactic can call those above it, and can take `farm` and `tanker` parameters. Its instructions run
in order, and you may put `;` between them. Each costs one step, and either succeeds or fails. **When
one fails, its whole block fails, and the routes go back to how the block found them.**
[examples/tricks.milk](examples/tricks.milk) has more tactics to start from, and
[examples/reloads.milk](examples/reloads.milk) has some for tankers that make several runs.

One plan is **better** than another if it misses fewer farms. If that's a tie, fewer litres over
capacity decide, then fewer minutes late, and then fewer kilometres.

| Combination | What it does |
|-|-|
| `try { A }` | Runs A, and succeeds even if A fails. |
| `repeat { A }`, `repeat 5 { A }` | Runs A until it fails, or at most 5 times. Always succeeds. |
| `first { A \| B }` | Keeps the first branch that succeeds. Fails if none does. |
| `best { A \| B }` | Tries every branch from the same routes, and keeps the best that succeeds, or the earliest of a tie. That may be worse than doing nothing, unless one is `skip`. |
| `first a in SELECTION { A }`, `best a in …` | The same, with a branch for each farm or tanker. `first a in X, b in Y` tries pairs. |
| `each a in SELECTION { A }` | Runs A for one after another. Fails if any of them does. |
| `improve { A }` | Runs A, and fails unless the plan ends up better. It may get worse on the way. |
| `tolerate 2.5 km { A }` | Runs A, and fails if the plan ends up worse than 2.5 more kilometres would make it. |
| `valid`, `skip`, `fail` | Succeed if the plan is valid, always, and never. |

A move is made even if it makes the plan worse or invalid. A run that it leaves without farms
disappears, with its unloading. It fails only if it doesn't apply, would leave a tanker too many runs,
or would change nothing.

| Move | What it does |
|-|-|
| `swap a with b` | Two farms trade places. One of them may be a missed farm. |
| `reverse a to b` | Reverses the part of one run from a to b. |
| `cross a with b` | Two runs trade their ends, which begin at a and at b. They may be one tanker's, and later runs stay where they are. |
| `move a before b`, `move a after b` | Puts a, which may be a missed farm, next to b, on b's run. |
| `move a onto t` | Puts a at the end of tanker t's last run, or gives an empty t its first. |
| `move run with a onto t` | Makes a's whole run t's last. t may be its own tanker. |
| `drop a` | Takes a off its run, so that it's missed. |
| `split before a` | Makes a and the farms after it on its run a new run, straight after that one. Fails if a begins its run. |
| `join before a` | Undoes that. Fails unless a begins a tanker's second or later run. |

`split`, `join`, `run` and `leading` can also be names, for tactics, farms and tankers.

A **selection** starts with `farms` (those on a run, in the runs' order), `missed` (those on none) or
`tankers`. Any of these words can follow, and they apply from left to right.

| | Farms | Tankers |
|-|-|-|
| Keep some, or with `not` the rest | `before a`, `after a` and `with a`, all on a's run; `on t`, on any of its runs; `leading`, first on a run; `late`; `overloaded`, on such a run | `with a`, `late` and `overloaded`, on any run; `empty` |
| Sort them | `near a`; `by litres`, most first; `by closing`, soonest first; `by detour` from its run, longest first | `by litres`, most milk over all its runs first |
| Shuffle, or keep the first few | `shuffled`, `top 5` | `shuffled`, `top 5` |

## The report

The report has a timetable for each tanker. One that makes several runs has each load in its heading,
as in `Clover: 24.000 km, 9,000 + 7,000 of 10,000 litres`, and a row for the depot each time that it
unloads.

On a day that lists any road, each timetable has a last column, `drive`. Every row with an arrival,
the depot's included, says `road` if the drive there is a listed road, and otherwise `straight`.
**Check the straight ones, since a plan can dodge a long road by them.** If a farm lies over a river
and you list only its road from the depot, a plan may reach it by straight lines through its
neighbours, and call that shorter. List the roads between those too.

With no valid plan, there are no timetables, and the report lists the faults of the closest one. After
those, it names each farm that has more milk than the largest tanker holds. Extra runs can't help there.

    Ashgrove has 53,000 litres, but the largest tanker holds 22,000.

In the table of tactics, attempts, successes and steps count all that a tactic did, even if it was
undone later. The other columns count only the moves that are kept, and a tactic that ran but has none
is listed under "Tried, but added nothing to the plan". A row includes the tactics that it calls, so
`main`'s is the total. Columns for repairs (farms placed, overload cut in litres, and lateness cut in
minutes) appear only if a tactic's kept moves changed those.

**Going round in circles earns nothing.** The moves that led to the printed plan are listed in order.
When one brings back the starting routes, or those made by a move that's still listed, every move
since then is struck out, itself included. The rest are kept. Routes are the same if every tanker has
the same farms in the same order and unloads at the same points, so a run that's split, or driven
backwards or by another tanker, is different.

That has a limit. A setback that's mended without coming back to the same routes is a loss to one
tactic and a gain to the other, so judge them by the row of the tactic that calls both. For instance,
`place` shows a loss of 99 km in the example, because it puts back the farms that `rebuild` drops.

## Time and memory

Steps stand in for time, so that runs can be repeated. A million took about a fifth of a second with 14
farms, 1 to 4 seconds with 2,000, and 9 with 20,000. All of the figures here were measured by hand.

- **A strategy that selects often is slower than that.** On a large day, a step that makes a selection
  costs more than one that makes a move. A million steps of
  `repeat { first a in farms by detour, b in farms near a top 3 { improve { swap a with b } } }` took 4
  seconds with 2,000 farms, and 57 with 20,000.
- **Several runs for a tanker take about as long as one,** unless it makes very many and is late on
  them. With 20 late runs, a move takes about twice as long.
- **Moves that are kept take memory.** A million of them take about 300 MB, and up to half a second more.
- **Circles are let go during a long loop, but pile up over short loops that are written one after
  another.** With `--steps 10000000`, 100 such loops took 1.6 GB, against 35 MB inside one `repeat`.
- **Confirming a circle means making some moves again.** A strategy that does nothing but alternate
  short circles with kept moves takes about twice as long.

## What's proved, and what's only tested

What's proved holds for any day and strategy that the program accepts. The proofs begin with the day,
your routes and the tactics as they were read, and end with the figures that are handed to the report.
They don't show that a strategy does what it says, since a search that made no moves would satisfy them.
Nor do they rule out a crash. Indexes and overflow are checked at run time, and a failed check would
stop the program without a plan.

### A failed strategy changes nothing
- **Proved:** An instruction or a block that fails leaves the routes exactly as it found them, with
  every unloading.
- **Only tested:** Each move, combination and word of a selection does what the tables above say.

### Every plan that's printed is valid
- **Proved:** The final plan gets a timetable if it's valid, and only then. That timetable collects each
  farm once, within every window, with time for each drive. No run in it carries more than its tanker
  holds, no tanker makes more runs than it may, and none leaves again before it has come back and
  unloaded.
- **Proved:** No plan that's tried has a farm twice, a run without farms, or too many runs for a tanker.
- **Only tested:** The report lists the right faults, and so is right to call your starting plan "valid"
  or "not valid". It names the farms that have more milk than the largest tanker holds.

### You get the best plan that was found
- **Proved:** If your starting plan is valid, you get a valid plan that's no longer. The same goes for
  any valid plan that a move made, even in an experiment that was undone. The search is always right
  about a plan's length, and about whether it's valid.
- **Only tested:** The earlier of two equal plans is kept. An invalid plan's litres over and minutes late
  are counted rightly. They rank such plans, and are what the columns for overload and lateness add up.

### A tactic is credited only with gains that you get
- **Proved:** A tactic's moves kept, kilometres saved and repairs count just the moves that were made
  while it ran and that led to the best plan, once the circles are struck out.
- **Proved:** The kept moves, made in order from the starting plan, give exactly the best one, and never
  pass through the same routes twice. The tactic that you run is credited with exactly the difference
  between those two plans.
- **Only tested:** Each tactic's attempts, successes and steps are counted rightly.

### Every search keeps to its budget
- **Proved:** Every search ends, and the steps that it counts are within the budget.
- **Only tested:** Each instruction counts as one step.

### A flexible start only saves waiting
- **Proved:** A tanker sets off at `leaves`, unless its start is flexible. Then it sets off later by all
  of its waiting or, if that would miss a window, as late as the windows allow. It never sets off before
  `leaves`, and a flexible start never changes when it gets back from its last run.
- **Only tested:** A flexible start changes no route, length or tactic's figure.

### Drives keep to the listed roads
- **Proved:** A drive takes the listed road, or else a straight line. A straight line is rounded down to
  a metre, and its time is rounded up to a minute. Two places that a road joins are never driven between
  by a straight line, in either direction.
- **Proved:** A timetable's drive is marked `road` exactly when its length came from a listed road.
- **Only tested:** Each place's position, and each road's length, time and direction, are read and looked
  up rightly. The mark is printed on the right row.

### Mistakes in the input are refused
- **Proved:** A day is accepted only if every drive between two of its places has a length.
- **Proved:** On a day with tankers, no farm without `closes` opens more than 12 hours before they all
  leave, unless it opens at 00:00.
- **Only tested:** The two files and the options are read as this page says, and two names that differ
  only by white space are refused. Input that's accepted causes no crash.

### How the tests work
`stet prove` checks the proofs, and `stet test --scripts` runs all of the tests.

- **A slow, plain model** in src/model.tests runs the same random days and strategies as the program.
  The two have to agree on the plan, the steps, and every figure in a tactic's row but the rate. Random
  searches are also run with and without flexible starts.
- **The report's text is only tested.** Its timetables and faults are compared with ones that are worked
  out from the day. The tests in src/command/ run the whole command on examples, with a file for each topic.
- **The readers of the two files** are tested with examples and with damaged input.
- **The scripts in test/** run the built program on the examples and on large days:

| Script | What it runs |
|-|-|
| run.sh | It runs the example on this page, and compares the report with the one that's shown. |
| large.sh | It plans a day of 2,000 farms from nothing. |
| reloads.sh | It plans days that need up to 20 runs a tanker. |
| long_trail.sh | It keeps nearly a million moves on a day of 2,000 farms. |
| extremes.sh | It runs days of up to 200,000 farms with the longest pumping times allowed. |
| flexible.sh | It gives a flexible start to a route of 240,000 farms. |
