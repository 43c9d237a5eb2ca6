# Notes

## Rules that must always hold
1. A failed strategy leaves the routes exactly as it found them, with every unloading.
2. Every plan that's printed collects each farm once and keeps every window. No run in it carries
   more than its tanker holds, no tanker makes more runs than it may, and none leaves again before it
   has come back and unloaded.
3. I get the best valid plan that the run came across, even in an experiment that was undone. My
   starting plan counts, so if that's valid, I get a plan that's no longer.
4. Every run ends, and never takes more steps than its budget.
5. A tactic is credited only with gains that are in the plan that I get. The credited moves, made in
   order from the starting plan, give exactly that plan, and never pass through the same routes twice.
   The tactic that I run is credited with exactly the difference between the two plans.
6. The same files and options give the same report.
7. A flexible start changes only a timetable's times, and no route, length or tactic's figure. It never
   has a tanker set off before `leaves`, and never changes when it gets back from its last run.
8. Two places that a road joins are never driven between by a straight line, in either direction. A
   drive is marked `road` exactly when its length came from a listed road.

## Other rules

### The day
- A starting plan that lists a farm twice is refused.
- An unknown field is refused, so that a misspelled window isn't ignored.
- Kilometres have at most three decimals, and go up to 100,000. Litres and minutes are whole numbers up
  to a billion, speeds go from 1 to 1,000, and times up to 99:59.
- A road counts only for the two places that it joins. It's used even if a straight line would be
  shorter, and a way round by a third place isn't a one-way road's way back.
- At either end of a name, all of Unicode's white space counts, including line breaks. A zero-width
  character doesn't, so it makes a different name.
- A tanker may have the same name as a place.
- Only a day's first mistake is named. A name that's repeated exactly comes before any mistake in a
  route. A missing way back, an early opening time and names that differ by white space come after all
  the others, in that order.
- Any number of tankers can unload at once.
- A tanker with no farms stays at the depot, and adds no distance.

### The strategy
- Names are ASCII letters, digits and `_`, and start with a letter.
- A strategy can nest 500 deep, counting the tactics that it calls.
- `split` begins a move only if `before` comes next, and is otherwise a tactic's name. Even
  `split before` is two calls if both words read that way. The same goes for `join`.
  - `split` reads as a call if it's a tactic without parameters.
  - Where no word follows, as in `before(a)`, `before` reads as a call if it's a tactic.
  - Where a word follows, `before` has to be a tactic without parameters, and that word has to be a
    tactic's name or a reserved word, such as `skip`.
- A move's limit on runs is judged once its empty runs have gone. So a tanker that's at its limit can
  still move one of its own runs to the end.
- `move a onto t` goes by t's last run as it is before the move, so it fails if a is alone on that run.
- A selection is made once, before its block first runs. Sorts leave ties in the order they had.
- A word that names farm `a`, as in `near a` or `not with a`, also leaves `a` out of the selection.
- A missed farm isn't `leading`, so `missed not leading` keeps them all.
- Undoing doesn't rewind `shuffled`, so a retry gets a new order.
- Calling a tactic costs a step, `main` included, so `--steps 0` just checks the starting plan.
- `first a in X, b in Y` is one `first` inside another, so it costs a step more for each `a` tried.
- Once the budget is spent, every instruction fails. So a tactic that's cut off counts as an attempt,
  and as a success too if it was in a closing `try` or `repeat`, or a closing `best` that had a winner.

### The report
- Among equally good plans the earliest is printed, so a tie leaves the starting plan alone.
- The first ten faults of the starting plan are listed, and the rest are counted.
- An overload names its run only if the tanker makes several in that plan, whatever `runs` allows.
- With no valid plan, the tactics' gains refer to the closest one.
- Farms that are too large for any tanker are named in the day's order. A day without tankers names none.
- A circle may be of any length, span several tactics, and pass through invalid plans. Routes that
  were seen only in a circle that's been struck out are new when they come again.
- A failed or discarded experiment earns nothing and strikes nothing out, even if it went back to
  earlier routes, unless the reported plan was found inside it.
