# Notes

## Open questions about the spec
None.

## Rules that must always hold
1. A failed strategy leaves the routes exactly as it found them, with every unloading.
2. Every plan that's printed collects each farm once and keeps every window. No run in it carries
   more than its tanker holds, no tanker makes more runs than it may, and none leaves again before it
   has come back and unloaded.
3. If my starting plan is valid, I get a plan back, and it's no longer than mine.
4. I get the best valid plan that the run came across, even in an experiment that was undone.
5. Every run ends, and never takes more steps than its budget.
6. A tactic is credited only with gains that are in the plan that I get. The credited moves, made in
   order from the starting plan, give exactly the reported plan, and never pass through the same
   routes twice. Routes are the same only if they also unload at the same points.
7. The tactic that I run is credited with exactly the difference between those two plans.
8. The same files and options give the same plan, attempts, successes and steps. Working out the
   credit never changes those.
9. A flexible start never has a tanker set off before `leaves`, and never changes when it gets back
   from its last run.
10. The routes, the kilometres and every tactic's figures are the same with or without a flexible
    start. Plans are ranked, and faults are counted, from `leaves`.
11. On a day that's accepted, two places that a road joins are never driven between by a straight
    line, in either direction.
12. A drive is marked `road` exactly when its length came from a listed road.

## Other rules
- A strategy that fails, or runs out of steps, still prints the best valid plan, and exits with 0.
- A starting plan that lists a farm twice is refused.
- A tanker with a flexible start sets off later by the minutes that it would have waited in the printed
  plan, over all its runs. If that would miss a window, it sets off as late as keeps them all,
  with no margin.
- A tanker leaves as soon as it has unloaded, and does any waiting at the next farm. Any number of
  tankers can unload at once.
- A move's limit on runs is judged once its empty runs have gone. So a tanker that's at its limit can
  still move one of its own runs to the end.
- `move a onto t` goes by t's last run as it is before the move, so it fails if a is alone on that run.
- An overload names its run only if the tanker makes several in that plan, whatever `runs` allows.
- A missed farm isn't `leading`, so `missed not leading` keeps them all.
- `split before x` is a move, unless there are tactics without parameters named `split` and `before`,
  and x is a tactic's name or a keyword. Then it's a row of instructions. The same goes for `join`.
- Among equally good plans the earliest is printed, so a tie leaves the starting plan alone.
- With no valid plan, the report lists the faults of the best invalid one, and the gains refer to it.
- Farms that are too large for any tanker are named in the day's order, however many there are. A day
  without tankers names none.
- A circle may be of any length, span several tactics, and pass through invalid plans. Routes that
  were seen only in a circle that's been struck out are new when they come again.
- A failed or discarded experiment earns nothing and strikes nothing out, even if it went back to
  earlier routes, unless the reported plan was found inside it.
- The report lists the first ten faults of the starting plan, and counts the rest.
- Calling a tactic costs a step, `main` included. `--steps 0` just checks the starting plan.
- `first a in X, b in Y` is one `first` inside another, so it costs a step more for each `a` tried.
- Once the budget is spent, every instruction fails. So a tactic that's cut off counts as an attempt,
  and as a success too if it was in a closing `try` or `repeat`, or a closing `best` that had a winner.
- A selection is made once, before its block first runs. Sorts leave ties in the order they had.
- A word that names farm `a`, as in `near a` or `not with a`, also leaves `a` out of the selection.
- Undoing doesn't rewind `shuffled`, so a retry gets a new order.
- A straight line is rounded down to a metre, and each drive is rounded up to a minute.
- A listed road is used for that pair of places only, even if a straight line would be shorter.
- A one-way road's way back has to join the same two places. A way round by a third doesn't count.
- A tanker with no farms stays at the depot, and adds no distance.
- At either end of a name, all of Unicode's white space counts, including line breaks. A zero-width
  character doesn't, so it makes a different name.
- A tanker may have the same name as a place.
- Only a day's first mistake is named. A missing way back, an early opening time and names that
  differ by white space come after all the others, in that order.
- An unknown field in the day is refused, so that a misspelled window isn't ignored.
- Kilometres have at most three decimals, and go up to 100,000 in the day. Litres and minutes are
  whole numbers up to a billion, speeds go from 1 to 1,000, and times up to 99:59.
- A strategy can nest 500 deep, counting the tactics that it calls.
- Names in a strategy are ASCII letters, digits and `_`, and start with a letter.
