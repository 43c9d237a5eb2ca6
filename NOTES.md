# Notes

## Open questions about the spec
- **Should a tactic be credited for winning back another tactic's setback?** Here it is, each time.
  If one tactic adds 2 km and another takes that straight out, 1,000 times over, and the plan improves
  later, they show -2,000 km and 2,000 km saved, though none of those moves changed the printed plan.
  The alternative is to forget the moves between two visits to the same routes. That needs a record of
  every plan on the way, and would still credit a setback that's only partly reversed.
- **Must a collection end inside its window, or only begin there?** The spec doesn't say. Here it
  has to begin and end inside it, since such a plan is right under either reading. But if only the
  beginning matters, a good starting plan may be called late, and give way to a longer plan or none.
- **What makes one valid plan better than another?** Here it's the total distance alone. Hours
  worked and the number of tankers used don't count.
- **May the starting plan be invalid?** The spec speaks of "a valid starting plan", so here it may
  overload a tanker, miss a window or leave farms out, and a strategy may repair it. One that lists
  a farm twice is refused, since only the dispatcher knows which stop was meant.

## Rules that must always hold
1. A failed strategy leaves the routes exactly as it found them.
2. Every plan that's printed collects each farm once, overfills no tanker and keeps every window.
3. If my starting plan is valid, I get a plan back, and it's no longer than mine.
4. I get the best valid plan that the run came across, even in an experiment that was undone.
5. Every run ends, and never takes more steps than its budget.
6. A tactic is credited only for moves that led to the plan that I get, and never for a failed or
   discarded experiment.

## Other rules
- A strategy that fails, or runs out of steps, still prints the best valid plan, and exits with 0.
- Among equally good plans the earliest is printed, so a tie leaves the starting plan alone.
- With no valid plan, the report lists the faults of the best invalid one, and the gains refer to it.
- The report lists the first ten faults of the starting plan, and counts the rest.
- Calling a tactic costs a step, `main` included. `--steps 0` just checks the starting plan.
- `first a in X, b in Y` is one `first` inside another, so it costs a step more for each `a` tried.
- Once the budget is spent, every instruction fails. So a tactic that's cut off counts as an attempt,
  and as a success too if it was in a closing `try` or `repeat`, or a closing `best` that had a winner.
- A selection is made once, before its block first runs. Sorts leave ties in the order they had.
- A word that names farm `a`, as in `near a` or `not with a`, also leaves `a` out of the selection.
- Undoing doesn't rewind `shuffled`, so a retry gets a new order.
- A straight line is rounded down to a metre, and each drive is rounded up to a minute.
- A listed road is used for that pair of places only, even if a straight line would be shorter.
- A one-way road doesn't forbid the way back, which is a straight line unless it has its own road.
- A tanker with no farms stays at the depot, and adds no distance.
- The depot and the farms need different names, and so do the tankers. Names are matched exactly.
- An unknown field in the day is refused, so that a misspelled window isn't ignored.
- Kilometres have at most three decimals, and go up to 100,000 in the day. Litres and minutes are
  whole numbers up to a billion, speeds go from 1 to 1,000, and times up to 99:59.
- A strategy can nest 500 deep, counting the tactics that it calls.
- Names in a strategy are ASCII letters, digits and `_`, and start with a letter.
