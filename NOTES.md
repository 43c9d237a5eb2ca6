# Notes

## Open questions about the spec
- **Must a collection end inside its window, or only begin there?** The spec doesn't say. Here it
  has to begin and end inside it, since such a plan is right under either reading.
- **What makes one valid plan better than another?** Here it's the total distance alone. Hours
  worked and the number of tankers used don't count.
- **May the starting plan be invalid?** The spec speaks of "a valid starting plan", so here it may
  overload a tanker, miss a window or leave farms out, and a strategy may repair it. One that lists
  a farm twice is refused, since only the dispatcher knows which stop was meant.

## Rules that must always hold
1. A failed strategy leaves the routes exactly as it found them.
2. Every plan that's printed collects each farm once, overfills no tanker and keeps every window.
3. If my starting plan is valid, I get a plan back, and it's no longer than mine.
4. I get the best valid plan that the run came across, even in an experiment that was undone.
5. Every run ends, and never takes more steps than its budget.
6. A tactic is credited only with gains that are in the plan that I get.
