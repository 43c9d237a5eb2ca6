import random
import ./model
import ./sample_days { along_a_road, routes_of }

// The same moves, as if every plan had this fingerprint.
fn Trail.with_fingerprint(self, fingerprint: Fingerprint) -> Trail {
  var trail = Trail.new()
  for entry in @entries() {
    trail = trail.followed_by(Frozen.of(Entry { ..entry.value, fingerprint }))
  }

  trail
}

// Spare tankers make the checkpoints rarer, from one for every second move to none at all.
test "just the circles are struck out, even if fingerprints clash" (seed: u32) {
  day = along_a_road([1, 2, 3, 4], each(2, 20, 250))
  var routes = routes_of("ab/cd"), rng = random.new(seed)
  routes.grow_to(day.tankers.size, [])
  start = Plan.new(day, routes)
  var plan = start, trail = Trail.new(), history = List<model.Made>()
  for turn in 0..rng.below(60) {
    (a, b) = (rng.below(4), rng.below(4))
    move = [Move.swap(a, b), :reverse(a, b), :put_onto(a, b % 2)][rng.below(3)]
    next = plan.after(day, move) else continue
    trail = trail.after(day, move, plan, next, Frozen.of([turn]))
    (before, after) = (model.cost(day, plan.routes()), model.cost(day, next.routes()))
    history.push(model.Made { by: [turn], before, after, routes: next.routes() })
    plan = next
  }

  for tried in [trail, trail.with_fingerprint(start.fingerprint)] {
    kept = tried.without_circles(day, start).entries()
    expect kept.map(entry => entry.tactics.value)
      == model.credited(routes, history).map(made => made.by)
  }
}
