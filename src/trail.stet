// The moves that made a plan, which are what the tactics are credited with.
import ./credit { Gain, Made }
import ./plan { Move, Plan }
import ./score { Score }
import ./strategy { TacticId }

// Each move links back to the trail that it extended, so keeping one to go back to is cheap.
pub type Trail { last: Frozen<Link>?, pub readonly moves: ProofOnly<List<Made>> }

type Link { earlier: Trail, entry: Frozen<Entry> }

// What's kept of a move. A million whole plans wouldn't fit in memory.
type Entry { move: Move, tactics: Frozen<List<TacticId>>, saved: Score, made: ProofOnly<Made> }

pub fn Trail.new() -> Trail { Trail { last: none, moves: proof_only([]) } }

// Adds a move that these tactics made.
pub fn Trail.after(
  self,
  move: Move,
  from: Plan,
  to: Plan,
  tactics: Frozen<List<TacticId>>,
) -> Trail {
  @followed_by(Frozen.of(Entry {
    move,
    tactics,
    saved: from.score.minus(to.score),
    made: proof_only(Made { move, from, to, tactics: tactics.value }),
  }))
}

fn Trail.followed_by(self, entry: Frozen<Entry>) -> Trail {
  Trail { last: Frozen.of(Link { earlier: self, entry }), moves: proof_only(@moves + [entry.made]) }
}

// In the order that they were made.
fn Trail.entries(self) -> List<Frozen<Entry>> {
  var entries = List<Frozen<Entry>>(), rest = self
  while rest.last is some(link) {
    entries.push(link.entry)
    rest = link.earlier
  }

  entries.reversed()
}

// Adds up each tactic's moves.
pub fn Trail.gains(self, tactic_count: Size) -> List<Gain> {
  var gains = List.filled(tactic_count, Gain {})
  for entry in @entries() {
    gains = credit.award(gains, entry.tactics.value, entry.saved)
  }

  gains
}
