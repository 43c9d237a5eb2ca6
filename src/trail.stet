// The moves that made a plan, which are what the tactics are credited with.
import ./credit { Gain, Made }
import ./day { Day }
import ./plan { Fingerprint, Move, Plan }
import ./score { Score }
import ./strategy { TacticId }

// Each move links back to the trail that it extended, so keeping one to go back to is cheap.
pub type Trail {
  last: Frozen<Link>?,
  pub readonly size: Size,
  pub readonly moves: ProofOnly<List<Made>>,
}

type Link { earlier: Trail, entry: Frozen<Entry> }

// A million plans wouldn't fit in memory, so few entries have the one that their move made. The
// others' can be made again from those.
type Entry {
  move: Move,
  tactics: Frozen<List<TacticId>>,
  saved: Score,
  fingerprint: Fingerprint,
  checkpoint: Frozen<Plan>?,
  made: ProofOnly<Made>,
}

// A larger day's plans are kept more seldom, so that they take about as much room as the entries.
fn checkpoint_interval(day: Day) -> Int { 1 + (day.farms.size + day.tankers.size) / 4 }

pub fn Trail.new() -> Trail { Trail { last: none, size: 0, moves: proof_only([]) } }

// Adds a move that these tactics made.
pub fn Trail.after(
  self,
  day: Day,
  move: Move,
  from: Plan,
  to: Plan,
  tactics: Frozen<List<TacticId>>,
) -> Trail {
  entry = Entry {
    move,
    tactics,
    saved: from.score.minus(to.score),
    fingerprint: to.fingerprint,
    checkpoint: if (@size + 1) % checkpoint_interval(day) == 0 { Frozen.of(to) } else { none },
    made: proof_only(Made { move, from, to, tactics: tactics.value }),
  }

  @followed_by(Frozen.of(entry))
}

fn Trail.followed_by(self, entry: Frozen<Entry>) -> Trail {
  Trail {
    last: Frozen.of(Link { earlier: self, entry }),
    size: @size + 1,
    moves: proof_only(@moves + [entry.made]),
  }
}

// In the order that they were made.
fn Trail.entries(self) -> List<Frozen<Entry>> {
  var entries = List<Frozen<Entry>>(), rest = self
  while rest.last is some(link) {
    entries.push(link.entry)
    rest = link.earlier
  }

  entries.reverse()
  entries
}

// Adds up each tactic's moves.
pub fn Trail.gains(self, tactic_count: Size) -> List<Gain> {
  var gains = List.filled(tactic_count, Gain {})
  for entry in @entries() {
    gains = credit.award(gains, entry.tactics.value, entry.saved)
  }

  gains
}

// Strikes out the moves that only went round in a circle. From the start, and from each move that's
// kept, it skips to the last time that the trail had those routes.
pub fn Trail.without_circles(self, day: Day, start: Plan) -> Trail {
  entries = @entries()
  fingerprints = [start.fingerprint] + entries.map(entry => entry.fingerprint)
  var last_seen = Map<Fingerprint, Size>()
  for at, fingerprint in fingerprints { last_seen[fingerprint] = at }

  var kept = Trail.new(), replay = Replay { at: 0, plan: start }, at = 0
  loop {
    // A fingerprint only suggests a circle. The plans themselves decide.
    for later in reverse at + 1..last_seen[fingerprints[at]] + 1 {
      if fingerprints[later] != fingerprints[at] { continue }
      replay.advance(day, entries, at)
      var ahead = replay
      ahead.advance(day, entries, later)
      if ahead.plan == replay.plan {
        (replay, at) = (ahead, later)
        break
      }
    }

    if at == entries.size { return kept }
    kept = kept.followed_by(entries[at])
    at += 1
  }
}

// The plan as it was after a trail's first `at` moves.
data Replay { at: Size, plan: Plan }

fn Replay.advance(edit self, day: Day, entries: [Frozen<Entry>], to: Size) {
  for at in reverse @at..to {
    if entries[at].checkpoint is some(plan) {
      self = Replay { at: at + 1, plan: plan.value }
      break
    }
  }

  for entry in entries[@at..to] {
    @plan = @plan.after(day, entry.move) else panic("this move was made from this plan before")
  }

  @at = to
}
