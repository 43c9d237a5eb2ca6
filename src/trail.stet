// The moves that made a plan, which are what the tactics are credited with.
import ./credit { Gain, Made }
import ./day { Day }
import ./plan { Fingerprint, Move, Plan }
import ./score { Score }
import ./strategy { TacticId }

// Each move links back to the trail that it extended, so keeping one to go back to is cheap.
pub type Trail {
  last: Frozen<Link>?,
  pub readonly size: Size,
  pub readonly moves: ProofOnly<List<Made>>,
}
  claim @size == @moves.size
  claim if @last is some(link) {
    @moves == link.earlier.moves + [link.entry.made]
  } else {
    @size == 0
  }

type Link { earlier: Trail, entry: Frozen<Entry> }

// A million plans wouldn't fit in memory, so few entries have the one that their move made. The
// others' can be made again from those.
type Entry {
  move: Move,
  tactics: Frozen<List<TacticId>>,
  saved: Score,
  fingerprint: Fingerprint,
  checkpoint: Frozen<Plan>?,
  made: ProofOnly<Made>,
}
  claim @move == @made.move and @tactics.value == @made.tactics
  claim @tactics.all_distinct(tactic => tactic)
  claim score.is_difference(@saved, @made.from.score, @made.to.score)
  claim @fingerprint == @made.to.fingerprint
  claim if @checkpoint is some(plan) { plan.value == @made.to }

spec fn moves_of(entries: [Frozen<Entry>]) -> [Made] { entries.map(entry => entry.made) }

// A larger day's plans are kept more seldom, so that they take about as much room as the entries.
fn checkpoint_interval(day: Day) -> Int { 1 + (day.farms.size + day.tankers.size) / 4 }

pub fn Trail.new() -> Trail { Trail { last: none, size: 0, moves: proof_only([]) } }

// Adds a move that these tactics made.
pub fn Trail.after(
  self,
  day: Day,
  move: Move,
  from: Plan,
  to: Plan,
  tactics: Frozen<List<TacticId>>,
) -> Trail {
  proved require tactics.all_distinct(tactic => tactic)
  claim identical(result.moves, @moves + [Made { move, from, to, tactics: tactics.value }])

  entry = Entry {
    move,
    tactics,
    saved: from.score.minus(to.score),
    fingerprint: to.fingerprint,
    checkpoint: if (@size + 1) % checkpoint_interval(day) == 0 { Frozen.of(to) } else { none },
    made: proof_only(Made { move, from, to, tactics: tactics.value }),
  }

  @followed_by(Frozen.of(entry))
}

fn Trail.followed_by(self, entry: Frozen<Entry>) -> Trail {
  Trail {
    last: Frozen.of(Link { earlier: self, entry }),
    size: @size + 1,
    moves: proof_only(@moves + [entry.made]),
  }
}

// In the order that they were made.
fn Trail.entries(self) -> List<Frozen<Entry>> {
  claim moves_of(result) == @moves

  var entries = List<Frozen<Entry>>(), rest = self
  while rest.last is some(link) {
    invariant rest.size + entries.size == @size and rest.moves == @moves[..rest.size]
    invariant every at, entry in entries { entry.made == @moves[@size - 1 - at] }
    decreases rest.size

    entries.push(link.entry)
    rest = link.earlier
  }

  entries.reverse()
  entries
}

// Adds up each tactic's moves.
pub fn Trail.gains(self, tactic_count: Size) -> List<Gain> {
  claim result.size == tactic_count
  claim every tactic, gain in result { credit.is_earned(gain, tactic, @moves) }

  var gains = List.filled(tactic_count, Gain {})
  for at, entry in @entries() {
    invariant every tactic, gain in gains { credit.is_earned(gain, tactic, @moves[..at]) }

    spec before = gains
    gains = credit.award(gains, entry.tactics.value, entry.saved)
    prove every tactic, gain in gains { credit.is_earned(gain, tactic, @moves[..at + 1]) } by {
      credit.one_more_move(before[tactic], gain, tactic, @moves[..at], entry.made, entry.saved)
    }
  }

  gains
}

// Strikes out the moves that only went round in a circle. From the start, and from each move that's
// kept, it skips to the last time that the trail had those routes.
pub fn Trail.without_circles(self, day: Day, start: Plan) -> Trail {
  proved require credit.leads_to(day, start, @moves, credit.reached(start, @moves))
  claim identical(result.moves, credit.credited(start, @moves))

  var replay = Replay.new(day, start, @entries()), kept = Trail.new(), at = 0
  loop {
    // These moves are what the rule leaves so far, and no later one can strike them out.
    invariant kept.moves == credit.credited(start, @moves[..at])
      and credit.stays_clear(start, kept.moves, @moves, at)
    decreases @size - at

    last = replay.last_visit(at)
    proof credit.skips_a_circle(start, kept.moves, @moves, at, last)
    if last == @size { return kept }
    proof credit.keeps_a_move(start, kept.moves, @moves, last)
    kept = kept.followed_by(replay.entries[last])
    at = last + 1
  }
}

// The plan as it was after a trail's first `count` moves.
data Snapshot { count: Size, plan: Plan }

// Finds where a trail comes back to the same routes. It works from front to back, so that it
// doesn't have to make any move twice.
type Replay {
  day: read Day,
  entries: List<Frozen<Entry>>,
  fingerprints: List<Fingerprint>,  // The starting plan's, and then each entry's.
  last_seen: Map<Fingerprint, Size>,
  known: Snapshot,
  start: ProofOnly<Plan>,
  moves: ProofOnly<List<Made>>,
}
  claim @moves == moves_of(@entries)
    and credit.leads_to(@day, @start, @moves, credit.reached(@start, @moves))
  claim @fingerprints.size == @entries.size + 1
  claim every count, fingerprint in @fingerprints {
    fingerprint == plan_after(@start, @moves, count).fingerprint
      and @last_seen.get(fingerprint) is some(last)
      and count <= last <= @entries.size
  }
  claim @known.count <= @entries.size and @known.plan == plan_after(@start, @moves, @known.count)

spec fn plan_after(start: Plan, moves: [Made], count: Int) -> Plan {
  if 0 < count <= moves.size { moves[count - 1].to } else { start }
}

fn Replay.new(day: Day, start: Plan, take entries: List<Frozen<Entry>>) -> Replay {
  proved require credit.leads_to(
    day,
    start,
    moves_of(entries),
    credit.reached(start, moves_of(entries)),
  )
  claim result.moves == moves_of(old entries) and result.start == start and result.known.count == 0

  fingerprints = [start.fingerprint] + entries.map(entry => entry.fingerprint)
  var last_seen = Map<Fingerprint, Size>()
  for count, fingerprint in fingerprints { last_seen[fingerprint] = count }

  Replay {
    day,
    start: proof_only(start),
    moves: proof_only(moves_of(entries)),
    entries,
    fingerprints,
    last_seen,
    known: Snapshot { count: 0, plan: start },
  }
}

// Returns the most moves after which the routes are the same as after `count`.
fn Replay.last_visit(edit self, count: Size) -> Size {
  proved require @known.count <= count <= @entries.size
  claim @moves == old @moves and @start == old @start
  claim count <= result <= @entries.size and @known.count <= result
  claim credit.routes_after(@start, @moves, result) == credit.routes_after(@start, @moves, count)
  claim every later in result + 1..=@entries.size {
    credit.routes_after(@start, @moves, later) != credit.routes_after(@start, @moves, count)
  }

  // A fingerprint only suggests a circle. The plans themselves decide.
  fingerprint = @fingerprints[count]
  prove every later in 0..=@entries.size {
    if credit.routes_after(@start, @moves, later) == credit.routes_after(@start, @moves, count) {
      plan_after(@start, @moves, later) == plan_after(@start, @moves, count)
        and @fingerprints[later] == fingerprint
    }
  } by {
    plan.routes_decide_all(
      @day,
      plan_after(@start, @moves, later),
      plan_after(@start, @moves, count),
    )
  }

  for later in reverse count + 1..@last_seen[fingerprint] + 1 {
    if @fingerprints[later] != fingerprint { continue }
    before = @advanced(@known, count)
    after = @advanced(before, later)
    if after.plan == before.plan {
      @known = after
      return later
    }
  }

  count
}

// Makes the moves up to `count` again, beginning at the last checkpoint on the way if there is one.
fn Replay.advanced(self, from: Snapshot, count: Size) -> Snapshot {
  proved require from.count <= count <= @entries.size
    and from.plan == plan_after(@start, @moves, from.count)
  claim result.count == count and result.plan == plan_after(@start, @moves, count)

  var now = copy from
  for at in reverse from.count..count {
    if @entries[at].checkpoint is some(plan) {
      now = Snapshot { count: at + 1, plan: plan.value }
      break
    }
  }

  while now.count < count {
    invariant now.count <= count and now.plan == plan_after(@start, @moves, now.count)

    now.plan = now.plan.after_again(@day, @entries[now.count].move)
    now.count += 1
  }

  now
}
