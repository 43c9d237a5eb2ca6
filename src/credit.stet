// Which tactics earned a plan's gains.
part proofs/credit

import ./day { Day, Route }
import ./plan { Move, Plan }
import ./score { Score }
import ./strategy { TacticId }

// What a tactic's moves did to a plan, including the moves of the tactics that it called.
pub data Gain { moves: Int = 0, saved: Score = Score {} }

// A move that was made, and the tactics that were running at the time, outermost first.
pub spec data Made { move: Move, from: Plan, to: Plan, tactics: List<TacticId> }

pub spec fn reached(start: Plan, history: [Made]) -> Plan {
  if history.last() is some(made) { made.to } else { start }
}

// Says that making just these moves, one after another, turns `start` into `end`.
pub spec fn leads_to(day: Day, start: Plan, history: [Made], end: Plan) -> Bool {
  opaque
  identical(end, reached(start, history))
    and start.is_sound(day)
    and every made in history { made.to.is_sound(day) }
    and every at, made in history { identical(made.from, reached(start, history[..at])) }
    and every made in history { identical(made.from.after(day, made.move), some(made.to)) }
}

// Says that these moves never bring back the starting routes, or those that an earlier one made.
pub spec fn has_no_circle(start: Plan, history: [Made]) -> Bool {
  every at, made in history {
    made.to.listed() != start.listed()
      and every earlier in 0..at { made.to.listed() != history[earlier].to.listed() }
  }
}

// The moves that get credit. They're listed one at a time, and one that brings back earlier routes
// strikes out all that came after those.
pub spec fn credited(start: Plan, history: [Made]) -> [Made] {
  made = history.last() else return []
  listed = credited(start, history[..history.size - 1])
  if made.to.listed() == start.listed() { return [] }
  at = listed.find_where(earlier => earlier.to.listed() == made.to.listed())
    else return listed + [made]
  listed[..at + 1]
}

// The routes after the first `count` moves.
pub spec fn routes_after(start: Plan, history: [Made], count: Int) -> [Route] {
  if 0 < count <= history.size { history[count - 1].to.listed() } else { start.listed() }
}

// Says that `history` never comes back, after its first `count` moves, to routes that `kept` has
// left.
pub spec fn stays_clear(start: Plan, kept: [Made], history: [Made], count: Int) -> Bool {
  every left in 0..kept.size {
    every later in count..=history.size {
      routes_after(start, history, later) != routes_after(start, kept, left)
    }
  }
}

// Says that a tactic's gain is the total of the moves that were made while it ran.
pub spec fn is_earned(gain: Gain, tactic: TacticId, history: [Made]) -> Bool {
  opaque
  own = history.filter(made => made.tactics.has(tactic))
  gain.moves == own.size and is_total(gain.saved, own)
}

spec fn is_total(saved: Score, moves: [Made]) -> Bool {
  saved.missed_farms == moves.sum(made => made.from.score.missed_farms - made.to.score.missed_farms)
    and saved.excess_litres
      == moves.sum(made => made.from.score.excess_litres - made.to.score.excess_litres)
    and saved.late_minutes
      == moves.sum(made => made.from.score.late_minutes - made.to.score.late_minutes)
    and saved.metres == moves.sum(made => made.from.score.metres - made.to.score.metres)
}

// Credits one more move to each of the tactics that are running.
pub fn award(gains: [Gain], running: [TacticId], saved: Score) -> List<Gain> {
  proved require running.all_distinct(tactic => tactic)
  claim result.size == gains.size
  claim every tactic, gain in result {
    if running.has(tactic) { has_gained(gains[tactic], gain, saved) } else { gain == gains[tactic] }
  }

  var awarded = copy gains
  for tactic in running {
    gain = awarded[tactic]
    awarded[tactic] = Gain { moves: gain.moves + 1, saved: gain.saved.plus(saved) }
  }

  awarded
}

pub spec fn has_gained(before: Gain, after: Gain, saved: Score) -> Bool {
  after.moves == before.moves + 1 and score.is_difference(saved, after.saved, before.saved)
}

// Says that `after` only adds moves to `before`, and that these tactics were running for each.
pub spec fn continues(before: [Made], after: [Made], running: [TacticId]) -> Bool {
  before.size <= after.size
    and every at in 0..before.size { identical(after[at], before[at]) }
    and every at in before.size..after.size { running.is_prefix_of(after[at].tactics) }
}
