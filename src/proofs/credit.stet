// Lemmas about the tactics' credit.
part of credit

pub proof fn one_more_move(
  before: Gain,
  after: Gain,
  tactic: TacticId,
  history: [Made],
  made: Made,
  saved: Score,
) {
  require is_earned(before, tactic, history),
    score.is_difference(saved, made.from.score, made.to.score)
  require if made.tactics.has(tactic) { has_gained(before, after, saved) } else { after == before }
  claim is_earned(after, tactic, history + [made])

  own = history.filter(other => other.tactics.has(tactic))
  prove (history + [made]).filter(other => other.tactics.has(tactic))
    == if made.tactics.has(tactic) { own + [made] } else { own }
}

// A tactic that was running all along has earned the whole difference between the two plans.
pub proof fn earns_everything(
  day: Day,
  start: Plan,
  history: [Made],
  end: Plan,
  tactic: TacticId,
  gain: Gain,
) {
  require leads_to(day, start, history, end), is_earned(gain, tactic, history)
  require continues([], history, [tactic])
  claim score.is_difference(gain.saved, start.score, end.score)

  savings_add_up(start, history, gain.saved)
}

proof fn savings_add_up(start: Plan, history: [Made], saved: Score) {
  require every at, made in history { identical(made.from, reached(start, history[..at])) }
  require is_total(saved, history)
  claim score.is_difference(saved, start.score, reached(start, history).score)

  prove every n in 0..=history.size {
    history[..n].sum(made => made.from.score.missed_farms - made.to.score.missed_farms)
      == start.score.missed_farms - reached(start, history[..n]).score.missed_farms
  }

  prove every n in 0..=history.size {
    history[..n].sum(made => made.from.score.excess_litres - made.to.score.excess_litres)
      == start.score.excess_litres - reached(start, history[..n]).score.excess_litres
  }

  prove every n in 0..=history.size {
    history[..n].sum(made => made.from.score.late_minutes - made.to.score.late_minutes)
      == start.score.late_minutes - reached(start, history[..n]).score.late_minutes
  }

  prove every n in 0..=history.size {
    history[..n].sum(made => made.from.score.metres - made.to.score.metres)
      == start.score.metres - reached(start, history[..n]).score.metres
  }
}

pub proof fn leads_further(day: Day, start: Plan, history: [Made], made: Made, longer: [Made]) {
  require leads_to(day, start, history, made.from), identical(longer, history + [made])
  require identical(made.from.after(day, made.move), some(made.to)), made.to.is_sound(day)
  claim leads_to(day, start, longer, made.to)
}

pub proof fn credited_has_no_circle(start: Plan, history: [Made]) {
  claim has_no_circle(start, credited(start, history))
  claim reached(start, credited(start, history)).listed() == reached(start, history).listed()

  if history.size > 0 { credited_has_no_circle(start, history[..history.size - 1]) }
}

// Striking out circles leaves moves that still lead to the same plan.
pub proof fn credited_leads_there(day: Day, start: Plan, history: [Made], kept: [Made], end: Plan) {
  require leads_to(day, start, history, end), identical(kept, credited(start, history))
  claim leads_to(day, start, kept, end)

  if history.last() is some(made) {
    earlier = history[..history.size - 1]
    credited_leads_there(day, start, earlier, credited(start, earlier), made.from)
    credited_has_no_circle(start, history)
    prove every other in kept { other.to.is_sound(day) }
    plan.routes_decide_all(day, reached(start, kept), end)
  }
}

pub proof fn credited_were_made(start: Plan, history: [Made], running: [TacticId]) {
  require every made in history { running.is_prefix_of(made.tactics) }
  claim every made in credited(start, history) { running.is_prefix_of(made.tactics) }

  if history.size > 0 {
    credited_were_made(start, history[..history.size - 1], running)
  }
}

pub proof fn nothing_to_strike(start: Plan, history: [Made]) {
  require has_no_circle(start, history)
  claim identical(credited(start, history), history)

  if history.size > 0 { nothing_to_strike(start, history[..history.size - 1]) }
}

// While a history stays clear of the routes that `kept` has left, nothing in `kept` is struck out.
proof fn stays_listed(start: Plan, kept: [Made], history: [Made], from: Int, to: Int) {
  require 0 <= from <= to <= history.size
  require credited(start, history[..from]) == kept, stays_clear(start, kept, history, from)
  claim kept.is_prefix_of(credited(start, history[..to]))
  decreases to

  if from < to {
    stays_listed(start, kept, history, from, to - 1)
    made = history[to - 1]
    prove if kept.size > 0 { routes_after(start, kept, 0) != made.to.listed() }
    prove every at in 0..kept.size - 1 {
      routes_after(start, kept, at + 1) != made.to.listed()
        and kept[at].to.listed() != made.to.listed()
    }
  }
}

// So when it comes back to where `kept` ends, just `kept` is left.
pub proof fn skips_a_circle(start: Plan, kept: [Made], history: [Made], from: Int, to: Int) {
  require 0 <= from <= to <= history.size
  require credited(start, history[..from]) == kept, stays_clear(start, kept, history, from)
  require routes_after(start, history, to) == routes_after(start, history, from)
  claim credited(start, history[..to]) == kept

  stays_listed(start, kept, history, from, to)

  // Any more moves after `kept` would be a circle.
  credited_has_no_circle(start, history[..to])
}

// The move after a history's last visit to some routes is kept for good.
pub proof fn keeps_a_move(start: Plan, kept: [Made], history: [Made], at: Int) {
  require 0 <= at < history.size
  require credited(start, history[..at]) == kept, stays_clear(start, kept, history, at)
  require every later in at + 1..=history.size {
    routes_after(start, history, later) != routes_after(start, history, at)
  }

  claim credited(start, history[..at + 1]) == kept + [history[at]]
  claim stays_clear(start, kept + [history[at]], history, at + 1)

  prove routes_after(start, kept, 0) != history[at].to.listed()
}
