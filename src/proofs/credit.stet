// Lemmas about the tactics' credit.
part of credit

pub proof fn one_more_move(
  before: Gain,
  after: Gain,
  tactic: TacticId,
  history: [Made],
  made: Made,
  saved: Score,
) {
  require is_earned(before, tactic, history),
    score.is_difference(saved, made.from.score, made.to.score)
  require if made.tactics.has(tactic) { has_gained(before, after, saved) } else { after == before }
  claim is_earned(after, tactic, history + [made])

  own = history.filter(other => other.tactics.has(tactic))
  prove (history + [made]).filter(other => other.tactics.has(tactic))
    == if made.tactics.has(tactic) { own + [made] } else { own }
}

// A tactic that was running all along has earned the whole difference between the two plans.
pub proof fn earns_everything(
  day: Day,
  start: Plan,
  history: [Made],
  end: Plan,
  tactic: TacticId,
  gain: Gain,
) {
  require leads_to(day, start, history, end), is_earned(gain, tactic, history)
  require continues([], history, [tactic])
  claim score.is_difference(gain.saved, start.score, end.score)

  savings_add_up(start, history, gain.saved)
}

proof fn savings_add_up(start: Plan, history: [Made], saved: Score) {
  require every at, made in history { identical(made.from, reached(start, history[..at])) }
  require is_total(saved, history)
  claim score.is_difference(saved, start.score, reached(start, history).score)

  prove every n in 0..=history.size {
    history[..n].sum(made => made.from.score.missed_farms - made.to.score.missed_farms)
      == start.score.missed_farms - reached(start, history[..n]).score.missed_farms
  }

  prove every n in 0..=history.size {
    history[..n].sum(made => made.from.score.excess_litres - made.to.score.excess_litres)
      == start.score.excess_litres - reached(start, history[..n]).score.excess_litres
  }

  prove every n in 0..=history.size {
    history[..n].sum(made => made.from.score.late_minutes - made.to.score.late_minutes)
      == start.score.late_minutes - reached(start, history[..n]).score.late_minutes
  }

  prove every n in 0..=history.size {
    history[..n].sum(made => made.from.score.metres - made.to.score.metres)
      == start.score.metres - reached(start, history[..n]).score.metres
  }
}
