// Runs one tactic on a day's routes, and checks what it found before anyone sees it.
import ./credit { Gain, Made }
import ./day { Day, Route }
import ./plan { Plan }
import ./schedule { Schedule }
import ./score
import ./search { Effort, Search }
import ./strategy { Tactic, TacticId, has_no_recursion }

pub type Ending = succeeded | failed | out_of_steps

pub data TacticResult { name: Text, effort: Effort, gain: Gain }

pub data Outcome {
  start: Plan,
  best: Plan,
  schedule: Schedule?,  // For `best`, unless no valid plan was found.
  ending: Ending,
  steps: Int,
  tactics: List<TacticResult>,
  history: ProofOnly<List<Made>>,   // The moves that led from `start` to `best`.
  credited: ProofOnly<List<Made>>,  // Those that are left once the circles are struck out.
}

pub data Job { tactics: List<Tactic>, main: TacticId, budget: Size, seed: Int }

// `trail_slack` changes no answer. Only tests pass it, to have a short run strike out circles as it
// goes.
pub fn find(
  day: Day,
  routes: [Route],
  job: Job,
  trail_slack: Size = search.default_trail_slack,
) -> Outcome {
  proved require day.allows(routes)
  proved require has_no_recursion(job.tactics) and job.main < job.tactics.size

  // Nobody is handed a timetable that loses a farm, spills milk or misses a window.
  claim if result.schedule is some(found) { schedule.is_safe(day, found) }

  // Each tanker sets off when it should, and a flexible start never changes when it gets back.
  claim if result.schedule is some(found) { schedule.is_punctual(day, found) }

  // A valid starting plan is never lost, or traded for a longer one.
  claim if schedule.is_valid(day, routes) {
    result.schedule is some(found) and found.metres <= schedule.total_metres(day, routes)
  }

  // Nor is any valid plan that a move made, even in an experiment that was undone.
  claim every Plan.after(_, _, _) returned made {
    if made is some(tried) and schedule.is_valid(day, tried.listed()) {
      result.schedule is some(found) and found.metres <= schedule.total_metres(day, tried.listed())
    }
  }

  // If none was valid, the report is on one that came closest.
  claim search.is_unbeaten(day, result.best.score) and result.best.score <= result.start.score

  // The timetable is for the plan that the rest of the report is about.
  claim if result.schedule is some(found) { schedule.routes_of(found) == result.best.listed() }
  claim result.start.listed() == routes
  claim result.start.is_sound(day) and result.best.is_sound(day)

  // A tactic is credited with just those of its moves that lead from the start to that plan, and
  // aren't struck out as part of a circle.
  claim credit.leads_to(day, result.start, result.history, result.best)
  claim result.credited == credit.credited(result.start, result.history)
  claim result.tactics.size == job.tactics.size
  claim every id, tactic in result.tactics {
    tactic.name == job.tactics[id].name and credit.is_earned(tactic.gain, id, result.credited)
  }

  // Those moves alone make the plan, and never pass through the same routes twice.
  claim credit.leads_to(day, result.start, result.credited, result.best)
  claim credit.has_no_circle(result.start, result.credited)

  // So no gain is invented or lost: the tactic that was run has saved just what the plan has.
  claim score.is_difference(
    result.tactics[job.main].gain.saved,
    result.start.score,
    result.best.score,
  )

  claim 0 <= result.steps <= job.budget
  claim terminates

  start = Plan.new(day, routes)
  var search = Search.new(day, job.tactics, start, job.budget, job.seed, trail_slack)
  has_succeeded = search.run(:call(job.main, []), [])
  best = search.best.plan
  checked = schedule.check(day, best.routes())
  credited = search.best.trail.without_circles(day, start)
  gains = credited.gains(job.tactics.size)
  proof credit.credited_leads_there(day, start, search.best.history, credited.moves, best)
  proof credit.credited_has_no_circle(start, search.best.history)
  proof credit.credited_were_made(start, search.best.history, [job.main])
  proof credit.earns_everything(day, start, credited.moves, best, job.main, gains[job.main])

  Outcome {
    start,
    best,
    schedule: checked,
    ending: if search.ran_out {
      :out_of_steps
    } else if has_succeeded {
      :succeeded
    } else {
      :failed
    },
    steps: job.budget - search.steps_left,
    tactics: List.filled_by(job.tactics.size, id => {
      TacticResult { name: job.tactics[id].name, effort: search.efforts[id], gain: gains[id] }
    }),
    history: search.best.history,
    credited: credited.moves,
  }
}
