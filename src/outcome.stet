// Runs one tactic on a day's routes, and checks what it found before anyone sees it.
import ./day { Day, Route }
import ./plan { Plan }
import ./schedule { Schedule }
import ./score { Score }
import ./search { Effort, Gain, Search }
import ./strategy { Tactic, TacticId }

pub type Ending = succeeded | failed | out_of_steps

pub data TacticResult { name: Text, effort: Effort, gain: Gain }

pub data Outcome {
  start: Plan,
  best: Plan,
  schedule: Schedule?,  // For `best`, unless no valid plan was found.
  ending: Ending,
  steps: Int,
  tactics: List<TacticResult>,
}

pub data Job { tactics: List<Tactic>, main: TacticId, budget: Size, seed: Int }

pub fn find(day: Day, routes: [Route], job: Job) -> Outcome {
  // Nobody is handed a timetable that loses a farm, spills milk or misses a window.
  claim if result.schedule is some(found) { schedule.is_safe(day, found) }

  // A valid starting plan is never lost, or traded for a longer one.
  claim if schedule.is_valid(day, routes) {
    result.schedule is some(found) and found.metres <= schedule.total_metres(day, routes)
  }

  claim 0 <= result.steps <= job.budget
  claim terminates

  start = Plan.new(day, routes)
  var search = Search.new(day, job.tactics, start, job.budget, job.seed)
  has_succeeded = search.run(:call(job.main, []), [])
  best = search.best.plan
  checked = schedule.check(day, best.routes())
  check_score(best.score, checked)
  if schedule.check(day, routes) is some(supplied) {
    if not (checked is some(found) and found.metres <= supplied.metres) {
      panic("the search's best plan is never worse than the one it starts from")
    }
  }

  Outcome {
    start,
    best,
    schedule: checked,
    ending: if search.ran_out {
      :out_of_steps
    } else if has_succeeded {
      :succeeded
    } else {
      :failed
    },
    steps: job.budget - search.steps_left,
    tactics: List.filled_by(job.tactics.size, id => {
      TacticResult {
        name: job.tactics[id].name,
        effort: search.efforts[id],
        gain: search.best.gains[id],
      }
    }),
  }
}

// The search steers by scores, so one that disagrees with the check is a bug to stop at.
fn check_score(score: Score, checked: Schedule?) {
  agrees = if checked is some(found) {
    score == Score { metres: found.metres }
  } else {
    score.has_faults()
  }

  if not agrees { panic("a plan's score agrees with the check") }
}
