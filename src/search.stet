// Runs a strategy's instructions, undoing those that fail and remembering the best plan on the way.
import random
import ./credit { Made }
import ./day { Day }
import ./plan { Move, Plan }
import ./score { Score }
import ./selection { Selection, View, select }
import ./strategy {
  Block, Choice, Instruction, Tactic, TacticId, all_call_above, calls_above, has_no_recursion,
}
import ./trail { Trail }

// A plan, and the moves that made it. Undoing a move therefore undoes its credit too.
pub type State {
  pub readonly plan: Plan,
  pub readonly trail: Trail,
  pub readonly history: ProofOnly<List<Made>>,
}

// Says that the history and the trail both make the plan. The trail may have lost some circles
// already, but that's no change to the moves that get credit.
pub spec fn State.is_traced(self, day: Day, start: Plan) -> Bool {
  opaque
  credit.leads_to(day, start, @history, @plan)
    and credit.leads_to(day, start, @trail.moves, @plan)
    and identical(credit.credited(start, @trail.moves), credit.credited(start, @history))
}

// What a tactic cost, including the tactics that it called. This is never undone.
pub data Effort { attempts: Int = 0, successes: Int = 0, steps: Int = 0 }

pub type Search {
  day: read Day,
  tactics: [Tactic],
  rng: random.Rng,  // It isn't undone, or a retry would repeat the experiment that just failed.
  running: Frozen<List<TacticId>> = Frozen.of([]),
  start: Plan,
  trail_slack: Size,
  pub readonly current: Frozen<State>,
  pub readonly best: Frozen<State>,
  pub readonly efforts: List<Effort>,
  pub readonly steps_left: Size,
  pub readonly ran_out: Bool = false,
}
  // The scores that steer the search are true ones, and neither plan has a farm twice.
  claim @current.plan.is_sound(@day) and @best.plan.is_sound(@day)
  // The moves that the tactics are credited with are the ones that made each plan.
  claim @current.is_traced(@day, @start) and @best.is_traced(@day, @start)
  // No tactic runs inside itself, so none is credited twice for a move.
  claim has_no_recursion(@tactics)
  claim every inner in 0..@running.size {
    every outer in 0..inner { @running[inner] < @running[outer] }
  }

// The tactic whose instruction is running. Before the first call, any tactic may be called.
pub spec fn Search.caller(self) -> Int {
  if @running.last() is some(tactic) { tactic } else { @tactics.size }
}

// What every instruction keeps to: the search's inputs and its running tactics stay as they were,
// steps are only ever spent, and the best plan only gives way to a better one.
spec fn follows(before: Search, after: Search) -> Bool {
  identical(after.day, before.day)
    and identical(after.tactics, before.tactics)
    and identical(after.start, before.start)
    and after.running == before.running
    and is_credited_to(before.running, before, after)
    and after.steps_left <= before.steps_left
    and after.best.plan.score <= before.best.plan.score
}

// Says that these tactics were running for every move that's new in either plan.
spec fn is_credited_to(running: [TacticId], before: Search, after: Search) -> Bool {
  credit.continues(before.current.history, after.current.history, running)
    and (identical(after.best, before.best)
      or credit.continues(before.current.history, after.best.history, running))
}

// Says that no move so far has made a plan with a better score, even if it was undone later.
pub spec fn is_unbeaten(day: Day, score: Score) -> Bool {
  every Plan.after(_, _, _) returned made {
    if made is some(plan) { plan.is_sound(day) and score <= plan.score }
  }
}

// A loop can add at least this many moves to the trail before its circles are struck out.
pub const default_trail_slack = 65_536

pub fn Search.new(
  day: Day,
  tactics: [Tactic],
  take plan: Plan,
  budget: Size,
  seed: Int,
  trail_slack: Size = default_trail_slack,
) -> Search {
  proved require plan.is_sound(day) and has_no_recursion(tactics)

  start = Frozen.of(State { plan, trail: Trail.new(), history: proof_only([]) })
  Search {
    day,
    tactics,
    rng: random.new(seed),
    start: start.plan,
    trail_slack,
    current: start,
    best: start,
    efforts: List.filled(tactics.size, Effort {}),
    steps_left: budget,
  }
}

// Returns whether the instruction succeeded. `bound` has the id in each slot. Once the budget is
// spent every instruction fails, which ends all the loops.
pub fn Search.run(edit self, instruction: Instruction, bound: [Size]) -> Bool {
  proved require calls_above(instruction, @caller())

  // A failed instruction leaves the routes, and the tactics' credit, exactly as it found them.
  claim result or identical(@current, old @current)
  claim follows(old self, self)
  claim is_unbeaten(@day, @best.plan.score)
  claim if result { @steps_left < old @steps_left }
  claim if instruction is :call(tactic, _) {
    is_credited_to(@running.value + [tactic], old self, self)
  }

  claim terminates
  decreases (@steps_left, 0)

  if @steps_left == 0 {
    @ran_out = true
    return false
  }

  @steps_left -= 1
  before = @current
  if @perform(instruction, bound) { return true }
  @current = before
  false
}

fn Search.run_block(edit self, block: Block, bound: [Size]) -> Bool {
  proved require all_call_above(block, @caller())

  // So does a failed branch or round, however far it got.
  claim result or identical(@current, old @current)
  claim follows(old self, self)
  claim is_unbeaten(@day, @best.plan.score)
  claim if result { @steps_left < old @steps_left }
  decreases (@steps_left, 1)

  before = @current
  for instruction in block {
    if not @run(instruction, bound) {
      @current = before
      return false
    }
  }

  true
}

// If this fails, `run` undoes whatever it changed.
fn Search.perform(edit self, instruction: Instruction, bound: [Size]) -> Bool {
  proved require calls_above(instruction, @caller())
  claim follows(old self, self)
  claim is_unbeaten(@day, @best.plan.score)
  claim if instruction is :call(tactic, _) {
    is_credited_to(@running.value + [tactic], old self, self)
  }

  decreases (@steps_left, 3)

  start = @score()
  match instruction {
    :move(move) => @make(move.resolve(bound))
    :call(tactic, arguments) => @call(tactic, arguments.map(slot => bound[slot]))
    :attempt(block) => {
      _ = @run_block(block, bound)
      true
    }
    :repeat(rounds, block) => {
      var done = 0, mark = @current.trail.size
      while rounds != done and @run_block(block, bound) {
        done += 1
        mark = @trim_trail(mark)
      }

      true
    }
    :choose(choice, branches) => @choose(choice, :branches(branches), bound)
    :choose_in(choice, selection, block) => {
      ids = @select(selection, bound)
      @choose(choice, :ids(ids, block), bound)
    }
    :each_in(selection, block) => {
      var mark = @current.trail.size
      for id in @select(selection, bound) {
        if not @run_block(block, bound + [id]) { return false }
        mark = @trim_trail(mark)
      }

      true
    }
    :improve(block) => @run_block(block, bound) and @score() < start
    :tolerate(metres, block) =>
      @run_block(block, bound) and @score() <= start.plus(Score { metres })
    :valid => not start.has_faults()
    :skip => true
    :give_up => false
  }
}

// Keeps a loop that goes round in circles from filling the memory. `mark` is the trail's size when
// the loop began or last trimmed it, and this returns the next one. It waits until the loop itself
// has made most of the trail, so that a short experiment never pays for a long history.
fn Search.trim_trail(edit self, mark: Size) -> Size {
  claim identical(self, Search { ..old self, current: @current })
  claim identical(@current.plan, old @current.plan)
    and identical(@current.history, old @current.history)

  if @current.trail.size <= 4 * mark + @trail_slack { return mark }
  trail = @current.trail.without_circles(@day, @start)
  proof credit.credited_leads_there(@day, @start, @current.trail.moves, trail.moves, @current.plan)
  proof credit.credited_has_no_circle(@start, @current.trail.moves)
  proof credit.nothing_to_strike(@start, trail.moves)
  @current = Frozen.of(State { plan: copy @current.plan, trail, history: @current.history })
  trail.size
}

fn Search.score(self) -> Score { @current.plan.score }

fn Search.select(edit self, selection: Selection, bound: [Size]) -> List<Size> {
  select(selection, View { day: @day, plan: @current.plan, bound }, edit @rng)
}

// What `first` and `best` choose among: several blocks, or one block with each of several ids.
type Options = branches([Block]) | ids([Size], read Block)

// Starts each option from the same plan. Among the best, the earliest wins.
fn Search.choose(edit self, choice: Choice, options: Options, bound: [Size]) -> Bool {
  proved require match options {
    :branches(branches) => every block in branches { all_call_above(block, @caller()) }
    :ids(_, block) => all_call_above(block, @caller())
  }

  claim follows(old self, self)
  claim is_unbeaten(@day, @best.plan.score)
  decreases (@steps_left, 2)

  start = @current
  var winner: Frozen<State>? = none
  count = match options {
    :branches(branches) => branches.size
    :ids(ids, _) => ids.size
  }

  for option in 0..count {
    invariant identical(@current, start)  // No option sees what an earlier one did.
    invariant if winner is some(leader) { leader.is_traced(@day, @start) }

    succeeded = match options {
      :branches(branches) => @run_block(branches[option], bound)
      :ids(ids, block) => @run_block(block, bound + [ids[option]])
    }

    if not succeeded { continue }
    if choice is :first { return true }
    if winner is none or (winner is some(leader) and @score() < leader.plan.score) {
      winner = @current
    }

    @current = start
  }

  @current = winner else return false
  true
}

fn Search.call(edit self, tactic: TacticId, arguments: [Size]) -> Bool {
  proved require tactic < @caller()
  claim is_credited_to(@running.value + [tactic], old self, self)
  claim follows(old self, self)
  claim is_unbeaten(@day, @best.plan.score)
  decreases (@steps_left, 2)

  steps_before = @steps_left + 1  // The call's own step counts toward the tactic.
  callers = @running
  @running = Frozen.of(callers.value + [tactic])
  tactics = @tactics
  succeeded = @run_block(tactics[tactic].body, arguments)
  @running = callers

  edit effort = @efforts[tactic]
  effort.attempts += 1
  if succeeded { effort.successes += 1 }
  effort.steps += steps_before - @steps_left
  succeeded
}

// Every new plan is made here, so the best one can't be overlooked.
fn Search.make(edit self, move: Move) -> Bool {
  claim if result { @best.plan.score <= @score() }
  claim identical(@best, old @best) or identical(@best, @current)

  plan = @current.plan.after(@day, move) else return false
  spec made = Made { move, from: @current.plan, to: plan, tactics: @running.value }
  trail = @current.trail.after(@day, move, @current.plan, plan, @running)
  proof credit.leads_further(@day, @start, @current.history, made, @current.history + [made])
  proof credit.leads_further(@day, @start, @current.trail.moves, made, trail.moves)
  next = State { plan, trail, history: proof_only(@current.history + [made]) }
  prove next.is_traced(@day, @start)
  @current = Frozen.of(next)
  if @score() < @best.plan.score { @best = @current }
  true
}
