// A strategy file, once it's parsed. README.md says what each instruction does.
import ./plan { Move }
import ./selection { Selection, Slot }
import ./units { Metres }

// A position in a file's list of tactics.
pub type TacticId = Size

pub type Kind = farm | tanker

// A tactic only calls those above it, and its parameters are its first slots.
pub data Tactic { name: Text, parameters: List<Kind>, body: Block }

// Instructions that run one after another. It can't be empty, so running it always costs a step.
pub type Block = List<Instruction> where it.size > 0

pub type Instruction =
  | move(WrittenMove)
  | call(TacticId, List<Slot>)
  | attempt(Block)
  | repeat(rounds: Size?, Block)
  | choose(Choice, branches: List<Block>)
  | choose_in(Choice, Selection, Block)  // This and the next bind one more slot for their block.
  | each_in(Selection, Block)
  | improve(Block)
  | tolerate(Metres, Block)
  | valid
  | skip
  | give_up

pub type Choice = first | best

// A move as a strategy writes it, with a slot for each name. Which farms and tankers those stand
// for is only known each time that it runs.
pub type WrittenMove =
  | swap(Slot, Slot)
  | reverse(Slot, Slot)
  | cross(Slot, Slot)
  | put_before(Slot, Slot)
  | put_after(Slot, Slot)
  | put_onto(Slot, tanker: Slot)
  | put_run_onto(Slot, tanker: Slot)
  | drop(Slot)
  | split(Slot)
  | join(Slot)

// `bound` has the id that's in each slot.
pub fn WrittenMove.resolve(self, bound: [Size]) -> Move {
  match self {
    :swap(a, b) => :swap(bound[a], bound[b])
    :reverse(a, b) => :reverse(bound[a], bound[b])
    :cross(a, b) => :cross(bound[a], bound[b])
    :put_before(a, b) => :put_before(bound[a], bound[b])
    :put_after(a, b) => :put_after(bound[a], bound[b])
    :put_onto(a, tanker) => :put_onto(bound[a], bound[tanker])
    :put_run_onto(a, tanker) => :put_run_onto(bound[a], bound[tanker])
    :drop(a) => :drop(bound[a])
    :split(a) => :split(bound[a])
    :join(a) => :join(bound[a])
  }
}

pub spec fn has_no_recursion(tactics: [Tactic]) -> Bool {
  every id, tactic in tactics { all_call_above(tactic.body, id) }
}

pub spec fn all_call_above(block: [Instruction], tactic: Int) -> Bool {
  every instruction in block { calls_above(instruction, tactic) }
}

// Says that an instruction only calls tactics that come before this one in the file.
pub spec fn calls_above(instruction: Instruction, tactic: Int) -> Bool {
  match instruction {
    :call(callee, _) => callee < tactic
    :choose(_, branches) => every branch in branches { all_call_above(branch, tactic) }
    :attempt(block) | :repeat(_, block) | :improve(block) | :tolerate(_, block) =>
      all_call_above(block, tactic)
    :choose_in(_, _, block) | :each_in(_, block) => all_call_above(block, tactic)
    :move(_) | :valid | :skip | :give_up => true
  }
}
