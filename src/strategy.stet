// A strategy file, once it's parsed. README.md says what each instruction does.
import ./plan { Move }
import ./selection { Selection, Slot }
import ./units { Metres }

// A position in a file's list of tactics.
pub type TacticId = Size

pub type Kind = farm | tanker

// A tactic only calls those above it, and its parameters are its first slots.
pub data Tactic { name: Text, parameters: List<Kind>, body: Block }

// Instructions that run one after another. It can't be empty, so running it always costs a step.
pub type Block = List<Instruction> where it.size > 0

pub type Instruction =
  | move(Move)  // It has slots in place of ids.
  | call(TacticId, List<Slot>)
  | attempt(Block)
  | repeat(rounds: Size?, Block)
  | choose(Choice, branches: List<Block>)
  | choose_in(Choice, Selection, Block)  // This and the next bind one more slot for their block.
  | each_in(Selection, Block)
  | improve(Block)
  | tolerate(Metres, Block)
  | valid
  | skip
  | give_up

pub type Choice = first | best
