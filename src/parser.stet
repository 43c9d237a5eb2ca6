// Reads a strategy file. Every name is checked here, so a strategy that parses can always run.
import scan { Scanner }
import ./selection { FarmGroup, FarmOrder, Refinement, Selection, Slot, TankerGroup, TankerOrder }
import ./strategy {
  Block, Choice, Instruction, Kind, Tactic, TacticId, WrittenMove, all_call_above, calls_above,
  has_no_recursion,
}
import ./units { Km, Metres }

// Parsing and running both recurse, so this keeps them within the stack. It counts through calls.
pub const max_nesting = 500

const name_chars = ascii_set_where(c => c is 'a'..='z' | 'A'..='Z' | '0'..='9' | '_')
const number_chars = ascii_set("0123456789.")

// The words that begin a tactic or an instruction. A tactic can't have a reserved one as its name.
table Keyword | word: Str  | is_reserved: Bool {
  tactic      | "tactic"   | true
  swap        | "swap"     | true
  reverse     | "reverse"  | true
  cross       | "cross"    | true
  move        | "move"     | true
  drop        | "drop"     | true
  split       | "split"    | false
  join        | "join"     | false
  attempt     | "try"      | true
  repeat      | "repeat"   | true
  first       | "first"    | true
  best        | "best"     | true
  each        | "each"     | true
  improve     | "improve"  | true
  tolerate    | "tolerate" | true
  valid       | "valid"    | true
  skip        | "skip"     | true
  give_up     | "fail"     | true
}

fn find_keyword(word: Str) -> Keyword? { Keyword.all.first_where(keyword => keyword.word == word) }

data Binding { name: Text, kind: Kind }
data Defined { id: TacticId, nesting: Int }

type Parser {
  input: Scanner,
  tactics: List<Tactic> = [],
  defined: Map<Text, Defined> = Map(),
  scope: List<Binding> = [],
  nesting: Int = 0,
  deepest: Int = 0,  // The most nesting so far in the current tactic.
}
  claim every _, known in @defined { known.id < @tactics.size }
  claim has_no_recursion(@tactics)

// Fails with a scan.ParseError.
pub fn parse(text: Str) -> List<Tactic> {
  claim if succeeds { has_no_recursion(result) }

  var parser = Parser { input: scan.new(text.trim_prefix("\u{feff}"), scan.Comments { line: "#" }) }
  while parser.input.skip_to_token() is not none { parser.tactic() }
  parser.tactics
}

// ---- Words and numbers

// Returns where the next token starts.
fn Parser.here(edit self) -> Size {
  _ = @input.skip_to_token()
  @input.offset()
}

fn Parser.eat(edit self, word: Str) -> Bool { @input.eat_keyword(word, name_chars) }

// Looks ahead. A word is empty if something else comes there.
fn Parser.next_two_words(self) -> (Text, Text) {
  var ahead = copy @input
  first: Text = ahead.eat_word(name_chars)
  (first, ahead.eat_word(name_chars))
}

fn Parser.expected(edit self, what: Str) -> scan.ParseError {
  at = @here()
  @input.error_at(at, "expected {what}")
}

fn Parser.need(edit self, word: Str) {
  if not @eat(word) { fail @expected("`{word}`") }
}

fn Parser.name(edit self, what: Str) -> Text {
  if @input.skip_to_token() is some(byte) and byte.is_letter() {
    return @input.eat_word(name_chars)
  }

  fail @expected(what)
}

fn Parser.count(edit self) -> Size {
  at = @here()
  if @input.eat_word(name_chars).to_int() is some(n) and n >= 1 and Size.of(n) is some(count) {
    return count
  }

  fail @input.error_at(at, "expected a count, such as 5")
}

fn Parser.distance(edit self) -> Metres {
  at = @here()
  if Km.read(@input.eat_word(number_chars)) is some(km) and Metres.of(km.units) is some(metres) {
    if @eat("km") { return metres }
  }

  fail @input.error_at(at, "expected a distance from 0.000 to 1000000 km, such as 2.5 km")
}

// ---- Names of farms and tankers

fn Parser.new_name(edit self) -> Text {
  at = @here()
  name = @name("a name, such as `a`")
  if @scope.any(binding => binding.name == name) {
    fail @input.error_at(at, "`{name}` is already in use here")
  }

  name
}

fn Parser.slot(edit self, kind: Kind) -> Slot {
  at = @here()
  name = @name("a {kind.name}'s name")
  slot = @scope.find_where(binding => binding.name == name)
    else fail @input.error_at(at, "no {kind.name} has been selected as `{name}`")
  if @scope[slot].kind != kind {
    fail @input.error_at(at, "`{name}` is a {@scope[slot].kind.name}, and this needs a {kind.name}")
  }

  slot
}

// ---- Tactics and instructions

fn Parser.tactic(edit self) {
  @need("tactic")
  at = @here()
  name = @name("the tactic's name")
  if @has_meaning(name) { fail @input.error_at(at, "`{name}` already has a meaning") }

  @scope.clear()
  if @input.eat_token("(") {
    loop {
      kind: Kind = if @eat("farm") {
        :farm
      } else if @eat("tanker") {
        :tanker
      } else {
        fail @expected("`farm` or `tanker`")
      }

      parameter = @new_name()
      @scope.push(Binding { name: parameter, kind })
      if not @input.eat_token(",") { break }
    }

    @input.expect_token(")")
  }

  @deepest = 0
  body = @braces()
  @defined[name] = Defined { id: @tactics.size, nesting: @deepest }
  @tactics.push(Tactic { name, parameters: @scope.map(binding => binding.kind), body })
}

fn Parser.has_meaning(self, word: Str) -> Bool {
  @defined.has(word) or (find_keyword(word) is some(keyword) and keyword.is_reserved)
}

// Notes that the tactic nests this deep, and refuses it if that's too deep.
fn Parser.reach(edit self, nesting: Int) {
  if nesting > max_nesting {
    fail @input.error("this is nested more than {max_nesting} deep")
  }

  @deepest = max(@deepest, nesting)
}

fn Parser.braces(edit self) -> Block {
  claim if succeeds { all_call_above(result, @tactics.size) }

  @input.expect_token("\{")
  block = @block(:instructions)
  @input.expect_token("}")
  block
}

// What a block holds: the instructions that are written in it, or for `a in X, b in Y { … }`, the
// one instruction that comes after the comma.
type Contents = instructions | next_selection(Choice?)

// Every block is read here, one level deeper than what's around it.
fn Parser.block(edit self, contents: Contents) -> Block {
  claim if succeeds { all_call_above(result, @tactics.size) }

  @nesting += 1
  @reach(@nesting)
  block: Block = match contents {
    :instructions => @instructions()
    :next_selection(choice) => [@over_selections(choice)]
  }

  @nesting -= 1
  block
}

// Stops at the `|` or the `}` that ends them.
fn Parser.instructions(edit self) -> Block {
  claim if succeeds { all_call_above(result, @tactics.size) }

  var instructions = List<Instruction>()
  loop {
    instruction = @instruction()
    instructions.push(instruction)
    _ = @input.eat_token(";")
    if @input.skip_to_token() is none | some('|' | '}') { return instructions }
  }
}

fn Parser.instruction(edit self) -> Instruction {
  claim if succeeds { calls_above(result, @tactics.size) }

  at = @here()
  word = @name("a move, a tactic's name, or a word such as `try`")
  keyword = find_keyword(word) else return @call(word, at)
  if not keyword.is_reserved and @is_call(word) { return @call(word, at) }
  match keyword {
    :tactic => fail @input.error_at(at, "expected a `}` to end the tactic above")
    :swap => {
      (a, b) = @two_farms("with")
      :move(:swap(a, b))
    }
    :reverse => {
      (a, b) = @two_farms("to")
      :move(:reverse(a, b))
    }
    :cross => {
      (a, b) = @two_farms("with")
      :move(:cross(a, b))
    }
    :move => :move(@relocation())
    :drop => :move(:drop(@slot(:farm)))
    :split => :move(:split(@before_farm()))
    :join => :move(:join(@before_farm()))
    :attempt => :attempt(@braces())
    :repeat => {
      rounds = if @input.skip_to_token() == '{' { none } else { some(@count()) }
      :repeat(rounds, @braces())
    }
    :first => @choice(:first)
    :best => @choice(:best)
    :each => @over_selections(none)
    :improve => :improve(@braces())
    :tolerate => {
      setback = @distance()
      :tolerate(setback, @braces())
    }
    :valid => :valid
    :skip => :skip
    :give_up => :give_up
  }
}

// Says whether the `split` or `join` that was just read is a tactic's name. It begins a move only
// if `before` comes next. Instructions need nothing between them, so even those are two calls if
// both words read that way.
fn Parser.is_call(self, name: Str) -> Bool {
  (next, following) = @next_two_words()
  next != "before" or (@is_bare_tactic(name) and @reads_as_call(next, following))
}

// With no word following, as in `before(a)`, any tactic will do. A word has to begin the next
// instruction, which leaves no room for arguments.
fn Parser.reads_as_call(self, name: Str, following: Str) -> Bool {
  if following.is_empty() {
    @defined.has(name)
  } else {
    @is_bare_tactic(name) and @has_meaning(following)
  }
}

// A bare tactic has no parameters.
fn Parser.is_bare_tactic(self, name: Str) -> Bool {
  @defined.get(name) is some(tactic) and @tactics[tactic.id].parameters.is_empty()
}

fn Parser.before_farm(edit self) -> Slot {
  @need("before")
  @slot(:farm)
}

fn Parser.two_farms(edit self, between: Str) -> (Slot, Slot) {
  a = @slot(:farm)
  @need(between)
  (a, @slot(:farm))
}

fn Parser.relocation(edit self) -> WrittenMove {
  // A farm may be named `run`, but then `with` can't come next.
  if @next_two_words() is ("run", "with") {
    @need("run")
    @need("with")
    member = @slot(:farm)
    @need("onto")
    return :put_run_onto(member, @slot(:tanker))
  }

  farm = @slot(:farm)
  if @eat("before") { return :put_before(farm, @slot(:farm)) }
  if @eat("after") { return :put_after(farm, @slot(:farm)) }
  if @eat("onto") { return :put_onto(farm, @slot(:tanker)) }
  fail @expected("`before`, `after` or `onto`")
}

fn Parser.call(edit self, name: Str, at: Size) -> Instruction {
  callee = copy @defined.get(name)
    else fail @input.error_at(at, "no tactic named `{name}` is defined above this one")
  @reach(@nesting + callee.nesting)
  var arguments = List<Slot>()
  for kind in copy @tactics[callee.id].parameters {
    @input.expect_token(if arguments.is_empty() { "(" } else { "," })
    arguments.push(@slot(kind))
  }

  if not arguments.is_empty() { @input.expect_token(")") }
  :call(callee.id, arguments)
}

fn Parser.choice(edit self, choice: Choice) -> Instruction {
  claim if succeeds { calls_above(result, @tactics.size) }

  if not @input.eat_token("\{") { return @over_selections(choice) }
  var branches: List<Block> = [@block(:instructions)]
  while @input.eat_token("|") { branches.push(@block(:instructions)) }
  @input.expect_token("}")
  :choose(choice, branches)
}

// Reads `a in X, b in Y { … }` as one instruction inside another. With no choice, it's an `each`.
fn Parser.over_selections(edit self, choice: Choice?) -> Instruction {
  claim if succeeds { calls_above(result, @tactics.size) }

  name = @new_name()
  @need("in")
  selection = @selection()
  @scope.push(Binding { name, kind: if selection is :tankers(_) { :tanker } else { :farm } })
  body = if @input.eat_token(",") { @block(:next_selection(choice)) } else { @braces() }
  _ = @scope.pop()
  if choice is some(how) { :choose_in(how, selection, body) } else { :each_in(selection, body) }
}

// ---- Selections

fn Parser.selection(edit self) -> Selection {
  if @eat("farms") { return :collected_farms(@farm_refinements()) }
  if @eat("missed") { return :missed_farms(@farm_refinements()) }
  if not @eat("tankers") { fail @expected("`farms`, `missed` or `tankers`") }
  var refinements = List<Refinement<TankerGroup, TankerOrder>>()
  while not @is_at_selection_end() { refinements.push(@tanker_refinement()) }
  :tankers(refinements)
}

fn Parser.is_at_selection_end(edit self) -> Bool { @input.skip_to_token() is some(',' | '{') }

fn Parser.farm_refinements(edit self) -> List<Refinement<FarmGroup, FarmOrder>> {
  var refinements = List<Refinement<FarmGroup, FarmOrder>>()
  while not @is_at_selection_end() { refinements.push(@farm_refinement()) }
  refinements
}

fn Parser.farm_refinement(edit self) -> Refinement<FarmGroup, FarmOrder> {
  if @eat("shuffled") { return :shuffled }
  if @eat("top") { return :top(@count()) }
  if @eat("near") { return :sort(:near(@slot(:farm))) }
  if @eat("by") {
    if @eat("litres") { return :sort(:litres) }
    if @eat("closing") { return :sort(:closing) }
    if @eat("detour") { return :sort(:detour) }
    fail @expected("`litres`, `closing` or `detour`")
  }

  groups = "before, after, with, on, leading, late"
  if @eat("not") {
    return :omit(@farm_group() else fail @expected("{groups} or overloaded"))
  }

  :only(
    @farm_group() else fail @expected("`\{`, {groups}, overloaded, not, near, by, shuffled or top")
  )
}

fn Parser.farm_group(edit self) -> FarmGroup? {
  if @eat("before") { return :ahead_of(@slot(:farm)) }
  if @eat("after") { return :behind(@slot(:farm)) }
  if @eat("with") { return :sharing(@slot(:farm)) }
  if @eat("on") { return :on(@slot(:tanker)) }
  if @eat("leading") { return :leading }
  if @eat("late") { return :late }
  if @eat("overloaded") { return :overloaded }
  none
}

fn Parser.tanker_refinement(edit self) -> Refinement<TankerGroup, TankerOrder> {
  if @eat("shuffled") { return :shuffled }
  if @eat("top") { return :top(@count()) }
  if @eat("by") {
    @need("litres")
    return :sort(:litres)
  }

  groups = "with, late, overloaded"
  if @eat("not") {
    return :omit(@tanker_group() else fail @expected("{groups} or empty"))
  }

  :only(@tanker_group() else fail @expected("`\{`, {groups}, empty, not, by, shuffled or top"))
}

fn Parser.tanker_group(edit self) -> TankerGroup? {
  if @eat("with") { return :carrying(@slot(:farm)) }
  if @eat("late") { return :late }
  if @eat("overloaded") { return :overloaded }
  if @eat("empty") { return :empty }
  none
}
