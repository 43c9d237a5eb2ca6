// Farms a and b are in slots 0 and 1, and tanker t is in slot 2.
fn body(text: Str) -> List<Instruction> {
  parse("tactic main(farm a, farm b, tanker t) \{ {text} }")[0].body
}

fn selection_of(text: Str) -> Selection {
  [:each_in(selection, _)] = body("each x in {text} \{ skip }") else panic("that's an each")
  selection
}

fn complaint(text: Str) -> Text {
  _ = parse(text) catch e { return "{e.line}:{e.column}: {e.message}" }
  "accepted"
}

test "moves" {
  expect body("swap a with b; reverse b to a\n cross a with b # a comment\n drop b;")
    == [:move(:swap(0, 1)), :move(:reverse(1, 0)), :move(:cross(0, 1)), :move(:drop(1))]
  expect body("move a before b; move b after a; move b onto t")
    == [:move(:put_before(0, 1)), :move(:put_after(1, 0)), :move(:put_onto(1, 2))]
}

test "a run can be moved, and so can a farm that's named run" {
  expect body("move run with b onto t") == [:move(:put_run_onto(1, 2))]
  expect body(`each run in farms { move run onto t; move run before a; move run with run onto t }`)
    == body(`each x in farms { move x onto t; move x before a; move run with x onto t }`)
  expect complaint(`tactic run { skip } tactic main { run }`) == "accepted"
}

test "split and join are moves, and can still be names" {
  expect body("split before a join # a comment\n before b") == [:move(:split(0)), :move(:join(1))]
  expect body(`each split in farms, join in farms { split before join; join before split }`)
    == body(`each x in farms, y in farms { split before y; join before x }`)
  tactics = parse(
    `tactic split(farm a) { split before a } tactic join { skip }`
      + `tactic main(farm a) { split(a) join join before a split before a join }`
  )
  expect tactics[2].body
    == [:call(0, [0]), :call(1, []), :move(:join(0)), :move(:split(0)), :call(1, [])]
}

// The last tactic's instructions, when the first is named split and the second before.
fn body_with_before(parameters: Str, text: Str) -> List<Instruction> {
  helpers = "tactic split \{ skip } tactic before{parameters} \{ skip } tactic b \{ skip }"
  parse("{helpers} tactic main(farm a, farm b) \{ {text} }")[3].body
}

test "a call of split and then one of before are still calls" {
  expect body_with_before("", "split before") == [:call(0, []), :call(1, [])]
  expect body_with_before("", "split before skip") == [:call(0, []), :call(1, []), :skip]
  expect body_with_before("", "split before b") == [:call(0, []), :call(1, []), :call(2, [])]
  expect body_with_before("(farm x)", "split before(a)") == [:call(0, []), :call(1, [0])]
  expect body_with_before("", "split before a") == [:move(:split(0))]
  expect body_with_before("(farm x)", "split before b") == [:move(:split(1))]
}

test "join isn't reserved, so after `split before` it's a farm's name unless it's a tactic's" {
  expect body_with_before("", `each join in farms { split before join }`)
    == [:each_in(:collected_farms([]), [:move(:split(2))])]
}

test "combinations" {
  expect body(`try { fail } improve { valid }`) == [:attempt([:give_up]), :improve([:valid])]
  expect body(`repeat { skip } repeat 3 { skip }`) == [:repeat(none, [:skip]), :repeat(3, [:skip])]
  expect body(`tolerate 2.5 km { skip }`) == [:tolerate(2500, [:skip])]
  expect body(`first { skip; fail | valid }`) == [:choose(:first, [[:skip, :give_up], [:valid]])]
  expect body(`best { skip }`) == [:choose(:best, [[:skip]])]
}

test "several selections nest, and each name lasts for its block" {
  expect body(`best c in farms, u in tankers { move c onto u }`)
    == body(`best c in farms { best u in tankers { move c onto u } }`)
  expect body(`first c in missed { drop c } each c in farms { drop c }`) == [
    :choose_in(:first, :missed_farms([]), [:move(:drop(3))]),
    :each_in(:collected_farms([]), [:move(:drop(3))]),
  ]
}

test "selections" {
  expect selection_of("farms before a after b not with a on t late not overloaded")
    == :collected_farms([
      :only(:ahead_of(0)),
      :only(:behind(1)),
      :omit(:sharing(0)),
      :only(:on(2)),
      :only(:late),
      :omit(:overloaded),
    ])
  expect selection_of("missed near b by litres by closing by detour shuffled top 4")
    == :missed_farms([
      :sort(:near(1)),
      :sort(:litres),
      :sort(:closing),
      :sort(:detour),
      :shuffled,
      :top(4),
    ])
  expect selection_of("tankers with b late overloaded not empty by litres shuffled top 1")
    == :tankers([
      :only(:carrying(1)),
      :only(:late),
      :only(:overloaded),
      :omit(:empty),
      :sort(:litres),
      :shuffled,
      :top(1),
    ])
}

test "leading is a word of a selection, and can still be a name" {
  expect selection_of("farms leading not leading")
    == :collected_farms([:only(:leading), :omit(:leading)])
  expect body(`each leading in farms, c in farms near leading leading { drop leading }`)
    == body(`each x in farms, c in farms near x leading { drop x }`)
  expect complaint(`tactic leading { skip } tactic main { leading }`) == "accepted"
}

test "a tactic calls those above it" {
  tactics = parse(
    `tactic one { skip } tactic two(farm x, tanker y) { one }`
      + `tactic three(tanker t, farm a) { two(a, t) }`
  )
  expect tactics[1] == Tactic { name: "two", parameters: [:farm, :tanker], body: [:call(0, [])] }
  expect tactics[2].body == [:call(1, [1, 0])]
}

test "a mistake is refused, with its line and column" {
  expect complaint("tactic x \{\n  x }") == "2:3: no tactic named `x` is defined above this one"
  expect complaint(`tactic x { drop a }`) == "1:17: no farm has been selected as `a`"
  expect complaint(`tactic x(tanker t) { drop t }`)
    == "1:27: `t` is a tanker, and this needs a farm"
  expect complaint(`tactic x { each a in farms near a { skip } }`)
    == "1:33: no farm has been selected as `a`"
  expect complaint(`tactic x(farm a) { each a in farms { skip } }`)
    == "1:25: `a` is already in use here"
  expect complaint(`tactic x { skip } tactic x { skip }`) == "1:26: `x` already has a meaning"
  expect complaint(`tactic best { skip }`) == "1:8: `best` already has a meaning"
  expect complaint(`tactic x { skip tactic y { skip }`)
    == "1:17: expected a `}` to end the tactic above"
  expect complaint(`tactic x { }`).starts_with("1:12: expected a move")
  expect complaint(`tactic x { repeat 0 { skip } }`) == "1:19: expected a count, such as 5"
  expect complaint(`tactic x { repeat 99999999999999999999 { skip } }`).starts_with("1:19: ")
  expect complaint(`tactic x { tolerate 5 { skip } }`).starts_with("1:21: expected a distance")
  expect complaint(`tactic x { each t in tankers near { skip } }`)
    .starts_with("1:30: expected `\{`")
  expect complaint(`tactic x { try { skip | skip } }`).starts_with("1:23: ")
  expect complaint(`tactic x(farm a) { skip } tactic y { x }`).starts_with("1:40: ")
}

// A search takes each slot's kind on trust, so a farm's id mustn't reach a list of tankers.
fn complaint_with_names(instruction: Str) -> Text {
  complaint(
    `tactic put(farm x, tanker y) { skip }`
      + "tactic main \{ each a in farms, t in tankers \{ {instruction} } }"
  )
}

test "a farm is refused wherever a tanker is needed" {
  instruction = each(
    "move a onto a",
    "move run with a onto a",
    "put(a, a)",
    `each x in farms on a { skip }`,
    `each x in missed { move a onto x }`,
  )
  expect complaint_with_names(instruction).ends_with("is a farm, and this needs a tanker")
}

test "a tanker is refused wherever a farm is needed" {
  instruction = each(
    "swap t with a",
    "reverse a to t",
    "move t onto t",
    "move run with t onto t",
    "move a before t",
    "move a after t",
    "split before t",
    "join before t",
    "put(t, t)",
    `each x in farms before t { skip }`,
    `each x in farms after t { skip }`,
    `each x in farms not with t { skip }`,
    `each x in farms near t { skip }`,
    `each x in tankers with t { skip }`,
  )
  expect complaint_with_names(instruction).ends_with("is a tanker, and this needs a farm")
}

test "nesting is limited, in braces, in selections and through calls" {
  too_deep = "this is nested more than 500 deep"
  expect complaint(`tactic x {` + `try {`.repeat(499) + "skip" + "}".repeat(500)) == "accepted"
  expect complaint(`tactic x {` + `try {`.repeat(100_000)).ends_with(too_deep)
  expect complaint(`tactic x { each ` + List.filled_by(600, n => "a{n} in farms,").join(""))
    .ends_with(too_deep)
  calls = List.filled_by(500, n => "tactic t{n + 1} \{ t{n} }").join("\n")
  expect complaint(`tactic t0 { skip }` + calls).ends_with(too_deep)
}

test "a deep tactic doesn't count against those that don't call it" {
  deep = `tactic x {` + `try {`.repeat(499) + "skip" + "}".repeat(500)
  expect complaint(deep + `tactic y { skip } tactic z { y }`) == "accepted"
}

test "a byte-order mark is skipped" {
  expect complaint("\u{feff}" + `tactic x { skip }`) == "accepted"
}

test "any text is parsed or refused" (text: Text) {
  _ = complaint(text)
  _ = complaint(`tactic x(farm a) { ` + text)
}
