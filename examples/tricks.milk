# A dispatcher's tricks. A tactic can use any that's above it, so start reading at the bottom.

# Put a farm wherever it does least harm: beside a neighbour, or at the end of any run.
tactic place(farm a) {
  best {
    best b in farms near a top 6 { best { move a before b | move a after b } }
  | best t in tankers { move a onto t }
  }
}

tactic collect_missed {
  each a in missed by closing { place(a) }
}

tactic untangle(farm a) {
  first b in farms after a { improve { reverse a to b } }
}

tactic relocate(farm a) {
  improve { place(a) }
}

tactic trade(farm a) {
  first b in farms not with a near a top 6 { improve { best { swap a with b | cross a with b } } }
}

# Swap two farms and then reverse part of a run. The swap alone is allowed to lose a little.
tactic swap_and_turn(farm a) {
  first b in farms not with a near a top 3 {
    improve {
      tolerate 15 km { swap a with b }
      best c in farms with a { reverse a to c }
    }
  }
}

# Go over every farm, for as long as that helps.
tactic settle {
  repeat {
    improve {
      each a in farms by detour {
        try { first { untangle(a) | relocate(a) | trade(a) | swap_and_turn(a) } }
      }
    }
  }
}

# Take a random neighbourhood off its runs, and put it back a farm at a time.
tactic rebuild {
  first a in farms shuffled top 1 {
    each b in farms near a top 10 shuffled top 6 { drop b }
    drop a
  }
  each a in missed shuffled { place(a) }
}

tactic main {
  collect_missed
  settle
  repeat 1000 { try { tolerate 2 km { rebuild } } }
  settle
}
