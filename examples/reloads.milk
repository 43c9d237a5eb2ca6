# Plans a day on which the tankers unload and go out again. Start reading at the bottom.

# Put a farm wherever it does least harm: beside a neighbour, or at the end of any tanker's day. It
# may begin a new run there.
tactic place(farm a) {
  best {
    best b in farms near a top 6 {
      best { move a before b | move a after b | move a after b; split before a }
    }
  | best t in tankers { move a onto t; best { skip | split before a } }
  }
}

tactic collect_missed {
  each a in missed by closing { place(a) }
}

tactic relocate(farm a) {
  improve { place(a) }
}

tactic untangle(farm a) {
  first b in farms after a { improve { reverse a to b } }
}

tactic trade(farm a) {
  first b in farms not with a near a top 6 { improve { best { swap a with b | cross a with b } } }
}

# Do without the unloading before a farm, or unload somewhere else instead.
tactic unload_elsewhere(farm a) {
  improve {
    join before a
    best { skip | best b in farms with a { split before b } }
  }
}

# Make a run later in the day, or give it to another tanker.
tactic hand_over(farm a) {
  first t in tankers { improve { move run with a onto t } }
}

# Go over every farm and every run, for as long as that helps.
tactic settle {
  repeat {
    improve {
      each a in farms by detour { try { first { untangle(a) | relocate(a) | trade(a) } } }
      each a in farms leading { try { first { unload_elsewhere(a) | hand_over(a) } } }
    }
  }
}

# Take a random neighbourhood off its runs, and put it back a farm at a time.
tactic rebuild {
  first a in farms shuffled top 1 {
    each b in farms near a top 10 shuffled top 6 { drop b }
    drop a
  }
  each a in missed shuffled { place(a) }
}

tactic main {
  collect_missed
  settle
  repeat 1000 { try { tolerate 2 km { rebuild } } }
  settle
}
