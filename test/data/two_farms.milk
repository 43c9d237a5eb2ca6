tactic turn { first a in farms, b in farms after a { improve { reverse a to b } } }
tactic split { first a in farms, t in tankers empty { move a onto t } }
tactic lift(farm a) { drop a }
tactic main { try { turn } try { improve { split } } }
