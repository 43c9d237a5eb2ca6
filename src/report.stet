// Writes up an outcome for the dispatcher.
import unicode
import ./day { Day, Tanker, Way }
import ./outcome { Outcome, TacticResult }
import ./plan { Fault }
import ./schedule { Schedule, Shift }
import ./units { clock_text, km_text }

pub fn render(day: Day, outcome: Outcome) -> Text {
  proved require if outcome.schedule is some(found) { schedule.is_safe(day, found) }

  var sections: List<Text> = [summary(day, outcome)]
  if outcome.schedule is some(found) {
    for at, shift in found.shifts { sections.push(timetable(day, day.tankers[at], shift)) }
  }

  sections.push(tactics_table(outcome.tactics))
  sections.join("\n")
}

// A day that's planned from nothing starts with a fault for every farm.
const max_starting_faults = 10

fn summary(day: Day, outcome: Outcome) -> Text {
  (start, faults) = (outcome.start.score, outcome.start.faults(day))
  var text = "Starting plan: {km_text(start.metres)} km, "
  text += if faults.is_empty() { "valid\n" } else { "not valid\n" }
  text += fault_lines(day, faults.first_items(max_starting_faults))
  if faults.size > max_starting_faults {
    text += "  and {(faults.size - max_starting_faults).with_commas()} more\n"
  }

  if outcome.schedule is some(found) {
    // An invalid plan may be short only because it skips work, so its length is no yardstick.
    verdict = if not faults.is_empty() {
      "valid"
    } else if found.metres < start.metres {
      "{km_text(start.metres - found.metres)} km shorter"
    } else {
      "the same length"
    }

    text += "Best plan: {km_text(found.metres)} km, {verdict}\n"
  } else {
    text += "No valid plan was found. In the closest one:\n"
    text += fault_lines(day, outcome.best.faults(day))
    text += oversized_farm_lines(day)
  }

  steps = counted(outcome.steps, "step")
  text + match outcome.ending {
    :succeeded => "The strategy finished in {steps}.\n"
    :failed => "The strategy failed after {steps}.\n"
    :out_of_steps => "The strategy was stopped at its budget of {steps}.\n"
  }
}

fn counted(count: i128, noun: Str) -> Text {
  "{count.text().with_commas()} {noun}{if count == 1 { "" } else { "s" }}"
}

// Names come from a file, so they mustn't be able to move the cursor or start a line of their own.
fn shown(name: Str) -> Text { unicode.format_table([[name]], []).trim_suffix("\n") }

fn fault_lines(day: Day, faults: [Fault]) -> Text {
  faults.map(fault => "  {shown(describe(day, fault))}\n").join("")
}

fn describe(day: Day, fault: Fault) -> Text {
  match fault {
    :missed(farm) => "{day.farms[farm].name} isn't collected"
    :overloaded(tanker, run, litres) => {
      which = if run is some(at) { " on run {at + 1}" } else { "" }
      "{day.tankers[tanker].name} is {counted(litres, "litre")} over capacity{which}"
    }
    :late(tanker, place, minutes) => {
      "{day.tankers[tanker].name} is {counted(minutes, "minute")} late at {day.name_of(place)}"
    }
  }
}

// A farm is collected in one visit, so no plan can take more from it than the largest tanker holds.
fn oversized_farm_lines(day: Day) -> Text {
  largest = day.tankers.map(tanker => tanker.capacity).max() else return ""
  var text = ""
  for farm in day.farms {
    if farm.litres <= largest { continue }
    milk = shown("{farm.name} has {counted(farm.litres, "litre")}")
    text += "{milk}, but the largest tanker holds {largest.with_commas()}.\n"
  }

  text
}

fn timetable(day: Day, tanker: Tanker, shift: Shift) -> Text {
  if shift.trips.is_empty() { return "{shown(tanker.name)}: not needed\n" }
  var rows: List<List<Text>> = [["", "stop", "arrive", "pump", "leave", "window", "litres"]]
  if not day.roads.is_empty() { rows[0].push("drive") }
  var back = "", way_back = ""  // The first run doesn't follow an arrival.
  for trip in shift.trips {
    rows.push(["", day.depot_name, back, "", clock_text(trip.leaves), "", "", way_back])
    for visit in trip.visits {
      farm = day.farms[visit.farm]
      rows.push([
        "",
        farm.name,
        clock_text(visit.arrives),
        clock_text(visit.begins),
        clock_text(visit.ends),
        window_text(farm.opens, farm.closes),
        farm.litres.with_commas(),
        way_text(day, visit.way),
      ])
    }

    back = clock_text(trip.back)
    way_back = way_text(day, trip.way_back)
  }

  rows.push(["", day.depot_name, back, "", "", "", "", way_back])
  loads = shift.trips.map(trip => trip.litres.with_commas()).join(" + ")
  "{shown(tanker.name)}: {km_text(shift.metres)} km, {loads} of {counted(tanker.capacity, "litre")}\n"
    + unicode.format_table(rows, [:left, :left, :left, :left, :left, :left, :right])
}

// A day without roads has only straight lines, so they aren't marked.
fn way_text(day: Day, way: Way) -> Text {
  if day.roads.is_empty() { "" } else { way.name }
}

fn window_text(opens: Int, closes: Int?) -> Text {
  if closes is some(time) {
    "{clock_text(opens)}-{clock_text(time)}"
  } else if opens > 0 {
    "from {clock_text(opens)}"
  } else {
    "any time"
  }
}

table Column | heading: Str    | is_repair: Bool {
  attempts   | "attempts"      | false
  successes  | "successes"     | false
  steps      | "steps"         | false
  moves      | "moves kept"    | false
  farms      | "farms placed"  | true
  litres     | "overload cut"  | true
  minutes    | "lateness cut"  | true
  saved      | "km saved"      | false
  rate       | "km/1000 steps" | false
}

fn Column.cell(self, tactic: TacticResult) -> Text {
  (effort, saved) = (tactic.effort, tactic.gain.saved)
  match self {
    :attempts => effort.attempts.with_commas()
    :successes => effort.successes.with_commas()
    :steps => effort.steps.with_commas()
    :moves => tactic.gain.moves.with_commas()
    :farms => saved.missed_farms.text().with_commas()
    :litres => saved.excess_litres.text().with_commas()
    :minutes => saved.late_minutes.text().with_commas()
    :saved => km_text(saved.metres)
    :rate => {
      if effort.steps == 0 { return "-" }
      rate = saved.metres.mul_div(1000, effort.steps, :half_even)
        else panic("a step changes at most two runs")
      km_text(rate)
    }
  }
}

fn tactics_table(tactics: [TacticResult]) -> Text {
  columns = Column.all.filter(column => {
    not column.is_repair or tactics.any(tactic => column.cell(tactic) != "0")
  })

  var rows: List<List<Text>> = [["tactic"]], alignments: List<unicode.Align> = [:left]
  for column in columns {
    rows[0].push(column.heading)
    alignments.push(:right)
  }

  for tactic in tactics {
    rows.push([tactic.name] + columns.map(column => column.cell(tactic)))
  }

  var text = unicode.format_table(rows, alignments)
  wasted = tactics.filter(tactic => tactic.effort.attempts > 0 and tactic.gain.moves == 0)
  if not wasted.is_empty() {
    text += "\nTried, but added nothing to the plan: {wasted.map(tactic => tactic.name).join(", ")}\n"
  }

  text
}
