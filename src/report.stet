// Writes up an outcome for the dispatcher.
import unicode
import ./day { Day, Farm, Tanker, Way }
import ./outcome { Outcome, TacticResult }
import ./plan { Fault }
import ./schedule { Schedule, Shift, Trip, Visit }
import ./units { clock_text, km_text }

pub fn render(day: Day, outcome: Outcome) -> Text {
  proved require if outcome.schedule is some(found) { schedule.is_safe(day, found) }

  var sections: List<Text> = [summary(day, outcome)]
  if outcome.schedule is some(found) {
    for at, shift in found.shifts { sections.push(timetable(day, day.tankers[at], shift)) }
  }

  sections.push(tactics_table(outcome.tactics))
  sections.join("\n")
}

// ---- The summary

// A day that's planned from nothing starts with a fault for every farm.
const max_starting_faults = 10

fn summary(day: Day, outcome: Outcome) -> Text {
  (start, faults) = (outcome.start.score, outcome.start.faults(day))
  var text = "Starting plan: {km_text(start.metres)} km, "
  text += if faults.is_empty() { "valid\n" } else { "not valid\n" }
  text += fault_lines(day, faults.first_items(max_starting_faults))
  if faults.size > max_starting_faults {
    text += "  and {(faults.size - max_starting_faults).with_commas()} more\n"
  }

  if outcome.schedule is some(found) {
    // An invalid plan may be short only because it skips work, so its length is no yardstick.
    verdict = if not faults.is_empty() {
      "valid"
    } else if found.metres < start.metres {
      "{km_text(start.metres - found.metres)} km shorter"
    } else {
      "the same length"
    }

    text += "Best plan: {km_text(found.metres)} km, {verdict}\n"
  } else {
    text += "No valid plan was found. In the closest one:\n"
    text += fault_lines(day, outcome.best.faults(day))
    text += oversized_farm_lines(day)
  }

  steps = counted(outcome.steps, "step")
  text + match outcome.ending {
    :succeeded => "The strategy finished in {steps}.\n"
    :failed => "The strategy failed after {steps}.\n"
    :out_of_steps => "The strategy was stopped at its budget of {steps}.\n"
  }
}

fn counted(count: i128, noun: Str) -> Text {
  "{count.text().with_commas()} {noun}{if count == 1 { "" } else { "s" }}"
}

// Names come from a file, so they mustn't be able to move the cursor or start a line of their own.
// `format_table` replaces a cell's control characters, and adds only a line break to a lone cell.
// Using it here too makes a name read the same in a sentence as it does in a timetable.
fn shown(name: Str) -> Text { unicode.format_table([[name]], []).trim_suffix("\n") }

fn fault_lines(day: Day, faults: [Fault]) -> Text {
  faults.map(fault => "  {shown(describe(day, fault))}\n").join("")
}

fn describe(day: Day, fault: Fault) -> Text {
  match fault {
    :missed(farm) => "{day.farms[farm].name} isn't collected"
    :overloaded(tanker, run, litres) => {
      which = if run is some(at) { " on run {at + 1}" } else { "" }
      "{day.tankers[tanker].name} is {counted(litres, "litre")} over capacity{which}"
    }
    :late(tanker, place, minutes) => {
      "{day.tankers[tanker].name} is {counted(minutes, "minute")} late at {day.name_of(place)}"
    }
  }
}

// A farm is collected in one visit, so no plan can take more from it than the largest tanker holds.
fn oversized_farm_lines(day: Day) -> Text {
  largest = day.tankers.map(tanker => tanker.capacity).max() else return ""
  var text = ""
  for farm in day.farms {
    if farm.litres <= largest { continue }
    milk = shown("{farm.name} has {counted(farm.litres, "litre")}")
    text += "{milk}, but the largest tanker holds {largest.with_commas()}.\n"
  }

  text
}

// ---- Timetables

// A row of a timetable. The first has no arrival, the last has no departure, and the depot's have
// no collection.
data Row { place: Str, arrival: Arrival?, collection: Collection?, leaves: Int? }
data Arrival { time: Int, way: Way }
data Collection { farm: read Farm, begins: Int }

table TimetableColumn | heading: Str | alignment: unicode.Align {
  margin              | ""           | :left
  stop                | "stop"       | :left
  arrive              | "arrive"     | :left
  pump                | "pump"       | :left
  leave               | "leave"      | :left
  window              | "window"     | :left
  litres              | "litres"     | :right
  drive               | "drive"      | :left
}

// A day without roads has only straight lines, so they aren't marked.
fn TimetableColumn.is_shown(self, day: Day) -> Bool { self != :drive or not day.roads.is_empty() }

// Returns none for a blank.
fn TimetableColumn.cell(self, row: Row) -> Text? {
  match self {
    :margin => none
    :stop => row.place
    :arrive => clock_text(try row.arrival?.time)
    :pump => clock_text(try row.collection?.begins)
    :leave => clock_text(try row.leaves)
    :window => window_text(try row.collection?.farm)
    :litres => (try row.collection).farm.litres.with_commas()
    :drive => (try row.arrival).way.name
  }
}

fn for_each_row(day: Day, trips: [Trip], add: fn(Row)) {
  add(Row { place: day.depot_name, arrival: none, collection: none, leaves: trips[0].leaves })
  for at, trip in trips {
    for visit in trip.visits { add(farm_row(day, visit)) }
    add(Row {
      place: day.depot_name,
      arrival: Arrival { time: trip.back, way: trip.way_back },
      collection: none,
      leaves: trips.get(at + 1)?.leaves,
    })
  }
}

fn farm_row(day: Day, visit: Visit) -> Row {
  farm = day.farms[visit.farm]
  Row {
    place: farm.name,
    arrival: Arrival { time: visit.arrives, way: visit.way },
    collection: Collection { farm, begins: visit.begins },
    leaves: visit.ends,
  }
}

fn timetable(day: Day, tanker: Tanker, shift: Shift) -> Text {
  if shift.trips.is_empty() { return "{shown(tanker.name)}: not needed\n" }
  columns = TimetableColumn.all.filter(column => column.is_shown(day))
  var cells: List<List<Text>> = [columns.map(column => Text(column.heading))]
  for_each_row(day, shift.trips, row => {
    cells.push(columns.map(column => column.cell(row) else ""))
  })

  loads = shift.trips.map(trip => trip.litres.with_commas()).join(" + ")
  "{shown(tanker.name)}: {km_text(shift.metres)} km, {loads} of {counted(tanker.capacity, "litre")}\n"
    + unicode.format_table(cells, columns.map(column => column.alignment))
}

fn window_text(farm: Farm) -> Text {
  if farm.closes is some(closes) {
    "{clock_text(farm.opens)}-{clock_text(closes)}"
  } else if farm.opens > 0 {
    "from {clock_text(farm.opens)}"
  } else {
    "any time"
  }
}

// ---- The table of tactics

table TacticColumn | heading: Str    | alignment: unicode.Align {
  tactic           | "tactic"        | :left
  attempts         | "attempts"      | :right
  successes        | "successes"     | :right
  steps            | "steps"         | :right
  moves            | "moves kept"    | :right
  farms            | "farms placed"  | :right
  litres           | "overload cut"  | :right
  minutes          | "lateness cut"  | :right
  saved            | "km saved"      | :right
  rate             | "km/1000 steps" | :right
}

// A column for a repair appears only if some tactic's kept moves changed that figure.
fn TacticColumn.is_shown(self, tactics: [TacticResult]) -> Bool {
  match self {
    :farms => tactics.any(tactic => tactic.gain.saved.missed_farms != 0)
    :litres => tactics.any(tactic => tactic.gain.saved.excess_litres != 0)
    :minutes => tactics.any(tactic => tactic.gain.saved.late_minutes != 0)
    :tactic | :attempts | :successes | :steps | :moves | :saved | :rate => true
  }
}

fn TacticColumn.cell(self, tactic: TacticResult) -> Text {
  (effort, saved) = (tactic.effort, tactic.gain.saved)
  match self {
    :tactic => tactic.name
    :attempts => effort.attempts.with_commas()
    :successes => effort.successes.with_commas()
    :steps => effort.steps.with_commas()
    :moves => tactic.gain.moves.with_commas()
    :farms => saved.missed_farms.text().with_commas()
    :litres => saved.excess_litres.text().with_commas()
    :minutes => saved.late_minutes.text().with_commas()
    :saved => km_text(saved.metres)
    :rate => {
      if effort.steps == 0 { return "-" }
      rate = saved.metres.mul_div(1000, effort.steps, :half_even)
        else panic("a step changes at most two runs")
      km_text(rate)
    }
  }
}

fn tactics_table(tactics: [TacticResult]) -> Text {
  columns = TacticColumn.all.filter(column => column.is_shown(tactics))
  var cells: List<List<Text>> = [columns.map(column => Text(column.heading))]
  for tactic in tactics { cells.push(columns.map(column => column.cell(tactic))) }

  var text = unicode.format_table(cells, columns.map(column => column.alignment))
  wasted = tactics.filter(tactic => tactic.effort.attempts > 0 and tactic.gain.moves == 0)
  if not wasted.is_empty() {
    text += "\nTried, but added nothing to the plan: {wasted.map(tactic => tactic.name).join(", ")}\n"
  }

  text
}
