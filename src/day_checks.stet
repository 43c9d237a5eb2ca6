// The rules that a day's farms, tankers and roads have to keep among themselves. Only a day's first
// mistake is named, so the order of these checks shows, and `day_file.parse` decides it.
import unicode
import ./day { Day, Place }
import ./units { clock_text }

pub data BadDay { message: Text }

pub const next_day_hint = "(for 1 a.m. the next day, write 25:00)"

// ---- Names must differ

// The rule has two halves, which are apart so that mistakes are named in the order in NOTES.md. A
// name that's repeated exactly is refused as it's read, by `add_name`, before any mistake in a
// route. One that differs only by white space is refused last of all, by `check_trimmed_names`.

pub type NameKind = places | tankers

pub fn add_name<T>(edit named: Map<Text, T>, kind: NameKind, name: Str, take value: T) {
  if named.has(name) { fail BadDay { message: "two {kind.name} are named {name}" } }
  named[name] = value
}

// White space at either end of a name can't be seen in a report, so it can't tell two apart.
fn check_trimmed_names(kind: NameKind, names: [Str]) {
  var seen = Set<Text>()
  for name in names {
    trimmed = unicode.trim(name)
    if seen.has(trimmed) {
      fail BadDay {
        message: "two {kind.name} are named {trimmed}, apart from white space at either end",
      }
    }

    seen.add(trimmed)
  }
}

// ---- Days that can't be planned

// A strategy may put any two places next to each other, so every leg needs a length.
pub fn check_legs_are_known(day: Day) {
  claim if succeeds { day.has_every_leg() }

  places = [Place.depot] + List.filled_by(day.farms.size, id => Place.farm(id))
  prove every place: Place {
    if day.has_place(place) {
      places[if place is :farm(id) { id + 1 } else { 0 }] == place
    }
  }

  for at, place in places {
    invariant every done in places[..at] {
      day.point_of(done) is not none or every other in places { are_joined(day, done, other) }
    }

    if day.point_of(place) is not none { continue }
    for other in places {
      if other == place or (day.roads.has((place, other)) and day.roads.has((other, place))) {
        continue
      }

      (name, other_name) = (day.name_of(place), day.name_of(other))
      fail BadDay { message: "{name} needs an x and a y, or a road to and from {other_name}" }
    }
  }
}

spec fn are_joined(day: Day, a: Place, b: Place) -> Bool {
  a == b or (day.roads.has((a, b)) and day.roads.has((b, a)))
}

// ---- Days that could be planned, but whose report would mislead

pub fn check_not_misleading(day: Day) {
  claim if succeeds { day.keeps_to_roads() and has_likely_openings(day) }

  check_ways_back(day)
  check_openings(day)
  check_trimmed_names(:places, [day.depot_name[..]] + day.farms.map(farm => farm.name[..]))
  check_trimmed_names(:tankers, day.tankers.map(tanker => tanker.name[..]))
}

// A way back that isn't listed would be a straight line, which may be the wrong way along the road.
fn check_ways_back(day: Day) {
  claim if succeeds { day.keeps_to_roads() }

  for (from, to), _ in day.roads {
    if day.roads.has((to, from)) { continue }
    fail BadDay {
      message: "roads: the one-way road from {day.name_of(from)} to {day.name_of(to)} needs a way back",
    }
  }
}

const max_hours_open_before_leaving = 12

// An opening time that's long past when the first tanker leaves was probably meant for the next
// day.
fn check_openings(day: Day) {
  claim succeeds == has_likely_openings(day)

  earliest = day.tankers.map(tanker => tanker.leaves).min() else return
  for farm in day.farms {
    if farm.closes is none and 0 < farm.opens < earliest - max_hours_open_before_leaving * 60 {
      when = "more than {max_hours_open_before_leaving} hours before any tanker leaves"
      fail BadDay {
        message: "{farm.name}: opens at {clock_text(farm.opens)}, {when} {next_day_hint}",
      }
    }
  }
}

// Says that each farm with only an opening time has a tanker that leaves at most 12 hours after it.
pub spec fn has_likely_openings(day: Day) -> Bool {
  day.tankers.size == 0 or every farm in day.farms {
    if farm.opens > 0 and farm.closes is none {
      any tanker in day.tankers { tanker.leaves <= farm.opens + 12 * 60 }
    }
  }
}
