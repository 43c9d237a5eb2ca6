import ./day { Leg }
import ./model { Scene }
import ./sample_days {
  along_a_road, farm_count, random_day, random_routes, routes_of, names_of, tanker_count,
}

// Slot 0 is farm b, slot 1 is the second tanker, and slot 2 is farm f, which is missed. The first
// tanker is late at c, and the second is late at d and overloaded.
fn chosen(selection: Selection, seed: Int = 1) -> List<Size> {
  var day = along_a_road([10, 20, 5, 21, 40, 18, 1], 3), rng = random.new(seed)
  day.farms[2].closes = 30
  day.farms[3].closes = 25
  day.farms[4].litres = 950
  plan = Plan.new(day, routes_of("abc/ed/"))
  select(selection, View { day, plan, bound: [1, 1, 5] }, edit rng)
}

fn farms(take refinements: List<Refinement<FarmGroup, FarmOrder>>) -> Text {
  names_of(chosen(:collected_farms(refinements)))
}

test "farms come in the order of the runs, and missed ones in the order of the file" {
  expect farms([]) == "abced"
  expect names_of(chosen(:missed_farms([]))) == "fg"
}

test "a group keeps its farms, and its opposite keeps the rest, but neither the farm it names" {
  expect farms([:only(:ahead_of(0))]) == "a" and farms([:omit(:ahead_of(0))]) == "ced"
  expect farms([:only(:behind(0))]) == "c" and farms([:omit(:behind(0))]) == "aed"
  expect farms([:only(:sharing(0))]) == "ac" and farms([:omit(:sharing(0))]) == "ed"
  expect farms([:only(:sharing(2))]) == "" and farms([:omit(:sharing(2))]) == "abced"
  expect farms([:only(:on(1))]) == "ed" and farms([:omit(:on(1))]) == "abc"
  expect farms([:only(:late)]) == "cd" and farms([:only(:overloaded)]) == "ed"
}

test "orders put the likeliest farm first, and leave ties as they were" {
  expect farms([:sort(:near(0))]) == "dace"
  expect farms([:sort(:litres)]) == "eabcd"
  expect farms([:sort(:closing)]) == "dcabe"
  expect farms([:sort(:detour)]) == "ebacd"
}

test "refinements apply from left to right" {
  expect farms([:sort(:near(0)), :top(2)]) == "da"
  expect farms([:top(2), :sort(:near(0))]) == "a"
  expect farms([:top(9)]) == "abced"
}

test "a shuffle keeps every farm, and depends on the seed" {
  orders = List.filled_by(10, seed => chosen(:collected_farms([:shuffled]), seed))
  expect orders.all(order => order.sorted() == [0, 1, 2, 3, 4])
  expect orders.any(order => order != orders[0])
}

test "tankers are chosen by what they carry" {
  expect chosen(:tankers([])) == [0, 1, 2]
  expect chosen(:tankers([:only(:carrying(0))])) == [0]
  expect chosen(:tankers([:only(:late)])) == [0, 1]
  expect chosen(:tankers([:only(:overloaded)])) == [1]
  expect chosen(:tankers([:omit(:empty)])) == [0, 1]
  expect chosen(:tankers([:sort(:litres), :top(2)])) == [1, 0]
}

// Slot 0 is farm d, and slot 1 is the first tanker. Only that tanker's second run is overloaded.
fn chosen_from_runs(selection: Selection) -> List<Size> {
  var day = along_a_road([10, 20, 5, 21, 40, 18, 1], 2), rng = random.new(1)
  (day.tankers[0].capacity, day.tankers[0].max_runs, day.farms[6].litres) = (200, 3, 500)
  select(
    selection,
    View { day, plan: Plan.new(day, routes_of("ab+cde+f/g")), bound: [3, 0] },
    edit rng,
  )
}

fn farms_from_runs(word: Refinement<FarmGroup, FarmOrder>) -> Text {
  names_of(chosen_from_runs(:collected_farms([word])))
}

test "words for farms go by the one run, except for on" {
  expect farms_from_runs(:only(:ahead_of(0))) == "c" and farms_from_runs(:only(:behind(0))) == "e"
  expect farms_from_runs(:only(:sharing(0))) == "ce"
    and farms_from_runs(:omit(:sharing(0))) == "abfg"
  expect farms_from_runs(:only(:overloaded)) == "cde"
  expect farms_from_runs(:sort(:detour)) == "efbgacd"
  expect farms_from_runs(:only(:on(1))) == "abcdef"
}

test "leading keeps the farms that begin a run, and no missed one does" {
  expect farms_from_runs(:only(:leading)) == "acfg" and farms_from_runs(:omit(:leading)) == "bde"
  expect names_of(chosen(:missed_farms([:only(:leading)]))) == ""
  expect names_of(chosen(:missed_farms([:omit(:leading)]))) == "fg"
}

test "words for tankers cover the whole route" {
  expect chosen_from_runs(:tankers([:only(:carrying(0))])) == [0]
  expect chosen_from_runs(:tankers([:only(:overloaded)])) == [0]
  expect chosen_from_runs(:tankers([:sort(:litres)])) == [0, 1]
}

test "one litre too many makes a tanker overloaded" {
  var day = along_a_road([10, 20], 2), rng = random.new(1)
  day.tankers[0].capacity = 100
  day.tankers[1].capacity = 99
  plan = Plan.new(day, routes_of("a/b"))
  expect select(:tankers([:only(:overloaded)]), View { day, plan, bound: [] }, edit rng) == [1]
}

// Farms a, b and c are 10, 20 and 30 km down the road, and one tanker collects them in that order.
// One drive takes a road of 100 km, which only goes that way. Slot 0 is farm b.
fn sorted_with_one_way(order: FarmOrder, from: Place, to: Place) -> Text {
  var day = along_a_road([10, 20, 30], 1), rng = random.new(1)
  day.roads[(from, to)] = Leg { metres: 100_000, minutes: 100 }
  plan = Plan.new(day, routes_of("abc"))
  names_of(select(:collected_farms([:sort(order)]), View { day, plan, bound: [1] }, edit rng))
}

test "near measures the drive from the farm that it names" {
  expect sorted_with_one_way(:near(0), :farm(1), :farm(0)) == "ca"
  expect sorted_with_one_way(:near(0), :farm(0), :farm(1)) == "ac"
}

test "a detour is measured in the direction that the tanker drives" {
  expect sorted_with_one_way(:detour, :depot, :farm(1)) == "cba"
  expect sorted_with_one_way(:detour, :farm(0), :farm(2)) == "cab"
  expect sorted_with_one_way(:detour, :farm(1), :depot) == "abc"
  expect sorted_with_one_way(:detour, :farm(0), :farm(1)) == "abc"
  expect sorted_with_one_way(:detour, :farm(1), :farm(0)) == "cab"
}

fn every_word<Group: Copy, Order: Copy>(
  groups: [Group],
  orders: [Order],
) -> List<Refinement<Group, Order>> {
  var words: List<Refinement<Group, Order>> = [:shuffled, :top(2), :top(9)]
  for group in groups { words += [:only(group), :omit(group)] }
  for order in orders { words.push(:sort(order)) }
  words
}

// Slot 0 is a farm, and slot 1 is a tanker.
fn every_selection_of_two_words() -> List<Selection> {
  farm_words = every_word<FarmGroup, FarmOrder>(
    [:ahead_of(0), :behind(0), :sharing(0), :on(1), :leading, :late, :overloaded],
    [:near(0), :litres, :closing, :detour],
  )
  tanker_words =
    every_word<TankerGroup, TankerOrder>([:carrying(0), :late, :overloaded, :empty], [:litres])
  var selections = List<Selection>()
  for first in farm_words {
    for second in farm_words {
      selections += [:collected_farms([first, second]), :missed_farms([first, second])]
    }
  }

  for first in tanker_words {
    for second in tanker_words { selections.push(:tankers([first, second])) }
  }

  selections
}

test "any two words select what the model does, in its order" (seed: u32) {
  var rng = random.new(seed), plain_rng = random.new(seed), dice = random.new(seed)
  day = random_day(edit dice)
  routes = random_routes(day, edit dice)
  ids: List<Size> = [dice.below(farm_count), dice.below(tanker_count)]
  (plan, scene) = (Plan.new(day, routes), Scene { day, routes, ids })
  for selection in every_selection_of_two_words() {
    expect select(selection, View { day, plan, bound: ids }, edit rng)
      == scene.select(selection, edit plain_rng)
  }
}
