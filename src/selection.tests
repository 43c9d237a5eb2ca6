import ./sample_days { along_a_road, routes_of, spelled }

// Slot 0 is farm b, slot 1 is the second tanker, and slot 2 is farm f, which is missed. The first
// tanker is late at c, and the second is late at d and overloaded.
fn chosen(selection: Selection, seed: Int = 1) -> List<Size> {
  var day = along_a_road([10, 20, 5, 21, 40, 18, 1], 3), rng = random.new(seed)
  day.farms[2].closes = 30
  day.farms[3].closes = 25
  day.farms[4].litres = 950
  plan = Plan.new(day, routes_of("abc/ed/"))
  select(selection, View { day, plan, bound: [1, 1, 5] }, edit rng)
}

fn farms(take refinements: List<Refinement<FarmGroup, FarmOrder>>) -> Text {
  spelled([chosen(:collected_farms(refinements))])
}

test "farms come in the order of the runs, and missed ones in the order of the file" {
  expect farms([]) == "abced"
  expect spelled([chosen(:missed_farms([]))]) == "fg"
}

test "a group keeps its farms, and its opposite keeps the rest, but neither the farm it names" {
  expect farms([:only(:ahead_of(0))]) == "a" and farms([:omit(:ahead_of(0))]) == "ced"
  expect farms([:only(:behind(0))]) == "c" and farms([:omit(:behind(0))]) == "aed"
  expect farms([:only(:sharing(0))]) == "ac" and farms([:omit(:sharing(0))]) == "ed"
  expect farms([:only(:sharing(2))]) == "" and farms([:omit(:sharing(2))]) == "abced"
  expect farms([:only(:on(1))]) == "ed" and farms([:omit(:on(1))]) == "abc"
  expect farms([:only(:late)]) == "cd" and farms([:only(:overloaded)]) == "ed"
}

test "orders put the likeliest farm first, and leave ties as they were" {
  expect farms([:sort(:near(0))]) == "dace"
  expect farms([:sort(:litres)]) == "eabcd"
  expect farms([:sort(:closing)]) == "dcabe"
  expect farms([:sort(:detour)]) == "ebacd"
}

test "refinements apply from left to right" {
  expect farms([:sort(:near(0)), :top(2)]) == "da"
  expect farms([:top(2), :sort(:near(0))]) == "a"
  expect farms([:top(9)]) == "abced"
}

test "a shuffle keeps every farm, and depends on the seed" {
  orders = List.filled_by(10, seed => chosen(:collected_farms([:shuffled]), seed))
  expect orders.all(order => order.sorted() == [0, 1, 2, 3, 4])
  expect orders.any(order => order != orders[0])
}

test "tankers are chosen by what they carry" {
  expect chosen(:tankers([])) == [0, 1, 2]
  expect chosen(:tankers([:only(:carrying(0))])) == [0]
  expect chosen(:tankers([:only(:late)])) == [0, 1]
  expect chosen(:tankers([:only(:overloaded)])) == [1]
  expect chosen(:tankers([:omit(:empty)])) == [0, 1]
  expect chosen(:tankers([:sort(:litres), :top(2)])) == [1, 0]
}
