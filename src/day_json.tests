// Days as a dispatcher writes them, for the tests that read one from JSON. A field that's none is
// left out of the text, so that the program's own default applies.
import json { Json }
import ./units { Km }

pub data DayJson {
  depot: DepotJson = DepotJson { x: 0, y: 0 },
  speed_kmh: Int = 60,  // A kilometre takes a minute.
  farms: List<FarmJson>,
  tankers: List<TankerJson>,
  roads: List<RoadJson>? = none,
}

pub data DepotJson { name: Text = "Dairy", x: Km? = none, y: Km? = none }

pub data FarmJson {
  name: Text,
  x: Km? = none,
  y: Km? = none,
  litres: Int,
  opens: Text? = none,
  closes: Text? = none,
  minutes: Int? = none,
}

pub data TankerJson {
  name: Text,
  capacity: Int = 10_000,
  leaves: Text = "05:00",
  back_by: Text? = none,
  runs: Int? = none,
  unload_minutes: Int? = none,
  flexible_start: Bool? = none,
  route: List<Text> = [],
}

pub data RoadJson { from: Text, to: Text, km: Km, minutes: Int? = none, one_way: Bool? = none }

pub DayJson is Json

pub fn DayJson.text(self) -> Text { json.encode(self) }

// Renames a farm, and every mention of it in the routes and the roads.
pub fn DayJson.rename_farm(edit self, name: Str, new_name: Str) {
  for edit farm in @farms {
    if farm.name == name { farm.name = new_name }
  }

  for edit tanker in @tankers {
    for edit stop in tanker.route {
      if stop == name { stop = new_name }
    }
  }

  edit roads = @roads else return
  for edit road in roads {
    if road.from == name { road.from = new_name }
    if road.to == name { road.to = new_name }
  }
}

// Farms for a test's own day. Ash and Birch make a run of 12 km, as do Cedar and Damson, and Elm.
pub const ash = FarmJson { name: "Ash", x: 3, y: 0, litres: 5000, minutes: 10 }
pub const birch = FarmJson { name: "Birch", x: 3, y: 4, litres: 4000, minutes: 10 }
pub const cedar = FarmJson { name: "Cedar", x: -3, y: 0, litres: 3000, minutes: 10 }
pub const damson = FarmJson { name: "Damson", x: -3, y: -4, litres: 4000, minutes: 10 }
pub const elm = FarmJson { name: "Elm", x: 0, y: 6, litres: 2000, minutes: 10 }

// Red drives 0.25 + 7.5 + 5 km. The other way around, the road from Elm makes it 1.75 km longer.
pub fn two_farms() -> DayJson { json.decode_strict<DayJson>(two_farms_text) }

pub const two_farms_text: Str = embed "../test/data/two_farms.json"

// Its farms are at the other corners of a rectangle of 4 km by 3, from the dairy.
pub fn rectangle(clovers_route: List<Text>) -> DayJson {
  DayJson {
    farms: [
      FarmJson { name: "Ash", x: 0, y: 3, litres: 3000 },
      FarmJson { name: "Birch", x: 4, y: 3, litres: 2000 },
      FarmJson { name: "Cedar", x: 4, y: 0, litres: 1000 },
    ],
    tankers: [TankerJson { name: "Clover", route: clovers_route }],
  }
}
