// Scenarios as an instructor writes them, for the tests that run the whole command. These types are
// kept apart from the reader's, so that a change to a field's name or default there fails a test.
import json { Json }

// By default there's no wind, and fire crosses a cell of grass in 30 minutes. A field that's none
// is left out of the file.
pub data Exercise is Json {
  map: List<Text>,
  ignition: Point,
  places: List<Area>,
  crews: List<Crew>,
  cell_meters: Int = 30,
  safety_margin_minutes: Int = 10,
  fuels: List<Fuel> = [grass(1.0)],
  wind: Wind = west_wind(0),
  slopes: List<Text>? = none,
  protect_edge: Bool? = none,
  safety_zones: List<Area>? = none,
  longest_escape_minutes: Int? = none,
}

pub fn Exercise.json(self) -> Text { json.encode(self) }

pub data Crew is Json {
  name: Text,
  at: Point,
  ready_minutes: Int? = none,
  dig_meters_per_hour: Map<Text, Int> = digs(grass: 200),
  walk_meters_per_hour: Int? = none,
  road_meters_per_hour: Int? = none,
  return_to: Text? = none,
}

pub fn digs(grass: Int, brush: Int? = none) -> Map<Text, Int> {
  var rates = Map<Text, Int>()
  rates["grass"] = grass
  if brush is some(rate) { rates["brush"] = rate }
  rates
}

// A place or a safety zone.
pub data Area is Json { name: Text, at: Point, width: Int? = none, height: Int? = none }

pub fn farm(x: Int, y: Int) -> Area { Area { name: "Farm", at: at(x, y) } }

pub data Point is Json { x: Int, y: Int }

pub fn at(x: Int, y: Int) -> Point { Point { x, y } }

pub data Fuel is Json { name: Text, symbol: Text, meters_per_minute: F64 }

pub fn grass(meters_per_minute: F64) -> Fuel {
  Fuel { name: "grass", symbol: "g", meters_per_minute }
}

pub fn brush(meters_per_minute: F64) -> Fuel {
  Fuel { name: "brush", symbol: "b", meters_per_minute }
}

pub data Wind is Json { km_per_hour: Int, from_degrees: Int }

pub fn west_wind(km_per_hour: Int) -> Wind { Wind { km_per_hour, from_degrees: 270 } }

// ## Exercises that several files start from
// Fire crosses a cell in 10 minutes. The crew walks one in a minute, and digs one in 6.
pub const valley = Exercise {
  map: ["ggggggg", "ggggggg", "^^^^^^^"],
  cell_meters: 60,
  safety_margin_minutes: 5,
  fuels: [grass(6.0)],
  ignition: at(0, 0),
  places: [farm(6, 0)],
  crews: [
    Crew {
      name: "Alpha",
      at: at(5, 0),
      walk_meters_per_hour: 3600,
      dig_meters_per_hour: digs(grass: 600),
    },
  ],
}

pub const alpha_at_trailhead = Crew {
  name: "Alpha",
  at: at(9, 3),
  ready_minutes: 20,
  return_to: "Trailhead",
}

pub const trailhead = Area { name: "Trailhead", at: at(8, 3), width: 2 }

// A road runs east from the only gap in the water. Fire crosses a cell of grass in an hour.
pub const lakeside = Exercise {
  map: ["^^^^^^~~~~", "^ggggg~~~~", "~~~=~~~~~~", "~~~======="],
  fuels: [grass(0.5)],
  ignition: at(1, 1),
  places: [farm(5, 1)],
  crews: [alpha_at_trailhead],
  safety_zones: [Area { name: "Helispot", at: at(4, 3) }, trailhead],
}

// The fire comes through brush to the road that leads to the only zone.
pub fn quarry(crews: List<Crew>) -> Exercise {
  Exercise {
    map: ["^^^^^^^^^", "^gbbgggg^", "^b~~=~~~^", "~~===~~~~", "~~=~~~~~~"],
    fuels: [grass(1.0), brush(0.5)],
    ignition: at(1, 1),
    places: [farm(7, 1)],
    crews: crews.map(crew => Crew { ..crew, dig_meters_per_hour: digs(grass: 200, brush: 80) }),
    safety_zones: [Area { name: "Quarry", at: at(2, 4) }],
  }
}
