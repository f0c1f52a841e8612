// Small scenarios for the other modules' tests.
import random
import ./fire
import ./grid { Direction, Grid }
import ./scenario { Crew, Fuel, Ground, Place, Scenario, Seconds, Slope, Wind }
import ./spread { Spread }

// Builds a flat, calm scenario with 60 m cells from a picture. Fire crosses a cell of grass (.) in
// 10 minutes, and one of timber (t) in an hour. The ignition (*), the places (P) and the crews (C)
// are on grass. A crew walks a cell in a minute, or in half that along a road, and digs one in 2
// minutes, or in 6 in timber. The safety margin is 5 minutes.
pub fn drawn(rows: [Str]) -> Scenario {
  symbols = copy rows.join("").bytes
  var places = List<Place>(), crews = List<Crew>()
  for cell, symbol in symbols {
    if symbol == 'P' {
      places.push(Place { name: "Place {places.size + 1}", cells: [cell] })
    }

    if symbol == 'C' { crews.push(crew_at("Crew {crews.size + 1}", cell)) }
  }

  Scenario {
    grid: Grid { width: rows[0].size, height: rows.size },
    cell_meters: 60,
    fuels: [
      Fuel { name: "grass", symbol: 'g', meters_per_minute: 6.0 },
      Fuel { name: "timber", symbol: 't', meters_per_minute: 1.0 },
    ],
    ground: symbols.map(symbol => ground_drawn_as(symbol)),
    slopes: List.filled(symbols.size, Slope {}),
    wind: Wind { km_per_hour: 0.0, from_degrees: 0.0 },
    ignition: symbols.find('*') else panic("the picture has an ignition"),
    places,
    crews,
    safety_margin: 300,
  }
}

fn crew_at(name: Str, start: Size) -> Crew {
  Crew { name, start, ready: 0, walk_rate: 3600, road_rate: 7200, dig_rates: [1800, 600] }
}

table ground_drawn_as(symbol: u8) -> Ground {
  '='  => :road
  '^'  => :rock
  '~'  => :water
  't'  => :fuel(1)
  else => :fuel(0)
}

// Returns a scenario in which everything is chosen at random, with sides up to `longest_side`.
pub fn shuffled(seed: u64, longest_side: Int) -> Scenario {
  var rng = random.new(seed)
  width = 3 + rng.below(longest_side - 2)
  height = 1 + rng.below(longest_side)
  palette = ["....t", "tttt.", "...tt=^~", "tt=^"][rng.below(4)]
  var symbols = List.filled_by(width * height, _ => palette[rng.below(palette.size)])
  symbols[0] = '*'
  last = symbols.size - 1
  symbols[last] = 'P'
  for at in 1..min(1 + rng.below(4), last) { symbols[at] = 'C' }

  // The fire and the place often stay in opposite corners, or few scenarios would have a line.
  if rng.below(2) == 0 { rng.shuffle(edit symbols) } else { rng.shuffle(edit symbols[1..last]) }

  rows = symbols.chunks(width).map(row => row.utf8_lossy())
  var scenario = drawn(rows.map(row => row[..]))
  scenario.wind = Wind { km_per_hour: F64(rng.below(12)), from_degrees: F64(rng.below(360)) }
  scenario.safety_margin = 60 * rng.below(8)
  for edit slope in scenario.slopes {
    slope = Slope { percent: rng.below(30), uphill: Direction.all[rng.below(8)] }
  }

  for edit crew in scenario.crews {
    crew.ready = 60 * rng.below(10)
    crew.dig_rates = [300 + rng.below(2000), 100 + rng.below(600)]
  }

  scenario
}

pub fn arrivals(scenario: Scenario) -> List<Seconds?> {
  fire.arrival_times(scenario, Spread(scenario))
}
