// Small scenarios for the other modules' tests.
import random
import ./field { Field }
import ./fire
import ./grid { Direction, Grid }
import ./scenario {
  Crew, Fuel, Ground, Place, Scenario, Slope, Ticks, Wind, ticks_per_minute, ticks_per_second,
}
import ./spread { Spread }

// Builds a flat, calm scenario with 60 m cells from a picture. Fire crosses a cell of grass (.) in
// 10 minutes, and one of timber (t) in an hour. The ignition (*), the places (P) and the crews (C)
// are on grass. A crew walks a cell in a minute, or in half that along a road, and digs one in 2
// minutes, or in 6 in timber. Each + is a rock that's a safety zone. The safety margin is 5
// minutes. Tests write a time in ticks as 60_00, for 60 seconds.
pub fn drawn(rows: [Str]) -> Scenario {
  symbols = copy rows.join("").bytes
  var places = List<Place>(), crews = List<Crew>()
  for cell, symbol in symbols {
    if symbol == 'P' {
      places.push(Place { name: "Place {places.size + 1}", cells: [cell] })
    }

    if symbol == 'C' { crews.push(crew_at("Crew {crews.size + 1}", cell)) }
  }

  var scenario = Scenario {
    grid: Grid { width: rows[0].size, height: rows.size },
    cell_meters: 60,
    fuels: [
      Fuel { name: "grass", symbol: 'g', meters_per_minute: 6.0 },
      Fuel { name: "timber", symbol: 't', meters_per_minute: 1.0 },
    ],
    ground: symbols.map(symbol => ground_drawn_as(symbol)),
    slopes: List.filled(symbols.size, Slope {}),
    wind: Wind { km_per_hour: 0.0, from_degrees: 0.0 },
    ignition: symbols.find('*') else panic("the picture has an ignition"),
    places,
    crews,
    safety_margin: 5 * ticks_per_minute,
  }

  for cell, symbol in symbols {
    if symbol == '+' { scenario.zones.add("Zone at {cell}", [cell]) }
  }

  scenario
}

fn crew_at(name: Str, start: Size) -> Crew {
  Crew { name, start, ready: 0, walk_rate: 3600, road_rate: 7200, dig_rates: [1800, 600] }
}

table ground_drawn_as(symbol: u8) -> Ground {
  '='        => :road
  '^' or '+' => :rock
  '~'        => :water
  't'        => :fuel(1)
  else       => :fuel(0)
}

// Returns a scenario in which everything is chosen at random, with sides up to `longest_side`.
pub fn shuffled(seed: u64, longest_side: Int) -> Scenario {
  var rng = random.new(seed)
  width = 3 + rng.below(longest_side - 2)
  height = 1 + rng.below(longest_side)
  palette = ["....t", "tttt.", "...tt=^~", "tt=^"][rng.below(4)]
  var symbols = List.filled_by(width * height, _ => palette[rng.below(palette.size)])
  symbols[0] = '*'
  last = symbols.size - 1
  symbols[last] = 'P'
  for at in 1..min(1 + rng.below(4), last) { symbols[at] = 'C' }

  // The fire and the place often stay in opposite corners, or few scenarios would have a line.
  if rng.below(2) == 0 { rng.shuffle(edit symbols) } else { rng.shuffle(edit symbols[1..last]) }

  rows = symbols.chunks(width).map(row => row.utf8_lossy())
  var scenario = drawn(rows.map(row => row[..]))
  scenario.wind = Wind { km_per_hour: F64(rng.below(12)), from_degrees: F64(rng.below(360)) }
  scenario.safety_margin = ticks_per_minute * rng.below(8)
  for edit slope in scenario.slopes {
    slope = Slope { percent: rng.below(30), uphill: Direction.all[rng.below(8)] }
  }

  for edit crew in scenario.crews {
    crew.ready = ticks_per_minute * rng.below(10)
    crew.dig_rates = [300 + rng.below(2000), 100 + rng.below(600)]
  }

  scenario
}

pub const edge_name = "the map's edge"

// Like `shuffled`, but with up to three places of any shape, or a protected edge too. Its crews
// start on any dry ground, and each has its own paces, so a road may even be the slower way.
pub fn varied(seed: u64, longest_side: Int) -> Scenario {
  var rng = random.new(seed)
  var scenario = shuffled(u64(rng.below(1 << 40)), longest_side)
  grid = scenario.grid
  scenario.cell_meters = [1, 25, 60, 1000][rng.below(4)]
  scenario.places = List.filled_by(1 + rng.below(3), _ => any_place(edit rng, scenario))

  var edge = List<Size>(), inside = List<Size>()
  for cell in 0..grid.size() {
    if grid.is_on_edge(cell) { edge.push(cell) } else { inside.push(cell) }
  }

  // Only a fire in the middle leaves room for a line between it and the edge.
  if not inside.is_empty() and rng.below(2) == 0 {
    scenario.places[0] = Place { name: edge_name, cells: edge }
    scenario.ignition = grid.height / 2 * grid.width + grid.width / 2
    scenario.ground[scenario.ignition] = :fuel(1)
  }

  scenario.safety_margin = scenario.safety_margin * scenario.cell_meters / 60
  scenario.crews = List.filled_by(1 + rng.below(3), _ => any_crew(edit rng, scenario))
  scenario
}

fn any_place(edit rng: random.Rng, scenario: Scenario) -> Place {
  grid = scenario.grid
  corner =
    any_cell(edit rng, scenario, cell => scenario.can_burn(cell) and cell != scenario.ignition)
  (width, height) = (1 + rng.below(3), 1 + rng.below(2))
  var cells = List<Size>()
  for y in 0..height {
    for x in 0..width {
      if grid.cell_at(grid.x(corner) + x, grid.y(corner) + y) is some(cell) { cells.push(cell) }
    }
  }

  Place { name: "Place at {corner}", cells }
}

fn any_crew(edit rng: random.Rng, scenario: Scenario) -> Crew {
  start = any_cell(edit rng, scenario, cell => scenario.ground[cell] is not :water)
  Crew {
    name: "Crew at {start}",
    start,
    ready: scenario.cell_meters * ticks_per_second * rng.below(10),
    walk_rate: 300 + rng.below(6000),
    road_rate: 300 + rng.below(12_000),
    dig_rates: [300 + rng.below(4000), 100 + rng.below(2000)],
  }
}

fn any_cell(edit rng: random.Rng, scenario: Scenario, is_fit: fn(Size) -> Bool) -> Size {
  loop {
    cell = rng.below(scenario.ground.size)
    if is_fit(cell) { return cell }
  }
}

// Turns up to three cells into safety zones, and half the time limits the walk to them.
pub fn with_zones(take scenario: Scenario, seed: u64) -> Scenario {
  var rng = random.new(~seed)
  for _ in 0..1 + rng.below(3) {
    cell = any_cell(edit rng, scenario, cell => cell != scenario.ignition)
    if scenario.zones.any_has(cell) { continue }
    scenario.ground[cell] = if rng.below(2) == 0 { :road } else { :rock }
    scenario.zones.add("Zone at {cell}", [cell])
  }

  if rng.below(2) == 0 {
    scenario.longest_escape = scenario.cell_meters * ticks_per_second * (1 + rng.below(12))
  }

  scenario
}

// A row of rock with two to six gaps. The fire is north of it, and to the south are a protected row
// and a road, on which the crews start. Returns the gaps too.
pub fn ridge(seed: u64) -> (Scenario, List<Size>) {
  var rng = random.new(seed)
  width = 8 + rng.below(20)
  var scenario = drawn(["*", ".", "^", ".", "="].map(row => row.repeat(width)).map(row => row[..]))
  var columns = List.filled_by(width, x => x)
  rng.shuffle(edit columns)
  gaps = columns[..2 + rng.below(5)].map(x => Size(2 * width + x))
  for gap in gaps { scenario.ground[gap] = :fuel(0) }

  scenario.ignition = rng.below(width)
  scenario.places = [Place { name: "Town", cells: List.filled_by(width, x => Size(3 * width + x)) }]
  scenario.crews = List.filled_by(1 + rng.below(2), _ => {
    crew = crew_at("Crew", 4 * width + rng.below(width))
    Crew { ..crew, ready: ticks_per_minute * rng.below(10), dig_rates: [200 + rng.below(800), 600] }
  })

  (scenario, gaps)
}

// Runs the test that calls it once with each kind of scenario.
pub fn either_kind(seed: u64, longest_side: Int) -> Scenario {
  if each(false, true) { varied(seed, longest_side) } else { shuffled(seed, longest_side) }
}

pub fn arrivals(scenario: Scenario) -> List<Ticks?> {
  fire.arrival_times(scenario, Spread(scenario))
}

pub fn field(scenario: Scenario) -> Field { Field(scenario, arrivals(scenario)) }
