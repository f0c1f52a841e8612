// Reads a scenario from its JSON file, which README.md describes.
import json { Json }
import ./grid { Cell, Direction, Grid }
import ./scenario { CellMeters, Crew, Fuel, Ground, MetersPerHour, Minutes, Percent, Place }
import ./scenario { Scenario, Slope, SpreadRate, Wind, ticks_per_minute }
import ./zones { ZoneNumber, Zones }

pub data Invalid { message: Text }

type Name = Text where is_printable(it), "can't be blank, or have control characters"
type Extent = Int where it >= 1
type EscapeMinutes = Int where 1 <= it <= 1_000_000

fn is_printable(name: Str) -> Bool {
  not name.is_blank()
    and not name.char_list().any(letter => letter.is_unsafe_to_print() or letter < ' ')
}

data Point is Json { x: Int, y: Int }
data FuelEntry is Json { name: Name, symbol: Text, meters_per_minute: SpreadRate }

// A rectangle of cells, which is a place or a safety zone.
data AreaEntry is Json { name: Name, at: Point, width: Extent = 1, height: Extent = 1 }

data CrewEntry is Json {
  name: Name,
  at: Point,
  ready_minutes: Minutes = 0,
  walk_meters_per_hour: MetersPerHour = 3000,
  road_meters_per_hour: MetersPerHour = 5000,
  dig_meters_per_hour: Map<Text, MetersPerHour>,
  return_to: json.RawJson?,  // any value, so that the crew can be named if it's refused
}

data Document is Json {
  cell_meters: CellMeters,
  fuels: List<FuelEntry>,
  map: List<Text>,
  slopes: List<Text>?,
  wind: Wind,
  ignition: Point,
  places: List<AreaEntry>,
  protect_edge: Bool = false,
  crews: List<CrewEntry>,
  safety_margin_minutes: Minutes,
  safety_zones: List<AreaEntry> = [],
  longest_escape_minutes: EscapeMinutes?,
}

pub fn parse(source: [u8]) -> Scenario fails Invalid {
  document = json.decode_strict<Document>(source) catch e { fail Invalid { message: "{e}" } }
  fuels = read_fuels(document.fuels)
  grid = measure(document.map)
  ground = read_ground(document.map, fuels)

  ignition = locate(grid, document.ignition, "the ignition")
  if ground[ignition] is not :fuel(_) { fail Invalid { message: "the ignition isn't on a fuel" } }

  var places = document.places.map(entry => read_place(entry, grid, ground))
  if document.protect_edge { places.push(edge_of(grid)) }
  if places.is_empty() { fail Invalid { message: "there's no place to protect" } }

  refuse_repeats(document.crews.map(crew => copy crew.name), "crews have the name")

  refuse_repeats(document.safety_zones.map(zone => copy zone.name), "safety zones have the name")
  if document.safety_zones.is_empty() and document.longest_escape_minutes is not none {
    fail Invalid { message: "longest_escape_minutes needs a safety zone" }
  }

  Scenario {
    grid,
    cell_meters: document.cell_meters,
    slopes: if document.slopes is some(rows) {
      read_slopes(rows, grid)
    } else {
      List.filled(grid.size(), Slope {})
    },
    wind: document.wind,
    ignition,
    places,
    crews: document.crews.map(
      entry => read_crew(entry, grid, ground, fuels, document.safety_zones)
    ),
    safety_margin: document.safety_margin_minutes * ticks_per_minute,
    zones: read_zones(document.safety_zones, grid, ground),
    longest_escape: document.longest_escape_minutes.map(minutes => minutes * ticks_per_minute),
    fuels,
    ground,
  }
}

fn refuse_repeats(values: [Text], what: Str) {
  var seen = Set<Text>()
  for value in values {
    if seen.has(value) { fail Invalid { message: "two {what} {value}" } }
    seen.add(value)
  }
}

fn read_fuels(entries: [FuelEntry]) -> List<Fuel> {
  refuse_repeats(entries.map(entry => copy entry.name), "fuels have the name")
  refuse_repeats(entries.map(entry => copy entry.symbol), "fuels have the symbol")
  entries.map(entry => {
    if entry.symbol.size != 1 or entry.symbol[0] is not 'a'..='z' {
      fail Invalid { message: "the symbol of {entry.name} must be one letter from a to z" }
    }

    Fuel { name: entry.name, symbol: entry.symbol[0], meters_per_minute: entry.meters_per_minute }
  })
}

fn measure(rows: [Text]) -> Grid {
  if rows.is_empty() or rows[0].is_empty() { fail Invalid { message: "the map is empty" } }
  width = rows[0].char_count()
  for y, row in rows {
    if row.char_count() != width {
      fail Invalid { message: "map row {y} is {row.char_count()} wide, but row 0 is {width} wide" }
    }
  }

  Grid { width, height: rows.size }
}

fn ground_for(symbol: Char, fuels: [Fuel]) -> Ground? {
  match symbol {
    '=' => Ground.road
    '^' => Ground.rock
    '~' => Ground.water
    else => Ground.fuel(try fuels.find_where(fuel => Char(fuel.symbol) == symbol))
  }
}

fn read_ground(rows: [Text], fuels: [Fuel]) -> List<Ground> {
  var ground = List<Ground>()
  for y, row in rows {
    for x, symbol in row.char_list() {
      kind = ground_for(symbol, fuels)
        else fail Invalid { message: "the map has an unknown symbol '{symbol}' at ({x},{y})" }
      ground.push(kind)
    }
  }

  ground
}

// Reads "0" for flat ground, or a word such as "25NE" for a 25% rise toward the northeast.
fn slope_for(word: Str) -> Slope? {
  if word == "0" { return Slope {} }
  digits = word.bytes.find_where(byte => not byte.is_digit()) else return none
  Slope {
    percent: try Percent.of(try word[..digits].to_int()),
    uphill: try Direction.all.first_where(direction => direction.letters == word[digits..]),
  }
}

fn read_slopes(rows: [Text], grid: Grid) -> List<Slope> {
  if rows.size != grid.height or rows.any(row => row.words().count() != grid.width) {
    fail Invalid { message: "the slopes must be {grid.width} by {grid.height}, like the map" }
  }

  var slopes = List<Slope>()
  for row in rows {
    for word in row.words() {
      slope = slope_for(word) else fail Invalid {
        message: "the slope at {grid.label(slopes.size)} must be 0, or a percentage up to 1000 "
          + "and the way uphill, such as 25NE",
      }

      slopes.push(slope)
    }
  }

  slopes
}

fn locate(grid: Grid, point: Point, what: Str) -> Cell {
  grid.cell_at(point.x, point.y) else fail Invalid { message: "{what} is off the map" }
}

// Returns an area's northwest cell, and fails unless all of it is on the map.
fn locate_area(grid: Grid, entry: AreaEntry) -> Cell {
  corner = locate(grid, entry.at, entry.name)
  if entry.width > grid.width - entry.at.x or entry.height > grid.height - entry.at.y {
    fail Invalid { message: "{entry.name} runs off the map" }
  }

  corner
}

fn cells_of(entry: AreaEntry, grid: Grid) -> List<Cell> {
  corner = locate_area(grid, entry)
  var cells = List<Cell>()
  for y in 0..entry.height {
    for x in 0..entry.width { cells.push(corner + y * grid.width + x) }
  }

  cells
}

fn read_place(entry: AreaEntry, grid: Grid, ground: [Ground]) -> Place {
  cells = cells_of(entry, grid)

  // Such a place would count as safe with the fire all around it.
  if cells.all(cell => ground[cell] is not :fuel(_)) {
    fail Invalid { message: "{entry.name} isn't on a fuel" }
  }

  Place { name: entry.name, cells }
}

fn read_zones(entries: [AreaEntry], grid: Grid, ground: [Ground]) -> Zones {
  var zones = Zones()
  for entry in entries {
    cells = cells_of(entry, grid)
    if cells.first_where(cell => ground[cell] is not (:road | :rock)) is some(cell) {
      fail Invalid {
        message: "{entry.name} has a cell at {grid.label(cell)} that isn't road or rock",
      }
    }

    zones.add(entry.name, cells)
  }

  zones
}

fn edge_of(grid: Grid) -> Place {
  var cells = List<Cell>()
  for cell in 0..grid.size() {
    if grid.is_on_edge(cell) { cells.push(cell) }
  }

  Place { name: "the map's edge", cells }
}

fn read_crew(
  entry: CrewEntry,
  grid: Grid,
  ground: [Ground],
  fuels: [Fuel],
  zones: [AreaEntry],
) -> Crew {
  start = locate(grid, entry.at, entry.name)
  if ground[start] is :water { fail Invalid { message: "{entry.name} starts in water" } }
  for name, _ in entry.dig_meters_per_hour {
    if not fuels.any(fuel => fuel.name == name) {
      fail Invalid { message: "{entry.name} has a digging rate for {name}, which isn't a fuel" }
    }
  }

  Crew {
    name: entry.name,
    start,
    ready: entry.ready_minutes * ticks_per_minute,
    walk_rate: entry.walk_meters_per_hour,
    road_rate: entry.road_meters_per_hour,
    dig_rates: fuels.map(fuel => {
      entry.dig_meters_per_hour.get(fuel.name)
        else fail Invalid { message: "{entry.name} has no digging rate for {fuel.name}" }
    }),
    return_to: read_return_zone(entry, grid, zones),
  }
}

fn read_return_zone(crew: CrewEntry, grid: Grid, zones: [AreaEntry]) -> ZoneNumber? {
  value = try crew.return_to
  refusal = Invalid {
    message: "{crew.name} is to return to {value.text()}, which isn't the name of a safety zone",
  }

  name = try (value.decode<Text?>() catch _ { fail refusal })
  number = zones.find_where(zone => zone.name == name) else fail refusal

  // If this zone is off the map, that's reported before any mistake in a later crew or other zone.
  _ = locate_area(grid, zones[number])
  number
}
