// The exercise that an instructor sets, once it has been read and checked.
import json { Json }
import ./grid { Cell, Direction, Grid }
import ./zones { ZoneNumber, Zones }

// These ranges are far wider than any real fire's, and keep the time for one cell within 32 bits.
pub type CellMeters = Int where 1 <= it <= 1000
pub type SpreadRate = F64 where 0.01 <= it <= 1000.0, "must be 0.01 to 1000"
pub type WindSpeed = F64 where 0.0 <= it <= 300.0, "must be 0 to 300"
pub type Bearing = F64 where 0.0 <= it <= 360.0, "must be 0 to 360"
pub type Percent = Int where 0 <= it <= 1000
pub type MetersPerHour = Int where 1 <= it <= 1_000_000
pub type Minutes = Int where 0 <= it <= 1_000_000

// Times count from the ignition, in hundredths of a second. The time for each cell is rounded, and
// those errors add up along a route, so a tick has to be much less than the second that's printed.
pub type Ticks = Int

pub const ticks_per_second = 100
pub const ticks_per_minute = 60 * ticks_per_second
pub const ticks_per_hour = 60 * ticks_per_minute

// A fuel holds its position in the scenario's list of fuels. The other kinds are barriers to fire.
pub type Ground = fuel(Size) | road | rock | water

pub data Slope { percent: Percent = 0, uphill: Direction = :north }
pub data Wind is Json { km_per_hour: WindSpeed, from_degrees: Bearing }

// The rate is the fuel's on flat ground with no wind.
pub data Fuel { name: Text, symbol: u8, meters_per_minute: SpreadRate }

pub data Place { name: Text, cells: List<Cell> }

pub data Crew {
  name: Text,
  start: Cell,
  ready: Ticks,
  walk_rate: MetersPerHour,
  road_rate: MetersPerHour,
  dig_rates: List<MetersPerHour>,  // one for each fuel
  return_to: ZoneNumber? = none,
}

pub data Scenario {
  grid: Grid,
  cell_meters: CellMeters,
  fuels: List<Fuel>,
  ground: List<Ground>,
  slopes: List<Slope>,
  wind: Wind,
  ignition: Cell,
  places: List<Place>,
  crews: List<Crew>,
  safety_margin: Ticks,
  zones: Zones = Zones(),
  longest_escape: Ticks? = none,
} where ground.size == grid.width * grid.height

pub fn Scenario.has_zones(self) -> Bool { not @zones.by_cell.is_empty() }

// What a walk to safety has to do: end in this zone, or else in any, and take at most the limit.
pub data Goal { zone: ZoneNumber? = none, limit: Ticks? = none }

// The goal of a way out from a cell that's dug.
pub fn Scenario.escape_goal(self) -> Goal { Goal { limit: @longest_escape } }

pub fn Scenario.is_in_goal(self, goal: Goal, cell: Cell) -> Bool {
  if goal.zone is some(zone) { @zones.has(zone, cell) } else { @zones.any_has(cell) }
}

pub fn Scenario.can_burn(self, cell: Cell) -> Bool { @ground[cell] is :fuel(_) }

// Returns a flag for each cell, which is set if the cell is part of a place.
pub fn Scenario.protected_cells(self) -> List<Bool> {
  claim result.size == @grid.width * @grid.height
  claim every cell, flag in result { flag == @protects(cell) }

  var is_protected = List.filled(@grid.size(), false)
  for place in @places {
    for cell in place.cells { is_protected[cell] = true }
  }

  is_protected
}

pub spec fn Scenario.has_fuel_at(self, cell: Int) -> Bool { @ground.get(cell) is some(:fuel(_)) }

pub spec fn Scenario.has_zone_at(self, cell: Int) -> Bool {
  Cell.of(cell) is some(known) and @zones.by_cell.has(known)
}

pub spec fn Scenario.protects(self, cell: Int) -> Bool {
  @places.any(place => place.cells.any(protected => protected == cell))
}
