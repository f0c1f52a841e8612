// The deadlines that crews have to keep, to stay the safety margin ahead of the fire.
import parallel
import ./escape_times
import ./grid { Cell, Direction, sides }
import ./scenario { Scenario, Ticks }

// A scenario, with the first moment at which a crew may no longer be in each cell. A cell never
// closes if the fire never comes, or it's in a safety zone.
pub type Field {
  pub scenario: read Scenario,
  pub readonly closing_times: List<Ticks>,
  pub readonly beside: List<[u32; 4]>,    // for each cell, where its four steps lead
  last_chances: List<List<Ticks?>> = [],  // with zones, until when each crew can leave each cell
}

const never_closes = Int.max_value()

pub fn Field.new(scenario: Scenario, arrivals: [Ticks?]) -> Field {
  claim identical(result.scenario, scenario)

  closing_times = List.filled_by(arrivals.size, cell => {
    if threat_to(scenario, arrivals, cell) is some(time) {
      time - scenario.safety_margin + 1
    } else {
      never_closes
    }
  })

  beside = List.filled_by(arrivals.size, cell => dry_beside(scenario, cell))
  var field = Field { scenario, closing_times, beside }
  if scenario.has_zones() {
    field.last_chances =
      parallel.map(scenario.crews, crew => escape_times.last_chances(field, crew))
  }

  field
}

// When the fire gets to a cell, or beside it if it's a barrier.
fn threat_to(scenario: Scenario, arrivals: [Ticks?], cell: Cell) -> Ticks? {
  if scenario.can_burn(cell) { return arrivals[cell] }
  if scenario.zones.any_has(cell) { return none }
  Direction.all.filter_map(way => arrivals[try scenario.grid.neighbor(cell, way)]).min()
}

// Where a step to each side leads. One into water or off the map stays in the cell.
fn dry_beside(scenario: Scenario, cell: Cell) -> [u32; 4] {
  var beside = [u32(cell); 4]
  for at, side in sides {
    to = scenario.grid.neighbor(cell, side) else continue
    if scenario.ground[to] is not :water { beside[at] = u32(to) }
  }

  beside
}

// The last moment at which a crew may be in a cell, if it ever closes.
pub fn Field.last_moment(self, cell: Cell) -> Ticks? {
  if @closing_times[cell] == never_closes { none } else { @closing_times[cell] - 1 }
}

// The deadline of a cell that the fire reaches, as it does every cell of a line.
pub fn Field.deadline(self, cell: Cell) -> Ticks {
  @last_moment(cell) else panic("the fire reaches this cell")
}

// When a crew has to be done digging a cell, to leave so much more than the safety margin, and to
// have a way out if there are zones. It's none if the crew never has one from there.
pub fn Field.finish_by(self, crew: Size, cell: Cell, spare: Ticks) -> Ticks? {
  time = @deadline(cell) - spare
  if @scenario.has_zones() { min(time, try @last_chances[crew][cell]) } else { time }
}

// The latest that any crew could be done with a cell of a line.
pub fn Field.due(self, cell: Cell, spare: Ticks) -> Ticks {
  var latest: Ticks? = none
  for crew in 0..@scenario.crews.size {
    time = @finish_by(crew, cell, spare) else continue
    latest = max(latest else time, time)
  }

  latest else panic("a line only has cells that some crew could dig")
}

pub fn Field.is_safe(self, cell: Cell, time: Ticks) -> Bool { time < @closing_times[cell] }

// The crew is in `from` for the first half of the walk.
pub fn Field.is_safe_walk(self, from: Cell, to: Cell, sets_out: Ticks, arrives: Ticks) -> Bool {
  @is_safe(from, (sets_out + arrives).ceil_div(2)) and @is_safe(to, arrives)
}

// The last moment to set out from a cell on a step of so many ticks, and be done by `arrives_by`.
pub fn Field.latest_start(self, from: Cell, ticks: Ticks, arrives_by: Ticks) -> Ticks {
  deadline = @last_moment(from) else return arrives_by - ticks
  min(arrives_by - ticks, deadline - ticks.ceil_div(2))
}
