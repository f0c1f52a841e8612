// The deadlines that crews have to keep, to stay the safety margin ahead of the fire.
//
// A cell's deadline is the last moment at which a crew may be in it. The latest times to start a
// step or to finish digging follow from that, and a crew that's just on any of them is in time.
import parallel
import ./escape_times
import ./grid { Cell, Direction, sides }
import ./scenario { Scenario, Ticks }

// A scenario, with what the searches need to know of each cell.
pub type Field {
  pub scenario: read Scenario,
  pub readonly deadlines: List<Ticks>,
  pub readonly beside: List<[u32; 4]>,    // for each cell, where its four steps lead
  last_chances: List<List<Ticks?>> = [],  // with zones, until when each crew can leave each cell
}

// For a cell that the fire never threatens, or that's in a safety zone.
const no_deadline = Int.max_value()

pub fn Field.new(scenario: Scenario, arrivals: [Ticks?]) -> Field {
  claim identical(result.scenario, scenario)

  deadlines = List.filled_by(arrivals.size, cell => {
    threat_to(scenario, arrivals, cell).map(time => time - scenario.safety_margin) else no_deadline
  })

  beside = List.filled_by(arrivals.size, cell => dry_beside(scenario, cell))
  var field = Field { scenario, deadlines, beside }
  if scenario.has_zones() {
    field.last_chances =
      parallel.map(scenario.crews, crew => escape_times.last_chances(field, crew))
  }

  field
}

// When the fire gets to a cell, or beside it if it's a barrier.
fn threat_to(scenario: Scenario, arrivals: [Ticks?], cell: Cell) -> Ticks? {
  if scenario.can_burn(cell) { return arrivals[cell] }
  if scenario.zones.any_has(cell) { return none }
  Direction.all.filter_map(way => arrivals[try scenario.grid.neighbor(cell, way)]).min()
}

// Where a step to each side leads. One into water or off the map stays in the cell.
fn dry_beside(scenario: Scenario, cell: Cell) -> [u32; 4] {
  var beside = [u32(cell); 4]
  for at, side in sides {
    to = scenario.grid.neighbor(cell, side) else continue
    if scenario.ground[to] is not :water { beside[at] = u32(to) }
  }

  beside
}

pub fn Field.has_deadline(self, cell: Cell) -> Bool { @deadlines[cell] != no_deadline }

pub fn Field.is_safe(self, cell: Cell, time: Ticks) -> Bool { time <= @deadlines[cell] }

// The crew is in `from` for the first half of the walk.
pub fn Field.is_safe_walk(self, from: Cell, to: Cell, sets_out: Ticks, arrives: Ticks) -> Bool {
  @is_safe(from, (sets_out + arrives).ceil_div(2)) and @is_safe(to, arrives)
}

// The last moment to set out from a cell on a step of so many ticks, and be done by `arrives_by`.
pub fn Field.latest_start(self, from: Cell, ticks: Ticks, arrives_by: Ticks) -> Ticks {
  min(arrives_by - ticks, @deadlines[from] - ticks.ceil_div(2))
}

// When a crew has to be done digging a cell, to leave so much more than the safety margin, and to
// have a way out if there are zones. It's none if the crew never has one from there.
pub fn Field.latest_finish(self, crew: Size, cell: Cell, spare: Ticks) -> Ticks? {
  require @has_deadline(cell)  // A line is only dug where the fire would come.

  time = @deadlines[cell] - spare
  if @scenario.has_zones() { min(time, try @last_chances[crew][cell]) } else { time }
}

// The same for whichever crew can leave it longest. The sooner it is, the more urgent the cell.
pub fn Field.latest_finish_of_all(self, cell: Cell, spare: Ticks) -> Ticks {
  var latest: Ticks? = none
  for crew in 0..@scenario.crews.size {
    time = @latest_finish(crew, cell, spare) else continue
    latest = max(latest else time, time)
  }

  latest else panic("a line only has cells that some crew could dig")
}
