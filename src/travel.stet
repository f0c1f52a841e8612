// How soon crews can get to a cell and dig it, while keeping the safety margin from the fire.
import graph
import parallel
import ./escape_times
import ./grid { Cell, Direction, sides }
import ./plan { Step }
import ./scenario { Crew, Goal, MetersPerHour, Scenario, Ticks, ticks_per_hour }

// A scenario, with the last moment at which a crew may be in each cell. That's none where the fire
// never comes, and in a safety zone.
pub type Field {
  pub scenario: read Scenario,
  deadlines: List<Ticks?>,
  last_chances: List<List<Ticks?>> = [],  // with zones, until when each crew can leave each cell
}

pub fn Field.new(scenario: Scenario, arrivals: [Ticks?]) -> Field {
  claim identical(result.scenario, scenario)

  deadlines = List.filled_by(arrivals.size, cell => {
    threat_to(scenario, arrivals, cell).map(time => time - scenario.safety_margin)
  })

  var field = Field { scenario, deadlines }
  if scenario.has_zones() {
    field.last_chances =
      parallel.map(scenario.crews, crew => escape_times.last_chances(field, crew))
  }

  field
}

// When the fire gets to a cell, or beside it if it's a barrier.
fn threat_to(scenario: Scenario, arrivals: [Ticks?], cell: Cell) -> Ticks? {
  if scenario.can_burn(cell) { return arrivals[cell] }
  if scenario.zone_at.has(cell) { return none }
  Direction.all.filter_map(way => arrivals[try scenario.grid.neighbor(cell, way)]).min()
}

// The deadline of a cell that the fire reaches, as it does every cell of a line.
pub fn Field.deadline(self, cell: Cell) -> Ticks {
  @deadlines[cell] else panic("the fire reaches this cell")
}

// When a crew has to be done digging a cell, to leave so much more than the safety margin, and to
// have a way out if there are zones. It's none if the crew never has one from there.
pub fn Field.finish_by(self, crew: Size, cell: Cell, spare: Ticks) -> Ticks? {
  time = @deadline(cell) - spare
  if @scenario.has_zones() { min(time, try @last_chances[crew][cell]) } else { time }
}

// The latest that any crew could be done with a cell of a line.
pub fn Field.due(self, cell: Cell, spare: Ticks) -> Ticks {
  var latest: Ticks? = none
  for crew in 0..@scenario.crews.size {
    time = @finish_by(crew, cell, spare) else continue
    latest = max(latest else time, time)
  }

  latest else panic("a line only has cells that some crew could dig")
}

fn Field.is_safe(self, cell: Cell, time: Ticks) -> Bool {
  if @deadlines[cell] is some(deadline) { time <= deadline } else { true }
}

// The crew is in `from` for the first half of the walk.
pub fn Field.is_safe_walk(self, from: Cell, to: Cell, sets_out: Ticks, arrives: Ticks) -> Bool {
  @is_safe(from, (sets_out + arrives).ceil_div(2)) and @is_safe(to, arrives)
}

// The last moment to set out from a cell on a step of so many ticks, and be done by `arrives_by`.
pub fn Field.latest_start(self, from: Cell, ticks: Ticks, arrives_by: Ticks) -> Ticks {
  deadline = @deadlines[from] else return arrives_by - ticks
  min(arrives_by - ticks, deadline - ticks.ceil_div(2))
}

// Rounding up errs toward a slow crew, which is the safe side.
fn Field.ticks_at(self, rate: MetersPerHour) -> Ticks {
  (@scenario.cell_meters * ticks_per_hour).ceil_div(rate)
}

pub fn Field.dig_ticks(self, crew: Crew, cell: Cell) -> Ticks {
  :fuel(fuel) = @scenario.ground[cell] else panic("only fuel is dug")
  @ticks_at(crew.dig_rates[fuel])
}

pub fn Field.walk_ticks(self, crew: Crew, from: Cell, to: Cell) -> Ticks {
  is_on_road = @scenario.ground[from] is :road and @scenario.ground[to] is :road
  @ticks_at(if is_on_road { crew.road_rate } else { crew.walk_rate })
}

// The quickest safe walks from where a crew stands. It only explores as far as it's asked about.
pub type Routes { search: graph.Search, from: Cell, set_out: Ticks, is_settled: List<Bool> }

pub fn Routes.new(field: Field, from: Cell, set_out: Ticks) -> Routes {
  size = field.scenario.grid.size()
  var search = graph.Search.new(size)
  if field.is_safe(from, set_out) { search.start([graph.Step { to: from, cost: 0 }]) }
  Routes { search, from, set_out, is_settled: List.filled(size, false) }
}

// The earliest that the crew can be in `goal`, or none if it can't get there safely by `latest`.
// Cells only ever become unsafe, so waiting never helps, and the quickest walk is also the safest.
pub fn Routes.arrival(edit self, field: Field, crew: Crew, goal: Cell, latest: Ticks) -> Ticks? {
  grid = field.scenario.grid
  fewest_steps = (grid.x(goal) - grid.x(@from)).abs() + (grid.y(goal) - grid.y(@from)).abs()
  if @set_out + fewest_steps * field.ticks_at(max(crew.walk_rate, crew.road_rate)) > latest {
    return none
  }

  while not @is_settled[goal] {
    if @set_out + @search.lower_bound > latest { return none }
    _ = try @settle_next(field, crew)
  }

  time = @time_at(goal)
  if time <= latest { time } else { none }
}

// The goal's cell that the crew can be in soonest, and on a tie, that of the zone listed first.
// It doesn't apply the goal's limit, and has to be the first thing that these routes are asked.
pub fn Routes.nearest_zone_cell(edit self, field: Field, crew: Crew, goal: Goal) -> Cell? {
  var best: (Ticks, Size, Cell)? = none
  while @settle_next(field, crew) is some(cell) {
    time = @time_at(cell)
    if best is some((soonest, _, _)) and time > soonest { break }
    zone = field.scenario.zone_at.get(cell) else continue
    if not field.scenario.is_in_goal(goal, cell) { continue }
    if best is some((_, listed, _)) and listed <= zone { continue }
    best = (time, zone, cell)
  }

  (try best).2
}

// Explores from the nearest cell that's left, and returns it.
fn Routes.settle_next(edit self, field: Field, crew: Crew) -> Cell? {
  (cell, elapsed) = try @search.next()
  @is_settled[cell] = true
  for side in sides {
    to = field.scenario.grid.neighbor(cell, side) else continue
    if @is_settled[to] or field.scenario.ground[to] is :water { continue }
    cost = field.walk_ticks(crew, cell, to)
    if field.is_safe_walk(cell, to, @set_out + elapsed, @set_out + elapsed + cost) {
      _ = @search.relax(graph.Step { to, cost: u32(cost) })
    }
  }

  cell
}

fn Routes.time_at(self, cell: Cell) -> Ticks {
  @set_out + (@search.paths.cost(cell) else panic("the cell was reached"))
}

// The walk to a cell that has been reached.
pub fn Routes.steps_to(self, goal: Cell) -> List<Step> {
  path = @search.paths.path(goal) else panic("the cell was reached")
  path.nodes[1..].map(cell => Step { action: :walk, cell, ends: @time_at(cell) })
}

// For each cell, the earliest that the crew can be there, or none if it can't get there safely.
pub fn Field.earliest_times(self, crew: Crew) -> List<Ticks?> {
  var routes = Routes(self, crew.start, crew.ready)
  List.filled_by(@deadlines.size, cell => routes.arrival(self, crew, cell, Int.max_value()))
}

// For each cell, the most time that any crew would have to spare if it went straight there and dug
// only that cell. It's none for a cell that can't be part of a line: nobody could dig it in time
// with a way out, it's protected, or the fire never gets there.
pub fn Field.best_spare_times(self) -> List<Ticks?> {
  is_protected = @scenario.protected_cells()
  var best = List<Ticks?>.filled(@deadlines.size, none)
  for number, crew in @scenario.crews {
    var routes = Routes(self, crew.start, crew.ready)
    for cell, limit in @deadlines {
      if is_protected[cell] or not @scenario.can_burn(cell) { continue }
      deadline = limit else continue
      digging = @dig_ticks(crew, cell)
      latest = (@finish_by(number, cell, 0) else continue) - digging
      spare = deadline - digging - (routes.arrival(self, crew, cell, latest) else continue)
      best[cell] = max(best[cell] else spare, spare)
    }
  }

  best
}
