// How soon crews can get to a cell and dig it, while keeping the safety margin from the fire.
import parallel
import ./escape_times
import ./grid { Cell, Direction, sides }
import ./plan { Step }
import ./scenario { Crew, Goal, MetersPerHour, Scenario, Ticks, ticks_per_hour }

// A scenario, with the first moment at which a crew may no longer be in each cell. A cell never
// closes if the fire never comes, or it's in a safety zone.
pub type Field {
  pub scenario: read Scenario,
  closing_times: List<Ticks>,
  beside: List<[u32; 4]>,                 // for each cell, where its four steps lead
  last_chances: List<List<Ticks?>> = [],  // with zones, until when each crew can leave each cell
}

const never_closes = Int.max_value()

pub fn Field.new(scenario: Scenario, arrivals: [Ticks?]) -> Field {
  claim identical(result.scenario, scenario)

  closing_times = List.filled_by(arrivals.size, cell => {
    if threat_to(scenario, arrivals, cell) is some(time) {
      time - scenario.safety_margin + 1
    } else {
      never_closes
    }
  })

  beside = List.filled_by(arrivals.size, cell => dry_beside(scenario, cell))
  var field = Field { scenario, closing_times, beside }
  if scenario.has_zones() {
    field.last_chances =
      parallel.map(scenario.crews, crew => escape_times.last_chances(field, crew))
  }

  field
}

// When the fire gets to a cell, or beside it if it's a barrier.
fn threat_to(scenario: Scenario, arrivals: [Ticks?], cell: Cell) -> Ticks? {
  if scenario.can_burn(cell) { return arrivals[cell] }
  if scenario.zones.any_has(cell) { return none }
  Direction.all.filter_map(way => arrivals[try scenario.grid.neighbor(cell, way)]).min()
}

// Where a step to each side leads. One into water or off the map stays in the cell.
fn dry_beside(scenario: Scenario, cell: Cell) -> [u32; 4] {
  var beside = [u32(cell); 4]
  for at, side in sides {
    to = scenario.grid.neighbor(cell, side) else continue
    if scenario.ground[to] is not :water { beside[at] = u32(to) }
  }

  beside
}

// The last moment at which a crew may be in a cell, if it ever closes.
fn Field.last_moment(self, cell: Cell) -> Ticks? {
  if @closing_times[cell] == never_closes { none } else { @closing_times[cell] - 1 }
}

// The deadline of a cell that the fire reaches, as it does every cell of a line.
pub fn Field.deadline(self, cell: Cell) -> Ticks {
  @last_moment(cell) else panic("the fire reaches this cell")
}

// When a crew has to be done digging a cell, to leave so much more than the safety margin, and to
// have a way out if there are zones. It's none if the crew never has one from there.
pub fn Field.finish_by(self, crew: Size, cell: Cell, spare: Ticks) -> Ticks? {
  time = @deadline(cell) - spare
  if @scenario.has_zones() { min(time, try @last_chances[crew][cell]) } else { time }
}

// The latest that any crew could be done with a cell of a line.
pub fn Field.due(self, cell: Cell, spare: Ticks) -> Ticks {
  var latest: Ticks? = none
  for crew in 0..@scenario.crews.size {
    time = @finish_by(crew, cell, spare) else continue
    latest = max(latest else time, time)
  }

  latest else panic("a line only has cells that some crew could dig")
}

fn Field.is_safe(self, cell: Cell, time: Ticks) -> Bool { time < @closing_times[cell] }

// The crew is in `from` for the first half of the walk.
pub fn Field.is_safe_walk(self, from: Cell, to: Cell, sets_out: Ticks, arrives: Ticks) -> Bool {
  @is_safe(from, (sets_out + arrives).ceil_div(2)) and @is_safe(to, arrives)
}

// The last moment to set out from a cell on a step of so many ticks, and be done by `arrives_by`.
pub fn Field.latest_start(self, from: Cell, ticks: Ticks, arrives_by: Ticks) -> Ticks {
  deadline = @last_moment(from) else return arrives_by - ticks
  min(arrives_by - ticks, deadline - ticks.ceil_div(2))
}

// Rounding up errs toward a slow crew, which is the safe side.
fn Field.ticks_at(self, rate: MetersPerHour) -> Ticks {
  (@scenario.cell_meters * ticks_per_hour).ceil_div(rate)
}

pub fn Field.dig_ticks(self, crew: Crew, cell: Cell) -> Ticks {
  :fuel(fuel) = @scenario.ground[cell] else panic("only fuel is dug")
  @ticks_at(crew.dig_rates[fuel])
}

pub fn Field.walk_ticks(self, crew: Crew, from: Cell, to: Cell) -> Ticks {
  @ticks_at(if @is_on_road(from, to) { crew.road_rate } else { crew.walk_rate })
}

fn Field.is_on_road(self, from: Cell, to: Cell) -> Bool {
  @scenario.ground[from] is :road and @scenario.ground[to] is :road
}

// The quickest safe walks from where a crew stands. It only explores as far as it's asked about.
//
// Most of a run's time is spent here. It's Dijkstra's search, but a crew has only two paces, and
// steps at one pace end in the order that they begin. So a queue for each does the work of a heap.
pub type Routes {
  from: Cell,
  set_out: Ticks,
  times: List<Ticks>,  // the earliest found so far for each cell, or else when it closes
  on_road: Queue,
  off_road: Queue,
}

// The cells that were reached by a step of so many ticks. Those from `next` on are unexplored.
type Queue { ticks: Ticks, cells: List<u32> = [], next: Size = 0 }

fn Queue.next_time(self, times: [Ticks]) -> Ticks {
  if @cells.get(@next) is some(cell) { times[cell] } else { Int.max_value() }
}

fn Queue.pop(edit self) -> Cell {
  @next += 1
  @cells[@next - 1]
}

// Takes a step from a cell that `closes`, if it's safe and the quickest yet. A time that beats the
// one in `times` is before the next cell closes too.
inline fn Queue.try_step(edit self, edit times: [Ticks], to: u32, sets_out: Ticks, closes: Ticks) {
  arrives = sets_out + @ticks
  if arrives < times[to] and sets_out + @ticks.ceil_div(2) < closes {
    times[to] = arrives
    @cells.push(to)
  }
}

pub fn Routes.new(field: Field, crew: Crew, from: Cell, set_out: Ticks) -> Routes {
  var routes = Routes {
    from,
    set_out,
    times: field.closing_times,
    on_road: Queue { ticks: field.ticks_at(crew.road_rate) },
    off_road: Queue { ticks: field.ticks_at(crew.walk_rate) },
  }

  if field.is_safe(from, set_out) {
    routes.times[from] = set_out
    routes.off_road.cells.push(u32(from))
  }

  routes
}

// The earliest that the crew can be in `goal`, or none if it can't get there safely by `latest`.
// Cells only ever become unsafe, so waiting never helps, and the quickest walk is also the safest.
pub fn Routes.arrival(edit self, field: Field, goal: Cell, latest: Ticks) -> Ticks? {
  grid = field.scenario.grid
  fewest_steps = (grid.x(goal) - grid.x(@from)).abs() + (grid.y(goal) - grid.y(@from)).abs()
  if @set_out + fewest_steps * min(@on_road.ticks, @off_road.ticks) > latest { return none }

  while @explore_before(field, min(@times[goal], latest)) is not none {}
  time = try @time_at(field, goal)
  if time <= latest { time } else { none }
}

// The goal's cell that the crew can be in soonest, and on a tie, that of the zone listed first.
// It doesn't apply the goal's limit, and has to be the first thing that these routes are asked.
pub fn Routes.nearest_zone_cell(edit self, field: Field, goal: Goal) -> Cell? {
  var best: (Ticks, Size, Cell)? = none
  while @explore_before(field, Int.max_value()) is some(cell) {
    if best is some((soonest, _, _)) and @times[cell] > soonest { break }
    zone = field.scenario.zones.first_at(cell) else continue
    if not field.scenario.is_in_goal(goal, cell) { continue }
    found = (@times[cell], zone, cell)
    best = min(best else found, found)
  }

  (try best).2
}

// Explores from the nearest cell that's left and returns it, if the crew is there before `limit`.
inline fn Routes.explore_before(edit self, field: Field, limit: Ticks) -> Cell? {
  (by_road, on_foot) = (@on_road.next_time(@times), @off_road.next_time(@times))
  time = min(by_road, on_foot)
  if time >= limit { return none }

  cell = if by_road < on_foot { @on_road.pop() } else { @off_road.pop() }
  closes = field.closing_times[cell]
  for to in field.beside[cell] {
    if field.is_on_road(cell, to) {
      @on_road.try_step(edit @times, to, time, closes)
    } else {
      @off_road.try_step(edit @times, to, time, closes)
    }
  }

  cell
}

fn Routes.time_at(self, field: Field, cell: Cell) -> Ticks? {
  if field.is_safe(cell, @times[cell]) { @times[cell] } else { none }
}

// The walk to a cell that has been reached.
pub fn Routes.steps_to(self, field: Field, goal: Cell) -> List<Step> {
  var steps = List<Step>(), cell = goal
  while cell != @from {
    steps.push(Step { action: :walk, cell, ends: @times[cell] })
    cell = @cell_before(field, cell)
  }

  steps.reversed()
}

// Of the cells that a quickest walk could come from, the one that the crew can be in first.
fn Routes.cell_before(self, field: Field, cell: Cell) -> Cell {
  var best: (Ticks, Cell)? = none
  for from in field.beside[cell] {
    time = @time_at(field, from) else continue
    arrives = time + if field.is_on_road(from, cell) { @on_road.ticks } else { @off_road.ticks }
    if arrives == @times[cell] and field.is_safe_walk(from, cell, time, arrives) {
      found = (time, Cell(from))
      best = min(best else found, found)
    }
  }

  (best else panic("the cell was reached")).1
}

// For each cell, the earliest that the crew can be there, or none if it can't get there safely.
pub fn Field.earliest_times(self, crew: Crew) -> List<Ticks?> {
  var routes = Routes(self, crew, crew.start, crew.ready)
  List.filled_by(@closing_times.size, cell => routes.arrival(self, cell, Int.max_value()))
}

// For each cell, the most time that any crew would have to spare if it went straight there and dug
// only that cell. It's none for a cell that can't be part of a line: nobody could dig it in time
// with a way out, it's protected, or the fire never gets there.
pub fn Field.best_spare_times(self) -> List<Ticks?> {
  is_protected = @scenario.protected_cells()
  var best = List<Ticks?>.filled(@closing_times.size, none)
  for number, crew in @scenario.crews {
    var routes = Routes(self, crew, crew.start, crew.ready)
    for cell in 0..best.size {
      if is_protected[cell] or not @scenario.can_burn(cell) { continue }
      deadline = @last_moment(cell) else continue
      digging = @dig_ticks(crew, cell)
      latest = (@finish_by(number, cell, 0) else continue) - digging
      spare = deadline - digging - (routes.arrival(self, cell, latest) else continue)
      best[cell] = max(best[cell] else spare, spare)
    }
  }

  best
}
