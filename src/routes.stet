// Finds the crews' quickest safe walks.
import ./best_times { BestTimes }
import ./field { Field }
import ./grid { Cell }
import ./paces
import ./plan { Step }
import ./scenario { Crew, Goal, Ticks }
import ./zones { ZoneNumber }

// The quickest safe walks from where a crew stands. It only explores as far as it's asked about.
//
// Most of a run's time is spent here. It's Dijkstra's search, but a crew has only two paces, and
// steps at one pace end in the order that they begin. So a queue for each does the work of a heap.
pub type Routes { from: Cell, set_out: Ticks, times: BestTimes, on_road: Queue, off_road: Queue }

// The cells that were reached by a step of so many ticks. Those from `next` on are unexplored.
type Queue { ticks: u32, cells: List<u32> = [], next: Size = 0 }

fn Queue.next_time(self, times: BestTimes) -> Ticks {
  if @cells.get(@next) is some(cell) { times.of_reached(cell) } else { Int.max_value() }
}

fn Queue.pop(edit self) -> Cell {
  @next += 1
  @cells[@next - 1]
}

// Takes a step from a cell that has this deadline, if it's safe and the quickest yet.
inline fn Queue.try_step(
  edit self,
  edit times: BestTimes,
  to: u32,
  sets_out: Ticks,
  deadline: Ticks,
) {
  arrives = sets_out + @ticks
  if arrives <= times.latest_useful(to) and sets_out + @ticks.ceil_div(2) <= deadline {
    times.set(to, arrives)
    @cells.push(to)
  }
}

pub fn Routes.new(field: Field, crew: Crew, from: Cell, set_out: Ticks) -> Routes {
  var routes = Routes {
    from,
    set_out,
    times: BestTimes(field),
    on_road: Queue { ticks: paces.ticks_at(field.scenario, crew.road_rate) },
    off_road: Queue { ticks: paces.ticks_at(field.scenario, crew.walk_rate) },
  }

  if field.is_safe(from, set_out) {
    routes.times.set(from, set_out)
    routes.off_road.cells.push(u32(from))
  }

  routes
}

// The earliest that the crew can be in `goal`, or none if it can't get there safely by `latest`.
// Cells only ever become unsafe, so waiting never helps, and the quickest walk is also the safest.
pub fn Routes.arrival(edit self, field: Field, goal: Cell, latest: Ticks) -> Ticks? {
  grid = field.scenario.grid
  fewest_steps = (grid.x(goal) - grid.x(@from)).abs() + (grid.y(goal) - grid.y(@from)).abs()
  if @set_out + fewest_steps * min(@on_road.ticks, @off_road.ticks) > latest { return none }

  while @explore_before(field, min(@times.latest_useful(goal), latest)) is not none {}
  time = try @times.get(field, goal)
  if time <= latest { time } else { none }
}

// Explores from the nearest cell that's left and returns it, if the crew is there before `limit`.
inline fn Routes.explore_before(edit self, field: Field, limit: Ticks) -> Cell? {
  (by_road, on_foot) = (@on_road.next_time(@times), @off_road.next_time(@times))
  time = min(by_road, on_foot)
  if time >= limit { return none }

  cell = if by_road < on_foot { @on_road.pop() } else { @off_road.pop() }
  deadline = field.deadlines[cell]
  is_road = field.scenario.ground[cell] is :road  // Few cells are, so asking once saves time.
  for to in field.beside[cell] {
    if is_road and paces.is_on_road(field.scenario, cell, to) {
      @on_road.try_step(edit @times, to, time, deadline)
    } else {
      @off_road.try_step(edit @times, to, time, deadline)
    }
  }

  cell
}

// The walk to a cell that has been reached.
pub fn Routes.steps_to(self, field: Field, goal: Cell) -> List<Step> {
  var steps = List<Step>(), cell = goal
  while cell != @from {
    steps.push(Step { action: :walk, cell, ends: @times.of_reached(cell) })
    cell = @cell_before(field, cell)
  }

  steps.reversed()
}

// Of the cells that a quickest walk could come from, the one that the crew can be in first.
fn Routes.cell_before(self, field: Field, cell: Cell) -> Cell {
  var best: (Ticks, Cell)? = none
  for from in field.beside[cell] {
    time = @times.get(field, from) else continue
    is_on_road = paces.is_on_road(field.scenario, from, cell)
    arrives = time + if is_on_road { @on_road.ticks } else { @off_road.ticks }
    if arrives == @times.of_reached(cell) and field.is_safe_walk(from, cell, time, arrives) {
      found = (time, Cell(from))
      best = min(best else found, found)
    }
  }

  (best else panic("the cell was reached")).1
}

// The quickest safe walk to a goal that has no limit, setting out as the step `from` ends. A tie
// goes to the zone that's listed first.
pub fn walk_to_zone(field: Field, crew: Crew, goal: Goal, from: Step) -> List<Step>? {
  require goal.limit is none

  // New routes have explored nothing, so the loop sees every cell, from the nearest on.
  var routes = Routes(field, crew, from.cell, from.ends)
  var best: (Ticks, ZoneNumber, Cell)? = none
  while routes.explore_before(field, Int.max_value()) is some(cell) {
    time = routes.times.of_reached(cell)
    if best is some((soonest, _, _)) and time > soonest { break }
    zone = field.scenario.zones.first_at(cell) else continue
    if not field.scenario.is_in_goal(goal, cell) { continue }
    found = (time, zone, cell)
    best = min(best else found, found)
  }

  routes.steps_to(field, (try best).2)
}
