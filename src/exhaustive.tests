// A slow model for the search's tests, which shares none of its code. It tries every order in which
// each crew could dig every set of cells. A set is a bit mask.
import ./grid { Cell }
import ./samples
import ./scenario { Crew, Scenario, Ticks, ticks_per_hour }

pub fn are_touching(scenario: Scenario, a: Int, b: Int) -> Bool {
  width = scenario.grid.width
  (a % width - b % width).abs() <= 1 and (a / width - b / width).abs() <= 1
}

fn is_safe(scenario: Scenario, arrivals: [Ticks?], cell: Int, time: Int) -> Bool {
  if scenario.zones.by_cell.has(cell) { return true }
  for other, arrival in arrivals {
    is_threat = other == cell
      or (scenario.ground[cell] is not :fuel(_) and are_touching(scenario, cell, other))
    if is_threat and arrival is some(at) and time > at - scenario.safety_margin { return false }
  }

  true
}

fn is_protected(scenario: Scenario, cell: Int) -> Bool {
  scenario.places.any(place => place.cells.has(cell))
}

fn ticks_at(scenario: Scenario, meters_per_hour: Int) -> Int {
  (scenario.cell_meters * ticks_per_hour).ceil_div(meters_per_hour)
}

// Each bit stands for one of `cells`, and no others are dug.
fn diggable_sets(scenario: Scenario, arrivals: [Ticks?], crew: Crew, cells: [Cell]) -> Set<Int> {
  var earliest = Map<(Int, Int), Int>(), pending = Deque<(Int, Int, Int)>()
  var sets = Set<Int>()
  sets.add(0)
  pending.push_back((0, crew.start, crew.ready))
  while pending.pop_front() is some((dug, cell, time)) {
    if earliest.get((dug, cell)) is some(known) and known <= time { continue }
    if not is_safe(scenario, arrivals, cell, time) { continue }
    earliest[(dug, cell)] = time
    sets.add(dug)

    if cells.find(cell) is some(bit)
        and scenario.ground[cell] is :fuel(fuel)
        and not is_protected(scenario, cell) {
      finished = time + ticks_at(scenario, crew.dig_rates[fuel])
      if may_finish(scenario, arrivals, crew, cell, finished) {
        pending.push_back((dug | (1 << bit), cell, finished))
      }
    }

    for (next, arrives) in walks_from(scenario, arrivals, crew, cell, time) {
      pending.push_back((dug, next, arrives))
    }
  }

  sets
}

// Each cell that the crew can step into before it has to be out of this one, and when it's there.
fn walks_from(
  scenario: Scenario,
  arrivals: [Ticks?],
  crew: Crew,
  cell: Int,
  time: Int,
) -> List<(Int, Int)> {
  var walks = List<(Int, Int)>()
  for next, kind in scenario.ground {
    is_beside = are_touching(scenario, cell, next)
      and ((next - cell).abs() == 1 or (next - cell).abs() == scenario.grid.width)
    if is_beside and kind is not :water {
      is_on_road = scenario.ground[cell] is :road and kind is :road
      walk = ticks_at(scenario, if is_on_road { crew.road_rate } else { crew.walk_rate })
      if is_safe(scenario, arrivals, cell, time + walk.ceil_div(2)) {
        walks.push((next, time + walk))
      }
    }
  }

  walks
}

// With zones, the crew needs a safe walk to one from the cell that it has dug, within any limit.
fn may_finish(scenario: Scenario, arrivals: [Ticks?], crew: Crew, dug: Int, finished: Int) -> Bool {
  if scenario.zones.names.is_empty() { return true }
  var earliest = Map<Int, Int>(), pending = Deque<(Int, Int)>()
  pending.push_back((dug, finished))
  while pending.pop_front() is some((cell, time)) {
    if earliest.get(cell) is some(known) and known <= time { continue }
    if scenario.longest_escape is some(limit) and time - finished > limit { continue }
    if not is_safe(scenario, arrivals, cell, time) { continue }
    if scenario.zones.by_cell.has(cell) { return true }
    earliest[cell] = time
    for walk in walks_from(scenario, arrivals, crew, cell, time) { pending.push_back(walk) }
  }

  false
}

// How many cells burn. It's none if a place does, or if a dug cell shields no fuel and so isn't
// part of any line.
pub fn burned_with(scenario: Scenario, dug: Int) -> Int? {
  var burned: List<Int> = [scenario.ignition], at = 0
  while at < burned.size {
    for cell, ground in scenario.ground {
      if ground is :fuel(_)
          and (dug & (1 << cell)) == 0
          and are_touching(scenario, burned[at], cell) {
        burned.push_unique(cell)
      }
    }

    at += 1
  }

  var dug_cells = List<Int>(), kept = List<Int>()
  for cell, ground in scenario.ground {
    if (dug & (1 << cell)) != 0 {
      dug_cells.push(cell)
    } else if ground is :fuel(_) and not burned.has(cell) {
      kept.push(cell)
    }
  }

  if not dug_cells.all(cell => kept.any(other => are_touching(scenario, cell, other))) {
    return none
  }

  if burned.any(cell => is_protected(scenario, cell)) { none } else { burned.size }
}

// The sets of those cells that the crews can dig between them.
pub fn shared_sets(scenario: Scenario, cells: [Cell]) -> List<Int> {
  arrivals = samples.arrivals(scenario)
  var lines: List<Int> = [0]
  for crew in scenario.crews {
    sets = diggable_sets(scenario, arrivals, crew, cells).keys()
    lines = Set.of(lines.flat_map(line => sets.map(set => line | set))).keys()
  }

  lines
}

pub fn can_be_dug(scenario: Scenario, line: [Cell]) -> Bool {
  shared_sets(scenario, line).has((1 << line.size) - 1)
}

pub fn least_burned(scenario: Scenario) -> Int? {
  lines = shared_sets(scenario, List.filled_by(scenario.grid.size(), cell => Cell(cell)))
  lines.filter_map(line => burned_with(scenario, line)).min()
}

// The model's time doubles with each of these cells.
pub fn unprotected_fuel_count(scenario: Scenario) -> Int {
  var count = 0
  for cell, ground in scenario.ground {
    if ground is :fuel(_) and not is_protected(scenario, cell) { count += 1 }
  }

  count
}
