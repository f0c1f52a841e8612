// When the fire first reaches each cell, if nobody digs. A line can only delay it.
import graph
import ./grid { Cell, Direction }
import ./scenario { Scenario, Ticks }
import ./spread { Spread }

// Returns each cell's arrival time, which is none if the fire never gets there.
pub fn arrival_times(scenario: Scenario, spread: Spread) -> List<Ticks?> {
  claim are_exact(scenario, spread, result)

  arrivals = search_arrivals(scenario, spread)
  if not has_no_shortcut(scenario, spread, arrivals) { panic("the search finds earliest times") }
  if not can_make_each(scenario, spread, arrivals) { panic("the search only follows routes") }
  prove every route: Route {
    if is_route(scenario, route.hops) { is_foreseen(scenario, spread, arrivals, route.hops) }
  } by {
    no_route_is_faster(scenario, spread, arrivals, route.hops)
  }

  arrivals
}

fn search_arrivals(scenario: Scenario, spread: Spread) -> List<Ticks?> {
  grid = scenario.grid
  var arrivals = List<Ticks?>.filled(grid.size(), none)
  var search = graph.Search.new(grid.size())
  search.start([graph.Step { to: scenario.ignition, cost: 0 }])
  while search.next() is some((cell, time)) {
    arrivals[cell] = time
    for direction in Direction.all {
      if grid.neighbor(cell, direction) is some(to) and scenario.can_burn(to) {
        _ = search.relax(graph.Step { to, cost: u32(spread.ticks(cell, to, direction)) })
      }
    }
  }

  arrivals
}

// Whether the fire starts on time, and no single step would bring it anywhere sooner.
fn has_no_shortcut(scenario: Scenario, spread: Spread, arrivals: [Ticks?]) -> Bool {
  claim if result { is_settled(scenario, spread, arrivals) }

  if arrivals[scenario.ignition] != 0 { return false }
  for from, arrival in arrivals {
    start = arrival else continue
    for direction in Direction.all {
      to = scenario.grid.neighbor(from, direction) else continue
      if not scenario.can_burn(to) { continue }
      time = arrivals[to] else return false
      if time > start + spread.ticks(from, to, direction) { return false }
    }
  }

  true
}

// Whether every arrival follows from the ignition by hops that take exactly as long as it says. It
// isn't enough that each follows from a neighbor's, since a hop may take no time, and then two
// cells could vouch for each other.
fn can_make_each(scenario: Scenario, spread: Spread, arrivals: [Ticks?]) -> Bool {
  claim if result { are_made(scenario, spread, arrivals) }

  var made = List<Ticks?>.filled(scenario.grid.size(), none)
  var pending: List<Cell> = [scenario.ignition]
  made[scenario.ignition] = 0
  prove is_made_by(scenario, spread, Route { hops: [] }, scenario.ignition, 0)
  while pending.pop() is some(from) {
    invariant are_made(scenario, spread, made),
      made.size == scenario.grid.width * scenario.grid.height

    start = made[from] else panic("a pending cell has a time")
    for direction in Direction.all {
      to = scenario.grid.neighbor(from, direction) else continue
      if made[to] is not none or not scenario.can_burn(to) { continue }
      time = start + spread.ticks(from, to, direction)
      if arrivals[to] != time { continue }
      proof goes_on(scenario, spread, Hop { from, direction, to }, start)
      made[to] = time
      pending.push(to)
    }
  }

  made == arrivals
}

// ## Routes, for the proof
// By no route does the fire get to a cell before its arrival time, or to a cell that has none. And
// by some route, it gets there at just that time.
pub spec fn are_exact(scenario: Scenario, spread: Spread, arrivals: [Ticks?]) -> Bool {
  are_made(scenario, spread, arrivals) and every route: Route {
    if is_route(scenario, route.hops) { is_foreseen(scenario, spread, arrivals, route.hops) }
  }
}

// One step of the fire, from a cell to its neighbor.
pub data Hop { from: Cell, direction: Direction, to: Cell }

pub spec data Route { hops: List<Hop> }

// A chain of hops from the ignition, through cells that can burn.
pub spec fn is_route(scenario: Scenario, route: [Hop]) -> Bool {
  hop = route.last() else return true
  before = route[..route.size - 1]
  is_route(scenario, before)
    and hop.from == end_of(scenario, before)
    and scenario.grid.leads(hop.from, hop.direction, hop.to)
    and scenario.has_fuel_at(hop.to)
}

pub spec fn end_of(scenario: Scenario, route: [Hop]) -> Int {
  if route.last() is some(hop) { hop.to } else { scenario.ignition }
}

pub spec fn duration_of(spread: Spread, route: [Hop]) -> Int {
  hop = route.last() else return 0
  duration_of(spread, route[..route.size - 1]) + spread.exact_ticks(hop.from, hop.to, hop.direction)
}

spec fn arrives_by(arrivals: [Ticks?], cell: Int, limit: Int) -> Bool {
  0 <= cell < arrivals.size and arrivals[cell] is some(time) and time <= limit
}

pub spec fn is_foreseen(
  scenario: Scenario,
  spread: Spread,
  arrivals: [Ticks?],
  route: [Hop],
) -> Bool {
  arrives_by(arrivals, end_of(scenario, route), duration_of(spread, route))
}

spec fn are_made(scenario: Scenario, spread: Spread, arrivals: [Ticks?]) -> Bool {
  every cell, arrival in arrivals {
    if arrival is some(time) { can_make(scenario, spread, cell, time) }
  }
}

pub spec fn can_make(scenario: Scenario, spread: Spread, cell: Int, time: Int) -> Bool {
  any route: Route { is_made_by(scenario, spread, route, cell, time) }
}

spec fn is_made_by(scenario: Scenario, spread: Spread, route: Route, cell: Int, time: Int) -> Bool {
  is_route(scenario, route.hops)
    and end_of(scenario, route.hops) == cell
    and duration_of(spread, route.hops) == time
}

spec fn is_settled(scenario: Scenario, spread: Spread, arrivals: [Ticks?]) -> Bool {
  arrives_by(arrivals, scenario.ignition, 0) and every from, arrival in arrivals {
    every direction: Direction, to: Cell {
      if arrival is some(start)
          and scenario.grid.leads(from, direction, to)
          and scenario.has_fuel_at(to) {
        arrives_by(arrivals, to, start + spread.exact_ticks(from, to, direction))
      }
    }
  }
}

proof fn no_route_is_faster(scenario: Scenario, spread: Spread, arrivals: [Ticks?], route: [Hop]) {
  require is_settled(scenario, spread, arrivals), is_route(scenario, route)
  claim is_foreseen(scenario, spread, arrivals, route)

  if route.size > 0 {
    no_route_is_faster(scenario, spread, arrivals, route[..route.size - 1])
  }
}

proof fn goes_on(scenario: Scenario, spread: Spread, hop: Hop, start: Int) {
  require can_make(scenario, spread, hop.from, start)
  require scenario.grid.leads(hop.from, hop.direction, hop.to), scenario.has_fuel_at(hop.to)
  claim can_make(
    scenario,
    spread,
    hop.to,
    start + spread.exact_ticks(hop.from, hop.to, hop.direction),
  )

  time = start + spread.exact_ticks(hop.from, hop.to, hop.direction)
  prove every route: Route {
    if is_made_by(scenario, spread, route, hop.from, start) {
      can_make(scenario, spread, hop.to, time)
    }
  } by {
    prove is_made_by(scenario, spread, Route { hops: route.hops + [hop] }, hop.to, time)
  }
}
