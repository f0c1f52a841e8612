// When the fire first reaches each cell, if nobody digs. A line can only delay it.
import graph
import ./grid { Cell, Direction }
import ./scenario { Scenario, Seconds }
import ./spread { Spread }

// Returns each cell's arrival time, which is none if the fire never gets there.
pub fn arrival_times(scenario: Scenario, spread: Spread) -> List<Seconds?> {
  grid = scenario.grid
  var arrivals = List<Seconds?>.filled(grid.size(), none)
  var search = graph.Search.new(grid.size())
  search.start([graph.Step { to: scenario.ignition, cost: 0 }])
  while search.next() is some((cell, time)) {
    arrivals[cell] = time
    for direction in Direction.all {
      if grid.neighbor(cell, direction) is some(to) and scenario.can_burn(to) {
        _ = search.relax(graph.Step { to, cost: u32(spread.seconds(cell, to, direction)) })
      }
    }
  }

  arrivals
}
