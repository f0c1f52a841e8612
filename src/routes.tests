import graph
import random
import ./grid { sides }
import ./samples

// The first crew's walk to a cell, as the cells that it enters and when.
fn walk_to(rows: [Str], goal: Cell) -> List<(Cell, Ticks)>? {
  scenario = samples.drawn(rows)
  field = samples.field(scenario)
  crew = scenario.crews[0]
  var routes = Routes(field, crew, crew.start, crew.ready)
  _ = try routes.arrival(field, goal, 3600_00)
  routes.steps_to(field, goal).map(step => (step.cell, step.ends))
}

test "a crew takes the road when that's quicker" {
  steps = walk_to(["C.......~*", "========~~"], 7) else panic("there's a way")
  expect steps.last() == (7, 60_00 + 7 * 30_00 + 60_00)
}

test "a crew goes around water" {
  expect walk_to(["C~.~*", "...~~"], 2) == [(5, 60_00), (6, 120_00), (7, 180_00), (2, 240_00)]
}

test "a crew doesn't go through the fire, or along a road beside it" {
  expect walk_to(["Ct*t."], 4) is none
  expect walk_to(["^t*t^", "C===."], 9) is none
}

test "a crew can pass the fire by way of a zone" {
  expect walk_to(["~~*~~", "C^^^."], 9) is none
  expect walk_to(["~~*~~", "C+++."], 9) == [(6, 60_00), (7, 120_00), (8, 180_00), (9, 240_00)]
}

// Dijkstra's search as it's usually written.
fn plain_walks(field: Field, crew: Crew) -> graph.ShortestPaths {
  var search = graph.Search.new(field.scenario.grid.size())
  if field.is_safe(crew.start, crew.ready) {
    search.start([graph.Step { to: crew.start, cost: 0 }])
  }

  while search.next() is some((cell, elapsed)) {
    for side in sides {
      to = field.scenario.grid.neighbor(cell, side) else continue
      (time, cost) = (crew.ready + elapsed, paces.walk_ticks(field.scenario, crew, cell, to))
      if field.scenario.ground[to] is not :water
          and field.is_safe_walk(cell, to, time, time + cost) {
        _ = search.relax(graph.Step { to, cost: u32(cost) })
      }
    }
  }

  search.paths
}

test "routes are those of a plain search, in whatever order they're asked for" (seed: u64) {
  scenario = samples.either_kind(seed, 12)
  field = samples.field(scenario)
  var rng = random.new(seed), goals = List.filled_by(scenario.grid.size(), cell => Cell(cell))
  for crew in scenario.crews {
    plain = plain_walks(field, crew)
    var routes = Routes(field, crew, crew.start, crew.ready)
    rng.shuffle(edit goals)
    for goal in goals {
      path = plain.path(goal) else {
        expect routes.arrival(field, goal, Int.max_value()) is none
        continue
      }

      time = crew.ready + path.cost
      expect routes.arrival(field, goal, time - 1) is none
      expect routes.arrival(field, goal, time) == time
      expect routes.steps_to(field, goal).map(step => step.cell)
        == path.nodes[1..].map(node => Cell(node))
    }
  }
}
