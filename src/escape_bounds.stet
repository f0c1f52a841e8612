// Confirms that a table of escape times leaves out no way to a zone, so that a crew that's later
// than the table allows truly has none. It shares none of the search's arithmetic.
import ./crew_rules
import ./escape_times { Escape }
import ./grid { Cell, sides }
import ./plan { Step }
import ./scenario { Crew, Goal, Scenario, Ticks }

// Whether the goal's cells are always open, and no single step backward would add to the table.
pub fn is_complete(
  scenario: Scenario,
  arrivals: [Ticks?],
  crew: Crew,
  goal: Goal,
  escapes: [List<Escape>],
) -> Bool {
  claim if result { covers_every_way(scenario, arrivals, crew, goal, escapes) }

  for cell, _ in scenario.zones.by_cell {
    if not scenario.is_in_goal(goal, cell) { continue }
    if not escapes[cell].has(Escape { latest: Int.max_value(), takes: 0 }) { return false }
  }

  prove every cell, _ in scenario.zones.by_cell {
    if scenario.is_in_goal(goal, cell) {
      escapes.get(cell) is some(ways) and ways.has(Escape { latest: Int.max_value(), takes: 0 })
    }
  }

  for to, ways_on in escapes {
    for onward in ways_on {
      if not covers_steps_to(scenario, arrivals, crew, goal, escapes, to, onward) { return false }
    }
  }

  prove every to, ways_on in escapes {
    every onward in ways_on {
      is_closed_at(scenario, arrivals, crew, goal, escapes, to, onward)
    }
  }

  prove every from: Step, walk: [Step] {
    if crew_rules.is_way_out(scenario, arrivals, crew, goal, from, walk) {
      allows(escapes, from, crew_rules.end_of(from, walk).ends)
    }
  } by {
    allows_rest(scenario, arrivals, crew, goal, escapes, from, walk, 0)
  }

  true
}

fn covers_steps_to(
  scenario: Scenario,
  arrivals: [Ticks?],
  crew: Crew,
  goal: Goal,
  escapes: [List<Escape>],
  to: Cell,
  onward: Escape,
) -> Bool {
  claim if result {
    is_closed_at(scenario, arrivals, crew, goal, escapes, to, onward)
  }

  sides.all(side => {
    from = scenario.grid.neighbor(to, side) else return true
    covers_step(scenario, arrivals, crew, goal, escapes, from, to, onward)
  })
}

// Cells only ever become unsafe, so it's enough to try the first moment that the table refuses.
fn covers_step(
  scenario: Scenario,
  arrivals: [Ticks?],
  crew: Crew,
  goal: Goal,
  escapes: [List<Escape>],
  from: Cell,
  to: Cell,
  onward: Escape,
) -> Bool {
  claim if result {
    every previous: Step, step: Step, arrives: Int {
      if previous.cell == from
          and step.cell == to
          and joins(scenario, arrivals, crew, goal, previous, step, onward, arrives) {
        allows(escapes, previous, arrives)
      }
    }
  }

  ticks = plan.least_ticks(scenario, crew, from, :walk, to) else return true
  takes = ticks + onward.takes
  if goal.limit is some(most) and takes > most { return true }
  best = escapes[from].first_where(escape => escape.takes <= takes) else return false
  if best.latest >= onward.latest - ticks { return true }

  halfway = Step { action: :walk, cell: from, ends: best.latest + 1 + ticks.ceil_div(2) }
  not plan.is_clear(scenario, arrivals, halfway)
}

// ## For the proof
pub spec fn covers_every_way(
  scenario: Scenario,
  arrivals: [Ticks?],
  crew: Crew,
  goal: Goal,
  escapes: [List<Escape>],
) -> Bool {
  every from: Step {
    if crew_rules.has_way_out(scenario, arrivals, crew, goal, from) {
      escapes.get(from.cell) is some(ways) and ways.any(escape => from.ends <= escape.latest)
    }
  }
}

// The table has an escape that's still open after this step, and that's done by `arrives`.
spec fn allows(escapes: [List<Escape>], from: Step, arrives: Int) -> Bool {
  escapes.get(from.cell) is some(ways) and ways.any(escape => fits(escape, from, arrives))
}

spec fn fits(escape: Escape, from: Step, arrives: Int) -> Bool {
  from.ends <= escape.latest and from.ends + escape.takes <= arrives
}

// It's a safe step, after which the onward escape gets the crew to a zone within the limit.
spec fn joins(
  scenario: Scenario,
  arrivals: [Ticks?],
  crew: Crew,
  goal: Goal,
  previous: Step,
  step: Step,
  onward: Escape,
  arrives: Int,
) -> Bool {
  crew_rules.is_safe_walk(scenario, arrivals, crew, previous, step)
    and fits(onward, step, arrives)
    and crew_rules.is_within(goal.limit, arrives - previous.ends)
}

spec fn is_closed_at(
  scenario: Scenario,
  arrivals: [Ticks?],
  crew: Crew,
  goal: Goal,
  escapes: [List<Escape>],
  to: Int,
  onward: Escape,
) -> Bool {
  every previous: Step, step: Step, arrives: Int {
    if step.cell == to and joins(scenario, arrivals, crew, goal, previous, step, onward, arrives) {
      allows(escapes, previous, arrives)
    }
  }
}

// The table allows what's left of a way out after its first `at` steps.
proof fn allows_rest(
  scenario: Scenario,
  arrivals: [Ticks?],
  crew: Crew,
  goal: Goal,
  escapes: [List<Escape>],
  from: Step,
  walk: [Step],
  at: Int,
) {
  require crew_rules.is_way_out(scenario, arrivals, crew, goal, from, walk), 0 <= at <= walk.size
  require from.ends <= crew_rules.end_of(from, walk[..at]).ends
  require every cell, _ in scenario.zones.by_cell {
    if scenario.is_in_goal(goal, cell) {
      escapes.get(cell) is some(ways) and ways.has(Escape { latest: Int.max_value(), takes: 0 })
    }
  }

  require every to, ways_on in escapes {
    every onward in ways_on {
      is_closed_at(scenario, arrivals, crew, goal, escapes, to, onward)
    }
  }

  claim allows(escapes, crew_rules.end_of(from, walk[..at]), crew_rules.end_of(from, walk).ends)
  decreases walk.size - at

  if at < walk.size {
    allows_rest(scenario, arrivals, crew, goal, escapes, from, walk, at + 1)
  }
}
