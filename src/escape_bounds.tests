import ./samples

// Runs the test that calls it with the goal of a dug cell, and with that of just one zone.
fn either_goal(scenario: Scenario) -> Goal { each(scenario.escape_goal(), Goal { zone: 0 }) }

fn table_for(scenario: Scenario, goal: Goal) -> escape_times.Table {
  field = samples.field(scenario)
  escape_times.search(field, scenario.crews[0], goal)
}

fn passes(scenario: Scenario, goal: Goal, escapes: [List<Escape>]) -> Bool {
  arrivals = samples.arrivals(scenario)
  is_complete(scenario, arrivals, scenario.crews[0], goal, escapes)
}

test "the search's table is complete" (seed: u64) {
  scenario = samples.with_zones(samples.varied(seed, 10), seed)
  goal = either_goal(scenario)
  expect passes(scenario, goal, table_for(scenario, goal))
}

test "a table isn't complete if an escape is missing, closes early or takes too long" (seed: u64) {
  scenario = samples.with_zones(samples.varied(seed, 5), seed)
  goal = either_goal(scenario)
  whole = table_for(scenario, goal)
  for cell, escapes in whole {
    for at, escape in escapes {
      var changed = copy whole
      changed[cell][at].latest -= 1
      expect not passes(scenario, goal, changed)
      changed[cell][at] = Escape { ..escape, takes: escape.takes + 1 }
      expect goal.limit is none or not passes(scenario, goal, changed)
      _ = changed[cell].remove(at)
      expect not passes(scenario, goal, changed)
    }
  }
}
