import ./samples
import ./travel { Field }

fn table_for(scenario: Scenario) -> escape_times.Table {
  field = Field(scenario, samples.arrivals(scenario))
  escape_times.search(field, scenario.crews[0], scenario.longest_escape)
}

fn passes(scenario: Scenario, escapes: [List<Escape>]) -> Bool {
  arrivals = samples.arrivals(scenario)
  is_complete(scenario, arrivals, scenario.crews[0], scenario.longest_escape, escapes)
}

test "the search's table is complete" (seed: u64) {
  scenario = samples.with_zones(samples.varied(seed, 10), seed)
  expect passes(scenario, table_for(scenario))
}

test "a table isn't complete if an escape is missing, closes early or takes too long" (seed: u64) {
  scenario = samples.with_zones(samples.varied(seed, 5), seed)
  whole = table_for(scenario)
  for cell, escapes in whole {
    for at, escape in escapes {
      var changed = copy whole
      changed[cell][at].latest -= 1
      expect not passes(scenario, changed)
      changed[cell][at] = Escape { ..escape, takes: escape.takes + 1 }
      expect scenario.longest_escape is none or not passes(scenario, changed)
      _ = changed[cell].remove(at)
      expect not passes(scenario, changed)
    }
  }
}
