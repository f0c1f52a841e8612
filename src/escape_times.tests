import ./routes { Routes }
import ./samples
import ./scenario { Scenario }

const far_future = 1 << 50

fn chances_in(scenario: Scenario) -> List<Ticks?> {
  last_chances(samples.field(scenario), scenario.crews[0])
}

// The crew has to be out of cell 2 by minute 15, and out of cell 3 by minute 25.
test "a crew has to leave in time for the tightest cell on its way" {
  expect chances_in(samples.drawn(["*..C+"]))[2..] == [870_00, 1470_00, Int.max_value()]
  expect chances_in(samples.drawn(["*..C", "~~+~"]))[3] == 810_00
}

test "there's no way out across water, or beyond the limit" {
  expect chances_in(samples.drawn(["*.C~+"]))[2] is none
  var scenario = samples.drawn(["*.C.+"])
  scenario.longest_escape = 120_00
  expect chances_in(scenario)[2] == 870_00
  scenario.longest_escape = 119_99
  expect chances_in(scenario)[2] is none
}

// A crew has to be out of (2,0) and (2,1) by minute 5. From (2,1), the way by the north takes 3
// minutes. The way by the south takes 5, but it's clear of the fire a step sooner.
test "a detour only counts where the limit leaves time for it" {
  var scenario = samples.drawn(["*.^^+", "~~^~^", "~C^^^"])
  scenario.longest_escape = 300_00
  expect chances_in(scenario)[7] == 270_00
  scenario.longest_escape = 299_99
  expect chances_in(scenario)[7] == 210_00
}

fn can_escape(field: Field, crew: Crew, from: Cell, time: Ticks) -> Bool {
  var routes = Routes(field, crew, from, time)
  latest = field.scenario.longest_escape.map(limit => time + limit) else Int.max_value()
  field.scenario.zones.by_cell.keys().any(cell => routes.arrival(field, cell, latest) is not none)
}

test "a search forward finds a way out at the last chance, and none a tick later" (seed: u64) {
  scenario = samples.with_zones(samples.either_kind(seed, 8), seed)
  field = samples.field(scenario)
  for crew in scenario.crews {
    for cell, chance in last_chances(field, crew) {
      if chance is none {
        expect not can_escape(field, crew, cell, -far_future)
      } else if chance is some(time) and time < far_future {
        expect can_escape(field, crew, cell, time) and not can_escape(field, crew, cell, time + 1)
      } else {
        expect can_escape(field, crew, cell, far_future)
      }
    }
  }
}

// The crew has to be out of (2,0) by minute 15, and the way east leads through it.
test "the way to one zone closes, even for a crew that's safe in another" {
  scenario = samples.drawn(["++C+", "~~.~", "~~*~"])
  field = samples.field(scenario)
  escapes = search(field, scenario.crews[0], Goal { zone: scenario.zones.first_at(3) })
  expect escapes[..4].map(ways => ways[0].latest) == [750_00, 810_00, 870_00, Int.max_value()]
}
