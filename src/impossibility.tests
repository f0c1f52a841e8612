import ./diggable
import ./escape_times
import ./field { Field }
import ./samples
import ./scenario { Goal }

// The crew has a minute to walk to cell 1 and two to dig it, and has to be done by minute 5.
fn confirms_when_ready_at(ready: Ticks, earliest: List<Ticks?>, is_diggable: [Bool]) -> Bool {
  var scenario = samples.drawn(["*.CP"])
  scenario.crews[0].ready = ready
  scenario.places[0].cells.push(2)
  confirms(scenario, samples.arrivals(scenario), [earliest], is_diggable, scenario.places[0])
}

const nothing: List<Bool> = [false, false, false, false]

test "a place is lost if its last chance is missed by a tick" {
  expect confirms_when_ready_at(120_01, [none, 180_01, 120_01, 180_01], nothing)
  expect not confirms_when_ready_at(120_00, [none, 180_00, 120_00, 180_00], nothing)
}

test "a place isn't lost if the cells that can be dug would hold" {
  expect not confirms_when_ready_at(
    120_00,
    [none, 180_00, 120_00, 180_00],
    [false, true, false, false],
  )
}

test "the check refuses times that the crew could beat" {
  expect not confirms_when_ready_at(120_00, [none, 180_01, 120_00, 180_00], nothing)
  expect not confirms_when_ready_at(120_00, [none, none, 120_00, 180_00], nothing)
  expect not confirms_when_ready_at(120_00, [none, 180_01, 120_01, 180_01], nothing)
  expect not confirms_when_ready_at(120_00, [none, none, none, none], nothing)
}

test "a crew that's caught before it's ready can get nowhere" {
  expect confirms_when_ready_at(900_01, [none, none, none, none], nothing)
  expect not confirms_when_ready_at(900_00, [none, none, none, none], nothing)
}

// The crew can dig cell 1 by minute 3, and the zone is 3 minutes from there.
fn confirms_with_limit(limit: Ticks, assumed_limit: Ticks) -> Bool {
  var scenario = samples.drawn(["*.CP+"])
  scenario.places[0].cells.push(2)
  scenario.longest_escape = limit
  arrivals = samples.arrivals(scenario)
  field = Field(scenario, arrivals)
  crew = scenario.crews[0]
  escapes = escape_times.search(field, crew, Goal { limit: assumed_limit })
  confirms(
    scenario,
    arrivals,
    [diggable.earliest_times(field, crew)],
    nothing + [false],
    scenario.places[0],
    [escapes],
  )
}

test "a place is lost if its last chance has no way out, and not if one was overlooked" {
  expect confirms_with_limit(179_99, 179_99)
  expect not confirms_with_limit(180_00, each(179_99, 180_00))
}
