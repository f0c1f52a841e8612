import ./samples

// The crew has a minute to walk to cell 1 and two to dig it, and has to be done by minute 5.
fn confirms_when_ready_at(ready: Seconds, earliest: List<Seconds?>, is_diggable: [Bool]) -> Bool {
  var scenario = samples.drawn(["*.CP"])
  scenario.crews[0].ready = ready
  scenario.places[0].cells.push(2)
  confirms(scenario, samples.arrivals(scenario), [earliest], is_diggable, scenario.places[0])
}

const nothing: List<Bool> = [false, false, false, false]

test "a place is lost if its last chance is missed by a second" {
  expect confirms_when_ready_at(121, [none, 181, 121, 181], nothing)
  expect not confirms_when_ready_at(120, [none, 180, 120, 180], nothing)
}

test "a place isn't lost if the cells that can be dug would hold" {
  expect not confirms_when_ready_at(120, [none, 180, 120, 180], [false, true, false, false])
}

test "the check refuses times that the crew could beat" {
  expect not confirms_when_ready_at(120, [none, 181, 120, 180], nothing)
  expect not confirms_when_ready_at(120, [none, none, 120, 180], nothing)
  expect not confirms_when_ready_at(120, [none, 181, 121, 181], nothing)
  expect not confirms_when_ready_at(120, [none, none, none, none], nothing)
}

test "a crew that's caught before it's ready can get nowhere" {
  expect confirms_when_ready_at(901, [none, none, none, none], nothing)
  expect not confirms_when_ready_at(900, [none, none, none, none], nothing)
}
