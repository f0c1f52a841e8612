import ./samples

// A crew has to be out of cell 1 by minute 5, and the fire never gets to cell 3.
test "a cell has no time until it's reached, even just at its deadline" {
  scenario = samples.drawn(["*C~P"])
  field = samples.field(scenario)
  var times = BestTimes(field)
  expect times.get(field, 1) is none and times.get(field, 3) is none
  expect times.latest_useful(1) == 300_00

  times.set(1, 300_00)
  expect times.get(field, 1) == 300_00
  expect times.latest_useful(1) == 299_99
}
