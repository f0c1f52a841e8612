import ./samples

// The first crew's walk to a cell, as the cells that it enters and when.
fn walk_to(rows: [Str], goal: Cell) -> List<(Cell, Ticks)>? {
  scenario = samples.drawn(rows)
  field = Field(scenario, samples.arrivals(scenario))
  crew = scenario.crews[0]
  var routes = Routes(field, crew.start, crew.ready)
  _ = try routes.arrival(field, crew, goal, 3600_00)
  routes.steps_to(goal).map(step => (step.cell, step.ends))
}

test "a crew takes the road when that's quicker" {
  steps = walk_to(["C.......~*", "========~~"], 7) else panic("there's a way")
  expect steps.last() == (7, 60_00 + 7 * 30_00 + 60_00)
}

test "a crew goes around water" {
  expect walk_to(["C~.~*", "...~~"], 2) == [(5, 60_00), (6, 120_00), (7, 180_00), (2, 240_00)]
}

test "a crew doesn't go through the fire, or along a road beside it" {
  expect walk_to(["Ct*t."], 4) is none
  expect walk_to(["^t*t^", "C===."], 9) is none
}

test "a crew can pass the fire by way of a zone" {
  expect walk_to(["~~*~~", "C^^^."], 9) is none
  expect walk_to(["~~*~~", "C+++."], 9) == [(6, 60_00), (7, 120_00), (8, 180_00), (9, 240_00)]
}

test "a cell can be part of a line only if somebody could dig it in time" {
  scenario = samples.drawn(["*...CP=."])
  expect Field(scenario, samples.arrivals(scenario)).best_spare_times()
    == [none, 0, 660_00, 1320_00, 1980_00, none, none, none]
}

// The crew has to pass cell 2 by minute 15, so it has no time to dig cell 6.
test "with zones a cell needs a way out, but its time to spare still goes by the fire" {
  var scenario = samples.drawn(["*.C....P", "~~+~~~~~"])
  scenario.crews[0].ready = 330_00
  expect Field(scenario, samples.arrivals(scenario)).best_spare_times()[..7]
    == [none, none, 450_00, 990_00, 1530_00, 2070_00, none]
}
