import ./samples

test "a cell can be part of a line only if somebody could dig it in time" {
  scenario = samples.drawn(["*...CP=."])
  expect spare_times(samples.field(scenario))
    == [none, 0, 660_00, 1320_00, 1980_00, none, none, none]
}

// The crew has to pass cell 2 by minute 15, so it has no time to dig cell 6.
test "with zones a cell needs a way out, but its time to spare still goes by the fire" {
  var scenario = samples.drawn(["*.C....P", "~~+~~~~~"])
  scenario.crews[0].ready = 330_00
  expect spare_times(samples.field(scenario))[..7]
    == [none, none, 450_00, 990_00, 1530_00, 2070_00, none]
}
