import ./samples
import ./scenario { Slope, Wind }

fn crossings(wind: Wind, slope: Slope) -> List<Int> {
  var scenario = samples.drawn(["*"])
  scenario.wind = wind
  scenario.slopes[0] = slope
  spread = Spread(scenario)
  Direction.all.map(direction => spread.ticks(0, 0, direction))
}

const calm = Wind { km_per_hour: 0.0, from_degrees: 0.0 }
const westerly = Wind { km_per_hour: 10.0, from_degrees: 270.0 }

// The order is N, E, S, W, NE, SE, SW and NW.
expect crossings(calm, Slope {}) == [600_00, 600_00, 600_00, 600_00, 848_52, 848_52, 848_52, 848_52]

test "at 10 km/h the head runs four times as fast as the back" {
  expect crossings(westerly, Slope {})
    == [375_00, 150_00, 375_00, 600_00, 305_32, 305_32, 755_32, 755_32]
  expect crossings(Wind { ..westerly, from_degrees: 0.0 }, Slope {})[..4]
    == [600_00, 375_00, 150_00, 375_00]
}

test "a 40% slope acts as a wind of 10 km/h that blows uphill" {
  expect crossings(calm, Slope { percent: 40, uphill: :east }) == crossings(westerly, Slope {})
  expect crossings(calm, Slope { percent: 40, uphill: :northeast })
    == crossings(Wind { ..westerly, from_degrees: 225.0 }, Slope {})
  expect crossings(westerly, Slope { percent: 40, uphill: :west }) == crossings(calm, Slope {})
}

test "a step between two fuels is half in each" {
  expect Spread(samples.drawn(["*t"])).ticks(0, 1, :east) == 300_00 + 1800_00
}

test "no wind or slope makes a fire slower than in calm air" (wind: Wind, slope: Slope) {
  for at, ticks in crossings(wind, slope) { expect ticks <= crossings(calm, Slope {})[at] }
}
