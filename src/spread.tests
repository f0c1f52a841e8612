import ./samples
import ./scenario { Slope, Wind }

fn crossings(wind: Wind, slope: Slope) -> List<Int> {
  var scenario = samples.drawn(["*"])
  scenario.wind = wind
  scenario.slopes[0] = slope
  spread = Spread(scenario)
  Direction.all.map(direction => spread.seconds(0, 0, direction))
}

const calm = Wind { km_per_hour: 0.0, from_degrees: 0.0 }
const westerly = Wind { km_per_hour: 10.0, from_degrees: 270.0 }

// The order is N, E, S, W, NE, SE, SW and NW.
expect crossings(calm, Slope {}) == [600, 600, 600, 600, 848, 848, 848, 848]

test "at 10 km/h the head runs four times as fast as the back" {
  expect crossings(westerly, Slope {}) == [374, 150, 374, 600, 304, 304, 754, 754]
  expect crossings(Wind { ..westerly, from_degrees: 0.0 }, Slope {})[..4] == [600, 374, 150, 374]
}

test "a 40% slope acts as a wind of 10 km/h that blows uphill" {
  expect crossings(calm, Slope { percent: 40, uphill: :east }) == crossings(westerly, Slope {})
  expect crossings(calm, Slope { percent: 40, uphill: :northeast })
    == crossings(Wind { ..westerly, from_degrees: 225.0 }, Slope {})
  expect crossings(westerly, Slope { percent: 40, uphill: :west }) == crossings(calm, Slope {})
}

test "a step between two fuels is half in each" {
  expect Spread(samples.drawn(["*t"])).seconds(0, 1, :east) == 300 + 1800
}

test "no wind or slope makes a fire slower than in calm air" (wind: Wind, slope: Slope) {
  for at, seconds in crossings(wind, slope) { expect seconds <= crossings(calm, Slope {})[at] }
}
