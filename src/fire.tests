import ./samples
import ./scenario { Slope }

fn arrivals_in(rows: [Str]) -> List<Ticks?> {
  scenario = samples.drawn(rows)
  arrival_times(scenario, Spread(scenario))
}

test "barriers stop the fire" {
  expect arrivals_in([each("*.=.", "*.^.", "*.~.")]) == [0, 600_00, none, none]
}

test "fire slips between barriers that only meet at a corner" {
  expect arrivals_in(["*=", "=."]) == [0, none, none, 848_52]
}

test "fire goes around slow fuel when that's sooner" {
  expect arrivals_in(["*t.", "..."])[2] == 2 * 848_52
}

// Tries every pair of cells, until no time improves.
fn slow_arrivals(scenario: Scenario) -> List<Ticks?> {
  spread = Spread(scenario)
  width = scenario.grid.width
  var times = List<Ticks?>.filled(scenario.ground.size, none)
  times[scenario.ignition] = 0
  loop {
    before = copy times
    for from, time in before {
      start = time else continue
      for to, ground in scenario.ground {
        offset = (to % width - from % width, to / width - from / width)
        direction = Direction.all.first_where(way => (way.dx, way.dy) == offset) else continue
        arrival = start + spread.ticks(from, to, direction)
        if ground is :fuel(_) { times[to] = min(times[to] else arrival, arrival) }
      }
    }

    if times == before { return times }
  }
}

test "arrival times match a slow model" (seed: u64) {
  scenario = samples.either_kind(seed, 7)
  expect arrival_times(scenario, Spread(scenario)) == slow_arrivals(scenario)
}

test "the slowest fuel in the largest cells doesn't overflow" {
  var scenario = samples.drawn(["*.", ".."])
  scenario.cell_meters = 1000
  scenario.fuels[0].meters_per_minute = 0.01
  expect arrival_times(scenario, Spread(scenario)) == [0, 6_000_000_00, 6_000_000_00, 8_485_281_36]
}

test "the check refuses a late or missing arrival" {
  scenario = samples.drawn(["*.."])
  spread = Spread(scenario)
  expect has_no_shortcut(scenario, spread, [0, 600_00, 1200_00])
  expect not has_no_shortcut(scenario, spread, [0, 600_00, 1200_01])
  expect not has_no_shortcut(scenario, spread, [0, 600_00, none])
  expect not has_no_shortcut(scenario, spread, [1, 600_00, 1200_00])
}

test "the check refuses an arrival that the fire can't make" {
  scenario = samples.drawn(["*..=."])
  spread = Spread(scenario)
  expect can_make_each(scenario, spread, [0, 600_00, 1200_00, none, none])
  expect not can_make_each(scenario, spread, [0, 600_00, 1199_99, none, none])
  expect not can_make_each(scenario, spread, [0, 600_00, 1200_00, 1500_00, none])
  expect not can_make_each(scenario, spread, [0, 600_00, 1200_00, none, 1800_00])
}

test "where hops take no time, cells that the fire can't reach don't vouch for each other" {
  var scenario = samples.drawn(["*=..", "==.."])
  scenario.cell_meters = 1
  scenario.fuels[0].meters_per_minute = 1000.0

  // Steep slopes would drive a fire clockwise around the four cells beyond the road.
  uphill: List<(Cell, Direction)> = [
    (2, :northeast),
    (3, :southeast),
    (7, :southwest),
    (6, :northwest),
  ]
  for (cell, way) in uphill { scenario.slopes[cell] = Slope { percent: 1000, uphill: way } }

  spread = Spread(scenario)
  expect spread.ticks(2, 3, :east) + spread.ticks(3, 7, :south) == 0
  expect spread.ticks(7, 6, :west) + spread.ticks(6, 2, :north) == 0
  expect arrival_times(scenario, spread) == [0, none, none, none, none, none, none, none]
  expect not can_make_each(scenario, spread, [0, none, 0, 0, none, none, 0, 0])
}
