import ./samples

fn arrivals_in(rows: [Str]) -> List<Seconds?> {
  scenario = samples.drawn(rows)
  arrival_times(scenario, Spread(scenario))
}

test "barriers stop the fire" {
  expect arrivals_in([each("*.=.", "*.^.", "*.~.")]) == [0, 600, none, none]
}

test "fire slips between barriers that only meet at a corner" {
  expect arrivals_in(["*=", "=."]) == [0, none, none, 848]
}

test "fire goes around slow fuel when that's sooner" {
  expect arrivals_in(["*t.", "..."])[2] == 2 * 848
}

// Tries every pair of cells, until no time improves.
fn slow_arrivals(scenario: Scenario) -> List<Seconds?> {
  spread = Spread(scenario)
  width = scenario.grid.width
  var times = List<Seconds?>.filled(scenario.ground.size, none)
  times[scenario.ignition] = 0
  loop {
    before = copy times
    for from, time in before {
      start = time else continue
      for to, ground in scenario.ground {
        offset = (to % width - from % width, to / width - from / width)
        direction = Direction.all.first_where(way => (way.dx, way.dy) == offset) else continue
        arrival = start + spread.seconds(from, to, direction)
        if ground is :fuel(_) { times[to] = min(times[to] else arrival, arrival) }
      }
    }

    if times == before { return times }
  }
}

test "arrival times match a slow model" (seed: u64) {
  scenario = samples.either_kind(seed, 7)
  expect arrival_times(scenario, Spread(scenario)) == slow_arrivals(scenario)
}

test "the slowest fuel in the largest cells doesn't overflow" {
  var scenario = samples.drawn(["*.", ".."])
  scenario.cell_meters = 1000
  scenario.fuels[0].meters_per_minute = 0.01
  expect arrival_times(scenario, Spread(scenario)) == [0, 6_000_000, 6_000_000, 8_485_280]
}

test "the check refuses a late or missing arrival" {
  scenario = samples.drawn(["*.."])
  spread = Spread(scenario)
  expect has_no_shortcut(scenario, spread, [0, 600, 1200])
  expect not has_no_shortcut(scenario, spread, [0, 600, 1201])
  expect not has_no_shortcut(scenario, spread, [0, 600, none])
  expect not has_no_shortcut(scenario, spread, [1, 600, 1200])
}

test "the check refuses an arrival that the fire can't make" {
  scenario = samples.drawn(["*..=."])
  spread = Spread(scenario)
  expect can_make_each(scenario, spread, [0, 600, 1200, none, none])
  expect not can_make_each(scenario, spread, [0, 600, 1199, none, none])
  expect not can_make_each(scenario, spread, [0, 600, 1200, 1500, none])
  expect not can_make_each(scenario, spread, [0, 600, 1200, none, 1800])
}

test "where hops take no time, cells that the fire can't reach don't vouch for each other" {
  var scenario = samples.drawn(["*.=.."])
  scenario.cell_meters = 1
  scenario.fuels[0].meters_per_minute = 1000.0
  spread = Spread(scenario)
  expect arrival_times(scenario, spread) == [0, 0, none, none, none]
  expect not can_make_each(scenario, spread, [0, 0, none, 0, 0])
}
