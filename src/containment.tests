import ./samples

test "a line across the map holds, and one with a gap doesn't" {
  scenario = samples.drawn(["*..P", "...."])
  expect burned_behind(scenario, [1, 5]) == [true, false, false, false, true, false, false, false]
  expect burned_behind(scenario, [1]) is none
  expect burned_behind(scenario, []) is none
}

test "a line leaks where its cells only meet at a corner" {
  expect burned_behind(samples.drawn(["*..P", "...."]), [1, 6]) is none
}

test "a barrier completes a line" {
  expect burned_behind(samples.drawn(["*.P", ".=."]), [1])
    == [true, false, false, true, false, false]
}

test "no line saves a place that the fire starts in" {
  var scenario = samples.drawn(["*.P"])
  scenario.places[0].cells.push(0)
  expect burned_behind(scenario, [0, 1]) is none
}

test "the check refuses an area that the fire can leave" {
  scenario = samples.drawn(["*.P"])
  expect has_no_leak(scenario, [false, true, false], [true, false, false])
  expect not has_no_leak(scenario, [false, false, false], [true, false, false])
  expect not has_no_leak(scenario, [false, true, false], [false, false, false])
}

test "the burned area matches a slow model" (seed: u64, picks: List<u8>) {
  scenario = samples.either_kind(seed, 6)
  width = scenario.grid.width
  line = picks.map(pick => Cell(pick % scenario.ground.size))
  var burned: List<Int> = [scenario.ignition]
  for _ in scenario.ground {
    for cell, ground in scenario.ground {
      is_near = burned.any(other => {
        (other % width - cell % width).abs() <= 1 and (other / width - cell / width).abs() <= 1
      })

      if is_near and ground is :fuel(_) and not line.has(cell) { burned.push_unique(cell) }
    }
  }

  if scenario.places.any(place => place.cells.any(cell => burned.has(cell))) {
    expect burned_behind(scenario, line) is none
  } else {
    expect burned_behind(scenario, line)
      == List.filled_by(scenario.ground.size, cell => burned.has(cell))
  }
}
