import ./samples

fn walk(cell: Cell, ends: Seconds) -> Step { Step { action: :walk, cell, ends } }
fn dig(cell: Cell, ends: Seconds) -> Step { Step { action: :dig, cell, ends } }

fn is_accepted(scenario: Scenario, shifts: [Shift]) -> Bool {
  accept(scenario, samples.arrivals(scenario), shifts) is not none
}

test "a cell may be finished exactly at the margin, and not a second later" {
  scenario = samples.drawn(["*.CP"])
  expect is_accepted(scenario, [[walk(1, 60), dig(1, 300)]])
  expect not is_accepted(scenario, [[walk(1, 60), dig(1, 301)]])
}

test "a crew can't beat its rates, or start before it's ready" {
  var scenario = samples.drawn(["*tCP"])
  expect is_accepted(scenario, [[walk(1, 60), dig(1, 420)]])
  expect not is_accepted(scenario, [[walk(1, 59), dig(1, 420)]])
  expect not is_accepted(scenario, [[walk(1, 60), dig(1, 419)]])
  scenario.crews[0].ready = 1
  expect not is_accepted(scenario, [[walk(1, 60), dig(1, 420)]])
}

test "a crew can't jump, cut a corner, dig at a distance or cross water" {
  scenario = samples.drawn(["*t..CP"])
  expect not is_accepted(scenario, [[walk(2, 600), dig(2, 900)]])
  expect not is_accepted(scenario, [[dig(3, 600)]])
  expect not is_accepted(samples.drawn(["*t^^", "^^CP"]), [[walk(1, 600), dig(1, 1200)]])
  shift: Shift = [walk(7, 60), walk(2, 120), dig(2, 480)]
  expect is_accepted(samples.drawn(["*tt.P", "^^^C^"]), [shift])
  expect not is_accepted(samples.drawn(["*tt.P", "^^~C^"]), [shift])
}

test "the road's pace holds only from one road cell to another" {
  scenario = samples.drawn(["*tt.P", "^^==C"])
  expect is_accepted(scenario, [[walk(8, 60), walk(7, 90), walk(2, 150), dig(2, 510)]])
  expect not is_accepted(scenario, [[walk(8, 30), walk(7, 90), walk(2, 150), dig(2, 510)]])
}

test "a crew can't use a road that the fire is beside" {
  shift: Shift = [walk(5, 60), walk(6, 120), walk(2, 180), dig(2, 300)]
  scenario = samples.drawn(["*t.P", "^==^", "^C^^"])
  expect not is_accepted(scenario, [shift])
  expect is_accepted(scenario, [[walk(10, 60), walk(6, 120), walk(2, 180), dig(2, 300)]])
}

test "a road or a rock is safe until the margin before the fire touches its corner" {
  scenario = samples.drawn(["*.^^", each("^^=C", "^^^C"), "^^^P"])
  arrivals = samples.arrivals(scenario)
  expect is_clear(scenario, arrivals, walk(6, 300))
  expect not is_clear(scenario, arrivals, walk(6, 301))
}

test "a crew that the fire has caught up with can't start" {
  var scenario = samples.drawn(["*CtP"])
  scenario.crews[0].ready = 300
  expect is_accepted(scenario, [[walk(2, 400), dig(2, 800)]])
  scenario.crews[0].ready = 301
  expect not is_accepted(scenario, [[walk(2, 400), dig(2, 800)]])
}

test "a line is refused if it leaks, or digs a place, or digs a cell twice" {
  scenario = samples.drawn(["*tCPP"])
  expect not is_accepted(scenario, [[]])
  expect not is_accepted(scenario, [[dig(2, 120), walk(3, 180), dig(3, 300)]])
  expect not is_accepted(scenario, [[dig(2, 120), dig(2, 240)]])
  expect not is_accepted(scenario, [[dig(2, 120)], []])
  expect is_accepted(scenario, [[dig(2, 120)]])
}
