import ./samples

fn walk(cell: Cell, ends: Ticks) -> Step { Step { action: :walk, cell, ends } }
fn dig(cell: Cell, ends: Ticks) -> Step { Step { action: :dig, cell, ends } }

fn is_accepted(scenario: Scenario, shifts: [Shift]) -> Bool {
  accept(scenario, samples.arrivals(scenario), shifts) is not none
}

test "a cell may be finished exactly at the margin, and not a tick later" {
  scenario = samples.drawn(["*.CP"])
  expect is_accepted(scenario, [[walk(1, 60_00), dig(1, 300_00)]])
  expect not is_accepted(scenario, [[walk(1, 60_00), dig(1, 300_01)]])
}

test "a crew can't beat its rates, or start before it's ready" {
  var scenario = samples.drawn(["*tCP"])
  expect is_accepted(scenario, [[walk(1, 60_00), dig(1, 420_00)]])
  expect not is_accepted(scenario, [[walk(1, 59_99), dig(1, 420_00)]])
  expect not is_accepted(scenario, [[walk(1, 60_00), dig(1, 419_99)]])
  scenario.crews[0].ready = 1
  expect not is_accepted(scenario, [[walk(1, 60_00), dig(1, 420_00)]])
}

test "a crew can't jump, cut a corner, dig at a distance or cross water" {
  scenario = samples.drawn(["*t..CP"])
  expect not is_accepted(scenario, [[walk(2, 600_00), dig(2, 900_00)]])
  expect not is_accepted(scenario, [[dig(3, 600_00)]])
  expect not is_accepted(samples.drawn(["*t^^", "^^CP"]), [[walk(1, 600_00), dig(1, 1200_00)]])
  shift: Shift = [walk(7, 60_00), walk(2, 120_00), dig(2, 480_00)]
  expect is_accepted(samples.drawn(["*tt.P", "^^^C^"]), [shift])
  expect not is_accepted(samples.drawn(["*tt.P", "^^~C^"]), [shift])
}

test "the road's pace holds only from one road cell to another" {
  scenario = samples.drawn(["*tt.P", "^^==C"])
  expect is_accepted(scenario, [[walk(8, 60_00), walk(7, 90_00), walk(2, 150_00), dig(2, 510_00)]])
  expect not is_accepted(scenario, [
    [walk(8, 30_00), walk(7, 90_00), walk(2, 150_00), dig(2, 510_00)],
  ])
}

test "a crew can't use a road that the fire is beside" {
  shift: Shift = [walk(5, 60_00), walk(6, 120_00), walk(2, 180_00), dig(2, 300_00)]
  scenario = samples.drawn(["*t.P", "^==^", "^C^^"])
  expect not is_accepted(scenario, [shift])
  expect is_accepted(scenario, [
    [walk(10, 60_00), walk(6, 120_00), walk(2, 180_00), dig(2, 300_00)],
  ])
}

test "a road or a rock is safe until the margin before the fire touches its corner" {
  scenario = samples.drawn(["*.^^", each("^^=C", "^^^C"), "^^^P"])
  arrivals = samples.arrivals(scenario)
  expect is_clear(scenario, arrivals, walk(6, 300_00))
  expect not is_clear(scenario, arrivals, walk(6, 300_01))
}

test "a zone is safe at any time, whatever burns beside it" {
  scenario = samples.drawn(["*.^^", "^^+C", "^^^P"])
  expect is_clear(scenario, samples.arrivals(scenario), walk(6, each(300_01, 1_000_000_00)))
}

test "a crew has to be halfway to the next cell by the margin" {
  var scenario = samples.drawn(["*CtP"])
  scenario.crews[0].ready = 250_00
  expect is_accepted(scenario, [[walk(2, 350_00), dig(2, 800_00)]])
  expect not is_accepted(scenario, [[walk(2, 350_01), dig(2, 800_00)]])
}

test "a crew that the fire has caught up with can't start" {
  var scenario = samples.drawn(["*CtP"])
  scenario.crews[0].ready = each(300_00, 300_01)
  expect not is_accepted(scenario, [[walk(2, 400_00), dig(2, 800_00)]])
}

test "a line is refused if it leaks, or digs a place, or digs a cell twice" {
  scenario = samples.drawn(["*tCPP"])
  expect not is_accepted(scenario, [[]])
  expect not is_accepted(scenario, [[dig(2, 120_00), walk(3, 180_00), dig(3, 300_00)]])
  expect not is_accepted(scenario, [[dig(2, 120_00), dig(2, 240_00)]])
  expect not is_accepted(scenario, [[dig(2, 120_00)], []])
  expect is_accepted(scenario, [[dig(2, 120_00)]])
}
