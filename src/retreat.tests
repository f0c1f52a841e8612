import ./samples

fn walk(cell: Size, ends: Ticks) -> Step { Step { action: :walk, cell, ends } }

fn retreat_in(scenario: Scenario, shift: [Step]) -> Retreat {
  arrivals = samples.arrivals(scenario)
  after(Field(scenario, arrivals), arrivals, scenario.crews[0], shift)
}

fn idle_walk(scenario: Scenario) -> List<Step>? { retreat_in(scenario, []).last?.steps }

test "a crew has a way out from each cell that it digs, and leaves from the last" {
  first = Step { action: :dig, cell: 3, ends: 120_00 }
  second = Step { action: :dig, cell: 2, ends: 300_00 }
  found = retreat_in(samples.drawn(["*t.C+"]), [first, walk(2, 180_00), second])
  expect found.from_digs == [
    WayOut { from: first, steps: [walk(4, 180_00)] },
    WayOut { from: second, steps: [walk(3, 360_00), walk(4, 420_00)] },
  ]
  expect found.last == found.from_digs[1]
}

test "a crew with no work leaves when it's ready, however long the walk" {
  var scenario = samples.drawn(["*~C.+"])
  scenario.crews[0].ready = 600_00
  scenario.longest_escape = 60_00
  expect idle_walk(scenario) == [walk(3, 660_00), walk(4, 720_00)]
}

test "a crew goes to the nearest zone, and on a tie to the one that's listed first" {
  expect idle_walk(samples.drawn(["*~+.C+"])) == [walk(5, 60_00)]
  var scenario = samples.drawn(["*~+C+"])
  expect idle_walk(scenario) == [walk(2, 60_00)]
  scenario.zones = Zones()
  scenario.zones.add("East", [4])
  scenario.zones.add("West", [2])
  expect idle_walk(scenario) == [walk(4, 60_00)]
}

test "a crew goes to a further zone if the fire is in the way of the nearest" {
  expect idle_walk(samples.drawn(["+*tC...+"]))?.last() == walk(7, 240_00)
}

test "a crew is cut off if it's a tick too late to get out of its cell, unless that's a zone" {
  var scenario = samples.drawn(["*C+"])
  scenario.crews[0].ready = 270_00
  expect idle_walk(scenario) == [walk(2, 330_00)]
  scenario.crews[0].ready = 270_01
  expect idle_walk(scenario) is none
  scenario.crews[0].start = 2
  scenario.crews[0].ready = 1_000_000_00
  expect idle_walk(scenario) == []
}

fn returning(rows: [Str], zone_cell: Size, ready: Ticks = 0) -> Scenario {
  var scenario = samples.drawn(rows)
  scenario.crews[0].return_to =
    scenario.zones.first_at(zone_cell) else panic("a zone is drawn there")
  scenario.crews[0].ready = ready
  scenario
}

test "a crew goes back through other zones and past the limit, but its ways out stay the nearest" {
  var scenario = returning(["*tC+.+"], 5)
  scenario.longest_escape = 60_00
  dig = Step { action: :dig, cell: 2, ends: 120_00 }
  found = retreat_in(scenario, [dig])
  expect found.from_digs == [WayOut { from: dig, steps: [walk(3, 180_00)] }]
  expect found.last?.steps == [walk(3, 180_00), walk(4, 240_00), walk(5, 300_00)]
}

// The crew has to be out of (2,1) by minute 5. The fire never gets to the bottom row.
test "a crew goes back the long way once the fire is too near the short one" {
  var scenario = returning(["~~*~~", "+t.t+", "^~~~^", "C^^^^"], 9, 150_00)
  scenario.crews[0].start = 5
  expect idle_walk(scenario)?.last() == walk(9, 390_00)
  scenario.crews[0].ready = 150_01
  expect idle_walk(scenario)?.last() == walk(9, 630_01)
}

// The crew has to be out of (2,1) by minute 5.
test "a crew that can't get back safely goes to the nearest zone" {
  rows = ["~~*~~", "+t.t+", "~~~C~"]
  expect idle_walk(returning(rows, 5, 150_00))?.last() == walk(5, 390_00)
  expect idle_walk(returning(rows, 5, 150_01))?.last() == walk(9, 270_01)
  expect idle_walk(returning(["*~C+~+"], 5)) == [walk(3, 60_00)]
  expect idle_walk(returning(["*~C~+"], 4)) is none
}

fn passes(steps: List<Step>, limit: Ticks?) -> Bool {
  scenario = samples.drawn(["*C.+"])
  way = WayOut { from: walk(1, 0), steps }
  is_safe(scenario, samples.arrivals(scenario), scenario.crews[0], Goal { limit }, way)
}

test "a walk is refused if it's too long, too quick, too late or short of a zone" {
  expect passes([walk(2, 60_00), walk(3, 120_00)], 120_00)
  expect not passes([walk(2, 60_00), walk(3, 120_00)], 119_99)
  expect not passes([walk(2, 60_00), walk(3, 119_99)], none)
  expect not passes([walk(2, 600_01), walk(3, 660_01)], none)
  expect not passes([walk(2, 60_00)], none)
}

test "a walk is refused if it ends in another zone than the goal's" {
  scenario = samples.drawn(["*C++"])
  arrivals = samples.arrivals(scenario)
  way = WayOut { from: walk(1, 0), steps: [walk(2, 60_00)] }
  expect is_safe(scenario, arrivals, scenario.crews[0], Goal { zone: 0 }, way)
  expect not is_safe(scenario, arrivals, scenario.crews[0], Goal { zone: 1 }, way)
}
