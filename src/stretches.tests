import ./plan { Shift, Step }
import ./samples

test "a walk of more than one cell starts a new stretch" {
  scenario = samples.drawn(["*tC.tt.P"])
  arrivals = samples.arrivals(scenario)
  shift: Shift = [
    Step { action: :dig, cell: 2, ends: 120_00 },
    Step { action: :walk, cell: 3, ends: 180_00 },
    Step { action: :dig, cell: 3, ends: 1000_00 },
    Step { action: :walk, cell: 4, ends: 1060_00 },
    Step { action: :walk, cell: 5, ends: 1120_00 },
    Step { action: :dig, cell: 5, ends: 1480_00 },
  ]
  found = of(scenario, arrivals, plan.accept(scenario, arrivals, [shift]) else panic("it's safe"))
  expect found.map(stretch => (stretch.started, stretch.digs.size)) == [(0, 2), (1120_00, 1)]
  expect found[0].tightest() == Dig { cell: 3, finished: 1000_00, fire_arrives: 4800_00 }
}
