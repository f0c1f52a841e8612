import ./containment
import ./samples

// All the fuel may be dug, apart from the ignition, the places and the banned cells.
fn diggable_except(scenario: Scenario, banned: [Int]) -> List<Bool> {
  is_protected = scenario.protected_cells()
  List.filled_by(scenario.grid.size(), cell => {
    scenario.can_burn(cell)
      and cell != scenario.ignition
      and not is_protected[cell]
      and not banned.has(cell)
  })
}

fn line_in(rows: [Str], leeway: Int, banned: [Int]) -> List<Cell>? {
  scenario = samples.drawn(rows)
  Cutter(scenario)
    .propose(diggable_except(scenario, banned), leeway)
    .map(found => found.line.sorted())
}

test "with more leeway, a line falls back to a gap in the barriers" {
  rows: List<Str> = ["*..^CP", "......", "...^.."]
  expect line_in(rows, 1, []) == [1, 6, 7]
  expect line_in(rows, 3, []) == [9]
}

test "a line prefers the fuel that's quicker to dig" { expect line_in(["*tt..CP"], 9, []) == [3] }

test "a line avoids what can't be dug" {
  expect line_in(["*...CP"], 1, [1, 2]) == [3]
  expect line_in(["*...CP"], 9, [1, 2, 3, 4]) is none
}

test "no line is needed behind a barrier" { expect line_in(["*..=CP"], 9, []) == [] }

test "every proposal holds, and has its area right" (seed: u64, banned: List<u8>, leeway: u8) {
  scenario = samples.either_kind(seed, 9)
  is_diggable = diggable_except(scenario, banned.map(cell => Int(cell)))
  proposal = Cutter(scenario).propose(is_diggable, Int(leeway) + 1) else return
  is_burned = containment.burned_behind(scenario, proposal.line) else panic("the line leaks")
  expect is_burned.count(burns => burns) == proposal.burned_count
  expect proposal.line.all(cell => is_diggable[cell])
}

test "with leeway to spare, no line takes less digging" (seed: u64) {
  scenario = samples.shuffled(seed, 3)
  cutter = Cutter(scenario)
  is_diggable = diggable_except(scenario, [])
  var lines: List<List<Cell>> = [[]]
  for cell, can_dig in is_diggable {
    if can_dig { lines.append(lines.map(line => line + [cell])) }
  }

  least = lines
    .filter(line => containment.burned_behind(scenario, line) is not none)
    .map(line => effort_of(cutter, line))
    .min()
  expect cutter.propose(is_diggable, 9).map(found => effort_of(cutter, found.line)) == least
}

fn effort_of(cutter: Cutter, line: [Cell]) -> Int {
  line.sum(cell => {
    :fuel(fuel) = cutter.scenario.ground[cell] else panic("only fuel is dug")
    Int(cutter.efforts[fuel])
  })
}
