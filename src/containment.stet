// Decides whether a line, with the barriers that are there already, keeps the fire from the places.
import ./grid { Cell, Direction, Path }
import ./scenario { Scenario }

// Returns a flag for each cell that still burns once the line is dug, or none if a place does.
pub fn burned_behind(scenario: Scenario, line: [Cell]) -> List<Bool>? {
  claim if result is some(is_burned) {
    holds(scenario, line) and is_burned_area(scenario, line, is_burned)
  }

  is_burned = burned_area(scenario, line)
  if scenario.places.any(place => place.cells.any(cell => is_burned[cell])) { return none }
  is_burned
}

// Returns a flag for each cell that still burns once the line is dug.
pub fn burned_area(scenario: Scenario, line: [Cell]) -> List<Bool> {
  claim is_burned_area(scenario, line, result)

  var is_dug = List.filled(scenario.grid.size(), false)
  for cell in line { is_dug[cell] = true }

  is_burned = scenario.grid.flood(scenario.ignition, cell => is_open(scenario, is_dug, cell))
  if not has_no_leak(scenario, is_dug, is_burned) { panic("a flood stops only at what's closed") }
  prove every path: Path {
    if is_fire_path(scenario, line, path) { is_burned.get(path.end()) == true }
  } by {
    stays_inside(scenario, line, is_dug, is_burned, path, path.cells.size - 1)
  }

  is_burned
}

fn is_open(scenario: Scenario, is_dug: [Bool], cell: Cell) -> Bool {
  scenario.can_burn(cell) and not is_dug[cell]
}

// Whether the ignition is burned, and so is all the undug fuel beside each burned cell.
fn has_no_leak(scenario: Scenario, is_dug: [Bool], is_burned: [Bool]) -> Bool {
  claim if result { is_sealed(scenario, is_dug, is_burned) }

  if not is_burned[scenario.ignition] { return false }
  for cell, burns in is_burned {
    if burns and leaks_from(scenario, is_dug, is_burned, cell) { return false }
  }

  true
}

fn leaks_from(scenario: Scenario, is_dug: [Bool], is_burned: [Bool], cell: Cell) -> Bool {
  claim result or is_sealed_at(scenario, is_dug, is_burned, cell)

  Direction.all.any(direction => {
    next = scenario.grid.neighbor(cell, direction) else return false
    is_open(scenario, is_dug, next) and not is_burned[next]
  })
}

// ## Paths, for the proof
// A chain of touching cells from the ignition, through fuel that isn't part of the line.
pub spec fn is_fire_path(scenario: Scenario, line: [Cell], path: Path) -> Bool {
  path.cells.size > 0 and path.cells[0] == scenario.ignition and every i in 1..path.cells.size {
    scenario.grid.touches(path.cells[i - 1], path.cells[i])
      and scenario.has_fuel_at(path.cells[i])
      and not line.any(dug => dug == path.cells[i])
  }
}

// With the line dug, no path leads from the fire to a protected place.
pub spec fn holds(scenario: Scenario, line: [Cell]) -> Bool {
  every path: Path {
    if is_fire_path(scenario, line, path) { not scenario.protects(path.end()) }
  }
}

// With the line dug, the flagged cells are all that the fire has a path to, and nothing else.
pub spec fn is_burned_area(scenario: Scenario, line: [Cell], is_burned: [Bool]) -> Bool {
  every path: Path {
    if is_fire_path(scenario, line, path) { is_burned.get(path.end()) == true }
  }
    and every cell, burns in is_burned {
      if burns { can_reach(scenario, line, cell) }
    }
}

pub spec fn can_reach(scenario: Scenario, line: [Cell], cell: Int) -> Bool {
  any path: Path { is_fire_path(scenario, line, path) and path.end() == cell }
}

spec fn is_sealed(scenario: Scenario, is_dug: [Bool], is_burned: [Bool]) -> Bool {
  is_burned.get(scenario.ignition) == true and every cell, burns in is_burned {
    if burns { is_sealed_at(scenario, is_dug, is_burned, cell) }
  }
}

spec fn is_sealed_at(scenario: Scenario, is_dug: [Bool], is_burned: [Bool], cell: Int) -> Bool {
  every direction: Direction, next: Cell {
    if scenario.grid.leads(cell, direction, next) and scenario.has_fuel_at(next) {
      is_dug.get(next) == true or is_burned.get(next) == true
    }
  }
}

proof fn stays_inside(
  scenario: Scenario,
  line: [Cell],
  is_dug: [Bool],
  is_burned: [Bool],
  path: Path,
  at: Int,
) {
  require is_sealed(scenario, is_dug, is_burned), is_fire_path(scenario, line, path)
  require every cell, flag in is_dug {
    if flag { line.has(cell) }
  }

  require 0 <= at < path.cells.size
  claim is_burned.get(path.cells[at]) == true

  if at > 0 {
    stays_inside(scenario, line, is_dug, is_burned, path, at - 1)
  }
}
