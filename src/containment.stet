// Decides whether a line, with the barriers that are there already, keeps the fire from the places.
import ./grid { Cell, Direction, Grid }
import ./scenario { Scenario }

// Returns a flag for each cell that still burns once the line is dug, or none if a place does.
pub fn burned_behind(scenario: Scenario, line: [Cell]) -> List<Bool>? {
  // Wherever the fire can go is counted as burned, and isn't part of any place.
  claim if result is some(is_burned) {
    every path: [Int] {
      if is_fire_path(scenario, line, path) {
        is_given_up(scenario, is_burned, path[path.size - 1])
      }
    }
  }

  var is_dug = List.filled(scenario.grid.size(), false)
  for cell in line { is_dug[cell] = true }

  is_burned =
    scenario.grid.flood(scenario.ignition, cell => scenario.can_burn(cell) and not is_dug[cell])
  if not has_no_leak(scenario, is_dug, is_burned) { panic("a flood stops only at what's closed") }
  if scenario.places.any(place => place.cells.any(cell => is_burned[cell])) { return none }

  prove every path: [Int] {
    if is_fire_path(scenario, line, path) { is_given_up(scenario, is_burned, path[path.size - 1]) }
  } by {
    stays_inside(scenario, line, is_dug, is_burned, path, path.size - 1)
  }

  is_burned
}

// Whether the ignition is burned, and so is all the undug fuel beside each burned cell.
fn has_no_leak(scenario: Scenario, is_dug: [Bool], is_burned: [Bool]) -> Bool {
  claim if result { is_sealed(scenario, is_dug, is_burned) }

  if not is_burned[scenario.ignition] { return false }
  for cell, burns in is_burned {
    if burns and leaks_from(scenario, is_dug, is_burned, cell) { return false }
  }

  true
}

fn leaks_from(scenario: Scenario, is_dug: [Bool], is_burned: [Bool], cell: Cell) -> Bool {
  claim result or is_sealed_at(scenario, is_dug, is_burned, cell)

  Direction.all.any(direction => {
    next = scenario.grid.neighbor(cell, direction) else return false
    scenario.can_burn(next) and not is_dug[next] and not is_burned[next]
  })
}

// ## Paths, for the proof
// A chain of touching cells from the ignition, through fuel that isn't part of the line.
pub spec fn is_fire_path(scenario: Scenario, line: [Cell], path: [Int]) -> Bool {
  path.size > 0 and path[0] == scenario.ignition and every i in 1..path.size {
    scenario.grid.touches(path[i - 1], path[i])
      and scenario.has_fuel_at(path[i])
      and not line.any(dug => dug == path[i])
  }
}

pub spec fn is_given_up(scenario: Scenario, is_burned: [Bool], cell: Int) -> Bool {
  is_burned.get(cell) == true and every place in scenario.places {
    every protected in place.cells { protected != cell }
  }
}

spec fn is_sealed(scenario: Scenario, is_dug: [Bool], is_burned: [Bool]) -> Bool {
  is_burned.get(scenario.ignition) == true and every cell, burns in is_burned {
    if burns { is_sealed_at(scenario, is_dug, is_burned, cell) }
  }
}

spec fn is_sealed_at(scenario: Scenario, is_dug: [Bool], is_burned: [Bool], cell: Int) -> Bool {
  every direction: Direction, next: Cell {
    if scenario.grid.leads(cell, direction, next) and scenario.has_fuel_at(next) {
      is_dug.get(next) == true or is_burned.get(next) == true
    }
  }
}

proof fn stays_inside(
  scenario: Scenario,
  line: [Cell],
  is_dug: [Bool],
  is_burned: [Bool],
  path: [Int],
  at: Int,
) {
  require is_sealed(scenario, is_dug, is_burned), is_fire_path(scenario, line, path)
  require every cell, flag in is_dug {
    if flag { line.has(cell) }
  }

  require 0 <= at < path.size
  claim is_burned.get(path[at]) == true

  if at > 0 {
    stays_inside(scenario, line, is_dug, is_burned, path, at - 1)
  }
}
