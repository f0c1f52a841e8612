// Decides whether a line, with the barriers that are there already, keeps the fire from the places.
import ./grid { Cell, Direction, Grid }
import ./scenario { Scenario }

// Returns a flag for each cell that still burns once the line is dug, or none if a place does.
pub fn burned_behind(scenario: Scenario, line: [Cell]) -> List<Bool>? {
  // Wherever the fire can go is counted as burned, and isn't part of any place.
  claim if result is some(is_burned) {
    every path: [Int] {
      if is_fire_path(scenario, line, path) {
        is_given_up(scenario, is_burned, path[path.size - 1])
      }
    }
  }

  var is_dug = List.filled(scenario.grid.size(), false)
  for cell in line { is_dug[cell] = true }

  is_burned =
    scenario.grid.flood(scenario.ignition, cell => scenario.can_burn(cell) and not is_dug[cell])
  if not has_no_leak(scenario, is_dug, is_burned) { panic("a flood stops only at what's closed") }
  if scenario.places.any(place => place.cells.any(cell => is_burned[cell])) { return none }

  prove every path: [Int] {
    if is_fire_path(scenario, line, path) { is_given_up(scenario, is_burned, path[path.size - 1]) }
  } by {
    stays_inside(scenario, line, is_dug, is_burned, path, path.size - 1)
  }

  is_burned
}

// Whether the ignition is burned, and so is all the undug fuel beside each burned cell.
fn has_no_leak(scenario: Scenario, is_dug: [Bool], is_burned: [Bool]) -> Bool {
  claim if result { is_sealed(scenario, is_dug, is_burned) }

  if not is_burned[scenario.ignition] { return false }
  for cell, burns in is_burned {
    if not burns { continue }
    for direction in Direction.all {
      next = scenario.grid.neighbor(cell, direction) else continue
      if scenario.can_burn(next) and not is_dug[next] and not is_burned[next] { return false }
    }
  }

  true
}

// ## Paths, for the proof
// A chain of touching cells from the ignition, through fuel that isn't part of the line.
pub spec fn is_fire_path(scenario: Scenario, line: [Cell], path: [Int]) -> Bool {
  path.size > 0 and path[0] == scenario.ignition and every i in 1..path.size {
    scenario.grid.touches(path[i - 1], path[i])
      and scenario.has_fuel_at(path[i])
      and not line.any(dug => dug == path[i])
  }
}

pub spec fn is_given_up(scenario: Scenario, is_burned: [Bool], cell: Int) -> Bool {
  is_burned.get(cell) == true and every place in scenario.places {
    every protected in place.cells { protected != cell }
  }
}

spec fn is_sealed(scenario: Scenario, is_dug: [Bool], is_burned: [Bool]) -> Bool {
  is_burned.get(scenario.ignition) == true and every cell, burns in is_burned {
    every direction: Direction {
      if burns
          and scenario.grid.neighbor(cell, direction) is some(next)
          and scenario.has_fuel_at(next) {
        is_dug.get(next) == true or is_burned.get(next) == true
      }
    }
  }
}

proof fn stays_inside(
  scenario: Scenario,
  line: [Cell],
  is_dug: [Bool],
  is_burned: [Bool],
  path: [Int],
  at: Int,
) {
  require is_sealed(scenario, is_dug, is_burned), is_fire_path(scenario, line, path)
  require every cell, flag in is_dug {
    if flag { line.has(cell) }
  }

  require 0 <= at < path.size
  claim is_burned.get(path[at]) == true

  if at > 0 {
    stays_inside(scenario, line, is_dug, is_burned, path, at - 1)
    grid.touching_cells_are_neighbors(scenario.grid, path[at - 1], path[at])
  }
}
