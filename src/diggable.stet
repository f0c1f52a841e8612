// Which cells could be part of a line, going by how soon a crew could get there.
import ./field { Field }
import ./paces
import ./routes { Routes }
import ./scenario { Crew, Ticks }

// For each cell, the earliest that the crew can be there, or none if it can't get there safely.
pub fn earliest_times(field: Field, crew: Crew) -> List<Ticks?> {
  var routes = Routes(field, crew, crew.start, crew.ready)
  List.filled_by(field.scenario.grid.size(), cell => routes.arrival(field, cell, Int.max_value()))
}

// For each cell, the most time that any crew would have to spare if it went straight there and dug
// only that cell. It's none for a cell that can't be part of a line: nobody could dig it in time
// with a way out, it's protected, or the fire never gets there.
pub fn spare_times(field: Field) -> List<Ticks?> {
  scenario = field.scenario
  is_protected = scenario.protected_cells()
  var best = List<Ticks?>.filled(scenario.grid.size(), none)
  for number, crew in scenario.crews {
    var routes = Routes(field, crew, crew.start, crew.ready)
    for cell in 0..best.size {
      if is_protected[cell] or not scenario.can_burn(cell) or not field.has_deadline(cell) {
        continue
      }

      digging = paces.dig_ticks(scenario, crew, cell)
      latest = (field.latest_finish(number, cell, 0) else continue) - digging
      arrives = routes.arrival(field, cell, latest) else continue
      spare = field.deadlines[cell] - (arrives + digging)
      best[cell] = max(best[cell] else spare, spare)
    }
  }

  best
}
