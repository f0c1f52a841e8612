// Shares a short line out among the crews in every way, and has each dig its part in every order.
//
// A set of the line's cells is a bit mask, so counting up comes to each set after all its parts.
import ./field { Field }
import ./grid { Cell }
import ./paces
import ./plan { Shift, Step }
import ./routes { Routes }
import ./scenario { Ticks }

// The work triples with each cell, so longer lines are left to schedule.stet's rule of thumb.
pub const most_cells = 6

// What one crew can dig. For each set, it has the quickest shift that ends in each cell. No slower
// one is needed, since whatever a crew can do later, it can do sooner.
type Options { crew: Size, by_set: List<Map<Cell, Shift>> }

// Shifts that dig a line with so much more than the safety margin. It's none only if the line is
// too long, or there are no such shifts.
pub fn find(field: Field, line: [Cell], spare: Ticks) -> List<Shift>? {
  if line.size > most_cells { return none }

  // With the urgent cells first, a part that can't be dug turns up before much work is done.
  cells = line.sorted_by(cell => field.latest_finish_of_all(cell, spare))
  set_count = 1 << cells.size
  var crews = List.filled_by(field.scenario.crews.size, crew => Options(field, crew, set_count))
  var parts = List<Int>()
  for set in 0..set_count {
    parts = try split(crews, set)
    for edit options in crews { options.add_a_cell(field, cells, set, spare) }
  }

  crews.map(options => options.quickest(parts[options.crew]))
}

// A part of the set for each crew that it can dig, which between them make up the whole.
fn split(crews: [Options], set: Int) -> List<Int>? {
  var splits = Map.of_pairs([(0, List<Int>())])
  for options in crews {
    var longer = Map<Int, List<Int>>()
    for part in 0..=set {
      if (part & ~set) != 0 or options.by_set[part].is_empty() { continue }
      for taken, parts in splits {
        if (taken & part) == 0 and not longer.has(taken | part) {
          longer[taken | part] = parts + [part]
        }
      }
    }

    splits = longer
  }

  splits.get(set)
}

fn Options.new(field: Field, crew: Size, set_count: Int) -> Options {
  var by_set = List.filled(set_count, Map<Cell, Shift>())
  by_set[0][field.scenario.crews[crew].start] = []
  Options { crew, by_set }
}

// Follows each shift that digs the set with each other cell that the crew can then dig in time.
fn Options.add_a_cell(edit self, field: Field, cells: [Cell], set: Int, spare: Ticks) {
  crew = field.scenario.crews[@crew]
  for from, shift in copy @by_set[set] {
    var routes = Routes(field, crew, from, shift.last()?.ends else crew.ready)
    for bit, cell in cells {
      if (set & (1 << bit)) != 0 { continue }
      digging = paces.dig_ticks(field.scenario, crew, cell)
      latest = (field.latest_finish(@crew, cell, spare) else continue) - digging
      ends = (routes.arrival(field, cell, latest) else continue) + digging

      edit known = @by_set[set | (1 << bit)]
      if known.get(cell) is some(other) and end_of(other) <= ends { continue }
      known[cell] = shift + routes.steps_to(field, cell) + [Step { action: :dig, cell, ends }]
    }
  }
}

fn Options.quickest(self, set: Int) -> Shift {
  if set == 0 { return [] }
  @by_set[set].values().min_by(end_of) else panic("the crew can dig its part")
}

fn end_of(shift: Shift) -> Ticks { shift.last()?.ends else panic("the shift digs a cell") }
