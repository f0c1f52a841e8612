// How late a crew can set out from each cell, and still get to a safety zone.
//
// Cells only ever become unsafe, so a walk that's safe at one time is safe at any before it. One
// search backward from the zones thus serves for every cell and every time.
import ./field { Field }
import ./grid { Cell, sides }
import ./paces
import ./scenario { Crew, Goal, Ticks }

// A walk to a zone, with the last moment to set out on it. If there's no limit, its length doesn't
// matter and is left at 0, so that each cell keeps just one walk.
pub data Escape { latest: Ticks, takes: Ticks }

// For each cell, its escapes from the latest to the quickest.
pub type Table = List<List<Escape>>

// The walk that stays open longest may be a detour, which would break the limit for a cell further
// back. So a cell also keeps each walk that closes sooner but is quicker.
pub fn search(field: Field, crew: Crew, goal: Goal) -> Table {
  scenario = field.scenario
  var escapes = List.filled(scenario.grid.size(), List<Escape>())
  var pending = Heap<(Cell, Escape)>()
  for cell, _ in scenario.zones.by_cell {
    if not scenario.is_in_goal(goal, cell) { continue }
    pending.push((cell, Escape { latest: Int.max_value(), takes: 0 }), is_better)
  }

  while pending.pop(is_better) is some((cell, onward)) {
    if not is_quicker(onward, escapes[cell]) { continue }
    escapes[cell].push(onward)
    if scenario.ground[cell] is :water { continue }  // Nobody walks into it.
    for side in sides {
      from = scenario.grid.neighbor(cell, side) else continue
      ticks = paces.walk_ticks(scenario, crew, from, cell)
      if goal.limit is some(most) and onward.takes + ticks > most { continue }
      escape = Escape {
        latest: field.latest_start(from, ticks, onward.latest),
        takes: if goal.limit is none { 0 } else { onward.takes + ticks },
      }

      if is_quicker(escape, escapes[from]) { pending.push((from, escape), is_better) }
    }
  }

  escapes
}

fn is_better(a: (Cell, Escape), b: (Cell, Escape)) -> Bool {
  (b.1.latest, a.1.takes) < (a.1.latest, b.1.takes)
}

fn is_quicker(escape: Escape, known: [Escape]) -> Bool {
  if known.last() is some(quickest) { escape.takes < quickest.takes } else { true }
}

// For each cell, the last moment at which the crew has a way out within the scenario's limit.
pub fn last_chances(field: Field, crew: Crew) -> List<Ticks?> {
  search(field, crew, field.scenario.escape_goal()).map(escapes => escapes.first()?.latest)
}
