// Goes through all the lines of up to six cells, for when the attempts have found no line.
//
// An attempt bans a late cell for good, though it may only have been late for the cells around it.
// This search takes a cell of the shortest cut, and goes on both with it banned and with it dug.
import ./attempt { Outcome, Tactic }
import ./cuts { Cutter }
import ./field { Field }
import ./grid { Cell }
import ./scenario { Scenario }
import ./sharing

// Long corridors side by side have billions of short lines. Other maps seldom need 500 cuts.
const most_cuts = 10_000

type Search { field: read Field, best: Outcome, cuts_left: Int = most_cuts }

// Returns the best of those lines if any is workable, and otherwise `missed`.
pub fn best_or(take missed: Outcome, field: Field, is_diggable: [Bool]) -> Outcome {
  var search = Search { field, best: missed }, scenario = copy field.scenario
  search.complete(edit scenario, [], is_diggable)
  take search.best
}

// Tries the lines that have all of `dug`, which the crews can dig in time.
//
// In `scenario`, those cells are rock. To the fire a dug cell is one more barrier, so a cut then
// gives just the rest of the line. The crews go by `@field`, where they're still fuel to be dug.
fn Search.complete(edit self, edit scenario: Scenario, dug: [Cell], was_diggable: [Bool]) {
  var is_diggable = copy was_diggable, banned = List<Cell>()

  // Banning goes first, since the lines that are furthest from the fire are likeliest to work.
  cutter = Cutter.by_cell_count(scenario)
  while @cuts_left > 0 and @is_worth_a_cut(scenario, dug, is_diggable) {
    @cuts_left -= 1
    rest = cutter.propose(is_diggable, scenario.grid.size()) else break
    if dug.size + rest.line.size > sharing.most_cells { break }
    urgent = rest.line.min_by(cell => @field.latest_finish_of_all(cell, 0))
      else return @keep_if_better(dug)
    is_diggable[urgent] = false
    banned.push(urgent)
  }

  for cell in reverse banned {
    is_diggable[cell] = true
    more = dug + [cell]
    if @cuts_left == 0 or sharing.find(@field, more, 0) is none { continue }

    fuel = replace(edit scenario.ground[cell], :rock)
    @complete(edit scenario, more, is_diggable)
    scenario.ground[cell] = fuel
  }
}

// It isn't if too much ground is lost already, or a dug cell has no place behind it any more.
fn Search.is_worth_a_cut(self, scenario: Scenario, dug: [Cell], is_diggable: [Bool]) -> Bool {
  is_lost = cuts.lost_ground(scenario, is_diggable)
  not @best.burns_less_than(is_lost.count(burns => burns)) and dug.all(start => {
    is_behind = scenario.grid.flood(start, cell => scenario.can_burn(cell) and not is_lost[cell])
    scenario.places.any(place => place.cells.any(cell => is_behind[cell]))
  })
}

// These cells stop the fire. A cut through just them leaves out any that aren't needed.
fn Search.keep_if_better(edit self, dug: [Cell]) {
  size = @field.scenario.grid.size()
  is_dug = List.filled_by(size, cell => dug.has(cell))
  attempt.improve(edit @best, @field, is_dug, Tactic { leeway: size, ban: :late_cells })
}
