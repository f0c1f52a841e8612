// One attempt at a workable line.
//
// A cut knows nothing of how many cells a crew has to dig before it gets to the next. So each
// proposal is scheduled, the cells that turn out late are banned, and the cut is made again.
import ./cuts { Cutter, Proposal }
import ./field { Field }
import ./grid { Cell, Direction }
import ./plan { Shift }
import ./schedule { Schedule, Verdict }

// In trials, more rounds than this cost time and hardly ever found a better line.
const max_rounds = 24

// Which cells to ban. Each of these finds lines that the others miss.
pub type Ban =
  | late_cells
  | late_cells_and_sooner  // with each neighbor that the fire reaches no later
  | late_in_short_stretches

pub data Tactic { leeway: Int, ban: Ban }

pub data Workable { burned_count: Int, line: List<Cell>, shifts: List<Shift> }
pub data Miss { late_count: Int, cell_count: Int }
pub type Outcome = workable(Workable) | missed(Miss) | no_cut

// The less, the better.
pub fn Outcome.rank(self) -> (Int, Int, Int) {
  match self {
    :workable(workable) => (0, workable.burned_count, workable.line.size)
    :missed(miss) => (1, miss.late_count, miss.cell_count)
    :no_cut => (2, 0, 0)
  }
}

// Whether this is a workable line that gives up less than so many cells.
pub fn Outcome.burns_less_than(self, cell_count: Int) -> Bool {
  self is :workable(workable) and workable.burned_count < cell_count
}

// Pushes a line back until it works, or gives up more ground than `best` does. It replaces `best`
// with anything better that it finds.
pub fn improve(edit best: Outcome, field: Field, take is_diggable: List<Bool>, tactic: Tactic) {
  cutter = Cutter(field.scenario)
  for _ in 0..max_rounds {
    proposal = cutter.propose(is_diggable, tactic.leeway) else return
    if best.burns_less_than(proposal.burned_count) { return }

    verdict = schedule.try_line(field, proposal.line)
    outcome = outcome_of(proposal, verdict)
    if outcome.rank() < best.rank() { best = outcome }
    :too_late(tried) = verdict else return
    for cell in cells_to_ban(field, proposal.line, tried, tactic.ban) { is_diggable[cell] = false }
  }
}

fn outcome_of(proposal: Proposal, verdict: Verdict) -> Outcome {
  match verdict {
    :in_time(shifts) =>
      :workable(Workable { burned_count: proposal.burned_count, line: proposal.line, shifts })
    :too_late(tried) =>
      :missed(Miss { late_count: tried.late.size, cell_count: proposal.line.size })
  }
}

fn cells_to_ban(field: Field, line: [Cell], tried: Schedule, ban: Ban) -> List<Cell> {
  match ban {
    :late_cells => copy tried.late
    :late_cells_and_sooner =>
      tried.late.flat_map(cell => [cell] + reached_sooner_beside(field, cell))
    :late_in_short_stretches => schedule.late_in_short_stretches(field, line, tried)
  }
}

fn reached_sooner_beside(field: Field, cell: Cell) -> List<Cell> {
  Direction.all
    .filter_map(direction => field.scenario.grid.neighbor(cell, direction))
    .filter(
      next => field.scenario.can_burn(next) and field.deadlines[next] <= field.deadlines[cell]
    )
}
