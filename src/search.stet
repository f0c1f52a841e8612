// Looks for the accepted line that gives up the least ground.
//
// A cut knows nothing of how many cells a crew has to dig before it gets to the next. So each
// proposal is scheduled, the cells that turn out late are banned, and the cut is made again.
import parallel
import ./cuts { Cutter }
import ./grid { Cell }
import ./plan { Plan, Shift }
import ./scenario { Scenario, Seconds }
import ./schedule { Policy }
import ./travel { Field }

// How often a line is pushed back from its late cells, before starting again further out.
const rounds_per_head_start = 24

// If long stretches fail, they're limited to a sixth of the line, and then to a twelfth. Shorter
// ones can save a little more ground, but make a plan that nobody could brief.
const stretch_divisors: [Int; 2] = [6, 12]

pub type Answer =
  | found(Plan)
  | impossible(place: Size)  // the fire can get there through cells that nobody can dig in time
  | not_found(Miss)

// The proposal that came closest.
pub data Miss { late_count: Int, cell_count: Int }

type Outcome = workable(Workable) | missed(Miss)
data Workable { burned_count: Int, line: List<Cell>, shifts: List<Shift> }

// The less, the better.
fn Outcome.rank(self) -> (Int, Int, Int) {
  match self {
    :workable(workable) => (0, workable.burned_count, workable.line.size)
    :missed(miss) => (1, miss.late_count, miss.cell_count)
  }
}

pub fn solve(scenario: Scenario, arrivals: [Seconds?]) -> Answer {
  field = Field(scenario, arrivals)
  spare_times = field.best_spare_times()
  is_lost = cuts.lost_ground(scenario, spare_times.map(spare => spare is not none))
  if scenario.places.find_where(place => place.cells.any(cell => is_lost[cell])) is some(place) {
    return :impossible(place)
  }

  outcomes = parallel.map(leeways(scenario), leeway => best_with_leeway(field, spare_times, leeway))
  match outcomes.min_by(outcome => outcome.rank()) else panic("there's always a leeway of 1") {
    :missed(miss) => :not_found(miss)
    :workable(workable) => :found(
      plan.accept(scenario, arrivals, workable.shifts) else panic("a workable line is accepted")
    )
  }
}

// From 1, which hugs the fire, to the whole map, which finds the shortest line wherever it lies.
fn leeways(scenario: Scenario) -> List<Int> {
  var all = List<Int>(), leeway = 1
  while leeway < max(scenario.grid.width, scenario.grid.height) / 2 {
    all.push(leeway)
    leeway *= 2
  }

  all + [scenario.grid.size()]
}

// A head start is the time to spare that a cell needs, if dug first, to be considered at all. The
// greater it is, the further from the fire the line lies.
fn head_starts(spare_times: [Seconds?]) -> List<Seconds> {
  most = spare_times.filter_map(spare => spare).max() else 0
  var all: List<Seconds> = [0], next = 60
  while next <= most {
    all.push(next)
    next += next / 2
  }

  all
}

fn best_with_leeway(field: Field, spare_times: [Seconds?], leeway: Int) -> Outcome {
  cutter = Cutter(field.scenario)
  var best: Outcome? = none
  for head_start in head_starts(spare_times) {
    var is_diggable = spare_times.map(spare => spare is some(time) and time >= head_start)
    for _ in 0..rounds_per_head_start {
      proposal = cutter.propose(is_diggable, leeway) else break
      if best is some(:workable(other)) and proposal.burned_count > other.burned_count { break }

      tried = schedule_with_spare(field, proposal.line, 0)
      outcome: Outcome = if tried.late.is_empty() {
        :workable(Workable {
          burned_count: proposal.burned_count,
          line: proposal.line,
          shifts: tried.shifts,
        })
      } else {
        :missed(Miss { late_count: tried.late.size, cell_count: proposal.line.size })
      }

      if best.map(other => outcome.rank() < other.rank()) else true { best = outcome }
      if tried.late.is_empty() { break }
      for cell in tried.late { is_diggable[cell] = false }
    }
  }

  best else panic("with no head start there's a cut, unless a place is lost")
}

// Returns a schedule with no late cell if it finds one, and otherwise the one with long stretches.
fn schedule_with_spare(field: Field, line: [Cell], spare: Seconds) -> schedule.Schedule {
  simple = schedule.assign(field, line, Policy { spare, longest_stretch: line.size })
  if simple.late.is_empty() { return simple }
  for divisor in stretch_divisors {
    policy = Policy { spare, longest_stretch: line.size.ceil_div(divisor), stops_when_late: true }
    split_up = schedule.assign(field, line, policy)
    if split_up.late.is_empty() { return split_up }
  }

  simple
}
