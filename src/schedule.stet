// Shares a line out among the crews. A rule of thumb goes first: it takes the most urgent cell,
// gives it to the crew that can dig the longest stretch through it in time, and repeats with what's
// left. If that leaves a cell late, sharing.stet tries every way, so long as the line is short.
import ./chains { Chain }
import ./field { Field }
import ./grid { Cell }
import ./paces
import ./plan { Shift, Step }
import ./routes { Routes }
import ./scenario { Ticks, ticks_per_second }
import ./sharing

// If long stretches fail, they're limited to a sixth of the line, and then to a twelfth. Shorter
// ones can save a little more ground, but make a plan that nobody could brief.
const stretch_divisors: [Int; 2] = [6, 12]

data Policy {
  spare: Ticks = 0,               // how much more than the safety margin to leave at each cell
  stretch_limit: Int,             // in cells. Short stretches free a crew for more urgent work.
  stops_when_late: Bool = false,  // saves time if it doesn't matter which cells are late
}

// What the rule of thumb makes of a line. The shifts dig all of it, apart from the late cells,
// unless they stopped at the first.
pub type Schedule { shifts: List<Shift>, pub late: List<Cell>, longest_stretch: Int }

// Shifts that dig a whole line in time, or else the rule of thumb's first try.
pub type Verdict = in_time(List<Shift>) | too_late(Schedule)

// Looks for shifts that dig a line with the safety margin. For a short line, it finds some if there
// are any.
pub fn try_line(field: Field, line: [Cell]) -> Verdict {
  share_out(field, line, Policy { stretch_limit: line.size }, stretch_divisors)
}

// The cells that are late in short stretches, of a line that `try_line` turned down.
pub fn late_in_short_stretches(field: Field, line: [Cell], first_try: Schedule) -> List<Cell> {
  policy = Policy { stretch_limit: line.size.ceil_div(stretch_divisors[0]) }
  shorter = reassign(field, line, first_try, policy) else return copy first_try.late
  shorter.late
}

// Shares out again what these shifts dig, so that the tightest cell has more time to spare. This
// brings in crews that were idle. It returns the same shifts if it can't do better.
pub fn with_most_spare(field: Field, take shifts: List<Shift>) -> List<Shift> {
  line = plan.line_of(shifts)
  var reached = least_spare(field, shifts) else return shifts
  var too_much = line.map(cell => field.deadlines[cell]).min() else panic("a cell is dug")
  while too_much - reached > ticks_per_second {
    spare = (reached + too_much) / 2
    policy = Policy { spare, stretch_limit: line.size, stops_when_late: true }
    if share_out(field, line, policy, divisors: []) is :in_time(wider) {
      reached = spare
      shifts = wider
    } else {
      too_much = spare
    }
  }

  shifts
}

fn least_spare(field: Field, shifts: [Shift]) -> Ticks? {
  digs = shifts.flat_map(shift => shift.filter(step => step.action == :dig))
  digs.map(step => field.deadlines[step.cell] - step.ends).min()
}

// Tries the rule of thumb, then again with stretches of the line's length over each divisor, and
// then every sharing and order.
fn share_out(field: Field, line: [Cell], policy: Policy, divisors: [Int]) -> Verdict {
  first_try = assign(field, line, policy)
  if first_try.late.is_empty() { return :in_time(first_try.shifts) }
  for divisor in divisors {
    limited = Policy { ..policy, stretch_limit: line.size.ceil_div(divisor), stops_when_late: true }
    shorter = reassign(field, line, first_try, limited) else continue
    if shorter.late.is_empty() { return :in_time(shorter.shifts) }
  }

  :in_time(sharing.find(field, line, policy.spare) else return :too_late(first_try))
}

// Assigns a line again under a lower limit on its stretches. It returns none if the first try is
// within that limit already, since the same schedule would come out.
fn reassign(field: Field, line: [Cell], first_try: Schedule, limited: Policy) -> Schedule? {
  if first_try.longest_stretch <= limited.stretch_limit { return none }
  assign(field, line, limited)
}

// ## The rule of thumb
// A way along a chain, through the urgent cell at `position`. `heading` is 1 or -1.
data Course { chain: read Chain, position: Int, heading: Int }

// The steps start with digging `first`, and leave out the walk there.
data Offer { crew: Size, first: Cell, steps: List<Step>, cell_count: Int, ends: Ticks }

type Scheduler {
  field: read Field,
  policy: Policy,
  is_waiting: List<Bool>,  // for each cell, whether it still needs a crew
  routes: List<Routes>,    // for each crew, from where its shift ends so far
  shifts: List<Shift>,
}

fn assign(field: Field, line: [Cell], policy: Policy) -> Schedule {
  scenario = field.scenario
  var scheduler = Scheduler {
    field,
    policy,
    is_waiting: List.filled(scenario.grid.size(), false),
    routes: scenario.crews.map(crew => Routes(field, crew, crew.start, crew.ready)),
    shifts: List.filled(scenario.crews.size, Shift()),
  }

  all_chains = chains.split(scenario.grid, line)
  var by_urgency = List<(Ticks, Size, Size)>()
  for number, chain in all_chains {
    for position, cell in chain.cells {
      scheduler.is_waiting[cell] = true
      by_urgency.push((field.latest_finish_of_all(cell, policy.spare), number, position))
    }
  }

  by_urgency.sort()

  var late = List<Cell>(), longest_stretch = 0
  for (_, number, position) in by_urgency {
    cell = all_chains[number].cells[position]
    if not scheduler.is_waiting[cell] { continue }
    if scheduler.best_offer(all_chains[number], position) is some(offer) {
      scheduler.commit(offer)
      longest_stretch = max(longest_stretch, offer.cell_count)
    } else {
      scheduler.is_waiting[cell] = false
      late.push(cell)
      if policy.stops_when_late { break }
    }
  }

  Schedule { shifts: take scheduler.shifts, late, longest_stretch }
}

// The longest stretch through a cell that any crew can dig, and of those, the first to be done.
fn Scheduler.best_offer(edit self, chain: Chain, position: Int) -> Offer? {
  var best: Offer? = none
  for crew in 0..@shifts.size {
    for heading in [1, -1] {
      for lead_in in 0..min(chain.cells.size, @policy.stretch_limit) {
        // If this start is too far back to get to the cell in time, so is any before it.
        offer = @offer(crew, Course { chain, position, heading }, lead_in) else break
        if best is some(other) and not offer.beats(other) { continue }
        best = offer
      }
    }
  }

  best
}

fn Offer.beats(self, other: Offer) -> Bool {
  (-@cell_count, @ends) < (-other.cell_count, other.ends)
}

// What a crew can dig if it starts `lead_in` cells before the urgent one, and goes on for as long
// as it's in time. It's none if that doesn't include the urgent cell.
fn Scheduler.offer(edit self, number: Size, course: Course, lead_in: Int) -> Offer? {
  scenario = @field.scenario
  crew = scenario.crews[number]
  first = try course.cell(-lead_in)
  if not @is_waiting[first] { return none }

  // There's no use in finding a route that leaves too little time to dig as far as the urgent cell.
  var latest_arrival = try @field.latest_finish(number, try course.cell(0), @policy.spare)
  for offset in -lead_in..=0 {
    latest_arrival -= paces.dig_ticks(scenario, crew, try course.cell(offset))
  }

  var time = try @routes[number].arrival(@field, first, latest_arrival)
  var steps = List<Step>(), previous = first, cell_count = 0
  while cell_count < min(course.chain.cells.size, @policy.stretch_limit) {
    cell = course.cell(cell_count - lead_in) else break
    arrives = time
      + if cell == first { 0 } else { paces.walk_ticks(scenario, crew, previous, cell) }
    finishes = arrives + paces.dig_ticks(scenario, crew, cell)
    latest_finish = @field.latest_finish(number, cell, @policy.spare) else break
    if not @is_waiting[cell] or finishes > latest_finish { break }
    if not @field.is_safe_walk(previous, cell, time, arrives) { break }

    if cell != first { steps.push(Step { action: :walk, cell, ends: arrives }) }
    steps.push(Step { action: :dig, cell, ends: finishes })
    time = finishes
    previous = cell
    cell_count += 1
  }

  if cell_count <= lead_in { return none }
  Offer { crew: number, first, steps, cell_count, ends: time }
}

fn Course.cell(self, offset: Int) -> Cell? { @chain.at(@position + @heading * offset) }

fn Scheduler.commit(edit self, offer: Offer) {
  @shifts[offer.crew].append(@routes[offer.crew].steps_to(@field, offer.first) + offer.steps)
  for step in offer.steps { @is_waiting[step.cell] = false }

  last = offer.steps.last() else panic("an offer digs at least one cell")
  @routes[offer.crew] = Routes(@field, @field.scenario.crews[offer.crew], last.cell, last.ends)
}
