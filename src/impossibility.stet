// Confirms that no line at all could save a place. The search says which cells could be dug, and
// how soon each crew could be in each cell. This only checks that no crew could do better.
import ./containment
import ./crew_rules
import ./escape_bounds
import ./escape_times { Escape, Table }
import ./grid { Cell, Path, sides }
import ./plan { Action, Shift, Step }
import ./scenario { Crew, Place, Scenario, Ticks }

// `earliest` has a list for each crew, with a time for each cell that the crew can get to. With
// zones, `escapes` has a table for each crew too.
pub fn confirms(
  scenario: Scenario,
  arrivals: [Ticks?],
  earliest: [List<Ticks?>],
  is_diggable: [Bool],
  place: Place,
  escapes: [Table] = [],
) -> Bool {
  claim if result { is_beyond_saving(scenario, arrivals, place) }

  // The search leaves out what the fire never reaches, though a crew could dig that too.
  can_dig = List.filled_by(is_diggable.size, cell => is_diggable[cell] or arrivals[cell] is none)

  // A crew may also have the time to dig a protected cell, but no line includes one.
  is_protected = scenario.protected_cells()
  may_dig = List.filled_by(is_protected.size, cell => is_protected[cell] or can_dig[cell])
  for number, crew in scenario.crews {
    limits = Limits {
      earliest: earliest[number],
      may_dig,
      escapes: if scenario.has_zones() { escapes[number][..] } else { none },
    }

    if can_beat(scenario, arrivals, crew, limits) { return false }
  }

  line = flagged(can_dig)
  is_burned = containment.burned_area(scenario, line)
  lost = place.cells.first_where(cell => is_burned[cell]) else return false
  prove containment.can_reach(scenario, line, lost)
  prove every path: Path {
    if containment.is_fire_path(scenario, line, path) { is_unstoppable(scenario, arrivals, path) }
  } by {
    nobody_stops(scenario, arrivals, may_dig, line, path)
  }

  true
}

fn flagged(flags: [Bool]) -> List<Cell> {
  claim every cell, flag in flags {
    if flag { result.has(cell) }
  }

  var cells = List<Cell>()
  for cell, flag in flags {
    if flag { cells.push(cell) }
  }

  cells
}

// The most that one crew is said to be able to do.
data Limits { earliest: [Ticks?], may_dig: [Bool], escapes: [List<Escape>]? }

fn Limits.allow(self, step: Step) -> Bool {
  @earliest.get(step.cell) is some(some(time))
    and time <= step.ends
    and (step.action == :walk or @may_dig.get(step.cell) == true or @strands(step))
}

// Digging that leaves no way out doesn't count, so the limits needn't rule it out.
fn Limits.strands(self, step: Step) -> Bool {
  @escapes is some(escapes)
    and escapes.get(step.cell) is some(ways)
    and ways.all(escape => escape.latest < step.ends)
}

// Whether the crew's start is outside its limits, or one safe step would take it outside them, or
// they leave out one of its ways to a zone.
fn can_beat(scenario: Scenario, arrivals: [Ticks?], crew: Crew, limits: Limits) -> Bool {
  require limits.escapes is none or scenario.has_zones()
  claim result or digs_only(scenario, arrivals, crew, limits.may_dig)

  if limits.escapes is some(escapes) {
    if not escape_bounds.is_complete(scenario, arrivals, crew, scenario.escape_goal(), escapes) {
      return true
    }
  }

  start = Step { action: :walk, cell: crew.start, ends: crew.ready }
  if plan.is_clear(scenario, arrivals, start) and not limits.allow(start) { return true }
  for cell, earliest in limits.earliest {
    time = earliest else continue
    if can_beat_from(scenario, arrivals, crew, limits, cell, time) { return true }
  }

  prove every shift: [Step] {
    if crew_rules.is_workable(scenario, arrivals, crew, shift) {
      every at in 0..shift.size { limits.allow(shift[at]) }
    }
  } by {
    prove every at in 0..shift.size { limits.allow(shift[at]) } by {
      stays_within(scenario, arrivals, crew, limits, shift, at)
    }
  }

  false
}

fn can_beat_from(
  scenario: Scenario,
  arrivals: [Ticks?],
  crew: Crew,
  limits: Limits,
  from: Cell,
  time: Ticks,
) -> Bool {
  claim result or holds_from(scenario, arrivals, crew, limits, from, time)

  if can_beat_by(scenario, arrivals, crew, limits, from, time, :dig, from) { return true }
  sides.any(side => {
    to = scenario.grid.neighbor(from, side) else return false
    can_beat_by(scenario, arrivals, crew, limits, from, time, :walk, to)
  })
}

// Cells only ever become unsafe, so it's enough to try the step at the crew's full rate.
fn can_beat_by(
  scenario: Scenario,
  arrivals: [Ticks?],
  crew: Crew,
  limits: Limits,
  from: Cell,
  time: Ticks,
  action: Action,
  cell: Cell,
) -> Bool {
  claim result or every previous: Step, step: Step {
    if step.action == action
        and step.cell == cell
        and goes_on(scenario, arrivals, crew, from, time, previous, step) {
      limits.allow(step)
    }
  }

  ticks = plan.least_ticks(scenario, crew, from, action, cell) else return false
  earliest = Step { action: :walk, cell: from, ends: time }
  quickest = Step { action, cell, ends: time + ticks }
  plan.stays_clear(scenario, arrivals, earliest, quickest) and not limits.allow(quickest)
}

// ## For the proof
// The fire has a path to the place, and no way of working digs a cell of it.
pub spec fn is_beyond_saving(scenario: Scenario, arrivals: [Ticks?], place: Place) -> Bool {
  any path: Path {
    is_unstoppable(scenario, arrivals, path) and place.cells.any(cell => cell == path.end())
  }
}

pub spec fn is_unstoppable(scenario: Scenario, arrivals: [Ticks?], path: Path) -> Bool {
  containment.is_fire_path(scenario, [], path) and every shifts: [Shift] {
    if crew_rules.are_workable(scenario, arrivals, shifts)
        and crew_rules.leave_ways_out(scenario, arrivals, shifts)
        and not crew_rules.digs_a_place(scenario, shifts) {
      every i in 1..path.cells.size { not crew_rules.digs(shifts, path.cells[i]) }
    }
  }
}

spec fn digs_only(scenario: Scenario, arrivals: [Ticks?], crew: Crew, may_dig: [Bool]) -> Bool {
  every shift: [Step] {
    if crew_rules.is_workable(scenario, arrivals, crew, shift)
        and crew_rules.leaves_ways_out(scenario, arrivals, crew, shift) {
      every step in shift {
        if step.action == :dig { may_dig.get(step.cell) == true }
      }
    }
  }
}

spec fn goes_on(
  scenario: Scenario,
  arrivals: [Ticks?],
  crew: Crew,
  from: Int,
  time: Int,
  previous: Step,
  step: Step,
) -> Bool {
  previous.cell == from
    and previous.ends >= time
    and crew_rules.can_follow(scenario, crew, previous, step)
    and crew_rules.is_safe_throughout(scenario, arrivals, previous, step)
}

spec fn holds_from(
  scenario: Scenario,
  arrivals: [Ticks?],
  crew: Crew,
  limits: Limits,
  from: Int,
  time: Int,
) -> Bool {
  every previous: Step, step: Step {
    if goes_on(scenario, arrivals, crew, from, time, previous, step) { limits.allow(step) }
  }
}

proof fn stays_within(
  scenario: Scenario,
  arrivals: [Ticks?],
  crew: Crew,
  limits: Limits,
  shift: [Step],
  at: Int,
) {
  require crew_rules.is_workable(scenario, arrivals, crew, shift), 0 <= at < shift.size
  require limits.allow(crew_rules.step_before(crew, shift, 0))
  require every cell, earliest in limits.earliest {
    if earliest is some(time) { holds_from(scenario, arrivals, crew, limits, cell, time) }
  }

  claim limits.allow(shift[at])

  if at > 0 {
    stays_within(scenario, arrivals, crew, limits, shift, at - 1)
  }
}

proof fn nobody_stops(
  scenario: Scenario,
  arrivals: [Ticks?],
  may_dig: [Bool],
  line: [Cell],
  path: Path,
) {
  require every crew in scenario.crews { digs_only(scenario, arrivals, crew, may_dig) }
  require every cell, flag in may_dig {
    if flag { scenario.protects(cell) or line.any(dug => dug == cell) }
  }

  require containment.is_fire_path(scenario, line, path)
  claim is_unstoppable(scenario, arrivals, path)
}
