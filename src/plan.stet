// Decides whether a line is accepted. The search may propose anything, and only `accept` makes a
// Plan. It shares none of the scheduler's arithmetic, so that a slip there can't pass here.
// With zones, retreat.stet then checks that its crews have their ways out.
import ./containment
import ./crew_rules
import ./grid { Cell, Direction, sides }
import ./scenario { Crew, MetersPerHour, Scenario, Ticks, ticks_per_hour }

// A crew walks into the next cell, or digs the one that it's in.
pub type Action = walk | dig

// A step begins when the one before it ends, and the first when the crew is ready.
pub data Step { action: Action, cell: Cell, ends: Ticks }

pub type Shift = List<Step>

// It has a shift for each of the scenario's crews, and a flag for each cell.
pub type Plan {
  pub readonly shifts: List<Shift>,
  pub readonly line: List<Cell>,
  pub readonly is_burned: List<Bool>,
}
  // The line is just what the shifts dig.
  claim every cell in @line { crew_rules.digs(@shifts, cell) }
  claim every shift in @shifts {
    every step in shift {
      if step.action == :dig { @line.has(step.cell) }
    }
  }

pub fn Plan.burned_count(self) -> Int { @is_burned.count(burns => burns) }

// The cells that are dug.
pub fn line_of(shifts: [Shift]) -> List<Cell> {
  claim every cell in result { crew_rules.digs(shifts, cell) }
  claim every shift in shifts {
    every step in shift {
      if step.action == :dig { result.has(step.cell) }
    }
  }

  var line = List<Cell>()
  for shift in shifts {
    for step in shift {
      if step.action == :dig { line.push(step.cell) }
    }
  }

  line
}

// Returns none unless the crews can work these shifts safely, and what they dig holds the fire.
pub fn accept(scenario: Scenario, arrivals: [Ticks?], shifts: [Shift]) -> Plan? {
  claim if result is some(plan) { plan.shifts == shifts and is_sound(scenario, arrivals, plan) }

  // No cell is dug, or walked into, later than the fire's arrival minus the safety margin.
  claim if result is not none {
    every shift in shifts {
      every step in shift {
        if arrivals.get(step.cell) is some(some(arrival)) {
          step.ends <= arrival - scenario.safety_margin
        }
      }
    }
  }

  // No crew starts early, or is in two places at once.
  claim if result is not none {
    shifts.size == scenario.crews.size and every number, shift in shifts {
      every at, step in shift {
        step.ends > if at == 0 { scenario.crews[number].ready } else { shift[at - 1].ends }
      }
    }
  }

  if shifts.size != scenario.crews.size { return none }
  for number, shift in shifts {
    if not can_work(scenario, arrivals, scenario.crews[number], shift) { return none }
  }

  line = line_of(shifts)
  is_protected = scenario.protected_cells()
  if Set.of(line).size != line.size or line.any(cell => is_protected[cell]) { return none }
  is_burned = try containment.burned_behind(scenario, line)
  Plan { shifts: copy shifts, line, is_burned }
}

// The crews can safely dig the line, which leaves the places alone and keeps the fire from them.
// The area given up is all that the fire can still reach, and nothing else.
pub spec fn is_sound(scenario: Scenario, arrivals: [Ticks?], plan: Plan) -> Bool {
  crew_rules.are_workable(scenario, arrivals, plan.shifts)
    and not crew_rules.digs_a_place(scenario, plan.shifts)
    and containment.holds(scenario, plan.line)
    and containment.is_burned_area(scenario, plan.line, plan.is_burned)
}

fn can_work(scenario: Scenario, arrivals: [Ticks?], crew: Crew, shift: [Step]) -> Bool {
  claim result == crew_rules.is_workable(scenario, arrivals, crew, shift)
  claim if result {
    every at, step in shift {
      step.ends > if at == 0 { crew.ready } else { shift[at - 1].ends }
        and if arrivals.get(step.cell) is some(some(arrival)) {
          step.ends <= arrival - scenario.safety_margin
        }
    }
  }

  start = Step { action: :walk, cell: crew.start, ends: crew.ready }
  if not shift.is_empty() and not is_clear(scenario, arrivals, start) { return false }
  for at, step in shift {
    previous = if at == 0 { start } else { shift[at - 1] }
    if not can_take(scenario, crew, previous, step) { return false }
    if not stays_clear(scenario, arrivals, previous, step) { return false }
  }

  true
}

pub fn can_take(scenario: Scenario, crew: Crew, previous: Step, step: Step) -> Bool {
  claim result == crew_rules.can_follow(scenario, crew, previous, step)

  ticks = least_ticks(scenario, crew, previous.cell, step.action, step.cell) else return false
  step.ends - previous.ends >= ticks
}

// The time that a step takes at the crew's full rate, or none if it can't take that step.
pub fn least_ticks(
  scenario: Scenario,
  crew: Crew,
  from: Cell,
  action: Action,
  cell: Cell,
) -> Ticks? {
  require from < scenario.ground.size
  claim every previous: Step, step: Step {
    if previous.cell == from and step.action == action and step.cell == cell {
      crew_rules.can_follow(scenario, crew, previous, step)
        == (result is some(ticks) and step.ends - previous.ends >= ticks)
    }
  }

  (scenario.cell_meters * ticks_per_hour).ceil_div(try rate_of(scenario, crew, from, action, cell))
}

// The crew's meters an hour for a step, or none if it can't take that step from where it is.
fn rate_of(
  scenario: Scenario,
  crew: Crew,
  from: Cell,
  action: Action,
  cell: Cell,
) -> MetersPerHour? {
  match action {
    :dig => {
      :fuel(fuel) = scenario.ground[from] else return none
      if cell == from { crew.dig_rates[fuel] } else { none }
    }
    :walk => {
      if not sides.any(side => scenario.grid.neighbor(from, side) == cell) { return none }
      match (scenario.ground[from], scenario.ground[cell]) {
        (_, :water) => none
        (:road, :road) => crew.road_rate
        else => crew.walk_rate
      }
    }
  }
}

// Whether the crew is also out of the cell where the step begins in time. That's at halfway.
pub fn stays_clear(scenario: Scenario, arrivals: [Ticks?], previous: Step, step: Step) -> Bool {
  claim result == crew_rules.is_safe_throughout(scenario, arrivals, previous, step)

  leaving = Step { ..previous, ends: (previous.ends + step.ends).ceil_div(2) }
  is_clear(scenario, arrivals, leaving) and is_clear(scenario, arrivals, step)
}

// Whether the step ends at least the safety margin ahead of the fire. A road or a rock never burns,
// but is no place to be once the fire is beside it, unless it's in a safety zone.
pub fn is_clear(scenario: Scenario, arrivals: [Ticks?], step: Step) -> Bool {
  require step.cell < scenario.grid.size()
  claim result == crew_rules.is_safe(scenario, arrivals, step.cell, step.ends)

  if is_too_soon(scenario, arrivals[step.cell], step) { return false }
  scenario.can_burn(step.cell)
    or scenario.zones.any_has(step.cell)
    or Direction.all.all(direction => {
      beside = scenario.grid.neighbor(step.cell, direction) else return true
      not is_too_soon(scenario, arrivals[beside], step)
    })
}

fn is_too_soon(scenario: Scenario, arrival: Ticks?, step: Step) -> Bool {
  arrival is some(at) and at - scenario.safety_margin < step.ends
}
