// What a crew can safely do, as NOTES.md's rules 3 to 5 give it. These definitions are for
// claims, and share nothing with the code that checks a shift or with the code that plans one.
import ./grid { Cell }
import ./plan { Shift, Step }
import ./scenario { Crew, Goal, Scenario, Ticks, ticks_per_hour }

// There's a shift for each crew, which that crew can work safely.
pub spec fn are_workable(scenario: Scenario, arrivals: [Ticks?], shifts: [Shift]) -> Bool {
  shifts.size == scenario.crews.size and every number, shift in shifts {
    is_workable(scenario, arrivals, scenario.crews[number], shift)
  }
}

pub spec fn is_workable(scenario: Scenario, arrivals: [Ticks?], crew: Crew, shift: [Step]) -> Bool {
  (shift.size == 0 or is_safe(scenario, arrivals, crew.start, crew.ready))
    and every at, step in shift {
      can_follow(scenario, crew, step_before(crew, shift, at), step)
        and is_safe_throughout(scenario, arrivals, step_before(crew, shift, at), step)
    }
}

// Before its first step, a crew is at its start from when it's ready.
pub spec fn step_before(crew: Crew, shift: [Step], at: Int) -> Step {
  shift.get(at - 1) else Step { action: :walk, cell: crew.start, ends: crew.ready }
}

// A crew digs the fuel that it's in, or walks to a cell that shares a side with that one and isn't
// water. It does neither faster than its rate.
pub spec fn can_follow(scenario: Scenario, crew: Crew, previous: Step, step: Step) -> Bool {
  ticks = step.ends - previous.ends
  match step.action {
    :dig => {
      step.cell == previous.cell
        and scenario.ground.get(step.cell) is some(:fuel(fuel))
        and crew.dig_rates.get(fuel) is some(rate)
        and covers_a_cell(scenario, rate, ticks)
    }
    :walk => {
      is_on_road = scenario.ground.get(previous.cell) is some(:road)
        and scenario.ground.get(step.cell) is some(:road)
      scenario.grid.shares_side(previous.cell, step.cell)
        and scenario.ground.get(step.cell) is some(:fuel(_) | :road | :rock)
        and covers_a_cell(scenario, if is_on_road { crew.road_rate } else { crew.walk_rate }, ticks)
    }
  }
}

pub spec fn covers_a_cell(scenario: Scenario, meters_per_hour: Int, ticks: Int) -> Bool {
  ticks * meters_per_hour >= scenario.cell_meters * ticks_per_hour
}

// A crew is in the cell where a step begins until halfway, and then in the one where it ends.
pub spec fn is_safe_throughout(
  scenario: Scenario,
  arrivals: [Ticks?],
  previous: Step,
  step: Step,
) -> Bool {
  is_safe(scenario, arrivals, previous.cell, (previous.ends + step.ends).ceil_div(2))
    and is_safe(scenario, arrivals, step.cell, step.ends)
}

// At that time, the fire is at least the safety margin from everywhere that threatens the cell.
pub spec fn is_safe(scenario: Scenario, arrivals: [Ticks?], cell: Int, time: Int) -> Bool {
  every burning: Cell {
    if threatens(scenario, burning, cell) and arrivals.get(burning) is some(some(arrival)) {
      time <= arrival - scenario.safety_margin
    }
  }
}

// Fire threatens the cell that it's in, and any road or rock that it touches outside a zone.
pub spec fn threatens(scenario: Scenario, burning: Int, cell: Int) -> Bool {
  is_exposed = not scenario.has_fuel_at(cell) and not scenario.has_zone_at(cell)
  burning == cell or (is_exposed and scenario.grid.touches(cell, burning))
}

pub spec fn digs(shifts: [Shift], cell: Int) -> Bool {
  shifts.any(shift => shift.any(step => step.action == :dig and step.cell == cell))
}

pub spec fn digs_a_place(scenario: Scenario, shifts: [Shift]) -> Bool {
  shifts.any(shift => shift.any(step => step.action == :dig and scenario.protects(step.cell)))
}

// ## Ways out
// With zones, a crew has a way out within the limit as it finishes each cell that it digs.
pub spec fn leave_ways_out(scenario: Scenario, arrivals: [Ticks?], shifts: [Shift]) -> Bool {
  every number, shift in shifts {
    scenario.crews.get(number) is some(crew) and leaves_ways_out(scenario, arrivals, crew, shift)
  }
}

pub spec fn leaves_ways_out(
  scenario: Scenario,
  arrivals: [Ticks?],
  crew: Crew,
  shift: [Step],
) -> Bool {
  every step in shift {
    if step.action == :dig and scenario.has_zones() {
      has_way_out(scenario, arrivals, crew, Goal { limit: scenario.longest_escape }, step)
    }
  }
}

// Setting out as the step `from` ends, the crew can walk safely to a zone that meets the goal.
pub spec fn has_way_out(
  scenario: Scenario,
  arrivals: [Ticks?],
  crew: Crew,
  goal: Goal,
  from: Step,
) -> Bool {
  any walk: [Step] { is_way_out(scenario, arrivals, crew, goal, from, walk) }
}

pub spec fn is_way_out(
  scenario: Scenario,
  arrivals: [Ticks?],
  crew: Crew,
  goal: Goal,
  from: Step,
  walk: [Step],
) -> Bool {
  scenario.has_zone_at(end_of(from, walk).cell)
    and (if goal.zone is some(zone) { scenario.zones.covers(zone, end_of(from, walk).cell) })
    and is_within(goal.limit, end_of(from, walk).ends - from.ends)
    and every at, step in walk {
      is_safe_walk(scenario, arrivals, crew, walk.get(at - 1) else from, step)
    }
}

pub spec fn end_of(from: Step, walk: [Step]) -> Step { walk.last() else from }

pub spec fn is_within(limit: Ticks?, ticks: Int) -> Bool {
  if limit is some(most) { ticks <= most }
}

pub spec fn is_safe_walk(
  scenario: Scenario,
  arrivals: [Ticks?],
  crew: Crew,
  previous: Step,
  step: Step,
) -> Bool {
  step.action == :walk
    and can_follow(scenario, crew, previous, step)
    and is_safe_throughout(scenario, arrivals, previous, step)
}
