// Finds each crew's ways out to a safety zone. The search isn't proved, so each walk that it finds
// is checked, and so is its finding that there's none.
import parallel
import ./crew_rules
import ./escape_bounds
import ./escape_times
import ./field { Field }
import ./plan { Step }
import ./routes
import ./scenario { Crew, Goal, Scenario, Ticks }
import ./stretches { Stretch }
import ./zones { ZoneNumber, Zones }

// The crew sets out as the step `from` ends. It takes no steps if it's in a zone already.
pub data WayOut { from: Step, steps: List<Step> }

pub fn WayOut.end(self) -> Step { @steps.last() else @from }
pub fn WayOut.takes(self) -> Ticks { @end().ends - @from.ends }

// A cell of several zones counts as the first one's.
pub fn WayOut.zone_reached(self, zones: Zones) -> ZoneNumber {
  zones.first_at(@end().cell) else panic("a way out ends in a zone")
}

// The same for the walk that a crew leaves by, where the zone that it returns to counts first.
pub fn WayOut.final_zone(self, zones: Zones, crew: Crew) -> ZoneNumber {
  if crew.return_to is some(zone) and @ends_in(zones, zone) { zone } else { @zone_reached(zones) }
}

fn WayOut.ends_in(self, zones: Zones, zone: ZoneNumber) -> Bool {
  claim result == zones.covers(zone, crew_rules.end_of(@from, @steps).cell)

  zones.has(zone, @end().cell)
}

pub data Retreat {
  from_digs: List<WayOut>,  // from each cell that the crew digs, in order
  last: WayOut?,            // the one that it leaves by, which is none if it's cut off at its start
}

// Of the ways out from a stretch's cells, the one that takes longest. A tie goes to the first dug.
pub fn Retreat.longest_from(self, stretch: Stretch) -> WayOut {
  ways = @from_digs.filter(way => stretch.digs.any(dig => dig.cell == way.from.cell))
  ways.min_by(way => -way.takes()) else panic("a stretch has a cell")
}

pub fn after(field: Field, arrivals: [Ticks?], crew: Crew, shift: [Step]) -> Retreat {
  claim is_sound(field.scenario, arrivals, crew, shift, result)

  scenario = field.scenario
  var from_digs = List<WayOut>()
  for at, walk in parallel.map(shift, step => walk_after_dig(field, crew, step)) {
    if shift[at].action != :dig { continue }
    way = WayOut { from: shift[at], steps: walk else panic("a cell is only dug with a way out") }
    if not is_safe(scenario, arrivals, crew, scenario.escape_goal(), way) {
      panic("a way out is safe, and within the limit")
    }

    from_digs.push(way)
  }

  from = shift.last() else Step { action: :walk, cell: crew.start, ends: crew.ready }
  last = way_back(field, arrivals, crew, from) else way_from(field, arrivals, crew, Goal {}, from)
  if last is none and not shift.is_empty() { panic("a shift ends with a dug cell") }
  Retreat { from_digs, last }
}

fn walk_after_dig(field: Field, crew: Crew, step: Step) -> List<Step>? {
  if step.action == :dig { routes.walk_to_zone(field, crew, Goal {}, step) } else { none }
}

// The walk to the zone that the crew returns to, if it has such a zone and can get there safely.
fn way_back(field: Field, arrivals: [Ticks?], crew: Crew, from: Step) -> WayOut? {
  way_from(field, arrivals, crew, Goal { zone: try crew.return_to }, from)
}

// The way out to a goal that has no limit.
fn way_from(field: Field, arrivals: [Ticks?], crew: Crew, goal: Goal, from: Step) -> WayOut? {
  require goal.limit is none
  claim match result {
    some(way) => {
      way.from == from
        and crew_rules.is_way_out(field.scenario, arrivals, crew, goal, from, way.steps)
    }
    none => not crew_rules.has_way_out(field.scenario, arrivals, crew, goal, from)
  }

  if routes.walk_to_zone(field, crew, goal, from) is some(steps) {
    way = WayOut { from, steps }
    if not is_safe(field.scenario, arrivals, crew, goal, way) { panic("a way out is safe") }
    return way
  }

  escapes = escape_times.search(field, crew, goal)
  if not escape_bounds.is_complete(field.scenario, arrivals, crew, goal, escapes)
      or escapes[from.cell].any(escape => from.ends <= escape.latest) {
    panic("a way out is found if there is one")
  }

  none
}

fn is_safe(scenario: Scenario, arrivals: [Ticks?], crew: Crew, goal: Goal, way: WayOut) -> Bool {
  claim result == crew_rules.is_way_out(scenario, arrivals, crew, goal, way.from, way.steps)

  if not scenario.is_in_goal(goal, way.end().cell) { return false }
  if goal.limit is some(most) and way.takes() > most { return false }
  for at, step in way.steps {
    previous = if at == 0 { way.from } else { way.steps[at - 1] }
    if step.action != :walk or not plan.can_take(scenario, crew, previous, step) { return false }
    if not plan.stays_clear(scenario, arrivals, previous, step) { return false }
  }

  true
}

// ## For the proof
// From each cell that it digs, the crew has a way out within the limit. It leaves by one from where
// its shift ends, unless it has no work and there's none from its start. That one is to the zone
// that it returns to, if any safe walk is.
pub spec fn is_sound(
  scenario: Scenario,
  arrivals: [Ticks?],
  crew: Crew,
  shift: [Step],
  retreat: Retreat,
) -> Bool {
  end = crew_rules.step_before(crew, shift, shift.size)
  every step in shift {
    if step.action == :dig { retreat.from_digs.any(way => way.from == step) }
  }
    and every way in retreat.from_digs {
      shift.has(way.from)
        and crew_rules.is_way_out(
          scenario,
          arrivals,
          crew,
          Goal { limit: scenario.longest_escape },
          way.from,
          way.steps,
        )
    }
    and match retreat.last {
      some(way) =>
        way.from == end and crew_rules.is_way_out(scenario, arrivals, crew, Goal {}, end, way.steps)
      none => shift.size == 0 and not crew_rules.has_way_out(scenario, arrivals, crew, Goal {}, end)
    }
    and if crew.return_to is some(zone) {
      if crew_rules.has_way_out(scenario, arrivals, crew, Goal { zone }, end) {
        retreat.last is some(way)
          and scenario.zones.covers(zone, crew_rules.end_of(end, way.steps).cell)
      }
    }
}
