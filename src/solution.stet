// A scenario with its answer. The report takes nothing else, and only `Solution.new` makes one, so
// the claims here hold for every answer that's printed. They join those of the other modules.
import ./containment
import ./crew_rules
import ./field { Field }
import ./fire { Hop, Route }
import ./grid { Cell, Path }
import ./impossibility
import ./plan { Shift, Step }
import ./retreat { Retreat, WayOut }
import ./scenario { Goal, Scenario, Ticks }
import ./search { Answer }
import ./spread { Spread }
import ./stretches { Dig, Stretch }

pub type Solution {
  pub readonly scenario: read Scenario,
  pub readonly spread: Spread,
  pub readonly arrivals: List<Ticks?>,
  pub readonly answer: Answer,
  pub readonly retreats: List<Retreat>,  // one for each crew if there are zones, and otherwise none
}
  claim fire.are_exact(@scenario, @spread, @arrivals)
  claim if @answer is :found(found) { plan.is_sound(@scenario, @arrivals, found) }
  claim if @answer is :impossible(number) {
    @scenario.places.get(number) is some(place)
      and impossibility.is_beyond_saving(@scenario, @arrivals, place)
  }
  claim @retreats.size == if @scenario.has_zones() { @scenario.crews.size } else { 0 }
  claim every number, ways in @retreats {
    retreat.is_sound(@scenario, @arrivals, @scenario.crews[number], @answer.shift(number), ways)
  }

pub fn Solution.new(scenario: Scenario) -> Solution {
  claim identical(result.scenario, scenario), result.spread == Spread(scenario)

  spread = Spread(scenario)
  arrivals = fire.arrival_times(scenario, spread)
  field = Field(scenario, arrivals)
  answer = search.solve(field, arrivals)

  var retreats = List<Retreat>()
  if scenario.has_zones() {
    for number, crew in scenario.crews {
      retreats.push(retreat.after(field, arrivals, crew, answer.shift(number)))
    }
  }

  Solution { scenario, spread, arrivals, answer, retreats }
}

// Whether the fire would reach no place, even if nobody dug.
pub fn Solution.are_barriers_enough(self) -> Bool {
  @scenario.places.all(place => place.cells.all(cell => @arrivals[cell] is none))
}

// The stretches of the line that was found, if any.
pub fn Solution.stretches(self) -> List<Stretch> {
  claim every stretch in result {
    every dig in stretch.digs { has_true_margin(self, dig) }
  }

  claim if @answer is :found(found) {
    every crew, shift in found.shifts {
      every step in shift {
        if step.action == :dig { stretches.lists(result, crew, step) }
      }
    }
  }

  :found(found) = @answer else return []
  stretches.of(@scenario, @arrivals, found)
}

// The fire can get to the cell at just the time given, and by no route any sooner. That's at least
// the safety margin after it's dug.
spec fn has_true_margin(solution: Solution, dig: Dig) -> Bool {
  scenario = solution.scenario
  dig.finished + scenario.safety_margin <= dig.fire_arrives
    and fire.can_make(scenario, solution.spread, dig.cell, dig.fire_arrives)
    and every route: Route {
      if fire.is_route(scenario, route.hops) and fire.end_of(scenario, route.hops) == dig.cell {
        fire.duration_of(solution.spread, route.hops) >= dig.fire_arrives
      }
    }
}

// ## The harm that never happens
// These are about every way that the fire could run, and don't mention the table of arrival times.

// However the fire runs, at every moment of a shift it's at least the safety margin from the cell
// that the crew is in, or from beside that cell if it's a road or a rock outside a zone.
pub proof fn no_crew_is_caught(solution: Solution, route: Route) {
  require fire.is_route(solution.scenario, route.hops)
  claim if solution.answer is :found(found) {
    every number, shift in found.shifts {
      crew = solution.scenario.crews[number]
      (shift.size == 0 or is_ahead_of(solution, route.hops, crew.start, crew.ready))
        and every step in shift { is_ahead_of(solution, route.hops, step.cell, step.ends) }
    }
  }

  claim if solution.answer is :found(found) {
    every number, shift in found.shifts {
      every at, step in shift {
        previous = crew_rules.step_before(solution.scenario.crews[number], shift, at)
        every time in previous.ends..=step.ends {
          is_ahead_of(solution, route.hops, cell_during(previous, step, time), time)
        }
      }
    }
  }
}

// With zones, from each cell that a crew digs, it can walk to one within the limit. However the
// fire runs, the crew keeps the safety margin at every moment of that walk.
pub proof fn no_crew_is_cut_off(solution: Solution, route: Route) {
  require fire.is_route(solution.scenario, route.hops), solution.scenario.has_zones()
  claim if solution.answer is :found(found) {
    every number, shift in found.shifts {
      every step in shift {
        if step.action == :dig {
          solution.retreats[number].from_digs.any(way => {
            way.from == step
              and gets_clear(solution, route.hops, way)
              and if solution.scenario.longest_escape is some(limit) {
                (way.steps.last() else step).ends <= step.ends + limit
              }
          })
        }
      }
    }
  }

  prove every ways in solution.retreats {
    every way in ways.from_digs { gets_clear(solution, route.hops, way) }
  }
}

// With zones, each crew gets safely to one from where its work ends. Otherwise it has no work, and
// no walk at all would get it there from its start.
pub proof fn no_crew_is_left_behind(solution: Solution, route: Route) {
  require fire.is_route(solution.scenario, route.hops), solution.scenario.has_zones()
  claim every number, crew in solution.scenario.crews {
    start = Step { action: :walk, cell: crew.start, ends: crew.ready }
    last_work = if solution.answer is :found(found) { found.shifts[number].last() } else { none }
    match solution.retreats[number].last {
      some(way) => way.from == (last_work else start) and gets_clear(solution, route.hops, way)
      none => {
        last_work is none
          and not crew_rules.has_way_out(solution.scenario, solution.arrivals, crew, Goal {}, start)
      }
    }
  }
}

// A crew only ends outside the zone that it returns to if no safe walk at all, of any length, would
// get it there from where its work ends.
pub proof fn no_crew_is_kept_from_its_zone(solution: Solution, number: Size, walk: [Step]) {
  require solution.scenario.has_zones(), number < solution.scenario.crews.size
  claim if solution.scenario.crews[number].return_to is some(zone) {
    crew = solution.scenario.crews[number]
    start = Step { action: :walk, cell: crew.start, ends: crew.ready }
    last_work = if solution.answer is :found(found) { found.shifts[number].last() } else { none }
    from = last_work else start
    if crew_rules.is_way_out(solution.scenario, solution.arrivals, crew, Goal {}, from, walk)
        and solution.scenario.zones.covers(zone, (walk.last() else from).cell) {
      solution.retreats[number].last is some(way)
        and solution.scenario.zones.covers(zone, (way.steps.last() else from).cell)
    }
  }
}

spec fn gets_clear(solution: Solution, route: [Hop], way: WayOut) -> Bool {
  solution.scenario.has_zone_at((way.steps.last() else way.from).cell)
    and every at, step in way.steps {
      previous = way.steps.get(at - 1) else way.from
      every time in previous.ends..=step.ends {
        is_ahead_of(solution, route, cell_during(previous, step, time), time)
      }
    }
}

// A walk is half in each of its two cells, as a step of the fire is.
spec fn cell_during(previous: Step, step: Step, time: Int) -> Int {
  if time - previous.ends <= step.ends - time { previous.cell } else { step.cell }
}

spec fn is_ahead_of(solution: Solution, route: [Hop], cell: Int, time: Int) -> Bool {
  if crew_rules.threatens(solution.scenario, fire.end_of(solution.scenario, route), cell) {
    time + solution.scenario.safety_margin <= fire.duration_of(solution.spread, route)
  }
}

// However the fire runs toward a place, it meets a cell that was finished the safety margin before.
pub proof fn no_place_burns(solution: Solution, route: Route) {
  require fire.is_route(solution.scenario, route.hops)
  require solution.scenario.protects(fire.end_of(solution.scenario, route.hops))
  claim if solution.answer is :found(found) { is_stopped(solution, found.shifts, route.hops) }

  if solution.answer is :found(found) { passes_if_not_stopped(solution, found, route.hops) }
}

spec fn is_stopped(solution: Solution, shifts: [Shift], route: [Hop]) -> Bool {
  hop = route.last() else return false
  in_time = fire.duration_of(solution.spread, route) - solution.scenario.safety_margin
  is_stopped(solution, shifts, route[..route.size - 1]) or shifts.any(shift => {
    shift.any(step => step.action == :dig and step.cell == hop.to and step.ends <= in_time)
  })
}

proof fn passes_if_not_stopped(solution: Solution, found: plan.Plan, route: [Hop]) {
  require solution.answer is :found(chosen) and identical(chosen, found)
  require fire.is_route(solution.scenario, route)
  claim is_stopped(solution, found.shifts, route)
    or containment.can_reach(solution.scenario, found.line, fire.end_of(solution.scenario, route))

  scenario = solution.scenario
  if route.last() is some(hop) {
    passes_if_not_stopped(solution, found, route[..route.size - 1])
    no_crew_is_caught(solution, Route { hops: route })
    if not is_stopped(solution, found.shifts, route) {
      prove not crew_rules.digs(found.shifts, hop.to)
      prove every path: Path {
        if containment.is_fire_path(scenario, found.line, path) and path.end() == hop.from {
          containment.can_reach(scenario, found.line, hop.to)
        }
      } by {
        prove containment.is_fire_path(scenario, found.line, Path { cells: path.cells + [hop.to] })
      }
    }
  } else {
    prove containment.is_fire_path(scenario, found.line, Path { cells: [scenario.ignition] })
  }
}
