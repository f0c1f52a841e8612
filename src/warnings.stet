// Decides what an answer warns of. report.stet has the words.
import ./crew_rules
import ./grid { Cell, Direction }
import ./plan { Plan }
import ./retreat { WayOut }
import ./scenario { Crew, Scenario }
import ./solution { Solution }
import ./zones { ZoneNumber, Zones }

pub type CrewWarning =
  | no_way_out
  | cannot_get_back(wanted: ZoneNumber, reached: ZoneNumber)
  | idle_on_burned_ground
  | idle_beside_burned_ground

// A crew gets one warning at most. Having no way out is the only one that's given without a line.
pub fn for_crew(solution: Solution, number: Size) -> CrewWarning? {
  scenario = solution.scenario
  crew = scenario.crews[number]
  if not scenario.has_zones() {
    :found(plan) = solution.answer else return none
    return if plan.shifts[number].is_empty() { for_idle_crew(scenario, plan, crew) } else { none }
  }

  way = solution.retreats[number].last else return :no_way_out
  if solution.answer is :found(_) { for_walk_back(scenario.zones, crew, way) } else { none }
}

fn for_walk_back(zones: Zones, crew: Crew, way: WayOut) -> CrewWarning? {
  wanted = try crew.return_to
  reached = way.final_zone(zones, crew)
  if reached == wanted { none } else { :cannot_get_back(wanted, reached) }
}

// Without zones nobody leaves, so a crew with no work stays at its start.
fn for_idle_crew(scenario: Scenario, plan: Plan, crew: Crew) -> CrewWarning? {
  if not is_threatened(scenario, plan, crew.start) { return none }
  if plan.is_burned[crew.start] { :idle_on_burned_ground } else { :idle_beside_burned_ground }
}

// Whether the fire comes to a cell in spite of the line, by the rule that working crews keep.
fn is_threatened(scenario: Scenario, plan: Plan, cell: Cell) -> Bool {
  require not scenario.has_zones(), cell < scenario.grid.size()
  claim result == any burning: Cell {
    plan.is_burned.get(burning) == true and crew_rules.threatens(scenario, burning, cell)
  }

  plan.is_burned[cell]
    or not scenario.can_burn(cell) and Direction.all.any(direction => {
      scenario.grid.neighbor(cell, direction) is some(beside) and plan.is_burned[beside]
    })
}

pub fn fire_reaches_edge(scenario: Scenario, plan: Plan) -> Bool {
  for cell, burns in plan.is_burned {
    if burns and scenario.grid.is_on_edge(cell) { return true }
  }

  false
}
