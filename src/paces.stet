// How long a crew takes over one cell. plan.stet works this out by itself, to check what's planned.
import ./grid { Cell }
import ./scenario { Crew, MetersPerHour, Scenario, Ticks, ticks_per_hour }

// Rounding up errs toward a slow crew, which is the safe side.
pub fn ticks_at(scenario: Scenario, rate: MetersPerHour) -> u32 {
  u32((scenario.cell_meters * ticks_per_hour).ceil_div(rate))
}

pub fn dig_ticks(scenario: Scenario, crew: Crew, cell: Cell) -> Ticks {
  :fuel(fuel) = scenario.ground[cell] else panic("only fuel is dug")
  ticks_at(scenario, crew.dig_rates[fuel])
}

pub fn walk_ticks(scenario: Scenario, crew: Crew, from: Cell, to: Cell) -> Ticks {
  ticks_at(scenario, if is_on_road(scenario, from, to) { crew.road_rate } else { crew.walk_rate })
}

pub fn is_on_road(scenario: Scenario, from: Cell, to: Cell) -> Bool {
  scenario.ground[from] is :road and scenario.ground[to] is :road
}
