// Puts answers into words, tables and maps.
import unicode { Align }
import ./drawing
import ./grid { Grid, sides }
import ./plan { Plan, Step }
import ./retreat { WayOut }
import ./scenario { Scenario, Ticks, ticks_per_minute, ticks_per_second }
import ./solution { Solution }
import ./stretches { Stretch }
import ./warnings { CrewWarning }
import ./zones { ZoneNumber }

type Hectares = Decimal(4)  // The last place is a square meter.

// The whole of what's printed.
pub fn write(solution: Solution, with_steps: Bool, with_arrivals: Bool) -> Text {
  var text = describe(solution)
  if with_steps and solution.answer is :found(plan) { text.add("\n{step_table(solution, plan)}") }

  if with_arrivals {
    text.add("\n{arrival_table(solution.scenario, solution.arrivals)}")
  }

  text
}

fn describe(solution: Solution) -> Text {
  proviso = if solution.scenario.has_zones() { " with a way out" } else { "" }
  match solution.answer {
    :found(plan) => describe_plan(solution, plan)
    :impossible(place) => """
      No line qualifies, and none is possible.
      The fire has a path to {solution.scenario.places[place].name} on which every cell is either protected or can't be dug in time{proviso}.
      That goes by the fire's arrival if nobody digs, with no credit for delaying it.
      {crew_warnings(solution)}
      """
    :not_found(miss) => """
      No line qualifies among those tried, though one that wasn't tried might.
      The closest left {miss.late_count} of its {miss.cell_count.with_noun("cell", "cells")} too late to dig{proviso}.
      {crew_warnings(solution)}
      """
  }
}

fn describe_plan(solution: Solution, plan: Plan) -> Text {
  scenario = solution.scenario
  line = solution.stretches()
  var text = summary(scenario, line)
  text.add("Area given up: {area(scenario, plan.burned_count())}.\n")
  if not line.is_empty() and solution.are_barriers_enough() {
    text.add(
      "The barriers already keep the fire from every place, so the line only saves ground.\n"
    )
  }

  if warnings.fire_reaches_edge(scenario, plan) {
    text.add("Warning: the fire reaches the map's edge, and nothing beyond it is counted.\n")
  }

  text.add(crew_warnings(solution))
  text.add("\n{drawing.draw(scenario, plan, line)}\n{drawing.legend(scenario)}\n")
  if not line.is_empty() { text.add("\n{stretch_table(scenario, line)}") }
  if way_out_table(solution, line) is some(ways_out) { text.add("\n{ways_out}") }
  text
}

fn summary(scenario: Scenario, line: [Stretch]) -> Text {
  digs = line.flat_map(stretch => copy stretch.digs)
  (some(finished), some(margin)) = (
    digs.map(dig => dig.finished).max(),
    digs.map(dig => dig.margin()).min(),
  ) else return "No digging is needed: the barriers already keep the fire from every place.\n"

  """
    Best line found: {length(scenario, digs.size)} ({digs.size.with_noun("cell", "cells")}), finished {clock(finished)} after ignition.
    Least margin: {clock(margin)}, where {clock(scenario.safety_margin)} is required.

    """
}

fn crew_warnings(solution: Solution) -> Text {
  var text = ""
  for number, crew in solution.scenario.crews {
    warning = warnings.for_crew(solution, number) else continue
    text.add("Warning: {crew.name} {wording(solution.scenario.zones.names, warning)}.\n")
  }

  text
}

fn wording(zone_names: [Text], warning: CrewWarning) -> Text {
  match warning {
    :no_way_out => "has no way out from its start"
    :cannot_get_back(wanted, reached) =>
      "can't get back to {zone_names[wanted]} safely, and ends in {zone_names[reached]}"
    :idle_on_burned_ground => "has no work, and is left on ground that's given up"
    :idle_beside_burned_ground => "has no work, and is left beside ground that's given up"
  }
}

fn stretch_table(scenario: Scenario, line: [Stretch]) -> Text {
  grid = scenario.grid
  var rows: List<List<Text>> = [
    [
      "", "Crew", "From", "To", "Length", "Start", "Finish", "Tightest", "Dug by", "Fire at",
      "Margin",
    ],
  ]
  for number, stretch in line {
    tightest = stretch.tightest()
    rows.push([
      drawing.name_of(number),
      scenario.crews[stretch.crew].name,
      grid.label(stretch.digs[0].cell),
      grid.label(stretch.last().cell),
      length(scenario, stretch.digs.size),
      clock(stretch.started),
      clock(stretch.last().finished),
      grid.label(tightest.cell),
      clock(tightest.finished),
      clock(tightest.fire_arrives),
      clock(tightest.margin()),
    ])
  }

  unicode.format_table(rows, List.filled(4, Align.left) + List.filled(7, Align.right))
}

// Each stretch's longest way out, and then the one that each crew leaves by. It's none if there
// would be no rows.
fn way_out_table(solution: Solution, line: [Stretch]) -> Text? {
  scenario = solution.scenario
  if not scenario.has_zones() { return none }

  var rows = List<List<Text>>()
  for number, stretch in line {
    longest = solution.retreats[stretch.crew].longest_from(stretch)
    zone = longest.zone_reached(scenario.zones)
    rows.push(way_out_row(scenario, drawing.name_of(number), stretch.crew, zone, longest))
  }

  for crew, retreat in solution.retreats {
    way = retreat.last else continue
    zone = way.final_zone(scenario.zones, scenario.crews[crew])
    rows.push(way_out_row(scenario, "End", crew, zone, way))
  }

  if rows.is_empty() { return none }
  rows.insert(0, ["Way out", "Crew", "From", "Zone", "Sets out", "Walk", "Route"])
  unicode.format_table(rows, [:left, :left, :left, :left, :right, :right, :left])
}

fn way_out_row(
  scenario: Scenario,
  title: Str,
  crew: Size,
  zone: ZoneNumber,
  way: WayOut,
) -> List<Text> {
  [
    title,
    scenario.crews[crew].name,
    scenario.grid.label(way.from.cell),
    scenario.zones.names[zone],
    clock(way.from.ends),
    clock(way.takes()),
    legs(scenario.grid, way),
  ]
}

// The straight legs of a walk, such as "2S 3E".
fn legs(grid: Grid, way: WayOut) -> Text {
  if way.steps.is_empty() { return "-" }
  headings = List.filled_by(way.steps.size, at => {
    from = if at == 0 { way.from.cell } else { way.steps[at - 1].cell }
    sides.first_where(side => grid.neighbor(from, side) == way.steps[at].cell)
      else panic("a step is to a cell that shares a side")
  })

  headings.chunks_by(heading => heading).map(leg => "{leg.size}{leg[0].letters}").join(" ")
}

fn length(scenario: Scenario, cell_count: Int) -> Text {
  "{(cell_count * scenario.cell_meters).with_commas()} m"
}

fn area(scenario: Scenario, cell_count: Int) -> Text {
  hectares = Hectares.units(cell_count * scenario.cell_meters * scenario.cell_meters)
  "{hectares.text().with_commas().without_trailing_zeros()} ha ({cell_count.with_noun("cell", "cells")})"
}

// Drops any fraction of a second.
fn clock(time: Ticks) -> Text {
  seconds = time / ticks_per_second
  "{seconds / 3600}:{(seconds / 60 % 60).zero_pad(2)}:{(seconds % 60).zero_pad(2)}"
}

expect clock(ticks_per_second - 1) == "0:00:00"
expect clock((100 * 3600 + 61) * ticks_per_second) == "100:01:01"

// A table of every step that each crew takes, so that a reader can check the plan by hand.
fn step_table(solution: Solution, plan: Plan) -> Text {
  var rows: List<List<Text>> = [["Crew", "Step", "Cell", "Done by", "Fire at", "Margin"]]
  for crew, shift in plan.shifts {
    for step in shift { rows.push(step_row(solution, crew, step.action.name, step)) }
    if solution.scenario.has_zones() and solution.retreats[crew].last is some(way) {
      for step in way.steps { rows.push(step_row(solution, crew, "leave", step)) }
    }
  }

  unicode.format_table(rows, List.filled(3, Align.left) + List.filled(3, Align.right))
}

fn step_row(solution: Solution, crew: Size, action: Str, step: Step) -> List<Text> {
  scenario = solution.scenario
  var row: List<Text> = [
    scenario.crews[crew].name,
    action,
    scenario.grid.label(step.cell),
    clock(step.ends),
  ]
  if solution.arrivals[step.cell] is some(time) { row += [clock(time), clock(time - step.ends)] }
  row
}

// A table of each cell's arrival time in whole minutes, rounded down.
fn arrival_table(scenario: Scenario, arrivals: [Ticks?]) -> Text {
  grid = scenario.grid
  var rows: List<List<Text>> = [["y\\x"] + List.filled_by(grid.width, x => "{x}")]
  for y in 0..grid.height {
    var row: List<Text> = ["{y}"]
    for arrival in arrivals[y * grid.width..(y + 1) * grid.width] {
      row.push(if arrival is some(time) { "{time / ticks_per_minute}" } else { "-" })
    }

    rows.push(row)
  }

  "Minutes until the fire arrives, if nobody digs (- is never):\n"
    + unicode.format_table(rows, List.filled(grid.width + 1, Align.right))
}
