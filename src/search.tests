import random
import ./exhaustive
import ./grid { Cell }
import ./samples
import ./scenario { ticks_per_hour, ticks_per_second }

fn answer_for(scenario: Scenario) -> Answer {
  arrivals = samples.arrivals(scenario)
  solve(Field(scenario, arrivals), arrivals)
}

fn line_in(rows: [Str]) -> List<Cell> {
  :found(found) = answer_for(samples.drawn(rows)) else panic("no line was found")
  plan.line_of(found.shifts).sorted()
}

// How the search did on many scenarios, next to the exhaustive model.
data Tally { impossible: Int = 0, solvable: Int = 0, solved: Int = 0, matched: Int = 0 }

fn Tally.compare_with_model(edit self, scenario: Scenario) {
  answer = answer_for(scenario)
  least = exhaustive.least_burned(scenario) else {
    expect answer is not :found(_)
    if answer is :impossible(_) { @impossible += 1 }
    return
  }

  @solvable += 1
  expect answer is not :impossible(_)
  :found(found) = answer else return
  expect found.burned_count() >= least
  @solved += 1
  if found.burned_count() == least { @matched += 1 }
}

// Whether an attempt finds that a line works, if it has no other to propose.
fn is_taken(scenario: Scenario, line: [Cell]) -> Bool {
  arrivals = samples.arrivals(scenario)
  field = Field(scenario, arrivals)
  spare_times = diggable.spare_times(field)
  if line.any(cell => spare_times[cell] is none) { return false }

  var outcome = Outcome.no_cut
  is_diggable = List.filled_by(spare_times.size, cell => line.has(cell))
  attempt.improve(edit outcome, field, is_diggable, Tactic {
    leeway: scenario.grid.size(),
    ban: :late_cells,
  })

  :workable(workable) = outcome else return false
  expect plan.accept(scenario, arrivals, workable.shifts) is some(accepted)
    and accepted.line.sorted() == line.sorted()
  true
}

// A cut through a random two thirds of the cells that could be dug.
fn any_line(scenario: Scenario, seed: u64) -> List<Cell>? {
  var rng = random.new(seed)
  spare_times = diggable.spare_times(samples.field(scenario))
  is_diggable = spare_times.map(spare => spare is not none and rng.below(3) > 0)
  (try cuts.Cutter(scenario).propose(is_diggable, scenario.grid.size())).line
}

// Sets the safety margin to one that doesn't pass, though one that's `step` less does, or to 0.
fn raise_margin(edit scenario: Scenario, step: Ticks, passes: fn(Scenario) -> Bool) {
  var passed = -1, failed = 1000 * ticks_per_hour / step
  while failed - passed > 1 {
    middle = (passed + failed) / 2
    scenario.safety_margin = middle * step
    if passes(scenario) { passed = middle } else { failed = middle }
  }

  scenario.safety_margin = failed * step
}

// ## Drawn maps
test "the line is as close to the fire as the crew can manage" {
  expect line_in(["*..CP"]) == [1]
  expect line_in(["*...CP"]) == [1]
  expect line_in(["*....CP"]) == [2]
}

test "a fire in the open is ringed" {
  expect line_in(["tttttP", "tttttt", "tt*ttC", "tttttt", "tttttC"]).size == 8
}

test "where barriers hold the fire already, a line is dug only if it saves ground" {
  expect line_in(["*..~CP"]) == []
  expect line_in(["*..=CP"]) == [1]
}

test "a cell that would shield no fuel isn't dug, even with time to spare" {
  scenario = samples.drawn(["*t", "Ct", "P^"])
  :found(found) = answer_for(scenario) else panic("no line was found")
  expect plan.line_of(found.shifts).sorted() == [2, 3]
  expect found.burned_count() == 2

  last = found.shifts[0].last() else panic("the crew digs")
  longer = found.shifts[0] + [
    plan.Step { action: :walk, cell: 1, ends: last.ends + 60_00 },
    plan.Step { action: :dig, cell: 1, ends: last.ends + 420_00 },
  ]
  expect plan.accept(scenario, samples.arrivals(scenario), [longer])?.burned_count() == 1
}

test "every dug cell shields some fuel" (seed: u64) {
  scenario = samples.either_kind(seed, 10)
  :found(found) = answer_for(scenario) else return
  line = plan.line_of(found.shifts)
  var kept = List<Cell>()
  for cell, ground in scenario.ground {
    if ground is :fuel(_) and not found.is_burned[cell] and not line.has(cell) { kept.push(cell) }
  }

  expect line.all(cell => kept.any(other => exhaustive.are_touching(scenario, cell, other)))
}

test "a line is impossible if nobody can get ahead of the fire" {
  expect answer_for(samples.drawn(each(["P~*.P..C"], ["P~*.P"]))) is :impossible(1)
}

test "a line is impossible if the crews can only dig where the fire never comes" {
  expect answer_for(samples.drawn(["P*~.C"])) is :impossible(0)
}

// The fire is in the crew's cell at minute 10. Only the timber can be dug in time, and the crew is
// out of its own cell once it's halfway there.
test "a slow crew isn't sent on a walk that the fire would overtake" {
  var scenario = samples.drawn(["*CtP"])
  scenario.crews[0].ready = 240_00
  scenario.crews[0].walk_rate = 180  // It's out at minute 14.
  expect answer_for(scenario) is :impossible(0)
  scenario.crews[0].walk_rate = 1799
  expect answer_for(scenario) is :impossible(0)
  scenario.crews[0].walk_rate = 1800  // It's out at minute 5, with just the safety margin.
  expect answer_for(scenario) is :found(_)
}

test "the place that's named is one that's lost" {
  expect answer_for(samples.drawn(["P.C.t*P"])) is :impossible(1)
  expect answer_for(samples.drawn(["P*t.C.P"])) is :impossible(0)
}

test "when each cell could be dug but not all of them, none is found" {
  var scenario = samples.drawn(["..P", "*CP", "..P"])
  scenario.safety_margin = 450_00
  expect answer_for(scenario) is :not_found(Miss { late_count: 1, .. })
}

test "the line moves back to where the crew has a way out within the limit" {
  var scenario = samples.drawn(["*t..C.P+"])
  expect answer_for(scenario) is :found(found) and found.line == [1]
  scenario.longest_escape = 240_00
  expect answer_for(scenario) is :found(found) and found.line == [3]
  scenario.longest_escape = 119_99
  expect answer_for(scenario) is :impossible(0)
}

test "a line is impossible if the crew is cut off from every zone" {
  expect answer_for(samples.drawn(["*t.CP+"])) is :found(_)
  expect answer_for(samples.drawn([each("*t.CP~+", "+*t.CP")])) is :impossible(0)
}

test "tightening pulls a loose line in, over several passes" {
  scenario = samples.drawn(["*ttttttttttttttttttCP"])
  field = samples.field(scenario)
  loose = Workable { burned_count: 19, line: [19], shifts: [] }
  expect tighten(field, diggable.spare_times(field), loose).line == [1]
}

// ## Against the exhaustive model
// The search needn't find the best line, so this also notices if it gets worse at that.
test "on small maps, answers are sound and mostly as good as the model's" {
  set_time_limit(120s)
  var tally = Tally {}
  for seed in 0..600 {
    scenario = samples.shuffled(u64(seed), 4)
    if scenario.grid.size() > 12 { continue }  // The model's time doubles with each cell.
    tally.compare_with_model(scenario)
  }

  expect tally.solvable > 100
  expect tally.solved == tally.solvable
  expect tally.matched * 100 >= tally.solvable * 95
}

// Here the search misses a line now and then, since it gives each crew the most urgent cell
// first and bans what's then late. It has to say that it found none, and never that there is none.
test "answers are sound with several places, wide ones or a protected edge, at any pace" {
  set_time_limit(120s)
  var edge = Tally {}, several = Tally {}, wide = Tally {}, single = Tally {}
  for seed in 0..5000 {
    scenario = samples.varied(u64(seed), 7)
    if exhaustive.unprotected_fuel_count(scenario) > 10 { continue }
    if scenario.places[0].name == samples.edge_name {
      edge.compare_with_model(scenario)
    } else if scenario.places.size > 1 {
      several.compare_with_model(scenario)
    } else if scenario.places[0].cells.size > 1 {
      wide.compare_with_model(scenario)
    } else {
      single.compare_with_model(scenario)
    }
  }

  for tally in [edge, several, wide, single] {
    expect tally.impossible > 50 and tally.solvable > 50
    expect tally.matched * 100 >= tally.solvable * 95
  }
}

test "with zones, answers are sound and mostly as good as the model's" {
  set_time_limit(120s)
  var limited = Tally {}, unlimited = Tally {}
  for seed in 0..4000 {
    scenario = samples.with_zones(samples.varied(u64(seed), 7), u64(seed))
    if exhaustive.unprotected_fuel_count(scenario) > 10 { continue }
    if scenario.longest_escape is none {
      unlimited.compare_with_model(scenario)
    } else {
      limited.compare_with_model(scenario)
    }
  }

  for tally in [limited, unlimited] {
    expect tally.impossible > 200 and tally.solvable > 200
    expect tally.solved * 100 >= tally.solvable * 99
    expect tally.matched * 100 >= tally.solvable * 95
  }
}

// ## Short lines
// Each line is compared with the model at the tick where a stricter margin gets it turned down.
test "a line of up to six cells is only turned down if no sharing or order digs it in time" {
  set_time_limit(120s)
  var counts = [0; 7]
  for seed in 0..8000 {
    var scenario = samples.varied(u64(seed), 8)
    if seed % 2 == 0 { scenario = samples.with_zones(scenario, u64(seed)) }
    scenario.safety_margin = 0
    line = any_line(scenario, u64(seed)) else continue
    if not (2 <= line.size <= 6) { continue }

    raise_margin(edit scenario, 1, stricter => is_taken(stricter, line))
    expect not exhaustive.can_be_dug(scenario, line)
    if scenario.safety_margin > 0 { counts[line.size] += 1 }
  }

  expect counts[2..].all(count => count >= 10)
}

test "when no line is found on a ridge, its gaps can't be dug in time" {
  set_time_limit(120s)
  var found_count = 0
  for seed in 0..150 {
    (drawn, gaps) = samples.ridge(u64(seed))
    var scenario = drawn
    raise_margin(edit scenario, ticks_per_minute, stricter => answer_for(stricter) is :found(_))
    expect not exhaustive.can_be_dug(scenario, gaps)
    if scenario.safety_margin > 0 { found_count += 1 }
  }

  expect found_count > 50
}

test "when no line is found on a small map, none of up to six cells can be dug in time" {
  set_time_limit(120s)
  var tried_count = 0
  for seed in 0..3000 {
    var scenario = samples.varied(u64(seed), 7)
    if seed % 2 == 0 { scenario = samples.with_zones(scenario, u64(seed)) }
    if exhaustive.unprotected_fuel_count(scenario) > 14 { continue }
    raise_margin(edit scenario, ticks_per_second, stricter => answer_for(stricter) is :found(_))
    if answer_for(scenario) is not :not_found(_) { continue }

    tried_count += 1
    for line in exhaustive.shared_sets(
      scenario,
      List.filled_by(scenario.grid.size(), cell => Cell(cell)),
    ) {
      expect u64(line).count_ones() > 6 or exhaustive.burned_with(scenario, line) is none
    }
  }

  expect tried_count > 100
}
