import ./containment
import ./cuts { Cutter }
import ./diggable
import ./samples
import ./scenario { Scenario }

const relaxed = Policy { spare: 0, stretch_limit: 99 }

fn schedule_for(scenario: Scenario, line: [Cell], policy: Policy) -> Schedule {
  assign(samples.field(scenario), line, policy)
}

test "a crew walks to the line and digs along it" {
  found = schedule_for(samples.drawn(["*..CP", "....."]), [2, 7], relaxed)
  expect found.late == []
  expect found.shifts[0].map(step => (step.action, step.cell, step.ends))
    == [(:walk, 2, 60_00), (:dig, 2, 180_00), (:walk, 7, 240_00), (:dig, 7, 360_00)]
}

test "a cell that can't be dug with the time to spare is late" {
  scenario = samples.drawn(["*..CP"])
  expect schedule_for(scenario, [2], Policy { ..relaxed, spare: 720_00 }).late == []
  expect schedule_for(scenario, [2], Policy { ..relaxed, spare: 720_01 }).late == [2]
}

test "two crews finish what one can't" {
  expect schedule_for(samples.drawn(["*.CP", "^..^"]), [1, 5], relaxed).late == []
  expect schedule_for(samples.drawn(["*.CP", "..t^"]), [1, 4, 5], relaxed).late != []
  expect schedule_for(samples.drawn(["*.CP", "C.t^"]), [1, 4, 5], relaxed).late == []
}

test "an idle crew is brought in to widen the margin" {
  var scenario = samples.drawn(["*t.CP", "tt.C^"])
  for edit crew in scenario.crews { crew.dig_rates[0] = 180 }  // 20 minutes a cell
  field = samples.field(scenario)
  first = assign(field, [2, 7], relaxed).shifts
  expect first.count(shift => shift.is_empty()) == 1

  wider = with_most_spare(field, first)
  expect plan.line_of(wider) == [2, 7]
  expect wider.all(shift => not shift.is_empty())
  expect least_spare(field, wider) == 4200_00 - 300_00 - 60_00 - 1200_00
}

test "a short line ends up within a second of the widest margin that it could have" (seed: u64) {
  scenario = samples.either_kind(seed, 7)
  field = samples.field(scenario)
  is_diggable = diggable.spare_times(field).map(time => time is not none)
  proposal = Cutter(scenario).propose(is_diggable, 9) else return
  first = sharing.find(field, proposal.line, 0) else return
  spare = least_spare(field, with_most_spare(field, first)) else return
  expect sharing.find(field, proposal.line, spare + ticks_per_second + 1) is none
}

test "every cell is dug or late, and the shifts are accepted if what they dig holds" (
  seed: u64,
  spare: u8,
  longest: u8,
) {
  scenario = samples.either_kind(seed, 10)
  arrivals = samples.arrivals(scenario)
  field = Field(scenario, arrivals)
  is_diggable = diggable.spare_times(field).map(time => time is not none)
  proposal = Cutter(scenario).propose(is_diggable, 2) else return
  found = assign(field, proposal.line, Policy {
    spare: Int(spare) * ticks_per_second,
    stretch_limit: Int(longest) + 1,
  })

  expect (plan.line_of(found.shifts) + found.late).sorted() == proposal.line.sorted()

  // A late cell needn't open a way to a place, since a cut may also save other ground.
  holds = containment.burned_behind(scenario, plan.line_of(found.shifts)) is not none
  expect holds or not found.late.is_empty()
  expect (plan.accept(scenario, arrivals, found.shifts) is not none) == holds
}

test "a limit that every stretch is within changes nothing" (seed: u64) {
  scenario = samples.either_kind(seed, 10)
  field = samples.field(scenario)
  is_diggable = diggable.spare_times(field).map(time => time is not none)
  proposal = Cutter(scenario).propose(is_diggable, 2) else return
  free = assign(field, proposal.line, relaxed)
  limited = Policy { ..relaxed, stretch_limit: free.longest_stretch }
  expect assign(field, proposal.line, limited) == free
}

// The only way out is by (1,0), which the crew has to leave by minute 5.
test "a cell is late if its crew would be cut off, though the fire is far from it" {
  var scenario = samples.drawn(["*.C.P", "~+~~~"])
  scenario.crews[0].dig_rates[0] = 7200  // half a minute a cell
  scenario.crews[0].ready = 60_00
  expect schedule_for(scenario, [3], relaxed).late == []
  scenario.crews[0].ready = 60_01
  expect schedule_for(scenario, [3], relaxed).late == [3]
}
