// Looks for the accepted line that gives up the least ground. It makes attempts at every distance
// from the fire, tries the short lines if those all fail, and then tightens the best line found.
import parallel
import ./attempt { Ban, Miss, Outcome, Tactic, Workable }
import ./containment
import ./cuts
import ./diggable
import ./escape_times
import ./field { Field }
import ./impossibility
import ./plan { Plan, Step }
import ./scenario { Scenario, Ticks, ticks_per_minute }
import ./schedule
import ./short_lines

// Distances in cells, for cuts that stay near the fire and for taking ground back.
const short_distances: [Int; 4] = [1, 2, 4, 8]

pub type Answer =
  | found(Plan)
  | impossible(place: Size)  // each cell of some path there is protected, or can't be dug in time
  | not_found(closest: Miss)

// A crew's work, which is nothing unless a line was found.
pub fn Answer.shift(self, crew: Size) -> [Step] {
  claim if self is :found(found) { result == found.shifts[crew] } else { result.size == 0 }

  if self is :found(found) { found.shifts[crew] } else { [] }
}

pub fn solve(field: Field, arrivals: [Ticks?]) -> Answer {
  claim if result is :found(found) { plan.is_sound(field.scenario, arrivals, found) }
  claim if result is :impossible(number) {
    field.scenario.places.get(number) is some(place)
      and impossibility.is_beyond_saving(field.scenario, arrivals, place)
  }

  scenario = field.scenario
  spare_times = diggable.spare_times(field)
  is_diggable = spare_times.map(spare => spare is not none)
  is_lost = cuts.lost_ground(scenario, is_diggable)
  if scenario.places.find_where(place => place.cells.any(cell => is_lost[cell])) is some(place) {
    earliest = scenario.crews.map(crew => diggable.earliest_times(field, crew))
    var escapes = List<escape_times.Table>()
    if scenario.has_zones() {
      escapes = scenario.crews.map(crew => escape_times.search(field, crew, scenario.escape_goal()))
    }

    if not impossibility.confirms(
      scenario,
      arrivals,
      earliest,
      is_diggable,
      scenario.places[place],
      escapes,
    ) {
      panic("a lost place can't be saved")
    }

    return :impossible(place)
  }

  // Wide cuts are slow, so they go second, when a line may be known that rules most of them out.
  var best = Outcome.no_cut
  for leeways in [copy short_distances[..], wide_leeways(scenario)] {
    best =
      best_of(parallel.map(tactics(leeways), tactic => sweep(field, spare_times, tactic, best)))
  }

  if best is :missed(_) { best = short_lines.best_or(best, field, is_diggable) }
  match best {
    :no_cut => panic("there's a cut unless a place is lost")
    :missed(miss) => :not_found(miss)
    :workable(first) => {
      shifts = schedule.with_most_spare(field, tighten(field, spare_times, first).shifts)
      :found(plan.accept(scenario, arrivals, shifts) else panic("a workable line is accepted"))
    }
  }
}

// Ties go to the first, so the answer is the same on any number of cores.
fn best_of(outcomes: [Outcome]) -> Outcome {
  outcomes.min_by(outcome => outcome.rank()) else panic("something was tried")
}

fn tactics(leeways: [Int]) -> List<Tactic> {
  leeways.flat_map(leeway => Ban.all.map(ban => Tactic { leeway, ban }))
}

// The last is the whole map, which finds the easiest line wherever it lies.
fn wide_leeways(scenario: Scenario) -> List<Int> {
  var leeways = List<Int>(), leeway = 16
  while leeway < max(scenario.grid.width, scenario.grid.height) / 2 {
    leeways.push(leeway)
    leeway *= 3
  }

  leeways + [scenario.grid.size()]
}

// A head start is the time to spare that a cell needs, if dug first, to be considered at all. The
// greater it is, the further from the fire the line lies.
fn head_starts(spare_times: [Ticks?]) -> List<Ticks> {
  most = spare_times.filter_map(spare => spare).max() else 0
  var all: List<Ticks> = [0], next = ticks_per_minute
  while next <= most {
    all.push(next)
    next += next / 2
  }

  all
}

// Makes an attempt with each head start, until that alone loses more ground than the best line.
fn sweep(field: Field, spare_times: [Ticks?], tactic: Tactic, take best: Outcome) -> Outcome {
  var previous_lost = 0
  for head_start in head_starts(spare_times) {
    is_diggable = spare_times.map(spare => spare is some(time) and time >= head_start)
    lost_count = cuts.lost_ground(field.scenario, is_diggable).count(is_lost => is_lost)
    if best.burns_less_than(lost_count) { break }

    // An attempt that starts from nearly the same ground would repeat the last one.
    if lost_count <= previous_lost + previous_lost / 8 { continue }
    previous_lost = lost_count
    attempt.improve(edit best, field, is_diggable, tactic)
  }

  best
}

// Takes ground back from behind a line and tries again, for as long as that finds a better one.
fn tighten(field: Field, spare_times: [Ticks?], take best: Workable) -> Workable {
  loop {
    starts = short_distances.map(depth => diggable_within(field.scenario, spare_times, best, depth))
    outcomes = parallel.map(tactics(short_distances), tactic => {
      var outcome = Outcome.workable(best)
      for is_diggable in starts { attempt.improve(edit outcome, field, is_diggable, tactic) }
      outcome
    })

    :workable(next) = best_of(outcomes) else panic("an outcome is only replaced by a better one")
    if next == best { return best }
    best = next
  }
}

// Flags the diggable cells that the line keeps, or that are up to `depth` steps behind it.
fn diggable_within(
  scenario: Scenario,
  spare_times: [Ticks?],
  workable: Workable,
  depth: Int,
) -> List<Bool> {
  var is_lost = containment.burned_behind(scenario, workable.line) else panic("a cut holds")
  for cell in cuts.fuel_near(scenario, workable.line, depth) { is_lost[cell] = false }
  List.filled_by(is_lost.size, cell => spare_times[cell] is not none and not is_lost[cell])
}
