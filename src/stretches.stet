// Groups a plan's cells into stretches, each of which one crew digs without a break.
import ./grid { Cell }
import ./plan { Plan, Step }
import ./scenario { Scenario, Ticks }

pub data Dig { cell: Cell, finished: Ticks, fire_arrives: Ticks }

pub fn Dig.margin(self) -> Ticks {
  claim @finished + result == @fire_arrives

  @fire_arrives - @finished
}

pub data Stretch { crew: Size, started: Ticks, digs: List<Dig> }

pub fn Stretch.last(self) -> Dig { @digs[@digs.size - 1] }

// The cell with the least margin, which is the stretch's own.
pub fn Stretch.tightest(self) -> Dig {
  claim @digs.has(result)
  claim every dig in @digs { result.margin() <= dig.margin() }

  @digs.min_by(dig => dig.margin()) else panic("a stretch has a cell")
}

// Returns the stretches crew by crew, in the order that each crew digs them.
pub fn of(scenario: Scenario, arrivals: [Ticks?], plan: Plan) -> List<Stretch> {
  claim every stretch in result {
    plan.shifts.get(stretch.crew) is some(shift) and is_part_of(arrivals, shift, stretch)
  }

  claim every crew, shift in plan.shifts {
    every step in shift {
      if step.action == :dig { lists(result, crew, step) }
    }
  }

  var stretches = List<Stretch>()
  for crew, shift in plan.shifts {
    stretches.append(in_shift(arrivals, crew, scenario.crews[crew].ready, shift))
  }

  stretches
}

fn in_shift(arrivals: [Ticks?], crew: Size, ready: Ticks, shift: [Step]) -> List<Stretch> {
  claim every stretch in result {
    stretch.crew == crew and is_part_of(arrivals, shift, stretch)
  }

  claim every step in shift {
    if step.action == :dig { lists(result, crew, step) }
  }

  var stretches = List<Stretch>()
  for at, step in shift {
    if step.action != :dig { continue }

    // Within a stretch, a crew walks just one cell between digs.
    if at < 2 or shift[at - 2].action != :dig {
      started = if at == 0 { ready } else { shift[at - 1].ends }
      stretches.push(Stretch { crew, started, digs: [] })
    }

    fire_arrives = arrivals[step.cell] else panic("a line is only dug where the fire would come")
    stretches[stretches.size - 1].digs.push(Dig {
      cell: step.cell,
      finished: step.ends,
      fire_arrives,
    })
  }

  stretches
}

// Each of the stretch's cells is dug in that shift, at the time given, and has its own arrival
// time.
spec fn is_part_of(arrivals: [Ticks?], shift: [Step], stretch: Stretch) -> Bool {
  every dig in stretch.digs {
    arrivals.get(dig.cell) is some(some(arrival))
      and arrival == dig.fire_arrives
      and shift.any(
        step => step.action == :dig and step.cell == dig.cell and step.ends == dig.finished
      )
  }
}

pub spec fn lists(stretches: [Stretch], crew: Int, step: Step) -> Bool {
  stretches.any(
    stretch => stretch.crew == crew
      and stretch.digs.any(dig => dig.cell == step.cell and dig.finished == step.ends)
  )
}
