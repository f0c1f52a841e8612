// Groups a plan's cells into stretches, each of which one crew digs without a break.
import ./grid { Cell }
import ./plan { Plan }
import ./scenario { Scenario, Seconds }

pub data Dig { cell: Cell, finished: Seconds, fire_arrives: Seconds }

pub fn Dig.margin(self) -> Seconds { @fire_arrives - @finished }

pub data Stretch { crew: Size, started: Seconds, digs: List<Dig> }

pub fn Stretch.last(self) -> Dig { @digs[@digs.size - 1] }

// The cell with the least margin, which is the stretch's own.
pub fn Stretch.tightest(self) -> Dig {
  claim every dig in @digs { result.margin() <= dig.margin() }

  @digs.min_by(dig => dig.margin()) else panic("a stretch has a cell")
}

// Returns the stretches crew by crew, in the order that each crew digs them.
pub fn of(scenario: Scenario, arrivals: [Seconds?], plan: Plan) -> List<Stretch> {
  var stretches = List<Stretch>()
  for crew, shift in plan.shifts {
    for at, step in shift {
      if step.action != :dig { continue }

      // Within a stretch, a crew walks just one cell between digs.
      if at < 2 or shift[at - 2].action != :dig {
        started = if at == 0 { scenario.crews[crew].ready } else { shift[at - 1].ends }
        stretches.push(Stretch { crew, started, digs: [] })
      }

      fire_arrives = arrivals[step.cell] else panic("a line is only dug where the fire would come")
      stretches[stretches.size - 1].digs.push(Dig {
        cell: step.cell,
        finished: step.ends,
        fire_arrives,
      })
    }
  }

  stretches
}
