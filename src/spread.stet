// How fast fire crosses a cell. This is a model for teaching, and README.md gives its formula.
import ./grid { Cell, Direction }
import ./scenario { Scenario, Ticks, ticks_per_minute }

// A slope of this many percent pushes the fire uphill as hard as a wind of 1 km/h.
const percent_per_km_per_hour = 4.0

// Keeps a time that's a whole number of ticks from being rounded down by floating-point error.
const rounding_allowance = 0.0001

// Wind and slope added together, as a wind in km/h.
data Push { east: F64, south: F64 }

fn push_at(scenario: Scenario, cell: Cell) -> Push {
  wind = scenario.wind
  bearing = wind.from_degrees.to_radians()
  slope = scenario.slopes[cell]
  climb = F64(slope.percent) / percent_per_km_per_hour / slope.uphill.length()
  Push {
    east: climb * F64(slope.uphill.dx) - wind.km_per_hour * bearing.sin(),
    south: climb * F64(slope.uphill.dy) + wind.km_per_hour * bearing.cos(),
  }
}

// The time to cover a distance, as a share of the time in calm air on flat ground. The fire is an
// ellipse, whose back spreads at the calm rate and whose head runs with the push.
fn Push.share_of_calm_time(self, direction: Direction) -> F64 {
  strength = (@east * @east + @south * @south).sqrt()
  if strength == 0.0 { return 1.0 }
  head = 1.0 / (1.0 + strength / 10.0).powi(2)
  along = (@east * F64(direction.dx) + @south * F64(direction.dy)) / direction.length()
  head + (1.0 - head) * (1.0 - along / strength) / 2.0
}

// For each cell that can burn, the ticks that fire takes over half of it in each direction.
pub type Spread { half_crossings: List<[u32; 8]> }

pub fn Spread.new(scenario: Scenario) -> Spread {
  Spread {
    half_crossings: List.filled_by(scenario.grid.size(), cell => half_crossings(scenario, cell)),
  }
}

fn half_crossings(scenario: Scenario, cell: Cell) -> [u32; 8] {
  var times: [u32; 8] = [0; 8]
  :fuel(fuel) = scenario.ground[cell] else return times
  calm_minutes = F64(scenario.cell_meters) / 2.0 / scenario.fuels[fuel].meters_per_minute
  push = push_at(scenario, cell)
  for direction in Direction.all {
    minutes = calm_minutes * direction.length() * push.share_of_calm_time(direction)
    ticks = minutes * F64(ticks_per_minute)

    // Rounding down errs toward an early fire, which is the safe side.
    whole = (ticks + rounding_allowance).floor().to_int() else panic("the inputs are in range")
    times[Int(direction)] = u32(whole)
  }

  times
}

// The time from the middle of a cell to the middle of its neighbor in that direction.
pub fn Spread.ticks(self, from: Cell, to: Cell, direction: Direction) -> Ticks {
  Int(@half_crossings[from][Int(direction)]) + @half_crossings[to][Int(direction)]
}

// The same for proofs, which need a value even for cells that are off the map.
pub spec fn Spread.exact_ticks(self, from: Int, to: Int, direction: Direction) -> Int {
  [from, to].sum(cell => if @half_crossings.get(cell) is some(times) {
    Int(times[Int(direction)])
  } else {
    0
  })
}
