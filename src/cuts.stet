// Proposes lines, each as a minimum cut between the fire and the ground that's to be kept.
import graph
import ./grid { Cell, Direction }
import ./scenario { Scenario }

// Efforts are scaled so that the slowest fuel's is this. A whole line then costs far less than
// `uncuttable`, however slow the crews are.
const greatest_effort = 1000
const uncuttable = u32.max_value()

const source = 0
const sink = 1

// Each cell of the band is two nodes. The fire enters by one and leaves by the other, and digging
// the cell cuts the edge between them.
fn entry(position: Int) -> Int { 2 + 2 * position }
fn exit(position: Int) -> Int { 3 + 2 * position }

pub data Proposal { line: List<Cell>, burned_count: Int }

pub type Cutter { scenario: read Scenario, is_protected: List<Bool>, efforts: List<u32> }

pub fn Cutter.new(scenario: Scenario) -> Cutter {
  Cutter { scenario, is_protected: scenario.protected_cells(), efforts: efforts_by_fuel(scenario) }
}

// One whose lines have the fewest cells, whatever their fuel.
pub fn Cutter.by_cell_count(scenario: Scenario) -> Cutter {
  Cutter { ..Cutter(scenario), efforts: List.filled(scenario.fuels.size, u32(1)) }
}

// How long a cell of each fuel takes all the crews together, next to the slowest.
fn efforts_by_fuel(scenario: Scenario) -> List<u32> {
  rates =
    List.filled_by(scenario.fuels.size, fuel => scenario.crews.sum(crew => crew.dig_rates[fuel]))
  slowest = rates.min() else panic("the ignition is on a fuel")
  rates.map(
    rate => u32(
      if rate == slowest { greatest_effort } else { (greatest_effort * slowest).ceil_div(rate) }
    )
  )
}

// Flags what burns even if every diggable cell is dug.
pub fn lost_ground(scenario: Scenario, is_diggable: [Bool]) -> List<Bool> {
  scenario.grid.flood(scenario.ignition, cell => scenario.can_burn(cell) and not is_diggable[cell])
}

// Returns the line that takes the least digging, among those of diggable cells that stop the fire
// within `leeway` steps of the lost ground and short of every place. Of equal lines, it's the one
// nearest the fire. Returns none if a place is lost. No protected cell may be diggable.
pub fn Cutter.propose(self, is_diggable: [Bool], leeway: Int) -> Proposal? {
  require leeway >= 1

  var lost = List<Cell>()
  for cell, is_lost in lost_ground(@scenario, is_diggable) {
    if is_lost { lost.push(cell) }
  }

  if lost.any(cell => @is_protected[cell]) { return none }
  band = Band(@scenario, lost, leeway)
  is_fire_side = @minimum_cut(band, is_diggable)

  var line = List<Cell>(), burned_count = lost.size
  for position, cell in band.cells {
    if is_fire_side[exit(position)] {
      burned_count += 1
    } else if is_fire_side[entry(position)] {
      line.push(cell)
    }
  }

  Proposal { line, burned_count }
}

// Flags the nodes on the fire's side of the cut.
fn Cutter.minimum_cut(self, band: Band, is_diggable: [Bool]) -> List<Bool> {
  var edges = List<(Int, Int)>(), capacities = List<u32>()
  for position, cell in band.cells {
    :fuel(fuel) = @scenario.ground[cell] else panic("a band is all fuel")
    edges.push((entry(position), exit(position)))
    capacities.push(if is_diggable[cell] { @efforts[fuel] } else { uncuttable })

    if @is_protected[cell] { edges.push((entry(position), sink)) }
    for direction in Direction.all {
      next = @scenario.grid.neighbor(cell, direction) else continue
      if not @scenario.can_burn(next) { continue }
      edges.push(match band.regions[next] {
        :lost => (source, entry(position))
        :band(other) => (exit(position), entry(other))
        :beyond => (exit(position), sink)
      })
    }

    capacities.grow_to(edges.size, uncuttable)
  }

  network = graph.Network.from_edges(entry(band.cells.size), edges)
    else panic("the map has too many cells for a flow network")
  network.max_flow(source, sink, capacities).is_source_side
}

// Where a cell lies. One in the band holds its position in the band's list.
type Region = lost | band(Int) | beyond

// The fuel within some steps of the lost ground. Only this is in the network, which keeps it small.
type Band { cells: List<Cell>, regions: List<Region> }

fn Band.new(scenario: Scenario, lost: [Cell], leeway: Int) -> Band {
  var cells = List<Cell>(), regions = List.filled(scenario.grid.size(), Region.beyond)
  for cell in lost { regions[cell] = :lost }

  var rim = copy lost
  for _ in 0..leeway {
    first = cells.size
    for cell in rim {
      for direction in Direction.all {
        next = scenario.grid.neighbor(cell, direction) else continue
        if scenario.can_burn(next) and regions[next] is :beyond {
          regions[next] = :band(cells.size)
          cells.push(next)
        }
      }
    }

    rim = copy cells[first..]
    if rim.is_empty() { break }
  }

  Band { cells, regions }
}

// The fuel that's from 1 to `steps` steps away from the given cells.
pub fn fuel_near(scenario: Scenario, cells: [Cell], steps: Int) -> List<Cell> {
  Band(scenario, cells, steps).cells
}
