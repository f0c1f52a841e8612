// A scenario's safety zones, which may overlap.
import ./grid { Cell }

// A zone's position in the scenario's list.
pub type ZoneNumber = Size

// The zones are kept by cell, since the searches ask about every cell that they come to.
pub type Zones {
  pub readonly names: List<Text>,
  pub readonly by_cell: Map<Cell, List<ZoneNumber>>,  // the zones that have each cell, in order
}

pub fn Zones.new() -> Zones { Zones { names: [], by_cell: Map() } }

pub fn Zones.add(edit self, take name: Text, cells: [Cell]) {
  for cell in cells { @by_cell.get_or_insert(cell, []).push(@names.size) }
  @names.push(name)
}

pub fn Zones.any_has(self, cell: Cell) -> Bool { @by_cell.has(cell) }

pub fn Zones.has(self, zone: ZoneNumber, cell: Cell) -> Bool {
  @by_cell.get(cell) is some(zones) and zones.has(zone)
}

// Of the zones that have a cell, the one that's listed first.
pub fn Zones.first_at(self, cell: Cell) -> ZoneNumber? { (try @by_cell.get(cell))[0] }

// ## For the proofs
pub spec fn Zones.covers(self, zone: ZoneNumber, cell: Int) -> Bool {
  Cell.of(cell) is some(known) and @by_cell.get(known) is some(zones) and zones.has(zone)
}
