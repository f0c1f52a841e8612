// The earliest that a search has got a crew into each cell, so far.
import ./field { Field }
import ./grid { Cell }
import ./scenario { Ticks }

// Each cell keeps the latest arrival that's still of use there. That's its deadline until it's
// reached, and then a tick before the best time. So in the search's inner loop, one comparison says
// that an arrival is both safe and the best yet.
pub type BestTimes { by_cell: List<Ticks> }

pub fn BestTimes.new(field: Field) -> BestTimes { BestTimes { by_cell: field.deadlines } }

pub fn BestTimes.latest_useful(self, cell: Cell) -> Ticks { @by_cell[cell] }

// The arrival has to be of use.
pub fn BestTimes.set(edit self, cell: Cell, arrives: Ticks) { @by_cell[cell] = arrives - 1 }

pub fn BestTimes.get(self, field: Field, cell: Cell) -> Ticks? {
  if @by_cell[cell] < field.deadlines[cell] { @of_reached(cell) } else { none }
}

// The same for a cell that's known to be reached, without the cost of asking.
pub fn BestTimes.of_reached(self, cell: Cell) -> Ticks { @by_cell[cell] + 1 }
