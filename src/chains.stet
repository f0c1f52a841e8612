// Puts a line's cells in the order in which a crew would walk along them.
import ./grid { Cell, Grid, sides }

// Each cell shares a side with the next. In a ring, the last shares one with the first too.
pub data Chain { cells: List<Cell>, is_ring: Bool }

// The cell at a position, which in a ring may go around either way. It's none past a chain's ends.
pub fn Chain.at(self, position: Int) -> Cell? {
  @cells.get(if @is_ring { position.floor_mod(@cells.size) } else { position })
}

// Splits a line into chains. Barriers and forks are what make more than one.
pub fn split(grid: Grid, line: [Cell]) -> List<Chain> {
  var left = Set.of(line), chains = List<Chain>()

  // A chain starts at a loose end if there is one, so that it isn't split in the middle.
  while left.keys().min_by(cell => (beside(grid, left, cell).size, cell)) is some(first) {
    var cells = List<Cell>(), next: Cell? = first
    while next is some(cell) {
      cells.push(cell)
      _ = left.swap_remove(cell)
      next = beside(grid, left, cell).first()
    }

    is_ring = cells.size > 2 and sides.any(side => grid.neighbor(first, side) == cells.last())
    chains.push(Chain { cells, is_ring })
  }

  chains
}

fn beside(grid: Grid, cells: Set<Cell>, cell: Cell) -> List<Cell> {
  sides.filter_map(side => grid.neighbor(cell, side)).filter(next => cells.has(next))
}

test "a closed line is one ring" {
  chains = split(Grid { width: 3, height: 3 }, [0, 1, 2, 3, 5, 6, 7, 8])
  expect chains == [Chain { cells: [0, 1, 2, 5, 8, 7, 6, 3], is_ring: true }]
  expect chains[0].at(-1) == 3
}

test "an open line runs from one end to the other" {
  chains = split(Grid { width: 3, height: 3 }, [0, 1, 3, 8])
  expect chains.map(chain => copy chain.cells) == [[8], [1, 0, 3]]
  expect chains[1].at(-1) is none
}

test "each cell is in one chain, beside the cell before it" (picks: List<u8>) {
  line = Set.of(picks.map(pick => Cell(pick % 16))).keys()
  chains = split(Grid { width: 4, height: 4 }, line)
  expect chains.flat_map(chain => copy chain.cells).sorted() == line.sorted()
  for chain in chains {
    for at in 1..chain.cells.size {
      (a, b) = (chain.cells[at - 1], chain.cells[at])
      expect (a % 4 - b % 4).abs() + (a / 4 - b / 4).abs() == 1
    }
  }
}
