// The map's geometry. Cells are numbered row by row, from the northwest corner.

pub type Cell = Size

// x grows to the east and y to the south, as they do on a printed map.
pub table Direction | dx: Int | dy: Int | letters: Str {
  north             | 0       | -1      | "N"
  east              | 1       | 0       | "E"
  south             | 0       | 1       | "S"
  west              | -1      | 0       | "W"
  northeast         | 1       | -1      | "NE"
  southeast         | 1       | 1       | "SE"
  southwest         | -1      | 1       | "SW"
  northwest         | -1      | -1      | "NW"
}

// The directions in which two cells share a side, and not just a corner.
pub const sides: [Direction; 4] = [:north, :east, :south, :west]

pub fn Direction.length(self) -> F64 { F64(@dx * @dx + @dy * @dy).sqrt() }

pub data Grid { width: Size, height: Size } where width >= 1, height >= 1

pub fn Grid.size(self) -> Size { @width * @height }
pub fn Grid.x(self, cell: Cell) -> Int { cell % @width }
pub fn Grid.y(self, cell: Cell) -> Int { cell / @width }

pub fn Grid.cell_at(self, x: Int, y: Int) -> Cell? {
  if 0 <= x < @width and 0 <= y < @height { y * @width + x } else { none }
}

pub fn Grid.neighbor(self, cell: Cell, direction: Direction) -> Cell? {
  @cell_at(@x(cell) + direction.dx, @y(cell) + direction.dy)
}

pub fn Grid.is_on_edge(self, cell: Cell) -> Bool {
  sides.any(side => @neighbor(cell, side) is none)
}

pub fn Grid.label(self, cell: Cell) -> Text { "({@x(cell)},{@y(cell)})" }

test "a neighbor never wraps around to another row" {
  grid = Grid { width: 3, height: 2 }
  expect Direction.all.filter_map(direction => grid.neighbor(2, direction)) == [5, 1, 4]
  expect Direction.all.filter_map(direction => grid.neighbor(3, direction)) == [0, 4, 1]
}

test "only the middle of a 3 by 3 grid is off its edge" {
  cell = each(0..9)
  expect Grid { width: 3, height: 3 }.is_on_edge(cell) == (cell != 4)
}
