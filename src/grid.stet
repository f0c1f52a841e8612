// The map's geometry. Cells are numbered row by row, from the northwest corner.

pub type Cell = Size

// x grows to the east and y to the south, as they do on a printed map.
pub table Direction | dx: Int | dy: Int | letters: Str {
  north             | 0       | -1      | "N"
  east              | 1       | 0       | "E"
  south             | 0       | 1       | "S"
  west              | -1      | 0       | "W"
  northeast         | 1       | -1      | "NE"
  southeast         | 1       | 1       | "SE"
  southwest         | -1      | 1       | "SW"
  northwest         | -1      | -1      | "NW"
}

// The directions in which two cells share a side, and not just a corner.
pub const sides: [Direction; 4] = [:north, :east, :south, :west]

pub fn Direction.length(self) -> F64 { F64(@dx * @dx + @dy * @dy).sqrt() }

pub data Grid { width: Size, height: Size } where width >= 1, height >= 1

pub fn Grid.size(self) -> Size { @width * @height }
pub fn Grid.x(self, cell: Cell) -> Int { cell % @width }
pub fn Grid.y(self, cell: Cell) -> Int { cell / @width }

pub fn Grid.cell_at(self, x: Int, y: Int) -> Cell? {
  if 0 <= x < @width and 0 <= y < @height { y * @width + x } else { none }
}

pub fn Grid.neighbor(self, cell: Cell, direction: Direction) -> Cell? {
  @cell_at(@x(cell) + direction.dx, @y(cell) + direction.dy)
}

pub fn Grid.is_on_edge(self, cell: Cell) -> Bool {
  sides.any(side => @neighbor(cell, side) is none)
}

pub fn Grid.label(self, cell: Cell) -> Text { "({@x(cell)},{@y(cell)})" }

// Flags `start`, and each cell that can be reached from it through open cells, corners included.
pub fn Grid.flood(self, start: Cell, is_open: fn(Cell) -> Bool) -> List<Bool> {
  var is_reached = List.filled(@size(), false), pending: List<Cell> = [start]
  is_reached[start] = true
  while pending.pop() is some(cell) {
    for direction in Direction.all {
      if @neighbor(cell, direction) is some(next) and not is_reached[next] and is_open(next) {
        is_reached[next] = true
        pending.push(next)
      }
    }
  }

  is_reached
}

// Whether two cells are at most a column and a row apart. The proofs define a path by this, so that
// they don't depend on the table of directions being complete.
pub spec fn Grid.touches(self, a: Int, b: Int) -> Bool {
  0 <= a < @width * @height
    and 0 <= b < @width * @height
    and -1 <= b % @width - a % @width <= 1
    and -1 <= b / @width - a / @width <= 1
}

pub proof fn touching_cells_are_neighbors(grid: Grid, a: Cell, b: Cell) {
  require grid.touches(a, b)
  claim a == b or Direction.all.any(direction => grid.neighbor(a, direction) == b)
}
