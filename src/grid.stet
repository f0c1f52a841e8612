// The map's geometry. Cells are numbered row by row, from the northwest corner.

pub type Cell = Size

// x grows to the east and y to the south, as they do on a printed map.
pub table Direction | dx: Int | dy: Int | letters: Str {
  north             | 0       | -1      | "N"
  east              | 1       | 0       | "E"
  south             | 0       | 1       | "S"
  west              | -1      | 0       | "W"
  northeast         | 1       | -1      | "NE"
  southeast         | 1       | 1       | "SE"
  southwest         | -1      | 1       | "SW"
  northwest         | -1      | -1      | "NW"
}

// The directions in which two cells share a side, and not just a corner.
pub const sides: [Direction; 4] = [:north, :east, :south, :west]

pub fn Direction.length(self) -> F64 { F64(@dx * @dx + @dy * @dy).sqrt() }

pub data Grid { width: Size, height: Size } where width >= 1, height >= 1

pub fn Grid.size(self) -> Size { @width * @height }
pub fn Grid.x(self, cell: Cell) -> Int { cell % @width }
pub fn Grid.y(self, cell: Cell) -> Int { cell / @width }

pub fn Grid.cell_at(self, x: Int, y: Int) -> Cell? {
  if 0 <= x < @width and 0 <= y < @height { y * @width + x } else { none }
}

pub fn Grid.neighbor(self, cell: Cell, direction: Direction) -> Cell? {
  claim if result is some(next) and @has(cell) { @leads(cell, direction, next) }
  claim every next: Cell {
    if @leads(cell, direction, next) { result == next }
  }

  @cell_at(@x(cell) + direction.dx, @y(cell) + direction.dy)
}

pub fn Grid.is_on_edge(self, cell: Cell) -> Bool {
  sides.any(side => @neighbor(cell, side) is none)
}

pub fn Grid.label(self, cell: Cell) -> Text { "({@x(cell)},{@y(cell)})" }

// Flags `start`, and each cell that can be reached from it through open cells, corners included.
pub fn Grid.flood(self, start: Cell, is_open: fn(Cell) -> Bool) -> List<Bool> {
  claim result.size == @width * @height
  claim @reaches_all(start, is_open, result)

  var is_reached = List.filled(@size(), false), pending: List<Cell> = [start]
  is_reached[start] = true
  prove @is_open_path(start, is_open, Path { cells: [start] })
  while pending.pop() is some(cell) {
    invariant @reaches_all(start, is_open, is_reached)
    invariant every waiting in pending { is_reached.get(waiting) == true }

    for direction in Direction.all {
      invariant @reaches_all(start, is_open, is_reached)
      invariant every waiting in pending { is_reached.get(waiting) == true }
      invariant is_reached.get(cell) == true

      if @neighbor(cell, direction) is some(next) and not is_reached[next] and is_open(next) {
        prove every path: Path {
          if @is_open_path(start, is_open, path) and path.end() == cell {
            @reaches(start, is_open, next)
          }
        } by {
          prove @is_open_path(start, is_open, Path { cells: path.cells + [next] })
        }

        is_reached[next] = true
        pending.push(next)
      }
    }
  }

  is_reached
}

// ## Geometry, for the proofs
pub spec fn Grid.has(self, cell: Int) -> Bool { 0 <= cell < @width * @height }

// Whether `to` is the next cell from `from` in that direction.
pub spec fn Grid.leads(self, from: Int, direction: Direction, to: Int) -> Bool {
  opaque

  claim if result { @has(from) and @has(to) }

  @has(from)
    and @has(to)
    and to % @width - from % @width == direction.dx
    and to / @width - from / @width == direction.dy
}

// Whether two cells are at most a column and a row apart. The proofs define a path by this, so that
// they don't depend on the table of directions being complete.
pub spec fn Grid.touches(self, a: Int, b: Int) -> Bool {
  opaque

  claim if result { @has(a) and @has(b) }
  claim result == (a == b and @has(a) or Direction.all.any(direction => @leads(a, direction, b)))

  @has(a) and @has(b) and -1 <= b % @width - a % @width <= 1 and -1 <= b / @width - a / @width <= 1
}

// Whether two cells are one column or one row apart, and not both.
pub spec fn Grid.shares_side(self, a: Int, b: Int) -> Bool {
  opaque

  claim if result { @has(a) and @has(b) }
  claim result == sides.any(side => @leads(a, side, b))

  @has(a) and @has(b) and (b % @width - a % @width).abs() + (b / @width - a / @width).abs() == 1
}

// A chain of cells, of any length.
pub spec data Path { cells: List<Int> }

pub spec fn Path.end(self) -> Int { @cells.last() else -1 }

// Each cell after `start` is open, and touches the one before it.
pub spec fn Grid.is_open_path(self, start: Int, is_open: fn(Cell) -> Bool, path: Path) -> Bool {
  path.cells.size > 0 and path.cells[0] == start and every i in 1..path.cells.size {
    @touches(path.cells[i - 1], path.cells[i]) and is_open(path.cells[i])
  }
}

pub spec fn Grid.reaches(self, start: Int, is_open: fn(Cell) -> Bool, cell: Int) -> Bool {
  any path: Path { @is_open_path(start, is_open, path) and path.end() == cell }
}

pub spec fn Grid.reaches_all(self, start: Int, is_open: fn(Cell) -> Bool, flags: [Bool]) -> Bool {
  every cell, flag in flags {
    if flag { @reaches(start, is_open, cell) }
  }
}
