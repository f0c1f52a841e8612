test "a neighbor never wraps around to another row" {
  grid = Grid { width: 3, height: 2 }
  expect Direction.all.filter_map(direction => grid.neighbor(2, direction)) == [5, 1, 4]
  expect Direction.all.filter_map(direction => grid.neighbor(3, direction)) == [0, 4, 1]
}

test "only the middle of a 3 by 3 grid is off its edge" {
  cell = each(0..9)
  expect Grid { width: 3, height: 3 }.is_on_edge(cell) == (cell != 4)
}
