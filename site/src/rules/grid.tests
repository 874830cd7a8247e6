expect neighbors.size == 8 and disc(1).size == 9 and disc(2).size == 21
expect cell_at(3, 2) == 323
expect cell_at(-1, 5) is none and cell_at(columns, 5) is none and cell_at(5, rows) is none

test "a step never wraps round an edge of the plain" (cell: Cell) {
  for offset in neighbors {
    if shifted(cell, offset) is some(next) { expect are_neighbors(cell, next) }
  }
}

test "a ring has no gaps" {
  cells = ring(3).filter_map(offset => shifted(8080, offset))
  expect cells.size == 16
  for i, cell in cells { expect are_neighbors(cell, cells[(i + 1) % cells.size]) }
}

expect distance_squared(323, 323 + 4 * columns - 3) == 25
  and distance_squared(159, 160) == 159 * 159 + 1

test "a cell's neighbors are the eight around it, and no others" (cell: Cell) {
  expect all_cells().filter(other => are_neighbors(cell, other)) == neighbors_of(cell)
}
