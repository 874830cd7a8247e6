test "each cell is drawn near its place on the grid, and is found again there" (cell: Cell) {
  expect (middle_of(cell) - landscape.center_of(cell)).length() < 2.5
  expect cell_at(middle_of(cell)) == cell
}
