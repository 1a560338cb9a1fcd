const grid = Grid { columns: 5, rows: 3, cell_mm: 500 }

test "cells are numbered row by row" {
  expect grid.cell_at(2, 1) == 7
  expect (grid.column_of(7), grid.row_of(7)) == (2, 1)
}

test "the zone around a cell stops at the grid's edges" {
  expect grid.around(7, 0) == Zone { first_column: 2, first_row: 1, last_column: 2, last_row: 1 }
  expect grid.around(4, 1) == Zone { first_column: 3, first_row: 0, last_column: 4, last_row: 1 }
  expect grid.around(7, 9) == Zone { first_column: 0, first_row: 0, last_column: 4, last_row: 2 }
}
