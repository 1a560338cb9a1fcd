// Which way water can run from a cell.

import ./survey { Survey }

// Visits the cells that water can reach from this one in a step, which may be diagonal.
pub fn each_neighbor(survey: Survey, cell: Size, visit: fn(Size)) {
  grid = survey.grid
  zone = grid.around(cell, 1)
  for row in zone.first_row..=zone.last_row {
    for column in zone.first_column..=zone.last_column {
      other = grid.cell_at(column, row)
      if other == cell or is_wall(survey, other) { continue }

      // Two walls that meet at a corner leave no gap.
      is_pinched = is_wall(survey, grid.cell_at(column, grid.row_of(cell)))
        and is_wall(survey, grid.cell_at(grid.column_of(cell), row))
      if not is_pinched { visit(other) }
    }
  }
}

fn is_wall(survey: Survey, cell: Size) -> Bool { survey.cells[cell].kind == :wall }

// Returns the neighbor that the floor falls to most steeply, or none if no neighbor is lower.
pub fn downhill(survey: Survey, cell: Size) -> Size? {
  claim if result is some(next) {
    survey.has_floor(next) and survey.cells[next].height_mm < survey.cells[cell].height_mm
  }

  grid = survey.grid
  var steepest = 0.0
  var found: Size? = none
  each_neighbor(survey, cell, other => {
    invariant steepest >= 0.0
    invariant if found is some(next) {
      survey.has_floor(next) and survey.cells[next].height_mm < survey.cells[cell].height_mm
    }

    fall = survey.cells[cell].height_mm - survey.cells[other].height_mm
    is_diagonal =
      grid.row_of(other) != grid.row_of(cell) and grid.column_of(other) != grid.column_of(cell)
    slope = if is_diagonal { fall / F64(2).sqrt() } else { fall }
    if slope > steepest {
      steepest = slope
      found = other
    }
  })

  found
}
