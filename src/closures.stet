// Which parking spaces have to close for work on some cells.

import ./survey { Survey }

// For each cell, the spaces that work on it would close.
pub type Closures { by_cell: List<List<Size>> }

// Work on a cell closes each space that has a cell within `reach` rows and columns of it.
pub fn Closures.new(survey: Survey, reach: Size) -> Closures {
  grid = survey.grid
  var by_cell = List.filled(survey.cells.size, List<Size>())
  for index, cell in survey.cells {
    space = cell.space else continue

    // A neighbor in the same space has already marked all of this zone but its far edge.
    var zone = grid.around(index, reach)
    if grid.column_of(index) > 0 and survey.cells[index - 1].space == space {
      zone.first_column = zone.last_column
    }

    if grid.row_of(index) > 0 and survey.cells[index - grid.columns].space == space {
      zone.first_row = zone.last_row
    }

    for row in zone.first_row..=zone.last_row {
      for column in zone.first_column..=zone.last_column {
        by_cell[grid.cell_at(column, row)].push_unique(space)
      }
    }
  }

  Closures { by_cell }
}

// Returns the spaces that work on these cells would close, in rising order.
pub fn Closures.for_cells(self, cells: [Size]) -> List<Size> {
  var spaces = Set<Size>()
  for cell in cells { spaces.extend(@by_cell[cell]) }
  in_order(spaces)
}

pub fn in_order(spaces: Set<Size>) -> List<Size> {
  // **Counted once.**
  claim every space: Size {
    result.count_of(space) == if spaces.has(space) { 1 } else { 0 }
  }

  spaces.keys().sorted()
}
