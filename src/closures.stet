// Which parking spaces have to close for work on some cells.

import ./grid { Grid, Zone }
import ./survey { Survey }

// For each cell, the spaces that work on it would close.
pub type Closures { pub readonly by_cell: List<List<Size>> }

// True if one of the survey's first `count` cells is part of the space, and within reach of `cell`.
pub spec fn is_near(survey: Survey, count: Int, cell: Int, space: Size, reach: Int) -> Bool {
  any other in 0..min(count, survey.cells.size) {
    survey.cells[other].space == space and survey.grid.distance(other, cell) <= reach
  }
}

// Work on a cell closes each space that has a cell within `reach` rows and columns of it.
pub fn Closures.new(survey: Survey, reach: Size) -> Closures {
  proved require survey.cells.size == survey.grid.cell_count()
  claim result.by_cell.size == survey.cells.size
  claim every cell, spaces in result.by_cell {
    every space: Size {
      spaces.has(space) == is_near(survey, survey.cells.size, cell, space, reach)
    }
  }

  var by_cell = List.filled(survey.cells.size, List<Size>())
  for index, cell in survey.cells {
    // The earlier cells' zones are fully marked, which is what lets this one skip most of its own.
    invariant every at, spaces in by_cell {
      every other: Size {
        spaces.has(other) == is_near(survey, index, at, other, reach)
      }
    }

    space = cell.space else continue
    mark(edit by_cell, survey.grid, unmarked_zone(survey, index, space, reach), space)
  }

  Closures { by_cell }
}

// Returns what's left to mark around a cell of a space, once all the cells before it are done.
fn unmarked_zone(survey: Survey, cell: Size, space: Size, reach: Size) -> Zone {
  proved require survey.cells.size == survey.grid.cell_count()
  claim survey.grid.fits(result)
  claim every other in 0..survey.cells.size {
    if survey.grid.is_in(other, result) { survey.grid.distance(cell, other) <= reach }
  }

  claim every other in 0..survey.cells.size {
    if survey.grid.distance(cell, other) <= reach {
      survey.grid.is_in(other, result) or is_near(survey, cell, other, space, reach)
    }
  }

  // A neighbor in the same space has already marked all of this zone but its far edge.
  grid = survey.grid
  var zone = grid.around(cell, reach)
  if grid.column_of(cell) > 0 and survey.cells[cell - 1].space == space {
    zone.first_column = zone.last_column
  }

  if grid.row_of(cell) > 0 and survey.cells[cell - grid.columns].space == space {
    zone.first_row = zone.last_row
  }

  zone
}

fn mark(edit by_cell: [List<Size>], grid: Grid, zone: Zone, space: Size) {
  proved require grid.fits(zone) and by_cell.size == grid.cell_count()
  claim is_marked(by_cell, old by_cell, grid, zone, space, by_cell.size)

  for row in zone.first_row..zone.last_row + 1 {
    for column in zone.first_column..zone.last_column + 1 {
      invariant is_marked(by_cell, old by_cell, grid, zone, space, row * grid.columns + column)

      by_cell[grid.cell_at(column, row)].push_unique(space)
    }
  }
}

// True if the only change is that the zone's cells before `end` have gained the space.
spec fn is_marked(
  now: [List<Size>],
  was: [List<Size>],
  grid: Grid,
  zone: Zone,
  space: Size,
  end: Int,
) -> Bool {
  now.size == was.size and every cell: Size {
    if cell < now.size {
      every other: Size {
        now[cell].has(other)
          == (was[cell].has(other) or (other == space and cell < end and grid.is_in(cell, zone)))
      }
    }
  }
}

// Returns the spaces that work on these cells would close, in rising order.
pub fn Closures.for_cells(self, cells: [Size]) -> List<Size> {
  claim every cell in cells { cell < @by_cell.size }
  claim every space: Size { result.count_of(space) <= 1 }
  claim every space: Size {
    result.has(space) == any cell in cells { @closes(cell, space) }
  }

  var spaces = Set<Size>()
  for index, cell in cells {
    invariant every space: Size {
      spaces.has(space) == any done in cells[..index] { @closes(done, space) }
    }

    spaces.extend(@by_cell[cell])
  }

  in_order(spaces)
}

pub spec fn Closures.closes(self, cell: Size, space: Size) -> Bool {
  cell < @by_cell.size and @by_cell[cell].has(space)
}

pub fn in_order(spaces: Set<Size>) -> List<Size> {
  // **Counted once.**
  claim every space: Size {
    result.count_of(space) == if spaces.has(space) { 1 } else { 0 }
  }

  spaces.keys().sorted()
}
