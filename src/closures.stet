// Which parking spaces have to close for work on some cells.

import ./conditions { RepairRules }
import ./grid { Grid }
import ./region { Region }
import ./repairs { disturbs }
import ./survey { Survey }

// For each space, the part of the deck in which work would close it.
pub type Closures { pub readonly grid: Grid, pub readonly by_space: List<Region> }

// True if one of the survey's first `count` cells is part of the space, and within reach of `cell`.
pub spec fn is_near(survey: Survey, count: Int, cell: Int, space: Size, reach: Int) -> Bool {
  any other in 0..min(count, survey.cells.size) {
    survey.cells[other].space == space and survey.grid.distance(other, cell) <= reach
  }
}

// Work on a cell closes each space that has a cell within `reach` rows and columns of it.
pub fn Closures.new(survey: Survey, reach: Size) -> Closures {
  proved require survey.cells.size == survey.grid.cell_count()
  claim result.grid == survey.grid and result.by_space.size == survey.spaces.size
  claim every cell in 0..survey.cells.size {
    every space: Size {
      result.closes(cell, space) == is_near(survey, survey.cells.size, cell, space, reach)
    }
  }

  var closures = Closures { grid: survey.grid, by_space: List.filled(survey.spaces.size, Region()) }
  for index, cell in survey.cells {
    invariant every at in 0..survey.cells.size {
      every other: Size {
        closures.closes(at, other) == is_near(survey, index, at, other, reach)
      }
    }

    if cell.space is some(space) {
      closures.by_space[space].add(survey.grid.around(index, reach))
    }
  }

  closures
}

// Returns the spaces that work on these cells would close. Both lists are in rising order.
pub fn Closures.for_cells(self, cells: [Size]) -> List<Size> {
  require cells.is_sorted() and cells.last() is some(last) and last < @grid.cell_count()
  claim result.size <= @by_space.size
  claim every space: Size { result.count_of(space) <= 1 }
  claim every space: Size {
    result.has(space) == any cell in cells { @closes(cell, space) }
  }

  bounds = @grid.bounds(cells)
  var spaces = List<Size>()
  for space, surroundings in @by_space {
    invariant every other: Size {
      is_closed = other < space and any cell in cells { @closes(cell, other) }
      spaces.count_of(other) == if is_closed { 1 } else { 0 }
    }

    if surroundings.has_any(@grid, cells, bounds) { spaces.push(space) }
  }

  spaces
}

pub spec fn Closures.closes(self, cell: Size, space: Size) -> Bool {
  space < @by_space.size and @by_space[space].has(cell % @grid.columns, cell / @grid.columns)
}

// True if work on any cell of the deck closes just the spaces that the rules say it disturbs.
pub spec fn Closures.keep_to(self, survey: Survey, rules: RepairRules) -> Bool {
  @grid == survey.grid and every cell: Size {
    every space: Size {
      if cell < @grid.cell_count() { @closes(cell, space) == disturbs(survey, rules, cell, space) }
    }
  }
}
