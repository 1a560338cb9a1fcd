// Which way water can run from a cell.

import ./grid { Grid }
import ./survey { Survey }

// How one cell's floor lies. A *way down* is a drain, or a cell with a lower neighbor.
pub type Slope =
  | drain
  // It has a lower neighbor.
  | falling
  // It's level floor that leads to a way down, and the nearest is this many steps off.
  | level(Size)
  // It leads to no way down. A wall counts as this too.
  | hollow

// How many steps water takes over level floor from here.
pub fn Slope.level_steps(self) -> Size {
  if self is :level(steps) { steps } else { 0 }
}

pub type Slopes { pub readonly by_cell: List<Slope> }

// True if the floor of `b` is a step from `a`, and that step isn't between two walls.
spec fn are_neighbors(survey: Survey, a: Size, b: Size) -> Bool {
  opaque

  columns = survey.grid.columns
  is_pinched = survey.cells.get(a / columns * columns + b % columns)?.kind == :wall
    and survey.cells.get(b / columns * columns + a % columns)?.kind == :wall
  survey.has_floor(b) and survey.grid.distance(a, b) == 1 and not is_pinched
}

spec fn is_way_down(survey: Survey, cell: Size) -> Bool {
  survey.has_floor(cell) and (survey.cells[cell].kind == :drain or has_lower(survey, cell))
}

spec fn has_lower(survey: Survey, cell: Size) -> Bool {
  cell < survey.cells.size and any other: Size {
    are_neighbors(survey, cell, other)
      and survey.cells[other].height_mm < survey.cells[cell].height_mm
  }
}

// True if the slope is right about whether its cell is a way down, and which kind.
spec fn marks_way_down(slope: Slope, survey: Survey, cell: Size) -> Bool {
  (slope is :drain | :falling) == is_way_down(survey, cell)
    and (slope is :drain) == (survey.cells.get(cell)?.kind == :drain)
}

spec fn has_spread(by_cell: [Slope], survey: Survey, cell: Size) -> Bool {
  every other: Size {
    if are_neighbors(survey, cell, other)
        and survey.cells[other].height_mm == survey.cells[cell].height_mm {
      by_cell[other] is not :hollow
    }
  }
}

// True if no way down is a hollow, and nor is a level neighbor of any cell that isn't one.
pub spec fn Slopes.drains_level_floor(self, survey: Survey) -> Bool {
  @by_cell.size == survey.cells.size and every cell, slope in @by_cell {
    marks_way_down(slope, survey, cell) and (slope is :hollow or has_spread(@by_cell, survey, cell))
  }
}

// Searches outward from all the ways down at once.
pub fn Slopes.new(survey: Survey) -> Slopes {
  proved require survey.cells.size == survey.grid.cell_count()
  claim result.drains_level_floor(survey)

  var by_cell = List.filled(survey.cells.size, Slope.hollow), found = Deque<Size>()
  for cell, surveyed in survey.cells {
    invariant every at, slope in by_cell {
      if at < cell { marks_way_down(slope, survey, at) } else { slope is :hollow }
    }

    invariant every at, slope in by_cell { slope is :hollow or found.any(entry => entry == at) }

    if surveyed.kind == :drain {
      by_cell[cell] = :drain
    } else if surveyed.kind == :floor and not downhill(survey, cell).is_empty() {
      by_cell[cell] = :falling
    } else {
      continue
    }

    found.push_back(cell)
  }

  while found.pop_front() is some(cell) {
    invariant every at, slope in by_cell { marks_way_down(slope, survey, at) }
    invariant every at, slope in by_cell {
      slope is :hollow or has_spread(by_cell, survey, at) or found.any(entry => entry == at)
    }

    around = neighbors(survey, cell)
    for done, other in around {
      invariant every at, slope in by_cell { marks_way_down(slope, survey, at) }
      invariant every at, slope in by_cell {
        slope is :hollow
          or at == cell
          or has_spread(by_cell, survey, at)
          or found.any(entry => entry == at)
      }

      invariant every seen in around[..done] {
        if is_level(survey, cell, seen) { by_cell[seen] is not :hollow }
      }

      if by_cell[other] is :hollow and is_level(survey, cell, other) {
        by_cell[other] = :level(by_cell[cell].level_steps() + 1)
        found.push_back(other)
      }
    }
  }

  Slopes { by_cell }
}

// Returns the neighbor that level floor sends its water to, which is a step nearer to a way down.
pub fn Slopes.nearer(self, survey: Survey, cell: Size) -> Size {
  proved require @drains_level_floor(survey)
  claim survey.has_floor(result)

  steps = @by_cell[cell].level_steps()
  nearer = neighbors(survey, cell)
    .filter(other => @by_cell[other].level_steps() == steps - 1 and is_level(survey, cell, other))
  nearer.first_where(other => not is_diagonal(survey.grid, cell, other)) else nearer[0]
}

// Returns the cells that water can reach from this one in a step, in rising order.
pub fn neighbors(survey: Survey, cell: Size) -> List<Size> {
  require survey.cells.size == survey.grid.cell_count()
  claim every other: Size { result.has(other) == are_neighbors(survey, cell, other) }

  grid = survey.grid
  zone = grid.around(cell, 1)
  var found = List<Size>()
  found.reserve(8)
  for row in zone.first_row..zone.last_row + 1 {
    for column in zone.first_column..zone.last_column + 1 {
      invariant every at: Size {
        found.has(at)
          == (are_neighbors(survey, cell, at)
            and (grid.row_of(at) < row or (grid.row_of(at) == row and grid.column_of(at) < column)))
      }

      other = grid.cell_at(column, row)
      if other == cell or is_wall(survey, other) { continue }

      // Two walls that meet at a corner leave no gap.
      is_pinched = is_wall(survey, grid.cell_at(column, grid.row_of(cell)))
        and is_wall(survey, grid.cell_at(grid.column_of(cell), row))
      if not is_pinched { found.push(other) }
    }
  }

  found
}

fn is_wall(survey: Survey, cell: Size) -> Bool { survey.cells[cell].kind == :wall }

fn is_level(survey: Survey, a: Size, b: Size) -> Bool {
  survey.cells[a].height_mm == survey.cells[b].height_mm
}

pub fn is_diagonal(grid: Grid, a: Size, b: Size) -> Bool {
  grid.row_of(a) != grid.row_of(b) and grid.column_of(a) != grid.column_of(b)
}

// Returns the neighbors that are lower than a cell, in rising order.
pub fn downhill(survey: Survey, cell: Size) -> List<Size> {
  require cell < survey.cells.size == survey.grid.cell_count()
  claim result.is_empty() != has_lower(survey, cell)
  claim every next in result {
    survey.has_floor(next) and survey.cells[next].height_mm < survey.cells[cell].height_mm
  }

  height_mm = survey.cells[cell].height_mm
  var lower = neighbors(survey, cell)
  lower.retain(other => survey.cells[other].height_mm < height_mm)
  lower
}
