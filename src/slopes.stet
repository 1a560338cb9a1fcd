// Which way water can run from a cell.

import ./grid { Grid }
import ./survey { Survey }

// A *way down* is a drain, or a cell with a lower neighbor. Level floor slopes to its nearest one.
pub type Slopes {
  // How many steps over level floor each cell is from a way down, or none if it reaches none.
  pub readonly steps: List<Size?>,
}

// True if the floor of `b` is a step from `a`, and that step isn't between two walls.
spec fn are_neighbors(survey: Survey, a: Size, b: Size) -> Bool {
  opaque

  columns = survey.grid.columns
  is_pinched = survey.cells.get(a / columns * columns + b % columns)?.kind == :wall
    and survey.cells.get(b / columns * columns + a % columns)?.kind == :wall
  survey.has_floor(b) and survey.grid.distance(a, b) == 1 and not is_pinched
}

spec fn is_way_down(survey: Survey, cell: Size) -> Bool {
  survey.has_floor(cell) and (survey.cells[cell].kind == :drain or has_lower(survey, cell))
}

spec fn has_lower(survey: Survey, cell: Size) -> Bool {
  cell < survey.cells.size and any other: Size {
    are_neighbors(survey, cell, other)
      and survey.cells[other].height_mm < survey.cells[cell].height_mm
  }
}

spec fn has_spread(steps: [Size?], survey: Survey, cell: Size) -> Bool {
  every other: Size {
    if are_neighbors(survey, cell, other) and is_level(survey, cell, other) {
      steps[other] is not none
    }
  }
}

// True if every way down slopes, and so does every level neighbor of a cell that slopes.
pub spec fn Slopes.drains_level_floor(self, survey: Survey) -> Bool {
  @steps.size == survey.cells.size and every cell, steps in @steps {
    (steps == 0) == is_way_down(survey, cell)
      and (steps is none or has_spread(@steps, survey, cell))
  }
}

// Searches outward from all the ways down at once.
pub fn Slopes.new(survey: Survey) -> Slopes {
  proved require survey.cells.size == survey.grid.cell_count()
  claim result.drains_level_floor(survey)

  var steps = List<Size?>.filled(survey.cells.size, none), found = Deque<(Size, Size)>()
  for cell, surveyed in survey.cells {
    invariant every at, count in steps {
      count == if at < cell and is_way_down(survey, at) { some(0) } else { none }
    }

    invariant every at, count in steps { count is none or found.any(entry => entry.0 == at) }

    is_sloping = surveyed.kind == :floor and not downhill(survey, cell).is_empty()
    if is_sloping or surveyed.kind == :drain {
      steps[cell] = 0
      found.push_back((cell, 0))
    }
  }

  while found.pop_front() is some((cell, count)) {
    invariant every at, known in steps { (known == 0) == is_way_down(survey, at) }
    invariant every at, known in steps {
      known is none or has_spread(steps, survey, at) or found.any(entry => entry.0 == at)
    }

    around = neighbors(survey, cell)
    for done, other in around {
      invariant every at, known in steps { (known == 0) == is_way_down(survey, at) }
      invariant every at, known in steps {
        known is none
          or at == cell
          or has_spread(steps, survey, at)
          or found.any(entry => entry.0 == at)
      }

      invariant every seen in around[..done] {
        if is_level(survey, cell, seen) { steps[seen] is not none }
      }

      if steps[other] is none and is_level(survey, cell, other) {
        steps[other] = count + 1
        found.push_back((other, count + 1))
      }
    }
  }

  Slopes { steps }
}

// Returns the neighbor that level floor sends its water to, which is a step nearer to a way down.
pub fn Slopes.nearer(self, survey: Survey, cell: Size) -> Size {
  proved require @drains_level_floor(survey)
  claim survey.has_floor(result)

  steps = @steps[cell] else panic("only floor that has a way down is asked")
  nearer = neighbors(survey, cell)
    .filter(other => @steps[other] == steps - 1 and is_level(survey, cell, other))
  nearer.first_where(other => not is_diagonal(survey.grid, cell, other)) else nearer[0]
}

// Returns the cells that water can reach from this one in a step, in rising order.
pub fn neighbors(survey: Survey, cell: Size) -> List<Size> {
  require survey.cells.size == survey.grid.cell_count()
  claim every other: Size { result.has(other) == are_neighbors(survey, cell, other) }

  grid = survey.grid
  zone = grid.around(cell, 1)
  var found = List<Size>()
  found.reserve(8)
  for row in zone.first_row..zone.last_row + 1 {
    invariant every at: Size {
      found.has(at) == (are_neighbors(survey, cell, at) and grid.row_of(at) < row)
    }

    for column in zone.first_column..zone.last_column + 1 {
      invariant every at: Size {
        found.has(at)
          == (are_neighbors(survey, cell, at)
            and (grid.row_of(at) < row or (grid.row_of(at) == row and grid.column_of(at) < column)))
      }

      other = grid.cell_at(column, row)
      if other == cell or is_wall(survey, other) { continue }

      // Two walls that meet at a corner leave no gap.
      is_pinched = is_wall(survey, grid.cell_at(column, grid.row_of(cell)))
        and is_wall(survey, grid.cell_at(grid.column_of(cell), row))
      if not is_pinched { found.push(other) }
    }
  }

  found
}

fn is_wall(survey: Survey, cell: Size) -> Bool { survey.cells[cell].kind == :wall }

fn is_level(survey: Survey, a: Size, b: Size) -> Bool {
  survey.cells[a].height_mm == survey.cells[b].height_mm
}

pub fn is_diagonal(grid: Grid, a: Size, b: Size) -> Bool {
  grid.row_of(a) != grid.row_of(b) and grid.column_of(a) != grid.column_of(b)
}

// Returns the neighbors that are lower than a cell, in rising order.
pub fn downhill(survey: Survey, cell: Size) -> List<Size> {
  require cell < survey.cells.size == survey.grid.cell_count()
  claim result.is_empty() != has_lower(survey, cell)
  claim every next in result {
    survey.has_floor(next) and survey.cells[next].height_mm < survey.cells[cell].height_mm
  }

  height_mm = survey.cells[cell].height_mm
  var lower = neighbors(survey, cell)
  lower.retain(other => survey.cells[other].height_mm < height_mm)
  lower
}
