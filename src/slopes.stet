// Which way water can run from a cell.

import ./grid { Grid }
import ./survey { Survey }

// A *way down* is a drain, or a cell with a lower neighbor. Level floor slopes to its nearest one.
pub type Slopes {
  // How many steps over level floor each cell is from a way down, or none if it reaches none.
  pub readonly steps: List<Size?>,
}

// Searches outward from all the ways down at once.
pub fn Slopes.new(survey: Survey) -> Slopes {
  var steps = List<Size?>.filled(survey.cells.size, none), found = Deque<(Size, Size)>()
  for cell, surveyed in survey.cells {
    if surveyed.kind == :drain or (surveyed.kind == :floor and downhill(survey, cell) is not none) {
      steps[cell] = 0
      found.push_back((cell, 0))
    }
  }

  while found.pop_front() is some((cell, count)) {
    each_neighbor(survey, cell, other => {
      if steps[other] is none and is_level(survey, cell, other) {
        steps[other] = count + 1
        found.push_back((other, count + 1))
      }
    })
  }

  Slopes { steps }
}

// Returns the neighbor that the floor sends a cell's water to, or none from a low spot.
pub fn Slopes.next(self, survey: Survey, cell: Size) -> Size? {
  claim if result is some(next) { survey.has_floor(next) }

  steps = try @steps[cell]
  if steps == 0 { return downhill(survey, cell) }

  var straight: Size? = none, diagonal: Size? = none
  each_neighbor(survey, cell, other => {
    if @steps[other] != steps - 1 or not is_level(survey, cell, other) { return }
    if is_diagonal(survey.grid, cell, other) {
      diagonal = diagonal else other
    } else {
      straight = straight else other
    }
  })

  straight else diagonal
}

// Visits the cells that water can reach from this one in a step, which may be diagonal. They come
// in rising order.
pub fn each_neighbor(survey: Survey, cell: Size, visit: fn(Size)) {
  grid = survey.grid
  zone = grid.around(cell, 1)
  for row in zone.first_row..=zone.last_row {
    for column in zone.first_column..=zone.last_column {
      other = grid.cell_at(column, row)
      if other == cell or is_wall(survey, other) { continue }

      // Two walls that meet at a corner leave no gap.
      is_pinched = is_wall(survey, grid.cell_at(column, grid.row_of(cell)))
        and is_wall(survey, grid.cell_at(grid.column_of(cell), row))
      if not is_pinched { visit(other) }
    }
  }
}

fn is_wall(survey: Survey, cell: Size) -> Bool { survey.cells[cell].kind == :wall }

fn is_level(survey: Survey, a: Size, b: Size) -> Bool {
  survey.cells[a].height_mm == survey.cells[b].height_mm
}

fn is_diagonal(grid: Grid, a: Size, b: Size) -> Bool {
  grid.row_of(a) != grid.row_of(b) and grid.column_of(a) != grid.column_of(b)
}

// Returns the neighbor that the floor falls to most steeply, or none if no neighbor is lower.
pub fn downhill(survey: Survey, cell: Size) -> Size? {
  claim if result is some(next) {
    survey.has_floor(next) and survey.cells[next].height_mm < survey.cells[cell].height_mm
  }

  var steepest = 0.0
  var found: Size? = none
  each_neighbor(survey, cell, other => {
    invariant steepest >= 0.0
    invariant if found is some(next) {
      survey.has_floor(next) and survey.cells[next].height_mm < survey.cells[cell].height_mm
    }

    fall = survey.cells[cell].height_mm - survey.cells[other].height_mm
    slope = if is_diagonal(survey.grid, cell, other) { fall / F64(2).sqrt() } else { fall }
    if slope > steepest {
      steepest = slope
      found = other
    }
  })

  found
}
