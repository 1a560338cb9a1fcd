// Turns damaged cells into repair jobs.

import ./closures { Closures }
import ./conditions { RepairRules }
import ./grid { Grid, Zone }
import ./grouping
import ./survey { Survey }

// One job. Its lists are in rising order.
pub data Repair {
  cells: List<Size>,
  bounds: Zone,
  area_m2: F64,
  // Every space that this job would close, even one that another job closes too.
  closed_spaces: List<Size>,
}

pub type Estimator { grid: Grid, join_reach: Size, closures: Closures }

// Cells that are n rows or columns apart have a gap of n - 1 cells between them.
pub fn Estimator.new(survey: Survey, rules: RepairRules) -> Estimator {
  Estimator {
    grid: survey.grid,
    join_reach: rules.join_gap_mm / survey.grid.cell_mm + 1,
    closures: Closures.new(survey, rules.clearance_mm.ceil_div(survey.grid.cell_mm)),
  }
}

// How many times the repairs list a cell, all together.
pub spec fn times_listed(repairs: [Repair], cell: Size) -> Int {
  repairs.sum(repair => repair.cells.count_of(cell))
}

// `damaged` has to be in rising order.
pub fn Estimator.propose(self, damaged: [Size]) -> List<Repair> {
  // **One repair.**
  claim every cell: Size { times_listed(result, cell) == damaged.count_of(cell) }

  // **Counted once.**
  claim every repair in result {
    every space: Size { repair.closed_spaces.count_of(space) <= 1 }
  }

  grouping.group(@grid, damaged, @join_reach).map(cells => Repair {
    cells,
    bounds: @grid.bounds(cells),
    area_m2: @grid.area_m2(cells.size),
    closed_spaces: @closures.for_cells(cells),
  })
}

// Returns the spaces that would close if all of the repairs were made, in rising order.
pub fn closed_by_any(repairs: [Repair]) -> List<Size> {
  // **Counted once.**
  claim every space: Size {
    result.count_of(space) == if repairs.any(job => job.closed_spaces.has(space)) { 1 } else { 0 }
  }

  var spaces = Set<Size>()
  for index, repair in repairs {
    invariant every space: Size {
      spaces.has(space) == repairs[..index].any(job => job.closed_spaces.has(space))
    }

    spaces.extend(repair.closed_spaces)
  }

  closures.in_order(spaces)
}
