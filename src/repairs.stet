// A repair, and the rules that it keeps. A *job* is damaged cells that lie near each other. It's
// one repair, unless it closes more spaces than the cap and is split into several.

import ./conditions { RepairRules }
import ./grid { Grid, Zone }
import ./grouping { splits }
import ./survey { Survey }

// One job, or one part of a job that was over the cap. Its lists are in rising order.
pub data Repair {
  cells: List<Size>,
  bounds: Zone,
  area_m2: F64,
  // Every space that this repair would close, even one that another repair closes too.
  closed_spaces: List<Size>,
}

pub fn Repair.new(grid: Grid, cells: [Size], take closed_spaces: List<Size>) -> Repair {
  claim result.cells == cells and result.closed_spaces == old closed_spaces
  claim result.measures_its_cells(grid)

  Repair { cells, bounds: grid.bounds(cells), area_m2: grid.area_m2(cells.size), closed_spaces }
}

// How many times the repairs list a cell, all together.
pub spec fn times_listed(repairs: [Repair], cell: Size) -> Int {
  repairs.sum(repair => repair.cells.count_of(cell))
}

// True if more than the joining gap lies between the damage that's in `part` and all the rest.
pub spec fn is_isolated(part: [Size], damaged: [Size], grid: Grid, rules: RepairRules) -> Bool {
  every a in damaged {
    every b in damaged {
      grid.gap_mm(a, b) > rules.join_gap_mm or part.has(a) == part.has(b)
    }
  }
}

// True if the job is isolated from the other damage, and no smaller part of it is.
pub spec fn Repair.joins_just_what_is_near(
  self,
  damaged: [Size],
  grid: Grid,
  rules: RepairRules,
) -> Bool {
  opaque

  is_isolated(@cells, damaged, grid, rules) and every part: List<Size> {
    not (splits(part, @cells) and is_isolated(part, damaged, grid, rules))
  }
}

// True if work on a cell is in a space, or less than the clearance from some cell of it.
pub spec fn disturbs(survey: Survey, rules: RepairRules, cell: Size, space: Size) -> Bool {
  opaque

  any other in 0..survey.cells.size {
    survey.cells[other].space == space and survey.grid.gap_mm(other, cell) < rules.clearance_mm
  }
}

pub spec fn Repair.closes_just_what_it_disturbs(self, survey: Survey, rules: RepairRules) -> Bool {
  every space: Size {
    @closed_spaces.has(space) == any cell in @cells { disturbs(survey, rules, cell, space) }
  }
}

pub spec fn Repair.measures_its_cells(self, grid: Grid) -> Bool {
  grid.is_bounds_of(@bounds, @cells) and grid.is_area_of(@area_m2, @cells.size)
}

// True if a repair's area, bounds and closed spaces are those of its cells.
pub spec fn Repair.is_described(self, survey: Survey, rules: RepairRules) -> Bool {
  opaque

  @measures_its_cells(survey.grid)
    and @closes_just_what_it_disturbs(survey, rules)
    and every space: Size { @closed_spaces.count_of(space) <= 1 }
}

// True if the repair is a whole job, or has only cells of one job that's over the cap.
pub spec fn Repair.is_job_or_part(
  self,
  damaged: [Size],
  survey: Survey,
  rules: RepairRules,
) -> Bool {
  opaque

  @joins_just_what_is_near(damaged, survey.grid, rules) or any job: Repair {
    job.joins_just_what_is_near(damaged, survey.grid, rules)
      and job.is_described(survey, rules)
      and rules.max_closed_spaces is some(cap)
      and job.closed_spaces.size > cap
      and @cells.all(cell => job.cells.has(cell))
  }
}

// A repair may be over the cap only if each of its cells alone closes all of its spaces, since
// those have to be repaired, and no split would close fewer.
pub spec fn Repair.keeps_to_the_cap(self, survey: Survey, rules: RepairRules) -> Bool {
  cap = rules.max_closed_spaces else return true
  @closed_spaces.size <= cap or every cell in @cells {
    every space in @closed_spaces { disturbs(survey, rules, cell, space) }
  }
}
