// Turns damaged cells into repair jobs.

import ./closures { Closures }
import ./conditions { Cap, RepairRules }
import ./footprints { Footprints }
import ./grid { Grid, Zone }
import ./grouping { splits }
import ./splitting
import ./survey { Survey }

// One job, or one part of a job that was over the cap. Its lists are in rising order.
pub data Repair {
  cells: List<Size>,
  bounds: Zone,
  area_m2: F64,
  // Every space that this job would close, even one that another job closes too.
  closed_spaces: List<Size>,
}

// True if more than the joining gap lies between the damage that's in `part` and all the rest.
spec fn is_isolated(part: [Size], damaged: [Size], grid: Grid, rules: RepairRules) -> Bool {
  every a in damaged {
    every b in damaged {
      grid.gap_mm(a, b) > rules.join_gap_mm or part.has(a) == part.has(b)
    }
  }
}

// True if the job is isolated from the other damage, and no smaller part of it is.
spec fn Repair.joins_just_what_is_near(
  self,
  damaged: [Size],
  grid: Grid,
  rules: RepairRules,
) -> Bool {
  opaque

  is_isolated(@cells, damaged, grid, rules) and every part: List<Size> {
    not (splits(part, @cells) and is_isolated(part, damaged, grid, rules))
  }
}

// True if work on a cell is in a space, or less than the clearance from some cell of it.
spec fn disturbs(survey: Survey, rules: RepairRules, cell: Size, space: Size) -> Bool {
  opaque

  any other in 0..survey.cells.size {
    survey.cells[other].space == space and survey.grid.gap_mm(other, cell) < rules.clearance_mm
  }
}

pub spec fn Repair.closes_just_what_it_disturbs(self, survey: Survey, rules: RepairRules) -> Bool {
  every space: Size {
    @closed_spaces.has(space) == any cell in @cells { disturbs(survey, rules, cell, space) }
  }
}

pub spec fn Repair.measures_its_cells(self, grid: Grid) -> Bool {
  grid.is_bounds_of(@bounds, @cells) and grid.is_area_of(@area_m2, @cells.size)
}

// True if a repair's area, bounds and closed spaces are those of its cells.
spec fn Repair.is_described(self, survey: Survey, rules: RepairRules) -> Bool {
  opaque

  @measures_its_cells(survey.grid)
    and @closes_just_what_it_disturbs(survey, rules)
    and every space: Size { @closed_spaces.count_of(space) <= 1 }
}

// True if the repair is a whole job, or has only cells of one job that's over the cap.
pub spec fn Repair.is_job_or_part(
  self,
  damaged: [Size],
  survey: Survey,
  rules: RepairRules,
) -> Bool {
  opaque

  @joins_just_what_is_near(damaged, survey.grid, rules) or any job: Repair {
    job.joins_just_what_is_near(damaged, survey.grid, rules)
      and job.is_described(survey, rules)
      and rules.max_closed_spaces is some(cap)
      and job.closed_spaces.size > cap
      and @cells.all(cell => job.cells.has(cell))
  }
}

// A repair may be over the cap only if each of its cells alone closes all of its spaces, since
// those have to be repaired, and no split would close fewer.
pub spec fn Repair.keeps_to_the_cap(self, survey: Survey, rules: RepairRules) -> Bool {
  cap = rules.max_closed_spaces else return true
  @closed_spaces.size <= cap or every cell in @cells {
    every space in @closed_spaces { disturbs(survey, rules, cell, space) }
  }
}

type Splitter { cap: Cap, footprints: Footprints }

pub type Estimator {
  grid: Grid,
  join_reach: Size,
  closures: Closures,
  // This is none if no job could be over the cap.
  splitter: Splitter?,
  pub readonly survey: ProofOnly<Survey>,
  pub readonly rules: ProofOnly<RepairRules>,
}
  claim @grid == @survey.grid and @closures.grid == @grid
  claim (@join_reach - 1) * @grid.cell_mm <= @rules.join_gap_mm < @join_reach * @grid.cell_mm
  claim every cell: Size {
    every space: Size {
      if cell < @grid.cell_count() {
        @closures.closes(cell, space) == disturbs(@survey, @rules, cell, space)
      }
    }
  }
  claim if @splitter is some(splitter) {
    @rules.max_closed_spaces == splitter.cap
      and splitter.footprints.agree_with(@closures)
      and splitter.footprints.by_cell.size == @grid.cell_count()
  } else {
    if @rules.max_closed_spaces is some(cap) { @closures.by_space.size <= cap }
  }

// Cells that are n rows or columns apart have a gap of n - 1 cells between them.
pub fn Estimator.new(survey: Survey, rules: RepairRules) -> Estimator {
  proved require survey.cells.size == survey.grid.cell_count()
  claim identical(result.survey, survey) and result.rules == rules

  closures = Closures.new(survey, rules.clearance_mm.ceil_div(survey.grid.cell_mm))
  var splitter: Splitter? = none
  if rules.max_closed_spaces is some(cap) and cap < survey.spaces.size {
    splitter = Splitter { cap, footprints: Footprints.new(closures) }
  }

  Estimator {
    grid: survey.grid,
    join_reach: rules.join_gap_mm / survey.grid.cell_mm + 1,
    closures,
    splitter,
    survey: proof_only(survey),
    rules: proof_only(rules),
  }
}

// How many times the repairs list a cell, all together.
pub spec fn times_listed(repairs: [Repair], cell: Size) -> Int {
  repairs.sum(repair => repair.cells.count_of(cell))
}

// `damaged` has to be in rising order. Repairs are in the order of their first cells.
pub fn Estimator.propose(self, damaged: [Size]) -> List<Repair> {
  claim every repair in result { repair.measures_its_cells(@survey.grid) }

  // **One repair.**
  claim every cell: Size { times_listed(result, cell) == damaged.count_of(cell) }
  claim every repair in result { repair.is_job_or_part(damaged, @survey, @rules) }

  // **Counted once.**
  claim every repair in result {
    every space: Size { repair.closed_spaces.count_of(space) <= 1 }
  }

  claim every repair in result { repair.closes_just_what_it_disturbs(@survey, @rules) }

  // **Cap.**
  claim every repair in result { repair.keeps_to_the_cap(@survey, @rules) }

  jobs = @whole_jobs(damaged)
  splitter = @splitter else return jobs
  var repairs = List<Repair>()
  for done, job in jobs {
    invariant every cell: Size {
      times_listed(repairs, cell) == times_listed(jobs[..done], cell)
    }

    if job.closed_spaces.size > splitter.cap {
      repairs.append(@split(job.cells, splitter))
    } else {
      repairs.push(job)
    }
  }

  repairs.sort_by_int(repair => repair.cells[0])
  repairs
}

fn Estimator.split(self, cells: [Size], splitter: Splitter) -> List<Repair> {
  proved require identical(@splitter, some(splitter))
  claim every cell: Size { times_listed(result, cell) == cells.count_of(cell) }
  claim every repair in result { repair.cells.all(cell => cells.has(cell)) }
  claim every repair in result {
    repair.is_described(@survey, @rules) and repair.keeps_to_the_cap(@survey, @rules)
  }

  parts = splitting.split(cells, splitter.footprints, splitter.cap)
  var repairs = List<Repair>()
  for done, part in parts {
    invariant every cell: Size {
      times_listed(repairs, cell) == parts[..done].sum(other => other.cells.count_of(cell))
    }

    prove every cell in part.cells {
      every space: Size {
        splitter.footprints.closes(cell, space) == @closures.closes(cell, space)
      }
    }

    repairs.push(@repair(part.cells, part.spaces.sorted()))
  }

  repairs
}

fn Estimator.whole_jobs(self, damaged: [Size]) -> List<Repair> {
  claim every cell: Size { times_listed(result, cell) == damaged.count_of(cell) }
  claim every job in result { job.joins_just_what_is_near(damaged, @survey.grid, @rules) }
  claim every job in result { job.is_described(@survey, @rules) }
  claim every job in result { job.closed_spaces.size <= @closures.by_space.size }

  prove every part: List<Size> {
    is_isolated(part, damaged, @grid, @rules)
      == grouping.stands_apart(part, @grid, damaged, @join_reach)
  }

  groups = grouping.group(@grid, damaged, @join_reach)
  var jobs = List<Repair>()
  for done, cells in groups {
    invariant every cell: Size {
      times_listed(jobs, cell) == groups[..done].sum(members => members.count_of(cell))
    }

    jobs.push(@repair(cells, @closures.for_cells(cells)))
  }

  jobs
}

fn Estimator.repair(self, cells: [Size], take closed_spaces: List<Size>) -> Repair {
  proved require @closures.are_closed_by(closed_spaces, cells)
  claim result.cells == cells and result.closed_spaces == old closed_spaces
  claim result.is_described(@survey, @rules)

  Repair { cells, bounds: @grid.bounds(cells), area_m2: @grid.area_m2(cells.size), closed_spaces }
}

// Returns the spaces that would close if all of the repairs were made, in rising order.
pub fn closed_by_any(repairs: [Repair]) -> List<Size> {
  // **Counted once.**
  claim every space: Size {
    result.count_of(space) == if repairs.any(job => job.closed_spaces.has(space)) { 1 } else { 0 }
  }

  var spaces = Set<Size>()
  for index, repair in repairs {
    invariant every space: Size {
      spaces.has(space) == repairs[..index].any(job => job.closed_spaces.has(space))
    }

    spaces.extend(repair.closed_spaces)
  }

  closures.in_order(spaces)
}
