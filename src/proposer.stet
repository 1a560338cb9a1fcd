// Proposes the repairs for a deck's damaged cells.

import ./closures { Closures }
import ./conditions { RepairRules }
import ./grid { Grid }
import ./grouping
import ./repairs { Repair, is_isolated, times_listed }
import ./splitting { Splitter }
import ./survey { Survey }

// What can be worked out from a survey before any damage is known. It serves a whole forecast.
pub type Proposer {
  grid: Grid,
  join_reach: Size,
  closures: Closures,
  // This is none if no job could be over the cap.
  splitter: Splitter?,
  pub readonly survey: ProofOnly<Survey>,
  pub readonly rules: ProofOnly<RepairRules>,
}
  claim @grid == @survey.grid and @closures.keep_to(@survey, @rules)
  claim (@join_reach - 1) * @grid.cell_mm <= @rules.join_gap_mm < @join_reach * @grid.cell_mm
  claim if @splitter is some(splitter) {
    identical(splitter.survey, @survey) and splitter.rules == @rules
  } else {
    if @rules.max_closed_spaces is some(cap) { @closures.by_space.size <= cap }
  }

// Cells that are n rows or columns apart have a gap of n - 1 cells between them.
pub fn Proposer.new(survey: Survey, rules: RepairRules) -> Proposer {
  proved require survey.cells.size == survey.grid.cell_count()
  claim identical(result.survey, survey) and result.rules == rules

  closures = Closures.new(survey, rules.clearance_mm.ceil_div(survey.grid.cell_mm))
  Proposer {
    grid: survey.grid,
    join_reach: rules.join_gap_mm / survey.grid.cell_mm + 1,
    splitter: Splitter.if_needed(survey, rules, closures),
    closures,
    survey: proof_only(survey),
    rules: proof_only(rules),
  }
}

// `damaged` has to be in rising order. Repairs are in the order of their first cells.
pub fn Proposer.propose(self, damaged: [Size]) -> List<Repair> {
  claim every repair in result { repair.measures_its_cells(@survey.grid) }

  // **One repair.**
  claim every cell: Size { times_listed(result, cell) == damaged.count_of(cell) }
  claim every repair in result { repair.is_job_or_part(damaged, @survey, @rules) }

  // **Counted once.**
  claim every repair in result {
    every space: Size { repair.closed_spaces.count_of(space) <= 1 }
  }

  claim every repair in result { repair.closes_just_what_it_disturbs(@survey, @rules) }

  // **Cap.**
  claim every repair in result { repair.keeps_to_the_cap(@survey, @rules) }

  jobs = @jobs(damaged)
  if @splitter is some(splitter) { splitter.fit_to_cap(jobs, proof_only(damaged)) } else { jobs }
}

// Groups the damage into jobs, and returns each as the one repair that it would be with no cap.
fn Proposer.jobs(self, damaged: [Size]) -> List<Repair> {
  claim every cell: Size { times_listed(result, cell) == damaged.count_of(cell) }
  claim every job in result { job.joins_just_what_is_near(damaged, @survey.grid, @rules) }
  claim every job in result { job.is_described(@survey, @rules) }
  claim every job in result { job.closed_spaces.size <= @closures.by_space.size }

  prove every part: List<Size> {
    is_isolated(part, damaged, @grid, @rules)
      == grouping.stands_apart(part, @grid, damaged, @join_reach)
  }

  groups = grouping.group(@grid, damaged, @join_reach)
  var jobs = List<Repair>()
  for done, cells in groups {
    invariant every cell: Size {
      times_listed(jobs, cell) == groups[..done].sum(members => members.count_of(cell))
    }

    job = Repair.new(@grid, cells, @closures.for_cells(cells))
    prove job.is_described(@survey, @rules)
    jobs.push(job)
  }

  jobs
}
