// The reports on a whole deck that callers read, and the rules that they keep.

import ./aging_cell { AgingCell, Outlook }
import ./calendar { Age }
import ./conditions { RepairRules }
import ./grid { Grid }
import ./repairs { Repair, times_listed }
import ./survey { Survey }

// The deck at the end of a year. Lists of cells and spaces are in rising order.
pub data YearEnd {
  // Years count from today, which is year 0.
  year: Age,
  // The area that the plan patched when this year began.
  patched_m2: F64,
  // The area whose steel is rusting under a surface that's still whole.
  rusting_m2: F64,
  damaged_m2: F64,
  damaged_cells: List<Size>,
  // Each damaged cell is in exactly one of these. They're proposed again until they're patched.
  repairs: List<Repair>,
  // The spaces that the repairs would close between them, each listed once.
  closed_spaces: List<Size>,
  // The numbers of cells in `patched_m2` and `rusting_m2`. Unlike areas, they add up exactly.
  patched_count: Size,
  rusting_count: Size,
}

// `cells` has an item for each cell of the survey.
pub data Forecast { years: List<YearEnd>, cells: List<Outlook> }

// Returns the spaces that would close if all of the repairs were made, in rising order.
pub fn closed_by_any(repairs: [Repair]) -> List<Size> {
  // **Counted once.**
  claim every space: Size {
    result.count_of(space)
      == if repairs.any(repair => repair.closed_spaces.has(space)) { 1 } else { 0 }
  }

  var spaces = Set<Size>()
  for index, repair in repairs {
    invariant every space: Size {
      spaces.has(space) == repairs[..index].any(done => done.closed_spaces.has(space))
    }

    spaces.extend(repair.closed_spaces)
  }

  spaces.keys().sorted()
}

// All the rules about a report's repairs, whether it's for today or for a year's end.
pub spec fn YearEnd.keeps_repair_rules(self, survey: Survey, rules: RepairRules) -> Bool {
  // **One repair.**
  @has_one_repair_per_cell()
    and @repairs.all(repair => repair.is_job_or_part(@damaged_cells, survey, rules))
    and @repairs.all(repair => repair.measures_its_cells(survey.grid))
    // **Counted once.**
    and @counts_spaces_once()
    and @repairs.all(repair => repair.closes_just_what_it_disturbs(survey, rules))
    // **Cap.**
    and @repairs.all(repair => repair.keeps_to_the_cap(survey, rules))
}

spec fn YearEnd.has_one_repair_per_cell(self) -> Bool {
  every cell: Size {
    times_listed(@repairs, cell) == if @damaged_cells.has(cell) { 1 } else { 0 }
  }
}

spec fn YearEnd.counts_spaces_once(self) -> Bool {
  every space: Size {
    is_closed = @repairs.any(repair => repair.closed_spaces.has(space))
    @closed_spaces.count_of(space) == (if is_closed { 1 } else { 0 })
      and every repair in @repairs { repair.closed_spaces.count_of(space) <= 1 }
  }
}

// True if the year lists and counts the cells that it should, when they're in these states.
pub spec fn YearEnd.reports_on(self, cells: [AgingCell?], grid: Grid) -> Bool {
  (every cell in @damaged_cells { cell < cells.size and @damaged_cells.count_of(cell) == 1 })
    and (every cell, place in cells {
      @damaged_cells.has(cell) == (place is some(aging) and aging.state.condition() == :damaged)
    })
    and @rusting_count
      == cells.count(place => place is some(aging) and aging.state.condition() == :rusting)
    and @patched_count == cells.count(place => place is some(aging) and aging.was_patched_this_year)
    and grid.is_area_of(@damaged_m2, @damaged_cells.size)
    and grid.is_area_of(@rusting_m2, @rusting_count)
    and grid.is_area_of(@patched_m2, @patched_count)
}
