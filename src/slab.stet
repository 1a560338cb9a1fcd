// Ages all the cells of a deck together, and reports on them.

import ./aging_cell { AgingCell, Outlook, a_year_older, aged }
import ./calendar { Age, Years }
import ./cell_state { Found }
import ./conditions { Conditions, Steel }
import ./grid { Grid }
import ./meltwater { Meltwater }
import ./plan { Plan, Work }
import ./proposer { Proposer }
import ./reports { YearEnd, closed_by_any }
import ./survey { Survey }

// Every cell of a deck as it ages. A wall is none.
pub type Slab {
  pub readonly grid: Grid,
  pub readonly steel: Steel,
  pub readonly cells: List<AgingCell?>,
  // Each cell's work in the latest year. It's only kept so that the next year can reuse its memory.
  works: List<List<Work>>,
}
  claim @cells.size == @grid.cell_count() and @works.size == @cells.size
  claim every place in @cells {
    if place is some(aging) { aging.state.steel == @steel }
  }

// A cell as it is on opening day.
pub fn opening_cell(
  survey: Survey,
  conditions: Conditions,
  water: Meltwater,
  cell: Size,
) -> AgingCell? {
  if not survey.has_floor(cell) { return none }
  AgingCell.new(survey, conditions, cell, water.dried_ul[cell])
}

pub fn Slab.new(survey: Survey, conditions: Conditions, water: Meltwater) -> Slab {
  proved require survey.cells.size == survey.grid.cell_count()

  cells = List.filled_by(survey.cells.size, cell => opening_cell(survey, conditions, water, cell))
  Slab { grid: survey.grid, steel: conditions.steel, cells, works: List.filled(cells.size, []) }
}

pub spec fn is_next(place: AgingCell?, before: AgingCell?, works: [Work]) -> Bool {
  identical(place, a_year_older(before, works)) and (place is none) == (before is none)
}

pub fn Slab.pass_year(edit self, plan: Plan, year: Years) {
  proved require plan.keeps_zones_inside(@grid)
  claim @grid == old @grid and @steel == old @steel and @cells.size == old @cells.size
  claim every cell, place in @cells {
    is_next(place, (old @cells)[cell], plan.work_due(@grid, cell, year))
  }

  plan.share_out(@grid, year, edit @works)
  @cells.parallel_each((at, edit place) => {
    invariant every cell in 0..at { is_next(@cells[cell], (old @cells)[cell], @works[cell]) }

    if edit place is some(aging) { aging.pass_year(@works[at]) }
  })
}

pub spec fn is_same_cell(place: AgingCell?, before: AgingCell?) -> Bool {
  aging = place else return before is none
  before is some(earlier) and aging.state.cover_mm == earlier.state.cover_mm
}

pub spec fn is_begun(place: AgingCell?, past: AgingCell?, found: Found) -> Bool {
  aging = place else return past is none
  past is some(replayed) and aging.begins_from(replayed, found)
}

// Takes a new slab through its past to today, and corrects it by what was found on each cell.
pub fn Slab.catch_up(edit self, past_work: Plan, age_years: Age, found: [Found]) {
  proved require past_work.keeps_zones_inside(@grid) and found.size == @cells.size
  proved require every place in @cells {
    if place is some(aging) { not aging.state.is_found_damaged }
  }

  claim @grid == old @grid and @steel == old @steel and @cells.size == old @cells.size
  claim every cell, place in @cells { is_same_cell(place, (old @cells)[cell]) }
  claim every cell, place in @cells {
    is_begun(place, aged((old @cells)[cell], @grid, cell, past_work, age_years), found[cell])
  }

  for done in 0..age_years {
    invariant every cell, place in @cells {
      identical(place, aged((old @cells)[cell], @grid, cell, past_work, done))
        and is_same_cell(place, (old @cells)[cell])
        and if place is some(aging) { not aging.state.is_found_damaged }
    }

    @pass_year(past_work, done + 1)
  }

  spec past = @cells
  @cells.parallel_each((at, edit place) => {
    invariant every cell in 0..at { is_begun(@cells[cell], past[cell], found[cell]) }

    if edit place is some(aging) { aging.begin_today(found[at]) }
  })

  // Each forecast copies today's slab, and has no use for the past's work.
  @works = List.filled(@cells.size, [])
}

// Returns the cells that pass a test, in rising order.
pub fn Slab.cells_where(self, passes: fn(AgingCell) -> Bool) -> List<Size> {
  claim every cell: Size { result.count_of(cell) <= 1 }
  claim every cell in result { cell < @cells.size }
  claim every cell, place in @cells { result.has(cell) == (place is some(aging) and passes(aging)) }
  claim result.size == @cells.count(place => place is some(aging) and passes(aging))

  var cells = List<Size>()
  for cell, place in @cells {
    invariant every other: Size {
      cells.count_of(other) <= if other < cell { 1 } else { 0 }
    }

    if place is some(aging) and passes(aging) { cells.push(cell) }
  }

  cells
}

pub fn Slab.year_end(self, year: Age, proposer: Proposer) -> YearEnd {
  claim result.keeps_repair_rules(proposer.survey, proposer.rules)

  // No damage goes unreported, and no whole surface is sent for repair.
  claim result.year == year and result.reports_on(@cells, @grid)

  damaged = @cells_where(aging => aging.state.condition() == :damaged)
  repairs = proposer.propose(damaged)
  patched_count = @cells_where(aging => aging.was_patched_this_year).size
  rusting_count = @cells_where(aging => aging.state.condition() == :rusting).size
  YearEnd {
    year,
    patched_m2: @grid.area_m2(patched_count),
    rusting_m2: @grid.area_m2(rusting_count),
    damaged_m2: @grid.area_m2(damaged.size),
    damaged_cells: damaged,
    closed_spaces: closed_by_any(repairs),
    repairs,
    patched_count,
    rusting_count,
  }
}

pub fn Slab.outlooks(self) -> List<Outlook> {
  claim identical(result, @cells.map(aging => aging?.outlook else Outlook {}))

  @cells.map(aging => aging?.outlook else Outlook {})
}
