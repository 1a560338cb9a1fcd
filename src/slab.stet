// Ages all the cells of a deck together, and reports on them.

import ./calendar { Age, Years }
import ./conditions { Conditions, Steel }
import ./grid { Grid }
import ./meltwater { Meltwater }
import ./plan { Plan, Work }
import ./proposer { Proposer }
import ./reports { YearEnd, closed_by_any }
import ./site { Outlook, Site, a_year_older, aged }
import ./spot { Found }
import ./survey { Survey }

// Every cell of a deck as it ages. A wall has no site.
pub type Slab {
  pub readonly grid: Grid,
  pub readonly steel: Steel,
  pub readonly sites: List<Site?>,
  // Each cell's work in the latest year. It's only kept so that the next year can reuse its memory.
  works: List<List<Work>>,
}
  claim @sites.size == @grid.cell_count() and @works.size == @sites.size
  claim every place in @sites {
    if place is some(site) { site.spot.steel == @steel }
  }

// A cell as it is on opening day.
pub fn opening_site(survey: Survey, conditions: Conditions, water: Meltwater, cell: Size) -> Site? {
  if not survey.has_floor(cell) { return none }
  Site.new(survey, conditions, cell, water.dried_ul[cell])
}

pub fn Slab.new(survey: Survey, conditions: Conditions, water: Meltwater) -> Slab {
  proved require survey.cells.size == survey.grid.cell_count()

  sites = List.filled_by(survey.cells.size, cell => opening_site(survey, conditions, water, cell))
  Slab { grid: survey.grid, steel: conditions.steel, sites, works: List.filled(sites.size, []) }
}

pub spec fn is_next(place: Site?, before: Site?, works: [Work]) -> Bool {
  identical(place, a_year_older(before, works)) and (place is none) == (before is none)
}

pub fn Slab.pass_year(edit self, plan: Plan, year: Years) {
  proved require plan.keeps_zones_inside(@grid)
  claim @grid == old @grid and @steel == old @steel and @sites.size == old @sites.size
  claim every cell, place in @sites {
    is_next(place, (old @sites)[cell], plan.work_due(@grid, cell, year))
  }

  plan.share_out(@grid, year, edit @works)
  @sites.parallel_each((at, edit place) => {
    invariant every cell in 0..at { is_next(@sites[cell], (old @sites)[cell], @works[cell]) }

    if edit place is some(site) { site.pass_year(@works[at]) }
  })
}

pub spec fn is_same_cell(place: Site?, before: Site?) -> Bool {
  site = place else return before is none
  before is some(earlier) and site.spot.cover_mm == earlier.spot.cover_mm
}

pub spec fn is_begun(place: Site?, past: Site?, found: Found) -> Bool {
  site = place else return past is none
  past is some(replayed) and site.begins_from(replayed, found)
}

// Takes a new slab through its past to today, and corrects it by what was found on each cell.
pub fn Slab.catch_up(edit self, past_work: Plan, age_years: Age, found: [Found]) {
  proved require past_work.keeps_zones_inside(@grid) and found.size == @sites.size
  proved require every place in @sites {
    if place is some(site) { not site.spot.is_found_damaged }
  }

  claim @grid == old @grid and @steel == old @steel and @sites.size == old @sites.size
  claim every cell, place in @sites { is_same_cell(place, (old @sites)[cell]) }
  claim every cell, place in @sites {
    is_begun(place, aged((old @sites)[cell], @grid, cell, past_work, age_years), found[cell])
  }

  for done in 0..age_years {
    invariant every cell, place in @sites {
      identical(place, aged((old @sites)[cell], @grid, cell, past_work, done))
        and is_same_cell(place, (old @sites)[cell])
        and if place is some(site) { not site.spot.is_found_damaged }
    }

    @pass_year(past_work, done + 1)
  }

  spec past = @sites
  @sites.parallel_each((at, edit place) => {
    invariant every cell in 0..at { is_begun(@sites[cell], past[cell], found[cell]) }

    if edit place is some(site) { site.begin_today(found[at]) }
  })

  // Each forecast copies today's slab, and has no use for the past's work.
  @works = List.filled(@sites.size, [])
}

// Returns the cells that pass a test, in rising order.
pub fn Slab.cells_where(self, passes: fn(Site) -> Bool) -> List<Size> {
  claim every cell: Size { result.count_of(cell) <= 1 }
  claim every cell in result { cell < @sites.size }
  claim every cell, place in @sites { result.has(cell) == (place is some(site) and passes(site)) }
  claim result.size == @sites.count(place => place is some(site) and passes(site))

  var cells = List<Size>()
  for cell, place in @sites {
    invariant every other: Size {
      cells.count_of(other) <= if other < cell { 1 } else { 0 }
    }

    if place is some(site) and passes(site) { cells.push(cell) }
  }

  cells
}

pub fn Slab.year_end(self, year: Age, proposer: Proposer) -> YearEnd {
  claim result.has_one_repair_per_cell() and result.counts_spaces_once()
  claim every repair in result.repairs {
    repair.closes_just_what_it_disturbs(proposer.survey, proposer.rules)
      and repair.measures_its_cells(proposer.survey.grid)
      and repair.keeps_to_the_cap(proposer.survey, proposer.rules)
      and repair.is_job_or_part(result.damaged_cells, proposer.survey, proposer.rules)
  }

  // No damage goes unreported, and no whole surface is sent for repair.
  claim result.year == year and result.reports_on(@sites, @grid)

  damaged = @cells_where(site => site.spot.condition() == :damaged)
  repairs = proposer.propose(damaged)
  patched_count = @cells_where(site => site.was_patched_this_year).size
  rusting_count = @cells_where(site => site.spot.condition() == :rusting).size
  YearEnd {
    year,
    patched_m2: @grid.area_m2(patched_count),
    rusting_m2: @grid.area_m2(rusting_count),
    damaged_m2: @grid.area_m2(damaged.size),
    damaged_cells: damaged,
    closed_spaces: closed_by_any(repairs),
    repairs,
    patched_count,
    rusting_count,
  }
}

pub fn Slab.outlooks(self) -> List<Outlook> {
  claim identical(result, @sites.map(site => site?.outlook else Outlook {}))

  @sites.map(site => site?.outlook else Outlook {})
}
