// The upkeep that an operator is thinking of buying.

import ./calendar { Years, max_years }
import ./cell_state { CellState, Condition }
import ./coats { Sealer }
import ./conditions { Distance, Ppm }
import ./grid { Grid, Zone }
import ./salt { Percent }

// Patches the damaged cells. If several patches apply to a cell in one year, the deepest is cut.
pub data Patch {
  behind_steel_mm: Distance = 20,
  // If given, any other cell with more salt than this at its steel is patched too.
  also_over_ppm: Ppm? = none,
}

// A wash holds the percentage of the loose salt that it removes.
pub type Work = wash(Percent) | seal(Sealer) | patch(Patch)

// Work that's done in `first_year`, and repeated up to `last_year`. Year 1 begins today.
pub data Treatment {
  work: Work,
  first_year: Years = 1,
  last_year: Years = max_years,
  every_years: Years = 1,
  // Without a zone, the whole deck is treated.
  zone: Zone? = none,
} where first_year <= last_year

// A plan with no treatments leaves the deck alone.
pub data Plan { treatments: List<Treatment> = [] }

// True if this patches a cell that begins the year in this state.
pub spec fn Work.patches(self, condition: Condition, steel_ppb: Int) -> Bool {
  self is :patch(patch)
    and (condition == :damaged or (patch.also_over_ppm is some(ppm) and steel_ppb > 1000 * ppm))
}

pub spec fn Treatment.covers(self, grid: Grid, cell: Size, year: Int) -> Bool {
  opaque

  @first_year <= year <= @last_year
    and (year - @first_year) % @every_years == 0
    and if @zone is some(zone) {
      zone.first_column <= cell % grid.columns <= zone.last_column
        and zone.first_row <= cell / grid.columns <= zone.last_row
    }
}

// The work that's due on a cell in a year, in the order that it's listed.
pub spec fn Plan.work_due(self, grid: Grid, cell: Size, year: Int) -> List<Work> {
  @treatments.filter(treatment => treatment.covers(grid, cell, year)).map(due => due.work)
}

// True if some patch is due on a cell in one of the plan's first years.
pub spec fn Plan.patches_by(self, grid: Grid, cell: Size, years: Int) -> Bool {
  if years <= 0 { return false }
  @patches_by(grid, cell, years - 1) or @work_due(grid, cell, years).any(work => work is :patch(_))
}

pub fn Plan.keeps_zones_inside(self, grid: Grid) -> Bool {
  @treatments.all(treatment => treatment.zone.map(zone => grid.fits(zone)) else true)
}

fn Treatment.is_due_in(self, year: Years) -> Bool {
  @first_year <= year <= @last_year and (year - @first_year) % @every_years == 0
}

fn Treatment.is_due(self, grid: Grid, cell: Size, year: Years) -> Bool {
  claim result == @covers(grid, cell, year)

  if @zone is some(zone) and not grid.is_in(cell, zone) { return false }
  @is_due_in(year)
}

pub fn Plan.work_on(self, grid: Grid, cell: Size, year: Years) -> List<Work> {
  claim result == @work_due(grid, cell, year)

  @treatments.filter(treatment => treatment.is_due(grid, cell, year)).map(due => due.work)
}

// Replaces each cell's list with its work for a year. A plan may have thousands of small zones, so
// each treatment visits its own cells, and no cell searches the plan.
pub fn Plan.share_out(self, grid: Grid, year: Years, edit by_cell: [List<Work>]) {
  proved require @keeps_zones_inside(grid) and by_cell.size == grid.cell_count()
  claim every cell, works in by_cell { works == @work_due(grid, cell, year) }

  for edit works in by_cell { works.clear() }
  for index, treatment in @treatments {
    invariant every cell, works in by_cell {
      works == Plan { treatments: @treatments[..index] }.work_due(grid, cell, year)
    }

    if treatment.is_due_in(year) {
      book(edit by_cell, grid, treatment.zone else grid.whole(), treatment.work)
    }
  }
}

fn book(edit by_cell: [List<Work>], grid: Grid, zone: Zone, work: Work) {
  proved require grid.fits(zone) and by_cell.size == grid.cell_count()
  claim every cell: Size {
    if cell < by_cell.size {
      by_cell[cell] == (old by_cell)[cell] + if grid.is_in(cell, zone) { [work] } else { [] }
    }
  }

  for row in zone.first_row..zone.last_row + 1 {
    for column in zone.first_column..zone.last_column + 1 {
      by_cell[grid.cell_at(column, row)].push(work)
    }
  }
}

pub fn Patch.applies_to(self, state: CellState) -> Bool {
  if state.condition() == :damaged { return true }
  @also_over_ppm is some(ppm) and state.salt.at_depth(state.cover_mm) > 1000 * ppm
}
