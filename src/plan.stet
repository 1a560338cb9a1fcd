// The upkeep that an operator is thinking of buying.

import ./conditions { Distance, Ppm }
import ./grid { Grid, Zone }
import ./salt { Percent }
import ./spot { Condition, Sealer, Spot, Years, max_years }

// Patches the damaged cells.
pub data Patch {
  behind_steel_mm: Distance = 20,
  // If given, any other cell with more salt than this at its steel is patched too.
  also_over_ppm: Ppm? = none,
}

// A wash holds the percentage of the loose salt that it removes.
pub type Work = wash(Percent) | seal(Sealer) | patch(Patch)

// Work that's done in `first_year`, and repeated up to `last_year`. The deck opens in year 1.
pub data Treatment {
  work: Work,
  first_year: Years = 1,
  last_year: Years = max_years,
  every_years: Years = 1,
  // Without a zone, the whole deck is treated.
  zone: Zone? = none,
} where first_year <= last_year

// A plan with no treatments leaves the deck alone.
pub data Plan { treatments: List<Treatment> = [] }

// True if this patches a cell that begins the year in this state.
pub spec fn Treatment.patches(
  self,
  grid: Grid,
  cell: Size,
  year: Int,
  condition: Condition,
  steel_ppb: Int,
) -> Bool {
  @work is :patch(patch)
    and @covers(grid, cell, year)
    and (condition == :damaged or (patch.also_over_ppm is some(ppm) and steel_ppb > 1000 * ppm))
}

pub spec fn Treatment.covers(self, grid: Grid, cell: Size, year: Int) -> Bool {
  opaque

  @first_year <= year <= @last_year
    and (year - @first_year) % @every_years == 0
    and if @zone is some(zone) {
      zone.first_column <= cell % grid.columns <= zone.last_column
        and zone.first_row <= cell / grid.columns <= zone.last_row
    }
}

pub fn Plan.keeps_zones_inside(self, grid: Grid) -> Bool {
  @treatments.all(treatment => treatment.zone.map(zone => grid.fits(zone)) else true)
}

pub fn Treatment.is_due(self, grid: Grid, cell: Size, year: Years) -> Bool {
  claim result == @covers(grid, cell, year)

  if @zone is some(zone) and not grid.is_in(cell, zone) { return false }
  @first_year <= year <= @last_year and (year - @first_year) % @every_years == 0
}

pub fn Patch.applies_to(self, spot: Spot) -> Bool {
  if spot.condition() == :damaged { return true }
  @also_over_ppm is some(ppm) and spot.salt.at_depth(spot.cover_mm) > 1000 * ppm
}
