// The upkeep that an operator is thinking of buying.

import ./conditions { Distance, Ppm }
import ./grid { Grid, Zone }
import ./salt { Percent }
import ./spot { Sealer, Spot, Years, max_years }

// Patches the damaged cells.
pub data Patch {
  behind_steel_mm: Distance = 20,
  // If given, any other cell with more salt than this at its steel is patched too.
  also_over_ppm: Ppm? = none,
}

// A wash holds the percentage of the loose salt that it removes.
pub type Work = wash(Percent) | seal(Sealer) | patch(Patch)

// Work that's done in `first_year`, and repeated up to `last_year`. The deck opens in year 1.
pub data Treatment {
  work: Work,
  first_year: Years = 1,
  last_year: Years = max_years,
  every_years: Years = 1,
  // Without a zone, the whole deck is treated.
  zone: Zone? = none,
} where first_year <= last_year

// A plan with no treatments leaves the deck alone.
pub data Plan { treatments: List<Treatment> = [] }

pub spec fn Plan.has_patches(self) -> Bool {
  any treatment in @treatments { treatment.work is :patch(_) }
}

pub fn Plan.keeps_zones_inside(self, grid: Grid) -> Bool {
  @treatments.all(treatment => treatment.zone.map(zone => grid.fits(zone)) else true)
}

pub fn Treatment.is_due(self, grid: Grid, cell: Size, year: Years) -> Bool {
  if @zone is some(zone) and not grid.is_in(cell, zone) { return false }
  @first_year <= year <= @last_year and (year - @first_year) % @every_years == 0
}

pub fn Patch.applies_to(self, spot: Spot) -> Bool {
  if spot.condition() == :damaged { return true }
  @also_over_ppm is some(ppm) and spot.salt.at_depth(spot.cover_mm) > 1000 * ppm
}
