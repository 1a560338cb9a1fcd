// Compares plans by when the steel begins to rust.

import ./grid { Grid }
import ./reports { Forecast }

// How one plan turns out.
pub data Outcome {
  // The plan's index among those that were compared.
  plan: Size,
  // When any steel first begins to rust, if it does. It's 0 if some has rust today.
  first_rust_month: Size?,
  // The area that's rusting or damaged at each year's end, added up over the years.
  rusted_m2_years: F64,
  // All the area that the plan patches. A cell counts each time.
  patched_m2: F64,
  // `rusted_m2_years` in whole cells. Ties are settled by this, so that rounding has no say.
  rusted_cell_years: Size,
  // The area that's sound today and rusts during the forecast. A cell counts once, and this has no
  // say in the ranking.
  newly_rusted_m2: F64,
}

pub spec fn Outcome.sums_up(self, ahead: Forecast, grid: Grid) -> Bool {
  rusting = ahead.years.sum(year => year.rusting_count)
  damaged = ahead.years.sum(year => year.damaged_cells.size)
  newly_rusted = ahead.cells.count(cell => cell.first_rust_month is some(month) and month >= 1)
  is_first_rust(@first_rust_month, ahead)
    and @rusted_cell_years == rusting + damaged
    and grid.is_area_of(@rusted_m2_years, rusting + damaged)
    and grid.is_area_of(@patched_m2, ahead.years.sum(year => year.patched_count))
    and grid.is_area_of(@newly_rusted_m2, newly_rusted)
}

spec fn is_first_rust(month: Size?, ahead: Forecast) -> Bool {
  first = month else return ahead.cells.all(cell => cell.first_rust_month is none)
  ahead.cells.any(cell => cell.first_rust_month == first)
    and ahead.cells.all(cell => first <= (cell.first_rust_month else first))
}

// The order that README.md gives.
pub spec fn Outcome.beats(self, other: Outcome) -> Bool {
  if @first_rust_month != other.first_rust_month {
    mine = @first_rust_month else return true
    return other.first_rust_month is some(theirs) and mine > theirs
  }

  if @rusted_cell_years == other.rusted_cell_years { return @plan < other.plan }
  @rusted_cell_years < other.rusted_cell_years
}

pub spec fn is_ranked(outcomes: [Outcome]) -> Bool {
  every later in 0..outcomes.size {
    every earlier in 0..later { outcomes[earlier].beats(outcomes[later]) }
  }
}

pub fn summarize(plan: Size, ahead: Forecast, grid: Grid) -> Outcome {
  claim result.plan == plan and result.sums_up(ahead, grid)

  rusted_cell_years = ahead.years.sum(year => year.rusting_count + year.damaged_cells.size)
  newly_rusted = ahead.cells.count(cell => cell.first_rust_month is some(month) and month > 0)
  Outcome {
    plan,
    first_rust_month: ahead.cells.filter_map(cell => cell.first_rust_month).min(),
    rusted_m2_years: grid.area_m2(rusted_cell_years),
    patched_m2: grid.area_m2(ahead.years.sum(year => year.patched_count)),
    rusted_cell_years,
    newly_rusted_m2: grid.area_m2(newly_rusted),
  }
}

// Puts first the plan that holds off rust longest. Patching damage can't delay the first rust, so
// a tie goes to the plan with less rust afterward, and then to the earlier plan.
pub fn best_first(outcomes: [Outcome]) -> List<Outcome> {
  proved require every index, outcome in outcomes { outcome.plan == index }
  claim is_permutation(result, outcomes)
  claim is_ranked(result)

  outcomes.sorted_by(outcome => {
    first_rust = outcome.first_rust_month
    (first_rust is not none, -(first_rust else 0), outcome.rusted_cell_years)
  })
}
