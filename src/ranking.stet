// Compares plans by when the steel begins to rust.

import ./forecast { Forecast }
import ./grid { Grid }

// How one plan turns out.
pub data Outcome {
  // The plan's index among those that were compared.
  plan: Size,
  // When any steel first begins to rust, if it does. The deck opens in month 1.
  first_rust_month: Size?,
  // The area that's rusting or damaged at each year's end, added up over the years.
  rusted_m2_years: F64,
  // All the area that the plan patches. A cell counts each time.
  patched_m2: F64,
  // `rusted_m2_years` in whole cells. Ties are settled by this, so that rounding has no say.
  rusted_cell_years: Size,
}

pub fn summarize(plan: Size, ahead: Forecast, grid: Grid) -> Outcome {
  rusted_cell_years = ahead.years.sum(year => year.rusting_count + year.damaged_cells.size)
  Outcome {
    plan,
    first_rust_month: ahead.cells.filter_map(cell => cell.first_rust_month).min(),
    rusted_m2_years: grid.area_m2(rusted_cell_years),
    patched_m2: grid.area_m2(ahead.years.sum(year => year.patched_count)),
    rusted_cell_years,
  }
}

// Puts first the plan that holds off rust longest. Patching damage can't delay the first rust, so
// a tie goes to the plan with less rust afterward, and then to the earlier plan.
pub fn best_first(outcomes: [Outcome]) -> List<Outcome> {
  outcomes.sorted_by(outcome => {
    first_rust = outcome.first_rust_month
    (first_rust is not none, -(first_rust else 0), outcome.rusted_cell_years)
  })
}
