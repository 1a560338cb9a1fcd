// Forecasts where and when road salt will damage a parking deck. C++ makes the calls in this file.

part proofs/loops

import ./src/aging_cell { AgingCell, Core, Outlook, aged }
import ./src/calendar { Years, max_years }
import ./src/conditions { Conditions }
import ./src/inspection { Inspection, covers, finds }
import ./src/meltwater { Meltwater }
import ./src/plan { Plan }
import ./src/proposer { Proposer }
import ./src/ranking { Outcome }
import ./src/repairs { times_listed }
import ./src/reports { Forecast, YearEnd }
import ./src/salt { is_salt_at }
import ./src/slab { Slab, opening_cell }
import ./src/survey { BadSurvey, Survey }

// One floor of a garage. No call changes it, so several threads may use it at once.
pub type Deck {
  survey: Survey,
  conditions: Conditions,
  water: Meltwater,
  inspection: Inspection = Inspection {},
  // Today's slab, so that no plan pays for the past again. A deck without an inspection keeps none,
  // since a new slab is as quick to make as to copy.
  inspected: Slab? = none,
}
  claim @survey.is_valid()
  claim @water.is_accounted_for(@survey, @conditions.winter)
  claim if @inspected is some(slab) {
    slab.grid == @survey.grid
      and slab.steel == @conditions.steel
      and every cell, place in slab.cells {
        is_as_inspected(place, @survey, @conditions, @water, @inspection, cell)
      }
  } else {
    @inspection == Inspection {}
  }

// Returns a starting point for ordinary concrete in a snowy city. Calibrate it to your own cores.
export fn typical_conditions() -> Conditions { Conditions {} }

export fn Deck.new(survey: Survey, conditions: Conditions) -> Deck fails BadSurvey {
  claim succeeds == survey.is_valid()
  claim if succeeds {
    identical(result.survey, survey)
      and result.conditions == conditions
      and result.inspection == Inspection {}
  }

  survey.validate()
  Deck { survey, conditions, water: meltwater.run(survey, conditions.winter) }
}

// Returns a deck whose plans, forecasts and cores begin from the day of its inspection.
export fn Deck.with_inspection(
  survey: Survey,
  conditions: Conditions,
  inspection: Inspection,
) -> Deck fails BadSurvey {
  claim succeeds == (survey.is_valid() and inspection.is_valid(survey))
  claim if succeeds {
    identical(result.survey, survey)
      and result.conditions == conditions
      and result.inspection == inspection
  }

  survey.validate()
  inspection.validate(survey)
  water = meltwater.run(survey, conditions.winter)
  var slab = Slab.new(survey, conditions, water)
  slab.catch_up(inspection.past_work, inspection.age_years, inspection.by_cell(survey))
  Deck { survey, conditions, water, inspection, inspected: slab }
}

// Says in English why a survey or its inspection was refused.
export fn explain(problem: BadSurvey) -> Text { "{problem}" }

// Returns where each winter day's meltwater goes, which is the same under every plan.
export fn Deck.meltwater(self) -> Meltwater {
  // **Water.**
  claim result.is_accounted_for(@survey, @conditions.winter)

  @water
}

// Reports on the deck as it is today, in the form of a year's end.
export fn Deck.today(self) -> YearEnd {
  claim result.year == 0 and result.patched_count == 0
  claim result.reports_on(@cells_after(Plan {}, 0), @survey.grid)

  // **One repair**, **Counted once** and **Cap.** Damage that was found is repaired too.
  claim result.keeps_repair_rules(@survey, @conditions.repairs)
  claim every cell in 0..@survey.cells.size {
    if @finds_damage(cell) { times_listed(result.repairs, cell) == 1 }
  }

  @slab_today().year_end(0, Proposer.new(@survey, @conditions.repairs))
}

// Returns what a core that's drilled from a cell today would show.
export fn Deck.core_today(self, cell: Size) -> Core {
  require @survey.has_floor(cell)

  claim @cell_today(cell) is some(aging) and result == aging.core()
  claim is_salt_at(result.steel_ppb, result.layers_ppb, @survey.cells[cell].cover_mm)

  // **Threshold.**
  claim result.agrees_with(@conditions.steel.threshold_ppm, @finds_damage(cell))

  @cell_today(cell)?.core() else panic("only a wall is none")
}

// Ages the deck from today under a plan, and returns each year's damage and repairs.
export fn Deck.forecast(self, plan: Plan, years: Years) -> Forecast {
  require plan.keeps_zones_inside(@survey.grid)
  require @inspection.age_years + years <= max_years

  claim result.years.size == years and result.cells.size == @survey.cells.size

  // **Threshold.**
  claim every cell, outlook in result.cells {
    if @finds_damage(cell) {
      outlook.first_rust_month == 0
    } else {
      outlook.agrees_with(@conditions.steel.threshold_ppm)
    }
  }

  // A cell's first rust and peak are those of today's core, and then of the salt at its steel over
  // every month of the plan.
  claim every cell, outlook in result.cells { @is_outlook_of(outlook, cell, plan, years) }

  // No cell is damaged before its steel has begun to rust.
  claim every year in result.years {
    every cell in year.damaged_cells {
      result.cells.get(cell) is some(outlook) and outlook.has_rusted_by(year.year)
    }
  }

  // Each year reports on the cells as they are at its end, which is also what their cores show.
  claim every index, year in result.years {
    year.year == index + 1 and year.reports_on(@cells_after(plan, index + 1), @survey.grid)
  }

  // **One repair**, **Counted once** and **Cap.**
  claim every year in result.years { year.keeps_repair_rules(@survey, @conditions.repairs) }

  proposer = Proposer.new(@survey, @conditions.repairs)
  var slab = @slab_today(), year_ends = List<YearEnd>()
  for done in 0..years {
    invariant @is_slab_after(slab, plan, done)
    invariant @are_reports_so_far(year_ends, slab, plan, done)

    slab.pass_year(plan, done + 1)
    prove identical(slab.cells, @cells_after(plan, done + 1))
    year_ends.push(slab.year_end(done + 1, proposer))
  }

  Forecast { years: year_ends, cells: slab.outlooks() }
}

// Forecasts each plan, and returns their outcomes with the one that holds off rust longest first.
export fn Deck.compare(self, plans: [Plan], years: Years) -> List<Outcome> {
  require plans.all(plan => plan.keeps_zones_inside(@survey.grid))
  require @inspection.age_years + years <= max_years

  // **Ranking.** Each plan comes back once, with its own forecast's figures, and in order.
  claim result.size == plans.size
  claim every index in 0..plans.size { result.count(outcome => outcome.plan == index) == 1 }
  claim every outcome in result {
    outcome.plan < plans.size
      and outcome.sums_up(@forecast(plans[outcome.plan], years), @survey.grid)
  }

  claim ranking.is_ranked(result)

  var outcomes = List<Outcome>()
  for index, plan in plans {
    invariant outcomes.size == index
    invariant every at, outcome in outcomes {
      outcome.plan == at and outcome.sums_up(@forecast(plans[at], years), @survey.grid)
    }

    outcomes.push(ranking.summarize(index, @forecast(plan, years), @survey.grid))
  }

  ranking.best_first(outcomes)
}

// Follows one cell under a plan, and returns a core for each year's end, to set beside real ones.
export fn Deck.cores(self, cell: Size, plan: Plan, years: Years) -> List<Core> {
  require @survey.has_floor(cell)
  require plan.keeps_zones_inside(@survey.grid)
  require @inspection.age_years + years <= max_years

  claim result.size == years
  claim every index, core in result {
    @cell_after(cell, plan, index + 1) is some(aging) and core == aging.core()
  }

  // **Threshold.** Damage that was found lasts until a patch is due, and then the rule is as usual.
  claim every index, core in result {
    is_as_found = @finds_damage(cell) and not plan.patches_by(@survey.grid, cell, index + 1)
    core.agrees_with(@conditions.steel.threshold_ppm, is_as_found)
  }

  // The salt that counts is at the depth that the survey gives for this cell's steel.
  claim every core in result {
    is_salt_at(core.steel_ppb, core.layers_ppb, @survey.cells[cell].cover_mm)
      and core.steel_ppb <= core.peak_steel_ppb
  }

  // **Sealing.** The salt inside a cell falls only in a year when the plan patches that very cell.
  claim if @core_today(cell) returns today {
    result[0].keeps_salt_of(today, plan, @survey.grid, cell, 1)
  }

  claim every done in 1..years {
    result[done].keeps_salt_of(result[done - 1], plan, @survey.grid, cell, done + 1)
  }

  var aging = @cell_today(cell) else panic("only a wall is none")
  var cores = List<Core>()
  for done in 0..years {
    invariant @is_cell_after(aging, cell, plan, done)
    invariant @are_cores_so_far(cores, aging, cell, plan, done)

    aging.pass_year(plan.work_on(@survey.grid, cell, done + 1))
    cores.push(aging.core())
  }

  cores
}

// Every cell as it is today.
fn Deck.slab_today(self) -> Slab {
  claim result.grid == @survey.grid and result.steel == @conditions.steel
  claim every cell, place in result.cells { identical(place, @cell_today(cell)) }

  @inspected else Slab.new(@survey, @conditions, @water)
}

// One cell as it is today, for a call that has no need of the whole slab. A wall is none.
fn Deck.cell_today(self, cell: Size) -> AgingCell? {
  claim is_as_inspected(result, @survey, @conditions, @water, @inspection, cell)
  claim if result is some(aging) { aging.state.steel == @conditions.steel }

  if @inspected is some(slab) {
    try slab.cells.get(cell)
  } else {
    opening_cell(@survey, @conditions, @water, cell)
  }
}

// True if this is how a cell can be today, given the deck's inspection.
// **The past.** A cell that no finding covers is today just as its past work has left it.
spec fn is_as_inspected(
  place: AgingCell?,
  survey: Survey,
  conditions: Conditions,
  water: Meltwater,
  inspection: Inspection,
  cell: Size,
) -> Bool {
  aging = place else return not survey.has_floor(cell)
  opening = opening_cell(survey, conditions, water, cell)
  past = aged(opening, survey.grid, cell, inspection.past_work, inspection.age_years)
  survey.has_floor(cell)
    and aging.is_at_start()
    and aging.state.cover_mm == survey.cells[cell].cover_mm
    and aging.state.is_found_damaged == finds(inspection.findings, :damaged, survey.grid, cell)
    and (covers(inspection.findings, survey.grid, cell)
      or (past is some(replayed) and aging.goes_on_from(replayed)))
}

spec fn Deck.finds_damage(self, cell: Size) -> Bool {
  @survey.has_floor(cell) and finds(@inspection.findings, :damaged, @survey.grid, cell)
}

// A cell as it is after some years of a plan. A wall is none.
spec fn Deck.cell_after(self, cell: Size, plan: Plan, years: Int) -> AgingCell? {
  aged(@cell_today(cell), @survey.grid, cell, plan, years)
}

// Only a wall is let off. That's spelled out, so that a slip in `has_floor` can't hide a cell.
spec fn Deck.is_outlook_of(self, outlook: Outlook, cell: Size, plan: Plan, years: Int) -> Bool {
  surveyed = @survey.cells.get(cell) else return false
  if surveyed.kind == :wall { return outlook == Outlook {} }

  today = @cell_today(cell) else return false
  aging = @cell_after(cell, plan, years) else return false
  aging.start.starts_from(today.state)
    and aging.history.size == 12 * years
    and aging.history.all(month => is_salt_at(month.steel_ppb, month.layers_ppb, surveyed.cover_mm))
    and outlook.sums_up(aging.start, aging.history, @conditions.steel.threshold_ppm)
}

spec fn Deck.cells_after(self, plan: Plan, years: Int) -> List<AgingCell?> {
  range_list(0, @survey.cells.size).map(cell => @cell_after(cell, plan, years))
}
