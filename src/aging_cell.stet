// Takes one cell through the seasons under a plan. Cells age independently once their share of the
// meltwater is known.

import ./cell_state { CellState, Condition, Found }
import ./conditions { Conditions, WinterMonths }
import ./grid { Grid }
import ./meltwater
import ./plan { Plan, Work }
import ./salt { Percent, Ppb, is_salt_at, layer_mm, ug_per_m2_in_ppb }
import ./survey { Survey }

const days_per_month = 30

// The worst that happens to a cell in a whole forecast. A patch doesn't reset it.
pub data Outlook {
  // When the steel first begins to rust, if it does. Month 1 begins today, and 0 means that the
  // cell is already rusting or damaged.
  first_rust_month: Size? = none,
  // The most salt that's ever at the steel, in parts per billion. It starts from today's core's.
  peak_steel_ppb: Ppb = 0,
}

pub spec fn Outlook.agrees_with(self, threshold_ppm: Int) -> Bool {
  (@first_rust_month is not none) == (@peak_steel_ppb > 1000 * threshold_ppm)
}

pub spec fn Outlook.has_rusted_by(self, year: Int) -> Bool {
  @first_rust_month is some(month) and month <= 12 * year
}

// A cell at a month's end. Only proofs keep these.
pub spec data MonthEnd { layers_ppb: List<Ppb>, steel_ppb: Ppb }

// True if this is the outlook of a cell that's in this state today, before any month has passed.
pub spec fn Outlook.starts_from(self, today: CellState) -> Bool {
  @peak_steel_ppb == today.peak_ppb
    and if today.rust_nm == 0 { @first_rust_month is none } else { @first_rust_month == 0 }
}

// True if the peak is the most of today's and any month's salt, and rust begins today or else in
// the first month that's over.
pub spec fn Outlook.sums_up(self, today: Outlook, history: [MonthEnd], threshold_ppm: Int) -> Bool {
  begins_right = if today.first_rust_month is none {
    @rusts_when_first_over(history, threshold_ppm)
  } else {
    @first_rust_month == 0
  }

  begins_right
    and today.peak_steel_ppb <= @peak_steel_ppb
    and history.all(end => end.steel_ppb <= @peak_steel_ppb)
    and (@peak_steel_ppb == today.peak_steel_ppb
      or history.any(end => end.steel_ppb == @peak_steel_ppb))
}

spec fn Outlook.rusts_when_first_over(self, history: [MonthEnd], threshold_ppm: Int) -> Bool {
  sound_months = if @first_rust_month is some(first) { first - 1 } else { history.size }
  0 <= sound_months <= history.size
    and (every index in 0..sound_months { history[index].steel_ppb <= 1000 * threshold_ppm })
    and (@first_rust_month is none
      or (history.get(sound_months) is some(month) and month.steel_ppb > 1000 * threshold_ppm))
}

// A cell's state, with the winters that it gets and a record of what has happened since today.
pub type AgingCell {
  pub readonly state: CellState,
  pub readonly outlook: Outlook = Outlook {},
  pub readonly was_patched_this_year: Bool = false,
  pub readonly months_passed: Size = 0,
  winter_months: WinterMonths,
  salt_per_winter_month: Size,
  wetness: Percent,
  // The outlook as it was today, and each month since.
  pub readonly start: ProofOnly<Outlook> = proof_only(Outlook {}),
  pub readonly history: ProofOnly<List<MonthEnd>> = proof_only([]),
}
  // **Threshold.** Only damage that's found today can lack the salt to explain it.
  claim if @start.agrees_with(@state.steel.threshold_ppm) {
    @outlook.agrees_with(@state.steel.threshold_ppm)
  } else {
    @start.first_rust_month == 0
  }
  claim if @state.is_found_damaged { @start.first_rust_month == 0 }
  claim @state.peak_ppb <= @outlook.peak_steel_ppb
  claim @history.size == @months_passed
  claim every month in @history {
    is_salt_at(month.steel_ppb, month.layers_ppb, @state.cover_mm)
  }
  claim @outlook.sums_up(@start, @history, @state.steel.threshold_ppm)

// What a core that's drilled from a cell today or at a year's end would show. Salt is in parts per
// billion.
pub data Core {
  condition: Condition,
  steel_ppb: Ppb,
  // The most salt that has been at the steel since the concrete was poured or patched.
  peak_steel_ppb: Ppb,
  // The salt in each `layer_mm` of concrete, from the surface down.
  layers_ppb: List<Ppb>,
}

// True if a cell that's found damaged is so, and any other has rust just if its peak is over.
pub spec fn Core.agrees_with(self, threshold_ppm: Int, is_found_damaged: Bool) -> Bool {
  if is_found_damaged { return @condition == :damaged }
  (@condition != :sound) == (@peak_steel_ppb > 1000 * threshold_ppm)
}

// True if this year's core holds as much salt as last year's, or else the plan patched its cell.
pub spec fn Core.keeps_salt_of(
  self,
  last: Core,
  plan: Plan,
  grid: Grid,
  cell: Size,
  year: Int,
) -> Bool {
  opaque

  @layers_ppb.sum() >= last.layers_ppb.sum() or any treatment in plan.treatments {
    treatment.covers(grid, cell, year) and treatment.work.patches(last.condition, last.steel_ppb)
  }
}

// `dried_ul` is the meltwater that dries on the cell in a winter day.
pub fn AgingCell.new(
  survey: Survey,
  conditions: Conditions,
  cell: Size,
  dried_ul: Int,
) -> AgingCell {
  winter = conditions.winter
  monthly_ng = i128(dried_ul) * winter.salt_mg_per_l * days_per_month
  ug_per_m2 = Int(1000 * monthly_ng / survey.grid.cell_area_mm2())
  AgingCell {
    state: CellState.new(
      survey.cells[cell],
      survey.thickness_mm,
      conditions.concrete,
      conditions.steel,
    ),
    winter_months: winter.months,
    salt_per_winter_month: ug_per_m2 / ug_per_m2_in_ppb,
    wetness: 100 * dried_ul / meltwater.drying_limit_ul(survey, winter),
  }
}

// Makes this moment today. The cell is corrected by what was found, and its record begins again.
pub fn AgingCell.begin_today(edit self, found: Found) {
  proved require not @state.is_found_damaged
  claim @begins_from(old self, found)

  @state.correct(found)
  first_rust_month: Size? = if @state.condition() == :sound { none } else { 0 }
  @outlook = Outlook { first_rust_month, peak_steel_ppb: @state.peak_ppb }
  (@was_patched_this_year, @months_passed) = (false, 0)
  (@start, @history) = (proof_only(@outlook), proof_only([]))
}

pub spec fn AgingCell.begins_from(self, past: AgingCell, found: Found) -> Bool {
  @is_at_start()
    and @state.cover_mm == past.state.cover_mm
    and @state.steel == past.state.steel
    and @state.is_found_damaged == found.is_damaged
    and (found != Found {} or @goes_on_from(past))
}

// True if the two differ only in their records of what has happened.
pub spec fn AgingCell.goes_on_from(self, past: AgingCell) -> Bool {
  identical(@state, past.state)
    and @winter_months == past.winter_months
    and @salt_per_winter_month == past.salt_per_winter_month
    and @wetness == past.wetness
}

pub spec fn AgingCell.is_at_start(self) -> Bool {
  @months_passed == 0 and not @was_patched_this_year and @start.starts_from(@state)
}

// True if the peak and the history take in the salt that's there now.
pub spec fn AgingCell.is_at_month_end(self) -> Bool {
  @history.last() is some(month)
    and month.layers_ppb == @state.salt.layers
    and month.steel_ppb == @state.salt.at_depth(@state.cover_mm)
    and month.steel_ppb <= @state.peak_ppb
}

// A year begins in the autumn, with patching and then sealing. Washing follows the winter.
pub fn AgingCell.pass_year(edit self, works: [Work]) {
  spec condition = old @state.condition()
  spec steel_ppb = old @state.salt.at_depth(@state.cover_mm)

  // **Sealing.**
  claim @was_patched_this_year or @state.salt.layers.sum() >= old @state.salt.layers.sum()
  claim @was_patched_this_year == works.any(work => work.patches(condition, steel_ppb))

  claim @state.is_found_damaged == (old @state.is_found_damaged and not @was_patched_this_year)
  claim @months_passed == old @months_passed + 12
  claim @state.cover_mm == old @state.cover_mm and @start == old @start
  claim if old @outlook.first_rust_month is some(month) { @outlook.first_rust_month == month }
  claim @is_at_month_end() and (old @history).is_prefix_of(@history)

  @patch(works)
  for work in works {
    if work is :seal(sealer) { @state.seal(sealer) }
  }

  @pass_months(@winter_months, @salt_per_winter_month)
  for work in works {
    if work is :wash(share) { @state.wash(share) }
  }

  @pass_months(12 - @winter_months, 0)
}

// Cuts the deepest of the patches that apply to the cell as the year begins.
fn AgingCell.patch(edit self, works: [Work]) {
  spec condition = old @state.condition()
  spec steel_ppb = old @state.salt.at_depth(@state.cover_mm)

  claim @was_patched_this_year == works.any(work => work.patches(condition, steel_ppb))

  claim @state.is_found_damaged == (old @state.is_found_damaged and not @was_patched_this_year)

  // **Patches.** A layer loses its salt just if some patch that applies reaches it.
  claim @state.salt.layers.size == old @state.salt.layers.size
  claim every index, ppb in @state.salt.layers {
    is_cut = any work in works {
      work.patches(condition, steel_ppb)
        and work is :patch(patch)
        and index * layer_mm < @state.cover_mm + patch.behind_steel_mm
    }

    ppb == if is_cut { 0 } else { (old @state.salt.layers)[index] }
  }

  var deepest_mm: Size? = none
  for done, work in works {
    invariant every seen in works[..done] {
      if seen.patches(condition, steel_ppb) and seen is :patch(patch) {
        deepest_mm is some(mm) and patch.behind_steel_mm <= mm
      }
    }

    invariant if deepest_mm is some(mm) {
      any seen in works {
        seen.patches(condition, steel_ppb) and seen is :patch(patch) and patch.behind_steel_mm == mm
      }
    }

    if work is :patch(patch) and patch.applies_to(@state) {
      deepest_mm = max(deepest_mm else 0, patch.behind_steel_mm)
    }
  }

  @was_patched_this_year = deepest_mm is not none
  if deepest_mm is some(behind_steel_mm) { @state.patch(behind_steel_mm) }
}

fn AgingCell.pass_months(edit self, count: Size, monthly_salt: Size) {
  claim @state.salt.layers.sum() >= old @state.salt.layers.sum()
  claim @outlook.peak_steel_ppb == max(old @outlook.peak_steel_ppb, @state.peak_ppb)
  claim @state.cover_mm == old @state.cover_mm and @start == old @start
  claim @state.is_found_damaged == old @state.is_found_damaged
  claim @months_passed == old @months_passed + count
  claim if old @outlook.first_rust_month is some(month) { @outlook.first_rust_month == month }
  claim if count == 0 { identical(self, old self) } else { @is_at_month_end() }
  claim (old @history).is_prefix_of(@history)

  for done in 0..count {
    invariant if done == 0 { identical(self, old self) } else { @is_at_month_end() }

    @pass_month(monthly_salt)
  }
}

fn AgingCell.pass_month(edit self, new_salt: Size) {
  @state.pass_month(new_salt, @wetness)
  @months_passed += 1
  @outlook.peak_steel_ppb = max(@outlook.peak_steel_ppb, @state.peak_ppb)
  if @outlook.first_rust_month is none and @state.condition() != :sound {
    @outlook.first_rust_month = @months_passed
  }

  spec steel_ppb = @state.salt.at_depth(@state.cover_mm)
  @history = proof_only(@history + [MonthEnd { layers_ppb: @state.salt.layers, steel_ppb }])
}

// Returns a cell as it is after some years. Claims use this to say that a forecast and a cell's
// cores tell the same story.
pub spec fn aged(start: AgingCell?, grid: Grid, cell: Size, plan: Plan, years: Int) -> AgingCell? {
  if years <= 0 { return start }
  a_year_older(aged(start, grid, cell, plan, years - 1), plan.work_due(grid, cell, years))
}

// A claim can't call a method that edits, so it calls this.
pub fn a_year_older(place: AgingCell?, works: [Work]) -> AgingCell? {
  var aging = try place
  aging.pass_year(works)
  aging
}

pub fn AgingCell.core(self) -> Core {
  Core {
    condition: @state.condition(),
    steel_ppb: @state.salt.at_depth(@state.cover_mm),
    peak_steel_ppb: @state.peak_ppb,
    layers_ppb: @state.salt.layers,
  }
}
