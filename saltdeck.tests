// The library's calls on a deck that's new today. Old garages and the cap have their tests in
// test/.

import ./src/coats { Sealer }
import ./src/conditions { RepairRules, Winter }
import ./src/plan { Patch, Treatment, Work }
import ./src/samples { bare_floor, columns, park, rough_floor, short_bay }

const washing = Work.wash(80)
const sealing = Work.seal(Sealer { blocks_percent: 98, life_years: 8 })
const membrane = Work.seal(Sealer { blocks_percent: 100, life_years: 1000 })
const patching = Work.patch(Patch {})

fn yearly(works: [Work]) -> Plan { Plan { treatments: works.map(work => Treatment { work }) } }

// A dry ridge, a space of two cells that slopes to a low spot, and a wall.
fn bay(conditions: Conditions = typical_conditions()) -> Deck {
  var survey = bare_floor(5, [30, 20, 10, 0, 0])
  park(edit survey, [1, 2], 0.2)
  survey.cells[4].kind = :wall
  Deck.new(survey, conditions) catch e { panic("{e}") }
}

const ridge = 0
const low_spot = 3

fn low_cores(works: [Work]) -> List<Core> { bay().cores(low_spot, yearly(works), 40) }

test "a bad survey is refused, with its reason" {
  var survey = bare_floor(2, [0, 0])
  survey.cells[1].cover_mm = 500
  expect Deck.new(survey, typical_conditions()) fails :steel_below_slab(1)
  expect explain(:steel_below_slab(1)) == "the steel of cell 1 isn't inside the slab"
}

// A litre a day for 120 days, at 100 mg a litre, is 12 g. A ppb of one layer of a cell is 12 ug.
test "if none is tracked off, the salt that cars bring is all on or in the concrete" {
  var conditions = typical_conditions()
  conditions.winter.salt_mg_per_l = 100
  conditions.concrete.tracked_off_percent = 0
  deck = bay(conditions)
  var ug = 0
  for cell in 0..4 {
    var aging = deck.cell_today(cell) else panic("it's floor")
    aging.pass_year([])
    ug += 12 * (aging.state.salt.loose + aging.core().layers_ppb.sum())
  }

  expect 11_999_800 <= ug <= 12_000_000
}

test "the low spot rusts and then breaks, while the ridge stays free of salt" {
  var stages = bay().cores(low_spot, Plan {}, 30).map(core => core.condition)
  stages.dedup()
  expect stages == [:sound, :rusting, :damaged]
  expect bay().cores(ridge, Plan {}, 30).all(core => core.layers_ppb.sum() == 0)
}

test "a sealer in the first year is on before the first winter, and a wash comes after it" {
  inside = [yearly([membrane]), yearly([:wash(100)]), Plan {}].map(plan => {
    bay().cores(low_spot, plan, 1)[0].layers_ppb.sum()
  })

  expect inside[0] == 0 and 0 < inside[1] < inside[2]
}

test "a late membrane holds in all the salt that was there" {
  plan = Plan { treatments: [Treatment { work: membrane, first_year: 6 }] }
  cores = bay().cores(low_spot, plan, 12)
  expect cores[4..].all(core => core.layers_ppb.sum() == cores[4].layers_ppb.sum())
  expect cores[4].condition == :sound and cores[11].condition == :rusting
}

test "a cell is patched in the year after it breaks, and not before" {
  untouched = bay().cores(low_spot, Plan {}, 30)
  patched = bay().cores(low_spot, yearly([patching]), 30)
  broken = untouched.find_where(core => core.condition == :damaged) else panic("it breaks")
  expect patched[..broken + 1] == untouched[..broken + 1]
  expect patched[broken + 1].condition == :sound
}

test "patching ahead of the threshold keeps rust from beginning" {
  plan = yearly([:patch(Patch { also_over_ppm: 250 })])
  expect bay().cores(low_spot, plan, 40).all(core => core.condition == :sound)
}

test "a patch is sealed in the same year, whichever the plan lists first" {
  cores = bay().cores(low_spot, yearly([sealing, patching]), 60)
  expect cores.any(core => core.condition == :damaged)
  expect cores == bay().cores(low_spot, yearly([patching, sealing]), 60)
}

test "of two coats in one year the stronger protects" {
  expect low_cores(each([membrane, sealing], [sealing, membrane])) == low_cores([membrane])
  expect low_cores([sealing]) != low_cores([membrane])
}

test "of two patches in one year the deeper is cut, if it applies" {
  deep = Work.patch(Patch { behind_steel_mm: 500 })
  expect low_cores([patching, deep]) == low_cores([deep])
  expect low_cores([deep, patching]) == low_cores([deep])
  expect low_cores([patching]) != low_cores([deep])

  // This one keeps the cell from ever being damaged, so the deep one never applies.
  early = Work.patch(Patch { also_over_ppm: 250 })
  expect low_cores(each([early, deep], [deep, early])) == low_cores([early])
}

// How the short bay turns out over 60 years.
fn outcome_of(treatments: [Treatment]) -> Outcome {
  deck = Deck.new(short_bay(), typical_conditions()) catch e { panic("{e}") }
  deck.compare([Plan { treatments }], 60)[0]
}

test "a shallow patch doesn't hide a deep one" {
  shallow = Treatment { work: :patch(Patch { behind_steel_mm: 0 }) }
  deep = Treatment { work: :patch(Patch { behind_steel_mm: 100 }) }
  for outcome in [outcome_of([deep]), outcome_of([deep, shallow]), outcome_of([shallow, deep])] {
    expect (outcome.rusted_m2_years, outcome.patched_m2) == (37.0, 5.0)
  }
}

fn coat(blocks_percent: Int, life_years: Int, every_years: Int) -> Treatment {
  Treatment { work: :seal(Sealer { blocks_percent, life_years }), every_years }
}

test "a weak sealer doesn't wipe out a strong one" {
  (strong, weak) = (coat(95, 15, every_years: 5), coat(30, 2, every_years: 1))
  expect outcome_of(each([strong], [strong, weak], [weak, strong])).first_rust_month == 134
}

test "a lasting coat takes over from a stronger one, but coats never add up" {
  (strong, lasting) = (coat(100, 10, every_years: 1000), coat(90, 30, every_years: 1000))
  expect outcome_of([strong]).first_rust_month == 123
  expect outcome_of(each([lasting], [lasting, lasting])).first_rust_month == 130
  expect outcome_of(each([strong, lasting], [lasting, strong])).first_rust_month == 135
}

test "a neglected bay ends as one repair that closes its space" {
  ahead = bay().forecast(Plan {}, 60)
  expect ahead.years[0].repairs.is_empty() and ahead.years[0].closed_spaces.is_empty()
  last = ahead.years[59]
  expect last.year == 60 and last.damaged_m2 == 2.0 and last.closed_spaces == [0]
  expect last.repairs.map(repair => repair.cells) == [[2, 3]]

  // The top of the space gets no runoff, so the salt at its steel is still under the threshold.
  expect 0 < ahead.cells[1].peak_steel_ppb < 500_000 and ahead.cells[1].first_rust_month is none
}

test "a deck with no winter never rusts, even at a threshold of 0" {
  var conditions = typical_conditions()
  conditions.winter.months = 0
  conditions.steel.threshold_ppm = 0
  expect bay(conditions).forecast(Plan {}, 20).cells.all(cell => cell.first_rust_month is none)
}

test "yearly patching makes just the repairs that the year before proposed" {
  years = bay().forecast(yearly([patching]), 60).years
  expect years.any(year => year.patched_m2 > 0.0)
  for index in 1..60 {
    expect years[index].patched_m2 == years[index - 1].damaged_m2
  }
}

test "a membrane protects only its zone" {
  plan = Plan { treatments: [Treatment { work: membrane, zone: columns(2, 2) }] }
  expect bay().forecast(plan, 60).years[59].damaged_cells == [3]
}

test "a patch in one zone leaves the salt under another's sealer" {
  seal = Treatment { work: sealing, first_year: 10, every_years: 12 }
  plan = Plan { treatments: [seal, Treatment { work: patching, zone: columns(2, 2) }] }
  expect bay().cores(low_spot, plan, 60) == bay().cores(low_spot, Plan { treatments: [seal] }, 60)
  expect not bay().cores(2, plan, 60).map(core => core.layers_ppb.sum()).is_sorted()
}

type Works = List<Work> where it.size <= 3

test "a forecast tells the same story as each cell's cores" (seed: u32, works: Works) {
  survey = rough_floor(seed)
  deck = Deck.new(survey, typical_conditions())
  ahead = deck.forecast(yearly(works), 8)
  var rusting_m2 = [0.0; 8]
  for cell, outlook in ahead.cells {
    if not survey.has_floor(cell) { continue }

    cores = deck.cores(cell, yearly(works), 8)
    first_rust = cores.find_where(core => core.condition != :sound)
    expect outlook.first_rust_month.map(month => (month - 1) / 12) == first_rust
    expect outlook.peak_steel_ppb == cores.map(core => core.peak_steel_ppb).max()
    for index, core in cores {
      expect ahead.years[index].damaged_cells.has(cell) == (core.condition == :damaged)
      if core.condition == :rusting { rusting_m2[index] += 1.0 }
    }
  }

  for index, year in ahead.years { expect year.rusting_m2 == rusting_m2[index] }
}

test "any conditions in range can be forecast" (seed: u32, conditions: Conditions, works: Works) {
  var survey = rough_floor(seed)
  survey.grid.cell_mm = [10, 333, 10_000][seed % 3]
  ahead = Deck.new(survey, conditions).forecast(yearly(works), 2)
  for cell in ahead.years[1].damaged_cells { expect ahead.cells[cell].first_rust_month is not none }
}

// The claims say nothing of a call that panics, so this tries the ends of the survey's ranges.
test "the harshest winter can be forecast on the most extreme decks" {
  var survey = bare_floor(2, [-10_000_000, 10_000_000])
  survey.grid.cell_mm = each(10, 10_000)
  survey.thickness_mm = each(2, 5, 6, 2000)
  (survey.cells[0].cover_mm, survey.cells[1].cover_mm) = (1, survey.thickness_mm - 1)
  survey.cells[1].crack_um = Int.max_value()
  park(edit survey, [1], 1440.0)

  var conditions = typical_conditions()
  conditions.winter = Winter {
    months: 12,
    slush_ml_per_car: 100_000,
    salt_mg_per_l: 400_000,
    run_mm: 10_000_000,
    drying_um_per_day: 50_000,
  }

  conditions.repairs = RepairRules { join_gap_mm: 10_000_000, clearance_mm: 10_000_000 }
  deck = Deck.new(survey, conditions)
  expect deck.meltwater().dripped_ul == 144_000_000_000
  expect deck.compare([Plan {}], 2)[0].first_rust_month == 1
  expect deck.forecast(yearly([patching]), 2).years[1].closed_spaces == [0]
}

test "washing and sealing delay the first rust, and patching only limits what follows" {
  plans = [Plan {}, yearly([patching]), yearly([washing]), yearly([sealing]), yearly([membrane])]
  ranked = bay().compare(plans, 60)
  expect ranked.map(outcome => outcome.plan) == [4, 3, 2, 1, 0]
  expect ranked[0].first_rust_month is none and ranked[0].rusted_m2_years == 0.0
  expect ranked[3].first_rust_month == ranked[4].first_rust_month
  expect ranked.filter(outcome => outcome.patched_m2 > 0.0).map(outcome => outcome.plan) == [1]
}

test "an outcome counts each cell's rust from the year that it begins" {
  months = bay().forecast(Plan {}, 60).cells.filter_map(cell => cell.first_rust_month)
  outcome = bay().compare([Plan {}], 60)[0]
  expect months.size == 2 and months[0] > months[1] and outcome.first_rust_month == months[1]
  expect outcome.rusted_m2_years == F64(months.sum(month => 60 - (month - 1) / 12))
}

test "no plans have no outcomes" { expect bay().compare([], 10).is_empty() }

// Cells that are all alike, each a space of its own, so that they rust and break together.
fn even_row(cell_mm: Int) -> Deck {
  var survey = bare_floor(3, [0, 0, 0])
  survey.grid.cell_mm = cell_mm
  for cell in 0..3 { park(edit survey, [cell], 100.0) }
  Deck.new(survey, typical_conditions()) catch e { panic("{e}") }
}

// Replacing a cell's whole depth buys the same number of sound years, whenever it's done.
test "plans that tie keep the caller's order, whatever the size of a cell" {
  work = Work.patch(Patch { behind_steel_mm: 500 })
  plans = [12, 15, 18, 21, 24, 27].map(year => Plan {
    treatments: [Treatment { work, first_year: year, last_year: year, zone: columns(0, 0) }],
  })

  deck = even_row(each(1000, 10, 100, 300, 333, 1100))
  ranked = deck.compare(each(plans, plans.reversed()), 40)
  expect ranked.map(outcome => outcome.plan) == [0, 1, 2, 3, 4, 5]
  expect ranked.all(outcome => Outcome { ..outcome, plan: 0 } == ranked[0])
  expect ranked[0].patched_m2 > 0.0
}

test "areas are in square metres, on cells of half a metre" {
  plan = Plan { treatments: [Treatment { work: patching, first_year: 20, zone: columns(1, 1) }] }
  years = even_row(500).forecast(plan, 20).years
  expect (years[6].rusting_m2, years[7].rusting_m2) == (0.0, 0.75)
  expect (years[19].patched_m2, years[19].damaged_m2) == (0.25, 0.5)
  expect years[19].repairs.map(repair => repair.area_m2) == [0.5]

  // Three cells have rust from year 8 to year 19, and two in year 20.
  outcome = even_row(500).compare([plan], 20)[0]
  expect (outcome.rusted_cell_years, outcome.rusted_m2_years, outcome.patched_m2) == (38, 9.5, 0.25)
  expect outcome.newly_rusted_m2 == 0.75
}
