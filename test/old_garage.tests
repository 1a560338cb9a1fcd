// Forecasts that begin from an inspection, as a caller sees them.

import random { Rng }
import /saltdeck { Deck, explain, typical_conditions }
import /src/cell_state { Condition }
import /src/coats { Sealer }
import /src/grid { Grid, Zone }
import /src/inspection { Finding, Inspection }
import /src/plan { Patch, Plan, Treatment, Work }
import /src/readings { Reading }
import /src/reports { YearEnd }
import /src/samples { bare_floor, columns, park, random_work, random_zone, rough_floor, short_bay }
import /src/survey { Survey }

fn row(heights_mm: [Int]) -> Survey { bare_floor(heights_mm.size, heights_mm, thickness_mm: 180) }

fn inspect(survey: Survey, inspection: Inspection) -> Deck {
  Deck.with_inspection(survey, typical_conditions(), inspection) catch e { panic("{e}") }
}

fn refusal(inspection: Inspection) -> Text? {
  _ = Deck.with_inspection(short_bay(), typical_conditions(), inspection) catch e {
    return explain(e)
  }

  none
}

fn only(treatment: Treatment) -> Plan { Plan { treatments: [treatment] } }

const sealing = Treatment {
  work: :seal(Sealer { blocks_percent: 95, life_years: 15 }),
  every_years: 5,
}

fn first_rust(deck: Deck, plan: Plan, years: Int) -> List<Size?> {
  deck.forecast(plan, years).cells.map(cell => cell.first_rust_month)
}

// The first of 30 years of neglect that ends with the cell damaged.
fn damaged_from(deck: Deck, cell: Size) -> Int? {
  deck.forecast(Plan {}, 30).years.first_where(year => year.damaged_cells.has(cell))?.year
}

fn conditions_today(deck: Deck) -> List<Condition> {
  List.filled_by(3, cell => deck.core_today(cell).condition)
}

fn unnumbered(years: [YearEnd]) -> List<YearEnd> { years.map(year => YearEnd { ..year, year: 1 }) }

test "a sealed bay goes on from its tenth year, and past work that's due later is ignored" {
  deck = inspect(short_bay(), Inspection { age_years: 10, past_work: only(sealing) })
  expect conditions_today(deck) == [:sound, :sound, :sound]
  expect first_rust(deck, Plan {}, 30) == [none, 351, 14]
  expect damaged_from(deck, 2) == 7

  new = Deck.new(short_bay(), typical_conditions())
  twice = only(Treatment { ..sealing, last_year: 6 })
  expect unnumbered(deck.forecast(Plan {}, 30).years)
    == unnumbered(new.forecast(twice, 40).years[10..])

  for cell in 0..3 {
    expect deck.cores(cell, Plan {}, 30) == new.cores(cell, twice, 40)[10..]
  }
}

test "rust that's there today is in month 0, unless past work has cleared it" {
  work = Work.patch(Patch { behind_steel_mm: 500 })
  neglected = inspect(short_bay(), Inspection { age_years: 15 })
  expect first_rust(neglected, each(Plan {}, only(Treatment { work })), 1) == [none, none, 0]

  past_work = only(Treatment { work, first_year: 15 })
  patched = inspect(short_bay(), Inspection { age_years: 15, past_work })
  expect patched.today().patched_m2 == 0.0
  low_spot = patched.forecast(Plan {}, 1).cells[2]
  expect low_spot.first_rust_month is none
  expect low_spot.peak_steel_ppb == patched.cores(2, Plan {}, 1)[0].peak_steel_ppb
}

// One cracked cell that's five years old.
fn cracked_cell(past_work: Plan) -> Deck {
  var survey = row([0])
  survey.cells[0].crack_um = 1000
  park(edit survey, [0], 0.05)
  inspect(survey, Inspection { age_years: 5, past_work })
}

fn cut_in(year: Int) -> Plan {
  work = Work.patch(Patch { behind_steel_mm: 25, also_over_ppm: 0 })
  only(Treatment { work, first_year: year, last_year: year, zone: columns(0, 0) })
}

test "a past patch with a salt limit of 0 skips steel that has no salt yet" {
  (skipped, untouched) = (cracked_cell(cut_in(1)), cracked_cell(Plan {}))
  expect skipped.today() == untouched.today() and skipped.core_today(0) == untouched.core_today(0)
  expect skipped.forecast(Plan {}, 30) == untouched.forecast(Plan {}, 30)
  expect skipped.cores(0, Plan {}, 30) == untouched.cores(0, Plan {}, 30)
  expect (skipped.core_today(0).steel_ppb, skipped.core_today(0).condition) == (849_777, :rusting)
  expect damaged_from(skipped, 0) == 6

  cut = cracked_cell(cut_in(2))
  expect (cut.core_today(0).steel_ppb, cut.core_today(0).condition) == (27_317, :sound)
  expect first_rust(cut, Plan {}, 30) == [109] and damaged_from(cut, 0) == 17
}

test "today's report has the usual repairs and closed spaces" {
  today = inspect(short_bay(), Inspection { age_years: 15 }).today()
  expect (today.year, today.patched_m2, today.rusting_m2, today.damaged_m2) == (0, 0.0, 0.0, 1.0)
  expect today.damaged_cells == [2] and today.closed_spaces == [0]
  expect today.repairs.map(repair => (repair.area_m2, repair.closed_spaces)) == [(1.0, [0])]
}

test "on a rusted deck, plans are ranked by their rusted area" {
  washing = Treatment { work: :wash(80) }
  patching = Treatment { work: :patch(Patch { behind_steel_mm: 20 }), every_years: 5 }
  plans = [Plan {}, only(washing), only(sealing), only(patching)]
  ranked = inspect(short_bay(), Inspection { age_years: 15 }).compare(plans, 20)
  expect ranked.all(outcome => outcome.first_rust_month == 0)
  expect ranked.map(outcome => outcome.plan) == [3, 1, 2, 0]
  expect ranked.map(outcome => outcome.rusted_m2_years) == [11.0, 20.0, 20.0, 23.0]
  expect ranked.map(outcome => outcome.patched_m2) == [2.0, 0.0, 0.0, 0.0]
  expect ranked.map(outcome => outcome.newly_rusted_m2) == [1.0, 0.0, 0.0, 1.0]
}

test "a cell that rusts again after each patch is newly rusted once" {
  plan = only(Treatment { work: :patch(Patch {}) })
  outcome = Deck.new(short_bay(), typical_conditions()).compare([plan], 60)[0]
  expect outcome.patched_m2 > 3.0 and outcome.newly_rusted_m2 == 2.0
}

test "a deck without an inspection is new today" {
  new = Deck.new(short_bay(), typical_conditions())
  expect new.today().damaged_cells.is_empty() and new.today().rusting_count == 0
  expect new.core_today(2).layers_ppb == List.filled(36, 0)

  unused = inspect(short_bay(), Inspection { past_work: only(sealing) })
  expect unused.today() == new.today() and unused.core_today(2) == new.core_today(2)
  expect unused.forecast(Plan {}, 30) == new.forecast(Plan {}, 30)
}

fn random_plan(edit rng: Rng, grid: Grid) -> Plan {
  treatments = List.filled_by(rng.below(5), _ => {
    work = random_work(edit rng, max_life_years: 20)
    (first_year, every_years) = (1 + rng.below(8), 1 + rng.below(4))
    Treatment { work, first_year, every_years, zone: random_zone(edit rng, grid) }
  })

  Plan { treatments }
}

// The one plan from opening day that does the past's work, and then the plan's.
fn from_opening_day(inspection: Inspection, plan: Plan) -> Plan {
  age = inspection.age_years
  done = inspection.past_work.treatments.filter(past => past.first_year <= age)
  Plan {
    treatments: done.map(past => Treatment { ..past, last_year: min(past.last_year, age) })
      + plan.treatments.map(next => Treatment { ..next, first_year: age + next.first_year }),
  }
}

test "without findings, a deck goes on as it would from opening day" (seed: u32) {
  var rng = random.new(seed)
  survey = rough_floor(seed)
  age = rng.below(12)
  inspection = Inspection { age_years: age, past_work: random_plan(edit rng, survey.grid) }
  plan = random_plan(edit rng, survey.grid)
  (deck, new) = (inspect(survey, inspection), Deck.new(survey, typical_conditions()))
  all_work = from_opening_day(inspection, plan)
  expect unnumbered(deck.forecast(plan, 6).years)
    == unnumbered(new.forecast(all_work, age + 6).years[age..])

  if age > 0 {
    last = new.forecast(all_work, age).years[age - 1]
    expect deck.today() == YearEnd { ..last, year: 0, patched_m2: 0.0, patched_count: 0 }
  }

  for cell in 0..survey.cells.size {
    if not survey.has_floor(cell) { continue }

    cores = [new.core_today(cell)] + new.cores(cell, all_work, age + 6)
    expect [deck.core_today(cell)] + deck.cores(cell, plan, 6) == cores[age..]
  }
}

test "past work that's off the deck is refused, even if it isn't due yet" {
  off_deck = Treatment { ..sealing, zone: columns(0, 3) }
  past_work = Plan { treatments: [Treatment { ..sealing, zone: columns(0, 2) }, off_deck] }
  expect refusal(Inspection { age_years: each(0, 10), past_work })
    == "the zone of past treatment 1 is off the deck"
}

fn found_whole(zone: Zone) -> Finding { Finding { zone, kind: :whole } }

fn found_damaged(zone: Zone) -> Finding { Finding { zone, kind: :damaged } }

fn old_bay(findings: [Finding]) -> Deck {
  inspect(short_bay(), Inspection { age_years: 40, findings })
}

test "a damaged cell that's found whole is half gone, and the others keep their rust" {
  expect conditions_today(old_bay([])) == [:sound, :rusting, :damaged]
  expect damaged_from(old_bay([]), 1) == 4

  deck = old_bay([found_whole(columns(0, 2))])
  expect conditions_today(deck) == [:sound, :rusting, :rusting]
  expect deck.today().damaged_cells.is_empty()
  expect damaged_from(deck, 2) == 2 and damaged_from(deck, 1) == 4
}

test "damage that's found outranks a whole surface, whichever is listed first" {
  findings = [found_whole(columns(0, 2)), found_damaged(columns(0, 0))]
  expect old_bay(each(findings, findings.reversed())).today().damaged_cells == [0]
}

test "damage that's found is repaired once, and no salt is made up to explain it" {
  var survey = row([0; 7])
  park(edit survey, [0, 1, 2], 0.0)
  park(edit survey, [3, 4, 5, 6], 0.0)
  findings = [columns(0, 0), columns(3, 4), columns(4, 4)].map(found_damaged)
  deck = inspect(survey, Inspection { findings })
  today = deck.today()
  expect today.damaged_m2 == 3.0 and today.closed_spaces == [0, 1]
  expect today.repairs.map(repair => (repair.cells, repair.closed_spaces))
    == [([0], [0]), ([3, 4], [0, 1])]

  expect deck.forecast(Plan {}, 10).cells.all(cell => cell.peak_steel_ppb == 0)
  for cell in 0..7 {
    for core in [deck.core_today(cell)] + deck.cores(cell, Plan {}, 10) {
      expect (core.layers_ppb.sum(), core.steel_ppb, core.peak_steel_ppb) == (0, 0, 0)
    }
  }

  ranked = deck.compare([Plan {}, only(Treatment { work: :patch(Patch {}), last_year: 1 })], 10)
  expect ranked.map(outcome => (outcome.plan, outcome.rusted_m2_years, outcome.patched_m2))
    == [(1, 0.0, 3.0), (0, 30.0, 0.0)]
}

test "a finding covers the floor in its zone, and skips walls" {
  var survey = bare_floor(3, [0; 9])
  survey.cells[5].kind = :wall
  survey.cells[7].kind = :drain
  zone = Zone { first_column: 1, first_row: 1, last_column: 2, last_row: 2 }
  deck = inspect(survey, Inspection { findings: [found_damaged(zone)] })
  expect deck.today().damaged_cells == [4, 7, 8]
  expect first_rust(deck, Plan {}, 1) == [none, none, none, none, 0, none, none, 0, 0]
}

test "a finding that's off the deck is refused" {
  zone = each(columns(0, 3), Zone { ..columns(0, 0), last_row: 1 })
  findings = [found_whole(columns(0, 2)), each(found_whole(zone), found_damaged(zone))]
  expect refusal(Inspection { findings }) == "the zone of finding 1 is off the deck"
}

// Each pair is a depth in mm, and its salt in ppm.
fn found_salt(zone: Zone, pairs: [(Int, Int)]) -> Finding {
  Finding { zone, kind: :salt(pairs.map(((depth_mm, ppm)) => Reading { depth_mm, ppm })) }
}

// One cell with no space, and a salt finding for each list of readings.
fn dry_cell(cores: [List<(Int, Int)>]) -> Deck {
  inspect(row([0]), Inspection { findings: cores.map(pairs => found_salt(columns(0, 0), pairs)) })
}

const steep: List<(Int, Int)> = [(10, 3000), (30, 900), (50, 100)]
const steep_top_ppb = [3_000_000, 3_000_000, 2_737_500, 2_212_500, 1_687_500, 1_162_500, 800_000]

test "readings set each layer's salt, and salt that only equals the threshold is sound" {
  deck = dry_cell([steep])
  core = deck.core_today(0)
  expect core.layers_ppb[..7] == steep_top_ppb
  expect core.layers_ppb[7..10] == [600_000, 400_000, 200_000]
  expect core.layers_ppb[10..] == [100_000; 26]
  expect core.steel_ppb == 500_000 and core.condition == :sound
  expect first_rust(deck, Plan {}, 30) == [2] and damaged_from(deck, 0) == 13
}

test "where salt findings overlap each layer takes the most, and sound steel is half gone" {
  gentle: List<(Int, Int)> = [(0, 1000), (80, 200)]
  deck = dry_cell(each([steep, gentle], [gentle, steep]))
  core = deck.core_today(0)
  expect core.layers_ppb[..7] == steep_top_ppb
  expect core.layers_ppb[7..10] == [625_000, 575_000, 525_000]
  expect core.steel_ppb == 600_000 and core.condition == :rusting
  expect first_rust(deck, Plan {}, 30) == [0] and damaged_from(deck, 0) == 7
}

test "the steel's salt is read from the layers, and not from the reading at its depth" {
  under = dry_cell([[(30, 2000), (40, 400), (50, 100)]])
  expect (under.core_today(0).steel_ppb, under.core_today(0).condition) == (562_500, :rusting)
  expect damaged_from(under, 0) == 7

  over = dry_cell([[(30, 520), (40, 520), (50, 100)]])
  expect (over.core_today(0).steel_ppb, over.core_today(0).condition) == (467_500, :sound)
  expect first_rust(over, Plan {}, 100) == [none]
}

test "a core that stops short of the steel holds to the underside" {
  short = dry_cell([[(10, 3000), (20, 1500)]])
  expect (short.core_today(0).steel_ppb, short.core_today(0).condition) == (1_500_000, :rusting)
  expect damaged_from(short, 0) == 7

  deep = dry_cell([[(10, 3000), (20, 1500), (40, 100), (60, 0)]])
  expect (deep.core_today(0).steel_ppb, deep.core_today(0).condition) == (181_250, :sound)
  expect first_rust(deep, Plan {}, 30) == [40] and damaged_from(deep, 0) == 17
}

test "a sealer neither removes nor stops measured salt, but a patch cuts it out" {
  deck = dry_cell([[(10, 3000), (30, 300), (50, 0)]])
  expect deck.core_today(0).steel_ppb == 150_000

  membrane = only(Treatment { work: :seal(Sealer { blocks_percent: 100, life_years: 15 }) })
  for plan in [Plan {}, membrane] {
    expect first_rust(deck, plan, 30) == [55]
    expect deck.cores(0, plan, 30).all(core => core.layers_ppb.sum() == 13_200_000)
  }

  work = Work.patch(Patch { behind_steel_mm: 20, also_over_ppm: 100 })
  patched = deck.compare([only(Treatment { work, last_year: 1 })], 30)[0]
  expect patched.patched_m2 == 1.0 and patched.first_rust_month is none
}

test "a low reading clears a cell's rust and its peak, and no other cell's" {
  deck = old_bay([found_salt(columns(2, 2), [(0, 100)])])
  expect conditions_today(deck) == [:sound, :rusting, :sound]
  expect deck.core_today(2).peak_steel_ppb == 100_000
  expect first_rust(deck, Plan {}, 30)[2] == 81 and damaged_from(deck, 2) == 11
  for cell in 0..2 {
    expect deck.cores(cell, Plan {}, 30) == old_bay([]).cores(cell, Plan {}, 30)
  }
}

test "a high reading leaves a cell's rust as it was, and restarts its peak" {
  deck = old_bay([found_salt(columns(1, 2), [(0, 501)])])
  expect conditions_today(deck) == [:sound, :rusting, :damaged] and damaged_from(deck, 1) == 4
  expect deck.core_today(2).peak_steel_ppb == 501_000
}

test "readings that are missing, out of order or below the slab are refused" {
  (pairs, reason): (List<(Int, Int)>, Text?) = each(
    ([], "finding 1 has no readings"),
    ([(30, 900), (30, 800)], "the readings of finding 1 are out of order"),
    ([(0, 0), (30, 900), (29, 800)], "the readings of finding 1 are out of order"),
    ([(181, 0)], "finding 1 has a reading below the slab"),
    ([(0, 0), (5000, 0)], "finding 1 has a reading below the slab"),
    ([(0, 10_000), (180, 0)], none),
  )

  findings = [found_whole(columns(0, 2)), found_salt(columns(0, 2), pairs)]
  expect refusal(Inspection { findings }) == reason
}

fn random_findings(edit rng: Rng, grid: Grid) -> List<Finding> {
  List.filled_by(rng.below(8), _ => {
    zone = random_zone(edit rng, grid)
    match rng.below(3) {
      0 => found_salt(zone, [(rng.below(30), rng.below(3000)), (30, rng.below(700))])
      1 => found_whole(zone)
      else => found_damaged(zone)
    }
  })
}

test "each cell is corrected by just its own findings, and forecast from its core" (seed: u32) {
  var rng = random.new(seed)
  survey = rough_floor(seed)
  (age_years, findings) = (rng.below(8), random_findings(edit rng, survey.grid))
  deck = inspect(survey, Inspection { age_years, findings })
  plan = random_plan(edit rng, survey.grid)
  (today, ahead) = (deck.today(), deck.forecast(plan, 4))
  var newly_rusted_m2 = 0.0
  for cell, outlook in ahead.cells {
    if not survey.has_floor(cell) { continue }

    own = findings.filter(finding => survey.grid.is_in(cell, finding.zone))
    cores = [deck.core_today(cell)] + deck.cores(cell, plan, 4)
    if rng.below(8) == 0 {
      everywhere = own.map(finding => Finding { ..finding, zone: survey.grid.whole() })
      alone = inspect(survey, Inspection { age_years, findings: everywhere })
      expect cores[0] == alone.core_today(cell)
    }

    repairs = today.repairs.count(repair => repair.cells.has(cell))
    expect repairs == if cores[0].condition == :damaged { 1 } else { 0 }
    if own.any(finding => finding.kind == :damaged) { expect repairs == 1 }

    first_year = cores.find_where(core => core.condition != :sound)
    expect outlook.first_rust_month.map(month => month.ceil_div(12)) == first_year
    expect outlook.peak_steel_ppb == cores.map(core => core.peak_steel_ppb).max()
    if first_year is some(year) and year > 0 { newly_rusted_m2 += 1.0 }
  }

  expect deck.compare([plan], 4)[0].newly_rusted_m2 == newly_rusted_m2
}

test "a sealed deck can be forecast up to its thousandth year" {
  deck = inspect(short_bay(), Inspection { age_years: 40, past_work: only(sealing) })
  expect deck.forecast(only(sealing), 960).years.size == 960
}
