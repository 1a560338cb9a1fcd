// Compares an AgingCell with a plain model of the rules in README.md and NOTES.md, on random
// materials and schedules. The two share only `Salt`, which salt.tests checks against Fick's law.

import random { Rng }
import ./coats { Sealer }
import ./conditions { Concrete, Steel, Winter }
import ./inspection { Finding, FindingKind, Inspection }
import ./plan { Treatment, Work }
import ./readings { Reading }
import ./salt { Salt }
import ./samples { bare_floor, columns, random_work }

// The first cell of a floor that has two, with all that decides how it ages.
data Trial {
  survey: Survey,
  conditions: Conditions,
  dried_ul: Int,
  plan: Plan,
  inspection: Inspection = Inspection {},
}

const trial_years = 20

fn random_treatment(edit rng: Rng) -> Treatment {
  work = random_work(edit rng, max_life_years: 12)
  (first_year, column) = (1 + rng.below(10), rng.below(2))
  Treatment {
    work,
    first_year,
    last_year: first_year + rng.below(20),
    every_years: 1 + rng.below(4),
    zone: if rng.below(2) == 0 { columns(column, column) } else { none },
  }
}

fn random_trial(seed: u32) -> Trial {
  var rng = random.new(seed), survey = bare_floor(2, [0, 0])
  survey.grid.cell_mm = 100 * (1 + rng.below(20))
  survey.thickness_mm = 50 + rng.below(50)
  survey.cells[0].cover_mm = 1 + rng.below(49)
  survey.cells[0].crack_um = 300 * rng.below(5)
  conditions = Conditions {
    winter: Winter {
      months: rng.below(13),
      salt_mg_per_l: rng.below(3000),
      drying_um_per_day: 1 + rng.below(2000),
    },
    concrete: Concrete {
      diffusion_mm2_per_year: rng.below(100),
      crack_diffusion_mm2_per_year: rng.below(300),
      tracked_off_percent: rng.below(101),
    },
    steel: Steel {
      threshold_ppm: rng.below(1000),
      rust_um_per_year: 1 + rng.below(200),
      breaking_rust_um_per_mm: 1 + rng.below(5),
    },
  }

  dried_ul = rng.below(1 + soaked_ul(survey, conditions.winter))
  treatments = List.filled_by(rng.below(8), _ => random_treatment(edit rng))
  Trial { survey, conditions, dried_ul, plan: Plan { treatments } }
}

fn random_finding(edit rng: Rng, thickness_mm: Int) -> Finding {
  var depths = List.filled_by(1 + rng.below(5), _ => rng.below(thickness_mm + 1)).sorted()
  depths.dedup()
  most_ppm = [300, 1500, 10_000][rng.below(3)]
  kind: FindingKind = match rng.below(6) {
    0 => :damaged
    1 | 2 => :whole
    else => :salt(depths.map(depth_mm => Reading { depth_mm, ppm: rng.below(most_ppm + 1) }))
  }

  first_column = rng.below(4) / 3
  last_column = max(first_column, rng.below(2))
  Finding { zone: columns(first_column, last_column), kind }
}

fn inspected_trial(seed: u32) -> Trial {
  var trial = random_trial(seed), rng = random.new(~seed)
  trial.inspection = Inspection {
    age_years: rng.below(25),
    past_work: Plan { treatments: List.filled_by(rng.below(4), _ => random_treatment(edit rng)) },
    findings: List.filled_by(
      rng.below(5),
      _ => random_finding(edit rng, trial.survey.thickness_mm),
    ),
  }

  trial
}

// A square millimetre of water that's a micrometre deep is a nanolitre.
fn soaked_ul(survey: Survey, winter: Winter) -> Int {
  survey.grid.cell_mm.pow(2) * winter.drying_um_per_day / 1000
}

fn work_in(plan: Plan, year: Int) -> List<Work> {
  plan.treatments.filter_map(treatment => {
    var next: Int = treatment.first_year
    while next < year { next += treatment.every_years }
    is_here = (treatment.zone?.first_column else 0) == 0
    if is_here and next == year and year <= treatment.last_year { treatment.work } else { none }
  })
}

data PlainCell {
  salt: Salt,
  crack_um: Int,
  condition: Condition = :sound,
  rust_nm: Int = 0,
  peak_ppb: Int = 0,
  // Each sealer since the last patch, and the month when it went on.
  coats: List<(Sealer, Int)> = [],
}

fn PlainCell.do_autumn_work(edit self, works: [Work], cover_mm: Int, month: Int) {
  (was_damaged, steel_ppb) = (@condition == :damaged, @salt.at_depth(cover_mm))
  for work in works {
    :patch(patch) = work else continue
    if was_damaged or (patch.also_over_ppm is some(ppm) and steel_ppb > 1000 * ppm) {
      @salt.cut_out(cover_mm + patch.behind_steel_mm)
      self = PlainCell { salt: @salt, crack_um: 0 }
    }
  }

  for work in works {
    if work is :seal(sealer) { @coats.push((sealer, month)) }
  }
}

// Months are counted from 0 here.
fn PlainCell.weather(edit self, trial: Trial, month: Int) {
  Conditions { winter, concrete, steel, .. } = trial.conditions
  cover_mm = trial.survey.cells[0].cover_mm
  var blocked = 0
  for (sealer, since) in @coats {
    worn = sealer.blocks_percent * (month - since) / (12 * sealer.life_years)
    if @condition != :damaged { blocked = max(blocked, sealer.blocks_percent - worn) }
  }

  // A square millimetre of one layer weighs 12 mg.
  salt_ng = 30 * trial.dried_ul * winter.salt_mg_per_l
  layer_mg = 12 * trial.survey.grid.cell_mm.pow(2)
  if month % 12 < winter.months { @salt.deposit(1000 * salt_ng / layer_mg) }
  by_crack = concrete.crack_diffusion_mm2_per_year * min(@crack_um, 1000) / 1000
  @salt.soak(concrete.diffusion_mm2_per_year + by_crack, blocked)
  @salt.sweep(concrete.tracked_off_percent)

  steel_ppb = @salt.at_depth(cover_mm)
  @peak_ppb = max(@peak_ppb, steel_ppb)
  if @condition == :sound and steel_ppb <= 1000 * steel.threshold_ppm { return }

  wetness = 100 * trial.dried_ul / soaked_ul(trial.survey, winter) * (100 - blocked) / 100
  @rust_nm += (10 * steel.rust_um_per_year * (25 + 3 * wetness / 4)).ceil_div(12)
  is_broken = @rust_nm / 1000 >= steel.breaking_rust_um_per_mm * cover_mm
  @condition = if is_broken { :damaged } else { :rusting }
}

fn plain_salt(readings: [Reading], layer: Int) -> Int {
  middle_um = 2500 + 5000 * layer
  above = readings.last_where(it => 1000 * it.depth_mm < middle_um) else readings[0]
  below = readings.first_where(it => 1000 * it.depth_mm > middle_um) else above
  if above == below { return 1000 * above.ppm }

  rise = (below.ppm - above.ppm) * (middle_um - 1000 * above.depth_mm)
  1000 * above.ppm + rise.floor_div(below.depth_mm - above.depth_mm)
}

fn PlainCell.correct(edit self, trial: Trial) {
  (cover_mm, steel) = (trial.survey.cells[0].cover_mm, trial.conditions.steel)
  half_gone_nm = 500 * steel.breaking_rust_um_per_mm * cover_mm
  kinds = trial.inspection.findings.filter(it => it.zone.first_column == 0).map(it => it.kind)
  cores = kinds.filter_map(kind => if kind is :salt(readings) { readings } else { none })
  if not cores.is_empty() {
    @salt.measure(List.filled_by(@salt.layers.size, layer => {
      cores.map(readings => plain_salt(readings, layer)).max() else panic("there's a core")
    }))

    @peak_ppb = @salt.at_depth(cover_mm)
    is_over = @peak_ppb > 1000 * steel.threshold_ppm
    if not is_over { (@condition, @rust_nm) = (:sound, 0) }
    if is_over and @condition == :sound { (@condition, @rust_nm) = (:rusting, half_gone_nm) }
  }

  if kinds.has(:whole) and @condition == :damaged {
    (@condition, @rust_nm) = (:rusting, half_gone_nm)
  }

  if kinds.has(:damaged) { (@condition, @rust_nm) = (:damaged, 2 * half_gone_nm) }
}

// `age` is the number of years since opening day.
fn PlainCell.live_a_year(edit self, trial: Trial, works: [Work], age: Int) {
  @do_autumn_work(works, trial.survey.cells[0].cover_mm, 12 * age)
  for month in 0..12 {
    @weather(trial, 12 * age + month)
    if month + 1 != trial.conditions.winter.months { continue }
    for work in works {
      if work is :wash(share) { @salt.sweep(share) }
    }
  }
}

fn PlainCell.core(self, trial: Trial) -> Core {
  Core {
    condition: @condition,
    steel_ppb: @salt.at_depth(trial.survey.cells[0].cover_mm),
    peak_steel_ppb: @peak_ppb,
    layers_ppb: @salt.layers,
  }
}

// Today's core, and then each year's.
fn plain_cores(trial: Trial) -> List<Core> {
  Inspection { age_years, past_work, .. } = trial.inspection
  surveyed = trial.survey.cells[0]
  var cell = PlainCell { salt: Salt.new(trial.survey.thickness_mm), crack_um: surveyed.crack_um }
  for age in 0..age_years { cell.live_a_year(trial, work_in(past_work, age + 1), age) }
  cell.correct(trial)
  [cell.core(trial)] + List.filled_by(trial_years, done => {
    cell.live_a_year(trial, work_in(trial.plan, done + 1), age_years + done)
    cell.core(trial)
  })
}

fn real_cores(trial: Trial) -> List<Core> {
  Trial { survey, inspection, .. } = trial
  var aging = AgingCell.new(survey, trial.conditions, 0, trial.dried_ul)
  for done in 0..inspection.age_years {
    aging.pass_year(inspection.past_work.work_on(survey.grid, 0, done + 1))
  }

  aging.begin_today(inspection.by_cell(survey)[0])
  [aging.core()] + List.filled_by(trial_years, done => {
    aging.pass_year(trial.plan.work_on(survey.grid, 0, done + 1))
    aging.core()
  })
}

test "a cell ages as the plain model does" (seed: u32) {
  trial = random_trial(seed)
  expect real_cores(trial) == plain_cores(trial)
}

test "the order of a plan's patches and sealers changes nothing" (seed: u32) {
  trial = random_trial(seed)
  var moved = trial.plan.treatments.filter(treatment => treatment.work is not :wash(_))
  kept = trial.plan.treatments.filter(treatment => treatment.work is :wash(_))
  var rng = random.new(seed)
  rng.shuffle(edit moved)
  plan = Plan { treatments: each(moved + kept, kept + moved.reversed()) }
  expect real_cores(Trial { ..trial, plan }) == real_cores(trial)
}

test "the trials often stay sound, rust, break and get mended" {
  stories = List.filled_by(100, seed => {
    var stages = plain_cores(random_trial(u32(seed)))[1..].map(core => core.condition)
    stages.dedup()
    stages
  })

  expect stories.count(stages => stages == [:sound]) >= 5
  expect stories.count(stages => stages.has(:rusting)) >= 20
  expect stories.count(stages => stages.last() == :damaged) >= 10
  expect stories.count(stages => stages[..stages.size - 1].has(:damaged)) >= 10
}

test "an inspected cell ages as the plain model does" (seed: u32) {
  trial = inspected_trial(seed)
  expect real_cores(trial) == plain_cores(trial)
}

test "the order of findings changes nothing" (seed: u32) {
  trial = inspected_trial(seed)
  var shuffled = copy trial, rng = random.new(seed)
  rng.shuffle(edit shuffled.inspection.findings)
  expect real_cores(shuffled) == real_cores(trial)
}

test "the trials' findings take a cell from each condition to each other" {
  changes = Set.of(List.filled_by(300, seed => {
    var trial = inspected_trial(u32(seed))
    after = plain_cores(trial)[0].condition
    trial.inspection.findings.clear()
    (plain_cores(trial)[0].condition, after)
  }))

  expect changes.size == 9
}
