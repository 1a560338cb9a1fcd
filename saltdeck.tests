import ./src/plan { Patch, Treatment, Work }
import ./src/samples { bare_floor, park }
import ./src/spot { Sealer }

const washing = Work.wash(80)
const sealing = Work.seal(Sealer { blocks_percent: 98, life_years: 8 })
const membrane = Work.seal(Sealer { blocks_percent: 100, life_years: 1000 })
const patching = Work.patch(Patch {})

fn yearly(works: [Work]) -> Plan { Plan { treatments: works.map(work => Treatment { work }) } }

// A dry ridge, a space of two cells that slopes to a low spot, and a wall.
fn bay(conditions: Conditions = typical_conditions()) -> Deck {
  var survey = bare_floor(5, [30, 20, 10, 0, 0])
  park(edit survey, [1, 2], 0.2)
  survey.cells[4].kind = :wall
  Deck.new(survey, conditions) catch e { panic("{e}") }
}

const ridge = 0
const low_spot = 3

test "a bad survey is refused, with its reason" {
  var survey = bare_floor(2, [0, 0])
  survey.cells[1].cover_mm = 500
  expect Deck.new(survey, typical_conditions()) fails :steel_below_slab(1)
  expect explain(:steel_below_slab(1)) == "the steel of cell 1 isn't inside the slab"
}

// A litre a day for 120 days, at 100 mg a litre, is 12 g. A ppb of one layer of a cell is 12 ug.
test "if none is tracked off, the salt that cars bring is all on or in the concrete" {
  var conditions = typical_conditions()
  conditions.winter.salt_mg_per_l = 100
  conditions.concrete.tracked_off_percent = 0
  deck = bay(conditions)
  var ug = 0
  for cell in 0..4 {
    var site = deck.site(cell)
    site.pass_year(deck.survey.grid, Plan {})
    ug += 12 * (site.spot.salt.loose + site.core().layers_ppb.sum())
  }

  expect 11_999_800 <= ug <= 12_000_000
}

test "the low spot rusts and then breaks, while the ridge stays free of salt" {
  var stages = bay().cores(low_spot, Plan {}, 30).map(core => core.condition)
  stages.dedup()
  expect stages == [:sound, :rusting, :damaged]
  expect bay().cores(ridge, Plan {}, 30).all(core => core.layers_ppb.sum() == 0)
}

test "a sealer in the first year is on before the first winter, and a wash comes after it" {
  inside = [yearly([membrane]), yearly([:wash(100)]), Plan {}].map(plan => {
    bay().cores(low_spot, plan, 1)[0].layers_ppb.sum()
  })

  expect inside[0] == 0 and 0 < inside[1] < inside[2]
}

test "a late membrane holds in all the salt that was there" {
  plan = Plan { treatments: [Treatment { work: membrane, first_year: 6 }] }
  cores = bay().cores(low_spot, plan, 12)
  expect cores[4..].all(core => core.layers_ppb.sum() == cores[4].layers_ppb.sum())
  expect cores[4].condition == :sound and cores[11].condition == :rusting
}

test "a cell is patched in the year after it breaks, and not before" {
  untouched = bay().cores(low_spot, Plan {}, 30)
  patched = bay().cores(low_spot, yearly([patching]), 30)
  broken = untouched.find_where(core => core.condition == :damaged) else panic("it breaks")
  expect patched[..broken + 1] == untouched[..broken + 1]
  expect patched[broken + 1].condition == :sound
}

test "patching ahead of the threshold keeps rust from beginning" {
  plan = yearly([:patch(Patch { also_over_ppm: 250 })])
  expect bay().cores(low_spot, plan, 40).all(core => core.condition == :sound)
}

test "a patch is sealed in the same year, whichever the plan lists first" {
  cores = bay().cores(low_spot, yearly([sealing, patching]), 60)
  expect cores.any(core => core.condition == :damaged)
  expect cores == bay().cores(low_spot, yearly([patching, sealing]), 60)
}
