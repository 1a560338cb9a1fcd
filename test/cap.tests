// Repairs under a cap on the spaces that each may close, as a caller sees them.

import random
import /saltdeck { Deck }
import /src/conditions { Conditions, RepairRules }
import /src/grid { Zone }
import /src/inspection { Finding, Inspection }
import /src/plan { Patch, Plan, Treatment }
import /src/proposer { Proposer }
import /src/repairs { Repair }
import /src/reports { YearEnd }
import /src/samples { bare_floor, columns, numbers, park, rough_floor }

// A level deck with no cars, on which just these cells are found damaged.
fn deck(width: Int, rows: Int, spaces: [List<Int>], damaged: [Size], repairs: RepairRules) -> Deck {
  var survey = bare_floor(width, List.filled(width * rows, 0), thickness_mm: 180)
  for cells in spaces { park(edit survey, cells, 0.0) }
  findings = damaged.map(cell => Finding { zone: survey.grid.around(cell, 0), kind: :damaged })
  Deck.with_inspection(survey, Conditions { repairs }, Inspection { findings }) catch e {
    panic("{e}")
  }
}

const four_spaces: List<List<Int>> = [[0, 1, 2], [3, 4, 5], [6, 7, 8], [9, 10, 11]]

// Twelve damaged cells, in four spaces of three.
fn row(max_closed_spaces: Int?, clearance_mm: Int = 1000) -> Deck {
  rules = RepairRules { clearance_mm, max_closed_spaces }
  deck(12, 1, four_spaces, numbers(0, 11), rules)
}

fn in_row(first_column: Size, last_column: Size, area_m2: F64, closed_spaces: [Size]) -> Repair {
  bounds = columns(first_column, last_column)
  Repair { cells: numbers(first_column, last_column), bounds, area_m2, closed_spaces }
}

test "a job that's within the cap stays whole" {
  expect row(each(none, 4, 1000, Int.max_value())).today().repairs
    == [in_row(0, 11, 12.0, [0, 1, 2, 3])]
}

test "a job that's over the cap is split, and its parts may close the same space" {
  expect row(3).today().repairs == [in_row(0, 7, 8.0, [0, 1, 2]), in_row(8, 11, 4.0, [2, 3])]
  expect row(2).today().repairs
    == [in_row(0, 4, 5.0, [0, 1]), in_row(5, 7, 3.0, [1, 2]), in_row(8, 11, 4.0, [2, 3])]

  expect row(each(2, 3)).today().closed_spaces == [0, 1, 2, 3]
}

test "with no clearance, a cap of 1 makes a repair for each space" {
  expect row(1, clearance_mm: 0).today().repairs
    == List.filled_by(4, space => in_row(3 * space, 3 * space + 2, 3.0, [space]))
}

test "cells that alone are over the cap share a repair if they close the same spaces" {
  expect row(1).today().repairs == [
    in_row(0, 1, 2.0, [0]),
    in_row(2, 3, 2.0, [0, 1]),
    in_row(4, 4, 1.0, [1]),
    in_row(5, 6, 2.0, [1, 2]),
    in_row(7, 7, 1.0, [2]),
    in_row(8, 9, 2.0, [2, 3]),
    in_row(10, 11, 2.0, [3]),
  ]
}

test "cells that are over the cap never share a repair with another job's" {
  rules = RepairRules { clearance_mm: 20_000, max_closed_spaces: 1 }
  expect deck(12, 1, four_spaces, [0, 1, 11], rules).today().repairs
    == [in_row(0, 1, 2.0, [0, 1, 2, 3]), in_row(11, 11, 1.0, [0, 1, 2, 3])]
}

test "cells that are over the cap needn't touch to share a repair" {
  rules = RepairRules { clearance_mm: 20_000, max_closed_spaces: 1 }
  expect deck(12, 1, four_spaces, [0, 2, 5], rules).today().repairs == [
    Repair { ..in_row(0, 2, 2.0, [0, 1, 2, 3]), cells: [0, 2] },
    in_row(5, 5, 1.0, [0, 1, 2, 3]),
  ]
}

test "damage where four spaces meet is one repair" {
  var survey = bare_floor(8, [0; 64])
  survey.grid.cell_mm = 250
  for corner in [0, 4, 32, 36] {
    park(edit survey, List.filled_by(16, at => corner + at / 4 * 8 + at % 4), 0.0)
  }

  bounds = survey.grid.whole()
  conditions = Conditions { repairs: RepairRules { max_closed_spaces: each(2, 3) } }
  inspection = Inspection { findings: [Finding { zone: bounds, kind: :damaged }] }
  expect Deck.with_inspection(survey, conditions, inspection).today().repairs
    == [Repair { cells: numbers(0, 63), bounds, area_m2: 4.0, closed_spaces: [0, 1, 2, 3] }]
}

const two_with_no_clearance = RepairRules { clearance_mm: 0, max_closed_spaces: 2 }

test "an aisle's cells go in the earliest part" {
  spaces: List<List<Int>> = [[0, 1, 6, 7], [2, 3, 8, 9], [4, 5, 10, 11]]
  expect deck(6, 3, spaces, numbers(0, 17), two_with_no_clearance).today().repairs == [
    Repair {
      cells: numbers(0, 3) + numbers(6, 9) + numbers(12, 17),
      bounds: Zone { first_column: 0, first_row: 0, last_column: 5, last_row: 2 },
      area_m2: 14.0,
      closed_spaces: [0, 1],
    },
    Repair {
      cells: [4, 5, 10, 11],
      bounds: Zone { first_column: 4, first_row: 0, last_column: 5, last_row: 1 },
      area_m2: 4.0,
      closed_spaces: [2],
    },
  ]
}

test "parts of different jobs aren't mixed, and all are in the order of their first cells" {
  spaces: List<List<Int>> = [[0, 1, 2, 3, 4], [5, 6, 7, 8, 9], [10, 11, 12, 13, 14]]
  repairs = deck(5, 3, spaces, [0, 4, 5, 10], two_with_no_clearance).today().repairs
  expect repairs.map(repair => (repair.cells, repair.closed_spaces))
    == [([0, 5], [0, 1]), ([4], [0]), ([10], [2])]
}

test "every year's repairs are capped, and a plan patches as it would with no cap" {
  (capped, repairs) = (row(2), row(2).today().repairs)
  expect capped.forecast(Plan {}, 3).years.map(year => year.repairs) == [repairs, repairs, repairs]

  work = Treatment { work: :patch(Patch { behind_steel_mm: 20 }), first_year: 3, last_year: 3 }
  plans = [Plan {}, Plan { treatments: [work] }]
  years = capped.forecast(plans[1], 3).years
  expect years.map(year => year.repairs) == [repairs, repairs, []]
  expect years.map(year => year.patched_m2) == [0.0, 0.0, 12.0]

  ranked = capped.compare(plans, 3)
  expect ranked.map(outcome => (outcome.plan, outcome.rusted_m2_years)) == [(1, 24.0), (0, 36.0)]
  expect ranked == row(none).compare(plans, 3)
}

// Splits the repairs of a deck with no cap, by trying every part. `uncapped` has to join any cells.
fn split_by_hand(jobs: [Repair], cap: Int, uncapped: Proposer) -> List<Repair> {
  repairs = jobs.flat_map(job => {
    var parts = List<Repair>()
    for cell in job.cells {
      grown = parts.map(part => uncapped.propose(part.cells + [cell])[0])
      alone = uncapped.propose([cell])[0]
      home = if alone.closed_spaces.size > cap {
        parts.find_where(part => part.closed_spaces == alone.closed_spaces)
      } else {
        grown.find_where(part => part.closed_spaces.size <= cap)
      }

      if home is some(at) { parts[at] = grown[at] } else { parts.push(alone) }
    }

    parts
  })

  repairs.sorted_by(repair => repair.cells[0])
}

test "a cap splits the jobs of any deck by the rule, and changes nothing else" (seed: u32) {
  var rng = random.new(seed)
  survey = rough_floor(seed)
  somewhere = List.filled_by(1 + rng.below(6), _ => {
    survey.grid.around(rng.below(survey.cells.size), rng.below(3))
  })

  findings = somewhere.map(zone => Finding { zone, kind: :damaged })
  inspection = Inspection { age_years: rng.below(10), findings }
  rules = RepairRules { join_gap_mm: 1000 * rng.below(2), clearance_mm: 1000 * rng.below(3) }
  cap = 1 + rng.below(4)
  plain = Deck.with_inspection(survey, Conditions { repairs: rules }, inspection)
  conditions = Conditions { repairs: RepairRules { ..rules, max_closed_spaces: cap } }
  capped = Deck.with_inspection(survey, conditions, inspection)

  patching = Treatment { work: :patch(Patch {}), first_year: 2, zone: somewhere[0] }
  plans = [
    Plan { treatments: [patching] },
    Plan {},
    Plan { treatments: [Treatment { work: :wash(80) }] },
  ]
  (before, after) = (plain.forecast(plans[0], 3), capped.forecast(plans[0], 3))
  uncapped = Proposer.new(survey, RepairRules { ..rules, join_gap_mm: 10_000 })
  expect [capped.today()] + after.years == ([plain.today()] + before.years).map(year => {
    YearEnd { ..year, repairs: split_by_hand(year.repairs, cap, uncapped) }
  })

  expect after.cells == before.cells and capped.compare(plans, 3) == plain.compare(plans, 3)
  for cell in 0..survey.cells.size {
    if not survey.has_floor(cell) { continue }

    expect capped.core_today(cell) == plain.core_today(cell)
    expect capped.cores(cell, plans[0], 3) == plain.cores(cell, plans[0], 3)
  }
}

// A second closing of just the same spaces would put drivers out again for nothing.
test "no cap makes one job close the same spaces twice" (seed: u32) {
  survey = rough_floor(seed)
  rules = RepairRules {
    join_gap_mm: 10_000,
    clearance_mm: each(0, 1000, 2000, 10_000),
    max_closed_spaces: each(1, 2, 3),
  }

  inspection = Inspection { findings: [Finding { zone: survey.grid.whole(), kind: :damaged }] }
  repairs = Deck.with_inspection(survey, Conditions { repairs: rules }, inspection).today().repairs
  expect Set.of(repairs.map(repair => repair.closed_spaces)).size == repairs.size
}
