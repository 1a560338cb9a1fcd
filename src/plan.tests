import ./samples { numbers }

const square = Grid { columns: 4, rows: 4, cell_mm: 500 }
const middle = Zone { first_column: 1, first_row: 1, last_column: 2, last_row: 2 }

test "a treatment repeats from its first year up to its last" {
  treatment = Treatment { work: :wash(80), first_year: 5, last_year: each(11, 13), every_years: 3 }
  expect numbers(1, 20).filter(year => treatment.is_due(square, 0, year)) == [5, 8, 11]
}

test "a treatment stays in its zone" {
  treatment = Treatment { work: :wash(80), zone: middle }
  expect numbers(0, 15).filter(cell => treatment.is_due(square, cell, 1)) == [5, 6, 9, 10]
}

test "a plan fits a deck that holds all of its zones" {
  plan = Plan {
    treatments: [Treatment { work: :wash(1) }, Treatment { work: :wash(1), zone: middle }],
  }

  expect plan.keeps_zones_inside(Grid { ..square, columns: 3, rows: 3 })
  expect not plan.keeps_zones_inside(Grid { ..square, columns: 2 })
    and not plan.keeps_zones_inside(Grid { ..square, rows: 2 })
}

test "work is shared out in the plan's order, and replaces the year before's" {
  plan = Plan {
    treatments: [
      Treatment { work: :wash(1), zone: middle },
      Treatment { work: :wash(2), last_year: 1 },
      Treatment { work: :wash(3), zone: Zone { ..middle, first_column: 2, last_column: 3 } },
    ],
  }

  var by_cell = List.filled(16, List<Work>())
  plan.share_out(square, 1, edit by_cell)
  expect by_cell[6] == [:wash(1), :wash(2), :wash(3)] and by_cell[15] == [:wash(2)]
  plan.share_out(square, 2, edit by_cell)
  expect by_cell[4..8] == [[], [:wash(1)], [:wash(1), :wash(3)], [:wash(3)]]
  for cell, works in by_cell { expect works == plan.work_on(square, cell, 2) }
}
