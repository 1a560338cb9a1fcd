const square = Grid { columns: 4, rows: 4, cell_mm: 500 }
const middle = Zone { first_column: 1, first_row: 1, last_column: 2, last_row: 2 }

fn numbers(from: Int, count: Int) -> List<Int> { List.filled_by(count, index => from + index) }

test "a treatment repeats from its first year up to its last" {
  treatment = Treatment { work: :wash(80), first_year: 5, last_year: each(11, 13), every_years: 3 }
  expect numbers(1, 20).filter(year => treatment.is_due(square, 0, year)) == [5, 8, 11]
}

test "a treatment stays in its zone" {
  treatment = Treatment { work: :wash(80), zone: middle }
  expect numbers(0, 16).filter(cell => treatment.is_due(square, cell, 1)) == [5, 6, 9, 10]
}

test "a plan fits a deck that holds all of its zones" {
  plan = Plan {
    treatments: [Treatment { work: :wash(1) }, Treatment { work: :wash(1), zone: middle }],
  }

  expect plan.keeps_zones_inside(Grid { ..square, columns: 3, rows: 3 })
  expect not plan.keeps_zones_inside(Grid { ..square, columns: 2 })
    and not plan.keeps_zones_inside(Grid { ..square, rows: 2 })
}
