fn outcome(plan: Size, first_rust_month: Size?, rusted_cell_years: Size) -> Outcome {
  Outcome {
    plan,
    first_rust_month,
    rusted_m2_years: 0.0,
    patched_m2: 0.0,
    rusted_cell_years,
    newly_rusted_m2: 0.0,
  }
}

test "no rust beats late rust, which beats early rust however little follows" {
  ranked = best_first([outcome(0, 10, 1), outcome(1, none, 0), outcome(2, 11, 900)])
  expect ranked.map(it => it.plan) == [1, 2, 0]
}

test "a tie goes to less rust, and then to the earlier plan" {
  ranked = best_first([outcome(0, 10, 5), outcome(1, 10, 4), outcome(2, 10, 5)])
  expect ranked.map(it => it.plan) == [1, 0, 2]
}

test "newly rusted area has no say in a tie" {
  first = Outcome { ..outcome(0, 0, 5), newly_rusted_m2: each(0.0, 2.0) }
  ranked = best_first([first, Outcome { ..outcome(1, 0, 5), newly_rusted_m2: 1.0 }])
  expect ranked.map(it => it.plan) == [0, 1]
}
