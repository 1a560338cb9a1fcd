import ./samples { bare_floor, park }

// A car drips a litre, a cell can dry a litre, and a sloping cell holds back half of what passes.
const winter = Winter { slush_ml_per_car: 1000, run_mm: 1000, drying_um_per_day: 1000 }

fn dried_ml(water: Meltwater) -> List<Int> { water.dried_ul.map(ul => ul / 1000) }

test "a space's slush is shared among its cells, to the last drop" {
  var survey = bare_floor(5, [0, 0, 0, 0, 0])
  park(edit survey, [0, 1, 4], 1.0)
  park(edit survey, [2], 0.5)
  expect drips(survey, winter) == [333_333, 333_333, 500_000, 0, 333_334]
}

test "a trickle wets the floor on its way to the drain, and nothing uphill or beyond" {
  var survey = bare_floor(5, [40, 30, 20, 10, 0])
  park(edit survey, [1], 1.0)
  survey.cells[3].kind = :drain
  water = run(survey, winter)
  expect dried_ml(water) == [0, 500, 250, 125, 0]
  expect (water.drained_ul, water.standing_ul) == (125_000, 0)
}

test "a low spot gathers water from both sides" {
  var survey = bare_floor(3, [10, 0, 20])
  park(edit survey, [0, 2], 1.0)
  expect dried_ml(run(survey, winter)) == [250, 500, 250]
}

test "a heavy stream dries no faster than a pond" {
  var survey = bare_floor(2, [10, 0])
  park(edit survey, [0], 50.0)
  survey.cells[1].kind = :drain
  water = run(survey, winter)
  expect dried_ml(water) == [1000, 1000] and water.drained_ul == 48_000_000
}
