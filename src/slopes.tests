import ./samples { bare_floor }

test "water takes the steepest way, which needn't lead to the lowest neighbor" {
  expect downhill(bare_floor(2, [20, 10, 20, 6]), 0) == 1
  expect downhill(bare_floor(2, [20, 10, 20, 5]), 0) == 3
}

test "of two ways that are equally steep, water takes the one to the lower cell number" {
  expect downhill(bare_floor(3, [0, 5, 0]), 1) == 0
}

test "nothing is downhill of a low spot or a level floor" {
  expect downhill(bare_floor(3, [5, each(0, 5), 5]), 1) is none
}

test "water passes one wall's corner, but not between two" {
  var survey = bare_floor(2, [9, 0, 0, 5])
  survey.cells[1].kind = :wall
  survey.cells[2].height_mm = 9.0
  expect downhill(survey, 0) == 3
  survey.cells[2].kind = :wall
  expect downhill(survey, 0) is none
}
