import ./samples { bare_floor }

test "nothing is downhill of a low spot or a level floor" {
  expect downhill(bare_floor(3, [5, each(0, 5), 5]), 1).is_empty()
}

test "water passes one wall's corner, but not between two" {
  var survey = bare_floor(2, [9, 0, 0, 5])
  survey.cells[1].kind = :wall
  survey.cells[2].height_mm = 9.0
  expect downhill(survey, 0) == [3]
  survey.cells[2].kind = :wall
  expect downhill(survey, 0).is_empty()
}
