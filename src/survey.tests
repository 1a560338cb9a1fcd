import ./samples { bare_floor }

fn one_space() -> Survey {
  var survey = bare_floor(2, [0, 0, 0, 0])
  survey.spaces = [Space { cars_per_day: 2.0 }]
  survey.cells[1].space = 0
  survey
}

test "a survey needs one cell for each place in its grid" {
  var survey = one_space()
  expect survey.validate() succeeds
  survey.grid.rows = each(1, 3)
  expect survey.validate() fails :wrong_cell_count
}

test "steel has to be inside the slab, except in a wall" {
  var survey = one_space()
  survey.cells[2].cover_mm = 119
  expect survey.validate() succeeds
  survey.cells[2].cover_mm = 120
  expect survey.validate() fails :steel_below_slab(2)
  survey.cells[2].kind = :wall
  expect survey.validate() succeeds
}

test "a cell's space has to be listed" {
  var survey = one_space()
  survey.cells[3].space = 1
  expect survey.validate() fails :unknown_space(3)
}

test "nobody parks in a wall" {
  var survey = one_space()
  survey.cells[1].kind = :wall
  expect survey.validate() fails :space_in_wall(1)
}

test "each space needs a cell" {
  var survey = one_space()
  survey.spaces.push(Space { cars_per_day: 1.0 })
  expect survey.validate() fails :space_without_cells(1)
}

test "each refusal says what's at fault" {
  expect "{BadSurvey.wrong_cell_count}".starts_with("the number of cells isn't")
  expect "{BadSurvey.unknown_space(3)}" == "cell 3 is part of a space that the survey doesn't list"
  expect "{BadSurvey.space_in_wall(4)}" == "cell 4 is both a wall and part of a space"
  expect "{BadSurvey.space_without_cells(5)}" == "space 5 has no cells"
}
