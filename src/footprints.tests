import ./samples { bare_floor, park, rough_floor }

test "cells that close the same spaces share a list" {
  var survey = bare_floor(7, [0; 14])
  park(edit survey, [0, 1], 0.0)
  park(edit survey, [2, 3], 0.0)
  footprints = Footprints.new(Closures.new(survey, 1))
  expect footprints.lists == [[0], [0, 1], [1], []]
  expect footprints.by_cell == [0, 1, 1, 2, 2, 3, 3, 0, 1, 1, 2, 2, 3, 3]
}

type Reach = Int where 0 <= it <= 8

test "a footprint is what a job of that one cell closes" (seed: u32, reach: Reach) {
  survey = rough_floor(seed)
  closures = Closures.new(survey, reach)
  footprints = Footprints.new(closures)
  expect footprints.by_cell.map(index => footprints.lists[index])
    == List.filled_by(survey.cells.size, cell => closures.for_cells([cell]))
}
