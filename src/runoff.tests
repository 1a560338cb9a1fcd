import ./samples { bare_floor }

fn runoff(survey: Survey, cell: Size) -> Runoff { Runoff.new(survey, Slopes.new(survey), cell) }

fn shares(survey: Survey, cell: Size, ul: Size) -> List<(Size, Size)> {
  runoff(survey, cell).share(ul).map(share => (share.cell, share.ul))
}

test "water is shared by the steepness of each fall, and not by its depth" {
  expect shares(bare_floor(2, [20, 10, 20, 6]), 0, 1000) == [(1, 503), (3, 497)]
  expect shares(bare_floor(2, [20, 10, 20, 5]), 0, 1000) == [(1, 485), (3, 515)]
}

test "a ridge sheds water to both sides, and holds back as much as a slope" {
  ridge = bare_floor(3, [0, 5, 0])
  expect shares(ridge, 1, 1000) == [(0, 500), (2, 500)] and runoff(ridge, 1).stride_um == 1_000_000
}

test "a diagonal gutter's stride is the cell's diagonal" {
  expect runoff(bare_floor(2, [5, 9, 9, 0]), 0).stride_um == 1_414_214
}

test "a drain passes nothing on, even to lower floor, and its stride is its side" {
  var survey = bare_floor(2, [5, 9, 9, 0])
  survey.cells[0].kind = :drain
  expect runoff(survey, 0) == Runoff { ways: [], stride_um: 1_000_000 }
}

test "all the water that a deck can have is shared without overflow" {
  most = Int.max_value()
  expect runoff(bare_floor(2, [3, 2, 1, 0]), 0).share(most).sum(share => share.ul) == most
}

test "the slightest fall is a way down, alone or beside the greatest" {
  var survey = bare_floor(2, [0, 1, 1, 0])
  survey.cells[3].height_mm = -F64.from_bits(1)
  expect shares(survey, 0, 1000) == [(3, 1000)] and runoff(survey, 0).stride_um == 1_414_214
  survey.cells[1].height_mm = -1e7
  expect shares(survey, 0, 1000) == [(1, 1000), (3, 0)]
}
