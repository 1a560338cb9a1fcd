import ./samples { rough_floor }

type Reach = Int where 0 <= it <= 4

test "the closed spaces are those found by measuring to every cell" (seed: u32, reach: Reach) {
  survey = rough_floor(seed)
  closures = Closures.new(survey, reach)
  columns = survey.grid.columns
  for a in 0..survey.cells.size {
    var expected = List<Size>()
    for b, cell in survey.cells {
      distance = max((a % columns - b % columns).abs(), (a / columns - b / columns).abs())
      if cell.space is some(space) and distance <= reach { expected.push_unique(space) }
    }

    expect closures.for_cells([a]) == expected.sorted()
  }
}
