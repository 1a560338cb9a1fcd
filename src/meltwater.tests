import ./samples { bare_floor, park, rough_floor }

// A car drips a litre, a cell can dry a litre, and a sloping cell holds back half of what passes.
const winter = Winter { slush_ml_per_car: 1000, run_mm: 1000, drying_um_per_day: 1000 }

fn dried_ml(water: Meltwater) -> List<Int> { water.dried_ul.map(ul => ul / 1000) }

test "a space's slush is shared among its cells, to the last drop" {
  var survey = bare_floor(5, [0, 0, 0, 0, 0])
  park(edit survey, [0, 1, 4], 1.0)
  park(edit survey, [2], 0.5)
  expect drips(survey, winter) == [333_333, 333_333, 500_000, 0, 333_334]
}

test "a trickle wets the floor on its way to the drain, and nothing uphill or beyond" {
  var survey = bare_floor(5, [40, 30, 20, 10, 0])
  park(edit survey, [1], 1.0)
  survey.cells[3].kind = :drain
  water = run(survey, winter)
  expect dried_ml(water) == [0, 500, 250, 125, 0]
  expect (water.drained_ul, water.standing_ul) == (125_000, 0)
}

test "a sloping cell holds back its side's share of that side and the run" {
  (cell_mm, run_mm, ml) = each((500, 1500, 250), (2000, 38_000, 50), (1000, 0, 1000))
  var survey = bare_floor(2, [10, 0])
  survey.grid.cell_mm = cell_mm
  park(edit survey, [0], 1.0)
  expect dried_ml(run(survey, Winter { ..winter, run_mm, drying_um_per_day: 9000 }))[0] == ml
}

test "a low spot gathers water from both sides" {
  var survey = bare_floor(3, [10, 0, 20])
  park(edit survey, [0, 2], 1.0)
  expect dried_ml(run(survey, winter)) == [250, 500, 250]
}

test "a heavy stream dries no faster than a pond" {
  var survey = bare_floor(2, [10, 0])
  park(edit survey, [0], 50.0)
  survey.cells[1].kind = :drain
  water = run(survey, winter)
  expect dried_ml(water) == [1000, 1000] and water.drained_ul == 48_000_000
}

// Two dips, with a low rim between them and a higher one before the drain.
fn two_dips(cars: F64) -> Meltwater {
  var survey = bare_floor(8, [50, 0, 10, 20, 15, 5, 30, 25])
  park(edit survey, [1], cars)
  survey.cells[7].kind = :drain
  run(survey, winter)
}

test "a pond grows until it dries as fast as it's fed" {
  expect dried_ml(two_dips(1.5)) == [0, 1000, 500, 0, 0, 0, 0, 0]
}

test "a full pond spills over its lowest rim" {
  expect dried_ml(two_dips(4.0)) == [0, 1000, 1000, 1000, 500, 500, 0, 0]
}

test "two full ponds join, and rise together until they reach a drain" {
  expect dried_ml(two_dips(5.5)) == [0, 1000, 1000, 1000, 1000, 1000, 500, 0]
  water = two_dips(10.0)
  expect dried_ml(water) == [0, 1000, 1000, 1000, 1000, 1000, 1000, 1000]
  expect (water.drained_ul, water.standing_ul) == (3_000_000, 0)
}

// A litre that drips on one cell in a typical winter.
fn one_litre(columns: Int, heights_mm: [Int], drains: [Int], space: Int) -> Meltwater {
  var survey = bare_floor(columns, heights_mm)
  for cell in drains { survey.cells[cell].kind = :drain }
  park(edit survey, [space], 0.2)
  run(survey, Winter {})
}

test "water is shared three ways" {
  water = one_litre(2, [30, 20, 10, 0], [3], 0)
  expect water.dried_ul == [90_276, 14_208, 36_177, 78_121] and water.drained_ul == 781_218
}

test "a full pond spills at one place, and the water spreads from there" {
  var survey = bare_floor(3, [50, 0, 50, 50, 10, 50, 6, 5, 6, 0, 0, 0])
  for cell in 9..12 { survey.cells[cell].kind = :drain }
  park(edit survey, [1], 0.6)
  water = run(survey, Winter {})
  expect water.dried_ul[..9] == [0, 1_000_000, 0, 0, 1_000_000, 0, 0, 90_909, 0]
  expect water.dried_ul[9..] == [24_206, 34_232, 24_206] and water.drained_ul == 826_447
}

test "water crosses a diagonal curb, but not a diagonal wall" {
  var survey = bare_floor(2, [10, 150, 150, 0])
  survey.cells[3].kind = :drain
  park(edit survey, [0], 0.4)
  curbed = run(survey, Winter {})
  expect curbed.dried_ul == [247_798, 0, 0, 159_291] and curbed.drained_ul == 1_592_911

  for cell in [1, 2] { survey.cells[cell].kind = :wall }
  walled = run(survey, Winter {})
  expect walled.dried_ul == [1_000_000, 0, 0, 0]
  expect (walled.drained_ul, walled.standing_ul) == (0, 1_000_000)
}

test "level floor that leads to a drop drains just as a slope does" {
  water = one_litre(5, each([10, 10, 10, 10, 0], [40, 30, 20, 10, 0]), [4], 0)
  expect water.dried_ul == [90_909, 82_644, 75_131, 68_301, 62_092] and water.drained_ul == 620_923
}

test "level floor drains to its nearest way down, and a tie goes to the lower cell" {
  heights_mm = [0, 10, 10, 10, 10, 10, 0]
  tied = one_litre(7, heights_mm, [0, 6], 3)
  expect tied.dried_ul == [68_301, 75_131, 82_644, 90_909, 0, 0, 0] and tied.drained_ul == 683_015
  nearer = one_litre(7, heights_mm, [0, 6], 4)
  expect nearer.dried_ul == [0, 0, 0, 0, 90_909, 82_644, 75_131] and nearer.drained_ul == 751_316
}

// The diagonal step is 1.414 m long, so its cell holds back 1.414 / 11.414 of what passes.
test "on level floor a diagonal step is as near as a straight one, which goes first" {
  water = one_litre(3, [0; 6], [5], 0)
  expect water.dried_ul == [90_909, 112_635, 0, 0, 0, 72_405] and water.drained_ul == 724_051
}

test "level floor with no way down holds a puddle" {
  expect one_litre(5, [10, 0, 0, 0, 10], [0], 2).dried_ul == [0, 0, 1_000_000, 0, 0]
}

test "a puddle on a level floor spreads to every side" {
  var survey = bare_floor(5, List.filled(25, 0))
  park(edit survey, [12], 9.0)
  for cell, ml in dried_ml(run(survey, winter)) {
    expect ml == if [6, 7, 8, 11, 12, 13, 16, 17, 18].has(cell) { 1000 } else { 0 }
  }
}

test "water that's walled off from the drain stands" {
  var survey = bare_floor(4, [20, 10, 0, 0])
  park(edit survey, [1], 5.0)
  survey.cells[2].kind = :wall
  survey.cells[3].kind = :drain
  water = run(survey, winter)
  expect dried_ml(water) == [1000, 1000, 0, 0]
  expect (water.drained_ul, water.standing_ul) == (0, 3_000_000)
}

fn level_with(survey: Survey, cell: Size) -> List<Size> {
  height_mm = survey.cells[cell].height_mm
  slopes.neighbors(survey, cell).filter(other => survey.cells[other].height_mm == height_mm)
}

fn is_way_down(survey: Survey, cell: Size) -> Bool {
  height_mm = survey.cells[cell].height_mm
  survey.cells[cell].kind == :drain
    or slopes.neighbors(survey, cell).any(other => survey.cells[other].height_mm < height_mm)
}

// Widens a circle of level floor around the cell until it takes in a way down.
fn steps_to_way_down(survey: Survey, cell: Size) -> Int? {
  var reached = Set.of([cell]), steps = 0
  while not reached.any(other => is_way_down(survey, other)) {
    before = reached.size
    reached.extend(reached.keys().flat_map(other => level_with(survey, other)))
    if reached.size == before { return none }
    steps += 1
  }

  steps
}

// Where level floor sends a cell's water, if it has a way down and isn't one itself.
fn plain_next(survey: Survey, cell: Size) -> Size? {
  steps = try steps_to_way_down(survey, cell)
  columns = survey.grid.columns
  nearer = level_with(survey, cell).filter(other => steps_to_way_down(survey, other) == steps - 1)
  straight = nearer.filter(at => at / columns == cell / columns or at % columns == cell % columns)
  straight.min() else nearer.min()
}

// The share of a cell's water that lingers, and the share of the rest that each neighbor gets.
data PlainCell { lingers: F64, sends: List<(Size, F64)> = [] }

// A plain model of one cell of 1 m, under a run of 1 m.
fn plain_cell(survey: Survey, cell: Size) -> PlainCell {
  columns = survey.grid.columns
  if survey.cells[cell].kind == :drain { return PlainCell { lingers: 0.5 } }

  // Level floor is taken to fall a little toward its way down.
  falls = if plain_next(survey, cell) is some(next) {
    [(next, 1.0)]
  } else {
    slopes.neighbors(survey, cell)
      .map(other => (other, survey.cells[cell].height_mm - survey.cells[other].height_mm))
      .filter(((_, fall)) => fall > 0.0)
  }

  if falls.is_empty() { return PlainCell { lingers: 1.0 } }

  var grades = List<F64>(), east_west = 0.0, north_south = 0.0
  for (other, fall) in falls {
    (east, south) = (other % columns - cell % columns, other / columns - cell / columns)
    grades.push(fall / F64(east * east + south * south).sqrt())
    if south == 0 { east_west = max(east_west, fall) }
    if east == 0 { north_south = max(north_south, fall) }
  }

  var sends = List<(Size, F64)>(), drop = 0.0
  var slope = (east_west.powi(2) + north_south.powi(2)).sqrt()
  for at, (other, fall) in falls {
    sends.push((other, grades[at] / grades.sum()))
    drop += fall * grades[at] / grades.sum()
    slope = max(slope, grades[at])
  }

  PlainCell { lingers: drop / (drop + slope), sends }
}

// One litre never overflows a low spot, and a hundred soak the floor on their way to a drain. The
// model doesn't round, so it may differ by a microlitre for each cell of the floor.
test "from any cell, water follows the plain model and puddles only at its ends" (seed: u32) {
  var bare = rough_floor(seed)
  bare.spaces = []
  for edit cell in bare.cells { cell.space = none }
  count = bare.cells.size
  model = List.filled_by(count, cell => plain_cell(bare, cell))
  top_down = List<Size>
    .filled_by(count, cell => cell)
    .filter(cell => bare.has_floor(cell))
    .sorted_by(cell => (-bare.cells[cell].height_mm, -(steps_to_way_down(bare, cell) else 0)))
  litres = each(1.0, 100.0)
  for source in top_down {
    var passing = List.filled(count, 0.0), dried = List.filled(count, 0.0)
    var drained = 0.0, overflows = false
    passing[source] = litres * 1e6
    for cell in top_down {
      dried[cell] = min(passing[cell] * model[cell].lingers, 1e6)
      left = passing[cell] - dried[cell]
      for (next, share) in model[cell].sends { passing[next] += left * share }
      if bare.cells[cell].kind == :drain {
        drained += left
      } else if model[cell].sends.is_empty() and left > 0.0 {
        overflows = true
      }
    }

    if overflows { continue }

    var survey = copy bare
    park(edit survey, [source], litres)
    water = run(survey, winter)
    for cell, ul in water.dried_ul { expect (F64(ul) - dried[cell]).abs() <= F64(count) }
    expect (F64(water.drained_ul) - drained).abs() <= F64(count)
  }
}

// Little of a thin trickle dries, so the streams have to join just as they do on a slope.
test "a level row of parked cars wets the floor as a sloping one does" {
  falls_east = each(true, false)
  waters = [0, 1].map(fall_mm => {
    heights_mm = List.filled_by(30, cell => fall_mm * if falls_east { -cell } else { cell })
    var survey = bare_floor(30, heights_mm)
    survey.cells[if falls_east { 29 } else { 0 }].kind = :drain
    park(edit survey, List.filled_by(30, cell => cell), 0.0001)
    run(survey, Winter {})
  })

  expect waters[0] == waters[1]
}

// True if a wet neighbor above, or a soaked one, could have sent the cell water. A level neighbor
// counts as above only if it drains to this very cell. A lone microlitre wets nothing as it runs,
// since half of it rounds to 0, so those are followed back over dry floor.
fn is_fed(survey: Survey, water: Meltwater, cell: Size, by_lone_drops: Bool) -> Bool {
  slopes.neighbors(survey, cell).any(other => {
    if survey.cells[other].kind != :floor { return false }
    is_above = survey.cells[other].height_mm > survey.cells[cell].height_mm
      or plain_next(survey, other) == cell
    if not is_above { return water.dried_ul[other] == 1_000_000 }
    water.dried_ul[other] > 0 or (by_lone_drops and is_fed(survey, water, other, true))
  })
}

fn expect_no_climbing(survey: Survey) {
  water = run(survey, winter)
  sources = survey.cells.count(cell => cell.space is not none)
  for cell, ul in water.dried_ul {
    expect 0 <= ul <= if survey.cells[cell].kind == :wall { 0 } else { 1_000_000 }
    if ul == 0 or survey.cells[cell].space is not none { continue }

    // Lone drops are rare, so no more than one for each source is let off.
    expect is_fed(survey, water, cell, ul <= sources)
  }
}

test "on a rough floor, water climbs only out of a cell that's soaked" (seed: u32) {
  expect_no_climbing(rough_floor(seed))
}

test "a pond that spills one microlitre sends it over dry floor to the next low spot" {
  var survey = bare_floor(4, [0, 10, 5, 0])
  park(edit survey, [0], 2.000001)
  expect run(survey, winter).dried_ul == [1_000_000, 1_000_000, 0, 1]
  expect_no_climbing(each(survey, rough_floor(2_604_367_658)))
}

test "a pond that rises to level floor covers it, until it reaches a drain" {
  var survey = bare_floor(6, [10, 10, 0, 10, 10, 10])
  survey.cells[5].kind = :drain
  park(edit survey, [2], 7.0)
  water = run(survey, winter)
  expect dried_ml(water) == [1000; 6] and water.drained_ul == 1_000_000
}

test "a pond that spills onto lower level floor starts no puddle there" {
  var survey = bare_floor(6, [0, 20, 10, 10, 10, 10])
  survey.cells[5].kind = :drain
  park(edit survey, [0], 3.0)
  expect run(survey, winter).dried_ul == [1_000_000, 1_000_000, 500_000, 250_000, 125_000, 62_500]
}

test "no water stands on an open floor with a drain, however high that is" (seed: u32) {
  var survey = rough_floor(seed)
  for edit cell in survey.cells { cell.kind = :floor }
  for edit space in survey.spaces { space.cars_per_day = 1000.0 }
  survey.cells[0].kind = :drain
  expect run(survey, winter).standing_ul == 0
}

// Returns the cells of each stretch of floor that walls cut off from the rest.
fn rooms(survey: Survey) -> List<List<Size>> {
  columns = survey.grid.columns
  floor = List<Size>.filled_by(survey.cells.size, cell => cell).filter(at => survey.has_floor(at))
  var room = List.filled_by(survey.cells.size, cell => cell)
  for a in floor {
    for b in floor {
      if (a % columns - b % columns).abs() + (a / columns - b / columns).abs() != 1 { continue }
      room = room.map(label => if label == room[a] { room[b] } else { label })
    }
  }

  floor.group_by(cell => room[cell]).values()
}

test "water never crosses a wall, and stands only in a soaked room with no drain" (
  seed: u32,
  weather: Winter,
) {
  var survey = rough_floor(seed)
  survey.grid.cell_mm = each(10, 333, 1000, 10_000)
  for index, edit cell in survey.cells {
    if cell.space is none and index % 3 == 0 { cell.kind = :wall }
  }

  water = run(survey, weather)
  dripped = drips(survey, weather)
  most_ul = (survey.grid.cell_mm.pow(2) * weather.drying_um_per_day + 999) / 1000
  var drained = 0, standing = 0
  for cells in rooms(survey) {
    left = cells.sum(cell => dripped[cell] - water.dried_ul[cell])
    expect left >= 0
    if cells.any(cell => survey.cells[cell].kind == :drain) {
      drained += left
    } else {
      expect left == max(cells.sum(cell => dripped[cell] - most_ul), 0)
      standing += left
    }
  }

  expect (water.drained_ul, water.standing_ul) == (drained, standing)
}
