// Runs one winter day's slush from the parked cars toward the deck's low spots.

import ./conditions { Winter }
import ./ponds { Ponds }
import ./slopes { Slopes }
import ./survey { Space, Survey }

// Where a winter day's meltwater ends up, in microlitres.
pub data Meltwater {
  dripped_ul: Int,
  // What dries on each cell, and leaves its salt there.
  dried_ul: List<Int>,
  drained_ul: Int = 0,
  // What can neither dry nor reach a drain.
  standing_ul: Int = 0,
}

// Water that has wetted a cell, and has yet to leave it. `steps` is how far it is from a way down.
type Trickle { cell: Size, height_mm: F64, steps: Int, ul: Int }

// What the cars bring all dries, drains or stands, and each part is one that could really happen.
pub spec fn Meltwater.is_accounted_for(self, survey: Survey, winter: Winter) -> Bool {
  @dripped_ul == brought_ul(survey, winter)
    and @dried_ul.sum() + @drained_ul + @standing_ul == @dripped_ul
    and can_dry(@dried_ul, survey, winter)
    and @drained_ul >= 0
    and @standing_ul >= 0
    and (@drained_ul == 0 or survey.cells.any(cell => cell.kind == :drain))
}

// A cell dries at most a day's depth of water, rounded up to a microlitre, and a wall dries none.
spec fn can_dry(dried: [Int], survey: Survey, winter: Winter) -> Bool {
  most_nl = survey.grid.cell_mm * survey.grid.cell_mm * winter.drying_um_per_day
  dried.size == survey.cells.size and every cell, ul in dried {
    ul == 0 or (0 < 1000 * ul < most_nl + 1000 and survey.cells[cell].kind != :wall)
  }
}

pub fn run(survey: Survey, winter: Winter) -> Meltwater {
  proved require survey.is_valid()

  // **Water.**
  claim result.dripped_ul == drips(survey, winter).sum()
  claim result.is_accounted_for(survey, winter)

  dripped = drips(survey, winter)
  floor = Slopes.new(survey)
  var dried = List.filled(survey.cells.size, 0), drained = 0, standing = 0
  var moving = Heap<Trickle>()
  for cell, ul in dripped {
    invariant dried.sum() + volume(moving) == dripped[..cell].sum()

    wet(survey, floor, winter, cell, ul, edit dried, edit moving)
  }

  var ponds = Ponds.new(survey)
  loop {
    invariant dried.sum() + volume(moving) + drained + standing == dripped.sum()
    invariant drained >= 0 and standing >= 0 and ponds.avoids_walls(survey)
    invariant drained == 0 or survey.cells.any(cell => cell.kind == :drain)

    trickle = take_highest(edit moving, proof_only(survey)) else break
    if survey.cells[trickle.cell].kind == :drain {
      drained += trickle.ul
      continue
    }

    match ponds.outlet(survey, floor, trickle.cell) {
      :runs_to(next) => wet(survey, floor, winter, next, trickle.ul, edit dried, edit moving)
      :floods(next) => {
        wet(survey, floor, winter, next, trickle.ul, edit dried, edit moving, is_pond: true)
        if dried[next] == drying_limit_ul(survey, winter) {
          ponds.cover(survey, trickle.cell, next)
        }
      }
      :nowhere => standing += trickle.ul
    }
  }

  Meltwater {
    dripped_ul: dripped.sum(),
    dried_ul: dried,
    drained_ul: drained,
    standing_ul: standing,
  }
}

spec fn volume(moving: Heap<Trickle>) -> Int { moving.items().sum(trickle => trickle.ul) }

spec fn is_on_floor(moving: Heap<Trickle>, survey: Survey) -> Bool {
  every trickle in moving.items() { trickle.ul > 0 and survey.has_floor(trickle.cell) }
}

// Returns the most that can dry on one cell in a day.
pub fn drying_limit_ul(survey: Survey, winter: Winter) -> Int {
  (survey.grid.cell_area_mm2() * winter.drying_um_per_day).ceil_div(1000)
}

// All the slush that a day's cars bring in.
spec fn brought_ul(survey: Survey, winter: Winter) -> Int {
  survey.spaces.sum(space => slush_ul(space, winter))
}

fn slush_ul(space: Space, winter: Winter) -> Int {
  claim never panics
  claim result >= 0

  // It's what the space's cars bring, to the nearest microlitre.
  claim (F64(result) - 1000.0 * F64(winter.slush_ml_per_car) * space.cars_per_day).abs() <= 0.501

  ul = space.cars_per_day * F64(winter.slush_ml_per_car * 1000)
  ul.round().to_int() else panic("both factors have a range")
}

// Shares each space's slush evenly among its cells.
fn drips(survey: Survey, winter: Winter) -> List<Int> {
  proved require survey.is_valid()
  claim result.size == survey.cells.size and result.sum() == brought_ul(survey, winter)
  claim every cell, ul in result { ul == 0 or (ul > 0 and survey.cells[cell].space is not none) }

  var cells_left = survey.cells_per_space()
  var slush_left = survey.spaces.map(space => slush_ul(space, winter))
  var dripped = List.filled(survey.cells.size, 0)
  for index, cell in survey.cells {
    invariant dripped.sum() + slush_left.sum() == brought_ul(survey, winter)

    invariant every at, count in cells_left {
      count == survey.cells[index..].count(other => other.space == at)
    }

    invariant every at, ul in slush_left { ul == 0 or (ul > 0 and cells_left[at] > 0) }

    space = cell.space else continue
    dripped[index] = slush_left[space] / cells_left[space]
    slush_left[space] -= dripped[index]
    cells_left[space] -= 1
  }

  dripped
}

// Brings water to a cell, where some dries. The rest keeps moving.
fn wet(
  survey: Survey,
  floor: Slopes,
  winter: Winter,
  cell: Size,
  ul: Int,
  edit dried: [Int],
  edit moving: Heap<Trickle>,
  is_pond: Bool = false,
) {
  proved require ul == 0 or (ul > 0 and survey.has_floor(cell))
  proved require can_dry(dried, survey, winter) and is_on_floor(moving, survey)
  claim can_dry(dried, survey, winter) and is_on_floor(moving, survey)
  claim dried.sum() + volume(moving) == old (dried.sum() + volume(moving)) + ul

  is_sloping = floor.steps[cell] is not none
  lingering = if is_sloping and not is_pond {
    stride_um = floor.stride_um(survey, cell)
    Int(i128(ul) * stride_um / (stride_um + 1000 * winter.run_mm))
  } else {
    ul
  }

  drying = min(lingering, drying_limit_ul(survey, winter) - dried[cell])
  dried[cell] += drying
  if drying != ul {
    (height_mm, steps) = (survey.cells[cell].height_mm, floor.steps[cell] else 0)
    moving.push(Trickle { cell, height_mm, steps, ul: ul - drying }, is_higher)
  }
}

// Removes the highest trickle, joined with the others on its cell. Working from the top down lets
// a stream gather all of its water before it moves, so few cells are crossed twice.
fn take_highest(edit moving: Heap<Trickle>, survey: ProofOnly<Survey>) -> Trickle? {
  proved require is_on_floor(moving, survey)
  claim is_on_floor(moving, survey)
  claim if result is some(trickle) { trickle.ul > 0 and survey.has_floor(trickle.cell) }
  claim match result {
    some(trickle) => volume(moving) + trickle.ul == old volume(moving)
    none => old volume(moving) == 0
  }

  var joined = try moving.pop(is_higher)
  while moving.peek() is some(next) and next.cell == joined.cell {
    invariant volume(moving) + joined.ul == old volume(moving)
    invariant is_on_floor(moving, survey) and joined.ul > 0 and survey.has_floor(joined.cell)

    joined.ul += next.ul
    moving.pop(is_higher)
  }

  joined
}

// Level floor counts as higher where it's farther from its way down.
fn is_higher(a: Trickle, b: Trickle) -> Bool {
  if a.height_mm != b.height_mm { return a.height_mm > b.height_mm }
  if a.steps != b.steps { a.steps > b.steps } else { a.cell < b.cell }
}
