// Runs one winter day's slush from the parked cars toward the deck's low spots.

import ./conditions { Winter }
import ./ponds { Ponds }
import ./runoff { Runoff }
import ./slopes { Slopes }
import ./survey { Space, Survey }
import ./trickles { Microlitres, Trickle, Trickles }

// Where a winter day's meltwater ends up, in microlitres.
pub data Meltwater {
  dripped_ul: Int,
  // What dries on each cell, and leaves its salt there.
  dried_ul: List<Int>,
  drained_ul: Int = 0,
  // What can neither dry nor reach a drain.
  standing_ul: Int = 0,
}

// What the cars bring all dries, drains or stands, and each part is one that could really happen.
pub spec fn Meltwater.is_accounted_for(self, survey: Survey, winter: Winter) -> Bool {
  @dripped_ul == brought_ul(survey, winter)
    and @dried_ul.sum() + @drained_ul + @standing_ul == @dripped_ul
    and can_dry(@dried_ul, survey, winter)
    and @drained_ul >= 0
    and @standing_ul >= 0
    and (@drained_ul == 0 or survey.cells.any(cell => cell.kind == :drain))
}

// A cell dries at most a day's depth of water, rounded up to a microlitre, and a wall dries none.
spec fn can_dry(dried: [Int], survey: Survey, winter: Winter) -> Bool {
  most_nl = survey.grid.cell_mm * survey.grid.cell_mm * winter.drying_um_per_day
  dried.size == survey.cells.size and every cell, ul in dried {
    ul == 0 or (0 < 1000 * ul < most_nl + 1000 and survey.cells[cell].kind != :wall)
  }
}

pub fn run(survey: Survey, winter: Winter) -> Meltwater {
  proved require survey.is_valid()

  // **Water.**
  claim result.dripped_ul == drips(survey, winter).sum()
  claim result.is_accounted_for(survey, winter)

  dripped = drips(survey, winter)
  slopes = Slopes.new(survey)
  var dried = List.filled(survey.cells.size, 0), drained = 0, standing = 0
  var moving = Trickles.new(survey), ponds = Ponds.new(survey)
  for cell, ul in dripped {
    invariant dried.sum() + moving.volume() == dripped[..cell].sum()

    if ul == 0 { continue }
    leaving_ul = wet(survey, winter, cell, Runoff.new(survey, slopes, cell), ul, edit dried)
    queue(survey, slopes, Trickle { cell, leaving_ul }, edit ponds, edit moving)
  }

  loop {
    invariant dried.sum() + moving.volume() + drained + standing == dripped.sum()
    invariant drained >= 0 and standing >= 0 and ponds.avoids_walls(survey)
    invariant drained == 0 or survey.cells.any(cell => cell.kind == :drain)

    Trickle { cell, arriving_ul, leaving_ul } = moving.take_next(proof_only(survey)) else break
    runoff = if ponds.is_flooded[cell] { Runoff.puddle() } else { Runoff.new(survey, slopes, cell) }
    ul = leaving_ul + wet(survey, winter, cell, runoff, arriving_ul, edit dried)
    if ul == 0 { continue }
    if survey.cells[cell].kind == :drain {
      drained += ul
      continue
    }

    match ponds.outlet(survey, slopes, cell) {
      :runs_off => {
        shares = runoff.share(ul)
        spec before = dried.sum() + moving.volume()
        for done, share in shares {
          invariant dried.sum() + moving.volume() == before + shares[..done].sum(sent => sent.ul)

          trickle = arrive(survey, slopes, winter, share.cell, share.ul, edit dried)
          queue(survey, slopes, trickle, edit ponds, edit moving)
        }
      }
      :spills_to(next) => {
        trickle = arrive(survey, slopes, winter, next, ul, edit dried)
        queue(survey, slopes, trickle, edit ponds, edit moving)
      }
      :floods(next) => {
        left = wet(survey, winter, next, Runoff.puddle(), ul, edit dried)
        if dried[next] == drying_limit_ul(survey, winter) { ponds.cover(survey, cell, next) }
        queue(survey, slopes, Trickle { cell: next, leaving_ul: left }, edit ponds, edit moving)
      }
      :nowhere => standing += ul
    }
  }

  Meltwater {
    dripped_ul: dripped.sum(),
    dried_ul: dried,
    drained_ul: drained,
    standing_ul: standing,
  }
}

// Returns the most that can dry on one cell in a day.
pub fn drying_limit_ul(survey: Survey, winter: Winter) -> Int {
  (survey.grid.cell_area_mm2() * winter.drying_um_per_day).ceil_div(1000)
}

// All the slush that a day's cars bring in.
spec fn brought_ul(survey: Survey, winter: Winter) -> Int {
  survey.spaces.sum(space => slush_ul(space, winter))
}

fn slush_ul(space: Space, winter: Winter) -> Int {
  claim never panics
  claim result >= 0

  // It's what the space's cars bring, to the nearest microlitre.
  claim (F64(result) - 1000.0 * F64(winter.slush_ml_per_car) * space.cars_per_day).abs() <= 0.501

  ul = space.cars_per_day * F64(winter.slush_ml_per_car * 1000)
  ul.round().to_int() else panic("both factors have a range")
}

// Shares each space's slush evenly among its cells.
fn drips(survey: Survey, winter: Winter) -> List<Int> {
  proved require survey.is_valid()
  claim result.size == survey.cells.size and result.sum() == brought_ul(survey, winter)
  claim every cell, ul in result { ul == 0 or (ul > 0 and survey.cells[cell].space is not none) }

  var cells_left = survey.cells_per_space()
  var slush_left = survey.spaces.map(space => slush_ul(space, winter))
  var dripped = List.filled(survey.cells.size, 0)
  for index, cell in survey.cells {
    invariant dripped.sum() + slush_left.sum() == brought_ul(survey, winter)

    invariant every at, count in cells_left {
      count == survey.cells[index..].count(other => other.space == at)
    }

    invariant every at, ul in slush_left { ul == 0 or (ul > 0 and cells_left[at] > 0) }

    space = cell.space else continue
    dripped[index] = slush_left[space] / cells_left[space]
    slush_left[space] -= dripped[index]
    cells_left[space] -= 1
  }

  dripped
}

// Water in a pond takes its turn at the pond's level, so that it spills in the same sweep.
fn queue(
  survey: Survey,
  slopes: Slopes,
  trickle: Trickle,
  edit ponds: Ponds,
  edit moving: Trickles,
) {
  proved require survey.has_floor(trickle.cell) and moving.is_on_floor(survey)
  proved require ponds.avoids_walls(survey)
  claim moving.is_on_floor(survey) and ponds.avoids_walls(survey)
  claim moving.volume() == old moving.volume() + trickle.arriving_ul + trickle.leaving_ul

  moving.add(
    trickle,
    ponds.level_mm(survey, trickle.cell),
    slopes.by_cell[trickle.cell].level_steps(),
  )
}

// Brings water to a cell. It's gathered before it wets the floor, so that what dries is rounded
// once. A drain passes nothing on, so it has no need to wait.
fn arrive(
  survey: Survey,
  slopes: Slopes,
  winter: Winter,
  cell: Size,
  ul: Microlitres,
  edit dried: [Int],
) -> Trickle {
  proved require slopes.drains_level_floor(survey)
  proved require survey.has_floor(cell) and can_dry(dried, survey, winter)
  claim result.cell == cell and can_dry(dried, survey, winter)
  claim dried.sum() + result.arriving_ul + result.leaving_ul == old dried.sum() + ul

  if survey.cells[cell].kind != :drain { return Trickle { cell, arriving_ul: ul } }
  Trickle {
    cell,
    leaving_ul: wet(survey, winter, cell, Runoff.new(survey, slopes, cell), ul, edit dried),
  }
}

// Dries some of the water that crosses a cell, and returns the rest.
fn wet(
  survey: Survey,
  winter: Winter,
  cell: Size,
  runoff: Runoff,
  ul: Microlitres,
  edit dried: [Int],
) -> Microlitres {
  proved require survey.has_floor(cell) and can_dry(dried, survey, winter)
  claim can_dry(dried, survey, winter) and dried.sum() + result == old dried.sum() + ul

  lingering = runoff.lingering_ul(ul, winter.run_mm)
  drying = min(lingering, drying_limit_ul(survey, winter) - dried[cell])
  dried[cell] += drying
  ul - drying
}
