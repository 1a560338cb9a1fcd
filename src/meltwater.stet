// Runs one winter day's slush from the parked cars toward the deck's low spots.

import ./conditions { Winter }
import ./ponds { Ponds }
import ./runoff { Runoff }
import ./slopes { Slopes }
import ./survey { Space, Survey }
import ./trickles { Microlitres, Trickle, Trickles, can_wait_on }

// Where a winter day's meltwater ends up, in microlitres.
pub data Meltwater {
  dripped_ul: Int,
  // What dries on each cell, and leaves its salt there.
  dried_ul: List<Int>,
  drained_ul: Int = 0,
  // What can neither dry nor reach a drain.
  standing_ul: Int = 0,
}

// What the cars bring all dries, drains or stands, and each part is one that could really happen.
pub spec fn Meltwater.is_accounted_for(self, survey: Survey, winter: Winter) -> Bool {
  @dripped_ul == brought_ul(survey, winter)
    and @dried_ul.sum() + @drained_ul + @standing_ul == @dripped_ul
    and can_dry(@dried_ul, survey, winter)
    and @drained_ul >= 0
    and @standing_ul >= 0
    and (@drained_ul == 0 or survey.cells.any(cell => cell.kind == :drain))
}

// A cell dries at most a day's depth of water, rounded up to a microlitre, and a wall dries none.
spec fn can_dry(dried: [Int], survey: Survey, winter: Winter) -> Bool {
  most_nl = survey.grid.cell_mm * survey.grid.cell_mm * winter.drying_um_per_day
  dried.size == survey.cells.size and every cell, ul in dried {
    ul == 0 or (0 < 1000 * ul < most_nl + 1000 and survey.cells[cell].kind != :wall)
  }
}

// Drips the slush, and then moves it a cell at a time until it has all come to rest.
pub fn run(survey: Survey, winter: Winter) -> Meltwater {
  proved require survey.is_valid()

  // **Water.**
  claim result.dripped_ul == drips(survey, winter).sum()
  claim result.is_accounted_for(survey, winter)

  dripped = drips(survey, winter)
  var flow = Flow.new(survey, winter)
  for cell, ul in dripped {
    invariant flow.volume() == dripped[..cell].sum()

    if ul > 0 { flow.drip(cell, ul) }
  }

  while flow.take_next() is some(trickle) {
    invariant flow.volume() == dripped.sum()

    flow.move_on(trickle)
  }

  Meltwater {
    dripped_ul: dripped.sum(),
    dried_ul: flow.dried_ul,
    drained_ul: flow.drained_ul,
    standing_ul: flow.standing_ul,
  }
}

// A day's water on its way over the floor.
type Flow {
  survey: read Survey,
  winter: Winter,
  slopes: Slopes,
  ponds: Ponds,
  moving: Trickles,
  dried_ul: List<Int>,
  drained_ul: Microlitres = 0,
  standing_ul: Microlitres = 0,
}
  claim @slopes.drains_level_floor(@survey)
  claim @ponds.avoids_walls(@survey) and @moving.is_on_floor(@survey)
  claim can_dry(@dried_ul, @survey, @winter)
  claim @drained_ul == 0 or @survey.cells.any(cell => cell.kind == :drain)
  claim every method { identical(@survey, old @survey) and @winter == old @winter }

// All the water that's moving, or has dried, drained or been left standing.
spec fn Flow.volume(self) -> Int {
  @moving.volume() + @dried_ul.sum() + @drained_ul + @standing_ul
}

fn Flow.new(survey: Survey, winter: Winter) -> Flow {
  proved require survey.is_valid()

  Flow {
    survey,
    winter,
    slopes: Slopes.new(survey),
    ponds: Ponds.new(survey),
    moving: Trickles.new(survey),
    dried_ul: List.filled(survey.cells.size, 0),
  }
}

fn Flow.take_next(edit self) -> Trickle? { @moving.take_next(proof_only(@survey)) }

// Wets a cell with what cars drip on it.
fn Flow.drip(edit self, cell: Size, ul: Microlitres) {
  proved require @survey.has_floor(cell)
  claim @volume() == old @volume() + ul

  @add(Trickle { cell, leaving_ul: @wet(cell, @runoff(cell), ul) })
}

// Wets a cell with the water that has gathered on it, and sends the rest on.
fn Flow.move_on(edit self, trickle: Trickle) {
  proved require can_wait_on(@survey, trickle.cell)
  claim @volume() == old @volume() + trickle.arriving_ul + trickle.leaving_ul

  cell = trickle.cell
  runoff = @runoff(cell)
  ul = trickle.leaving_ul + @wet(cell, runoff, trickle.arriving_ul)
  if ul == 0 { return }

  match @ponds.outlet(@survey, @slopes, cell) {
    :runs_off => @run_off(runoff, ul)
    :spills_to(next) => @add(Trickle { cell: next, arriving_ul: ul })
    :floods(shore) => @flood(cell, shore, ul)
    :nowhere => @standing_ul += ul
  }
}

fn Flow.run_off(edit self, runoff: Runoff, ul: Microlitres) {
  proved require not runoff.ways.is_empty() and runoff.ways.all(way => @survey.has_floor(way.cell))
  claim @volume() == old @volume() + ul

  shares = runoff.share(ul)
  for done, share in shares {
    invariant @volume() == old @volume() + shares[..done].sum(sent => sent.ul)

    @add(Trickle { cell: share.cell, arriving_ul: share.ul })
  }
}

// Wets a cell on the shore of the pond at `cell`. Once that's soaked, the pond covers it.
fn Flow.flood(edit self, cell: Size, shore: Size, ul: Microlitres) {
  proved require @survey.has_floor(shore)
  claim @volume() == old @volume() + ul

  leaving_ul = @wet(shore, Runoff.puddle(), ul)
  if @dried_ul[shore] == drying_limit_ul(@survey, @winter) { @ponds.cover(@survey, cell, shore) }
  @add(Trickle { cell: shore, leaving_ul })
}

// Leaves water on a cell until its turn. It's gathered before it wets the floor, so that what dries
// is rounded once. A drain passes nothing on, so it takes its water without waiting.
fn Flow.add(edit self, trickle: Trickle) {
  proved require @survey.has_floor(trickle.cell)
  claim @volume() == old @volume() + trickle.arriving_ul + trickle.leaving_ul

  cell = trickle.cell
  slope = @slopes.by_cell[cell]
  if slope is :drain {
    left_ul = @wet(cell, @runoff(cell), trickle.arriving_ul)
    @drained_ul += trickle.leaving_ul + left_ul
  } else {
    // Water in a pond takes its turn at the pond's level, so that it spills in the same sweep.
    @moving.add(trickle, @ponds.level_mm(@survey, cell), slope.level_steps())
  }
}

fn Flow.runoff(self, cell: Size) -> Runoff {
  if @ponds.is_flooded[cell] { Runoff.puddle() } else { Runoff.new(@survey, @slopes, cell) }
}

// Dries some of the water that crosses a cell, and returns the rest.
fn Flow.wet(edit self, cell: Size, runoff: Runoff, ul: Microlitres) -> Microlitres {
  proved require @survey.has_floor(cell)
  claim @volume() + result == old @volume() + ul

  lingering = runoff.lingering_ul(ul, @winter.run_mm)
  drying = min(lingering, drying_limit_ul(@survey, @winter) - @dried_ul[cell])
  @dried_ul[cell] += drying
  ul - drying
}

// Returns the most that can dry on one cell in a day.
pub fn drying_limit_ul(survey: Survey, winter: Winter) -> Int {
  (survey.grid.cell_area_mm2() * winter.drying_um_per_day).ceil_div(1000)
}

// All the slush that a day's cars bring in.
spec fn brought_ul(survey: Survey, winter: Winter) -> Int {
  survey.spaces.sum(space => slush_ul(space, winter))
}

fn slush_ul(space: Space, winter: Winter) -> Int {
  claim never panics
  claim result >= 0

  // It's what the space's cars bring, to the nearest microlitre.
  claim (F64(result) - 1000.0 * F64(winter.slush_ml_per_car) * space.cars_per_day).abs() <= 0.501

  ul = space.cars_per_day * F64(winter.slush_ml_per_car * 1000)
  ul.round().to_int() else panic("both factors have a range")
}

// Shares each space's slush evenly among its cells.
fn drips(survey: Survey, winter: Winter) -> List<Int> {
  proved require survey.is_valid()
  claim result.size == survey.cells.size and result.sum() == brought_ul(survey, winter)
  claim every cell, ul in result { ul == 0 or (ul > 0 and survey.cells[cell].space is not none) }

  var cells_left = survey.cells_per_space()
  var slush_left = survey.spaces.map(space => slush_ul(space, winter))
  var dripped = List.filled(survey.cells.size, 0)
  for index, cell in survey.cells {
    invariant dripped.sum() + slush_left.sum() == brought_ul(survey, winter)

    invariant every at, count in cells_left {
      count == survey.cells[index..].count(other => other.space == at)
    }

    invariant every at, ul in slush_left { ul == 0 or (ul > 0 and cells_left[at] > 0) }

    space = cell.space else continue
    dripped[index] = slush_left[space] / cells_left[space]
    slush_left[space] -= dripped[index]
    cells_left[space] -= 1
  }

  dripped
}
