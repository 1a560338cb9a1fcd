// How water runs off a cell. It's shared among the lower neighbors, in proportion to how steeply
// the floor falls to each. On a plane, the shares then add up to the true fall at any angle to the
// grid.

import ./grid { Grid }
import ./slopes { Slopes, downhill, is_diagonal }
import ./survey { Survey }
import ./trickles { Microlitres }

pub data Runoff {
  // The neighbors that share the water. A drain or a puddle has none.
  ways: List<Way>,
  // How far down the slope the water gets, on average, as it crosses the cell. A puddle has none.
  stride_um: Size?,
}

// A neighbor that water runs to. Its weight is in proportion to the steepness of the fall.
pub data Way { cell: Size, weight: Weight = full_weight }

pub data Share { cell: Size, ul: Microlitres }

type Weight = Int where 1 <= it <= full_weight

const full_weight = 1 << 40

// The runoff of a cell that no pond covers.
pub fn Runoff.new(survey: Survey, slopes: Slopes, cell: Size) -> Runoff {
  proved require slopes.drains_level_floor(survey)
  claim every way in result.ways { survey.has_floor(way.cell) }
  claim result.ways.is_empty() == (slopes.by_cell[cell] is :hollow | :drain)

  match slopes.by_cell[cell] {
    :drain => Runoff { ways: [], stride_um: 1000 * survey.grid.cell_mm }
    :falling => Runoff.along(survey.grid, cell, ways_down(survey, cell))
    :level(_) => Runoff.along(survey.grid, cell, [Way { cell: slopes.nearer(survey, cell) }])
    :hollow => Runoff.puddle()
  }
}

// A puddle holds back all of its water.
pub fn Runoff.puddle() -> Runoff { Runoff { ways: [], stride_um: none } }

fn Runoff.along(grid: Grid, cell: Size, take ways: List<Way>) -> Runoff {
  stride_um = (stride(grid, cell, ways) * F64(1000 * grid.cell_mm)).round().to_int()
  Runoff { ways, stride_um: stride_um else panic("a stride is at most a cell's diagonal") }
}

// Returns how much of the water that crosses the cell it holds back. This share makes the average
// run come out at `run_mm`, whatever the length of a stride.
pub fn Runoff.lingering_ul(self, ul: Microlitres, run_mm: Size) -> Microlitres {
  claim result <= ul

  stride_um = @stride_um else return ul
  Int(i128(ul) * stride_um / (stride_um + 1000 * run_mm))
}

// Shares water among the ways, each to the nearest microlitre.
pub fn Runoff.share(self, ul: Microlitres) -> List<Share> {
  proved require not @ways.is_empty()

  // **Water.**
  claim result.sum(share => share.ul) == ul
  claim result.size == @ways.size and every at, share in result { share.cell == @ways[at].cell }

  var left = ul, weight_left = @ways.sum(way => way.weight), shares = List<Share>()
  for done, way in @ways {
    invariant shares.sum(share => share.ul) + left == ul and (done < @ways.size or left == 0)

    share = if done == @ways.size - 1 {
      left
    } else {
      Int((i128(left) * way.weight + weight_left / 2) / weight_left)
    }

    shares.push(Share { cell: way.cell, ul: share })
    left -= share
    weight_left -= way.weight
  }

  shares
}

fn ways_down(survey: Survey, cell: Size) -> List<Way> {
  lower = downhill(survey, cell)
  var steepest = 0.0
  for other in lower { steepest = max(steepest, steepness(survey, cell, other)) }
  lower.map(other => {
    weight = (steepness(survey, cell, other) / steepest * F64(full_weight)).to_int()
    Way { cell: other, weight: max(weight else panic("none is steeper than the steepest"), 1) }
  })
}

fn steepness(survey: Survey, cell: Size, lower: Size) -> F64 {
  (survey.cells[cell].height_mm - survey.cells[lower].height_mm) / apart(survey.grid, cell, lower)
}

// Returns the distance between two neighbors' middles, in sides of a cell.
fn apart(grid: Grid, a: Size, b: Size) -> F64 {
  if is_diagonal(grid, a, b) { F64(2).sqrt() } else { 1.0 }
}

// Returns the water's average drop over the cell's slope, in sides of a cell. The steps' average
// length would count their zigzag, and their average direction would cancel out on a ridge.
fn stride(grid: Grid, cell: Size, ways: [Way]) -> F64 {
  var along_row = 0.0, along_column = 0.0, steepest = 0.0, drops = 0.0, weights = 0.0
  for way in ways {
    weight = F64(way.weight)
    if grid.row_of(way.cell) == grid.row_of(cell) { along_row = max(along_row, weight) }
    if grid.column_of(way.cell) == grid.column_of(cell) { along_column = max(along_column, weight) }
    steepest = max(steepest, weight)

    // A way's weight is both its share of the water, and its drop for each side that it goes.
    drops += weight * weight * apart(grid, cell, way.cell)
    weights += weight
  }

  // In a diagonal gutter, the floor falls along neither the row nor the column.
  slope = max((along_row * along_row + along_column * along_column).sqrt(), steepest)
  drops / weights / slope
}
