// Where water dries on floors whose true answer is known, however they lie to the grid.

import /saltdeck { Deck }
import /src/conditions { Conditions, Winter }
import /src/samples { bare_floor, park }
import /src/survey { Survey }

type Degrees = Int where 0 <= it < 360
type CellMm = Int where 100 <= it <= 2000

// Water drips on the middle of a square floor, which is so wide that next to none reaches its edge.
const reach = 30
const side = 2 * reach + 1
const middle = side * side / 2
const run_cells = 3

// Water that has dried, and how many cells east and south of the middle that was.
data Stain { east: F64, south: F64, share: F64 }

fn offset(cell: Int) -> (F64, F64) { (F64(cell % side - reach), F64(cell / side - reach)) }

fn is_on_edge(cell: Int) -> Bool {
  (east, south) = offset(cell)
  max(east.abs(), south.abs()) == F64(reach)
}

fn level_floor(cell_mm: CellMm) -> Survey {
  var survey = bare_floor(side, List.filled(side * side, 0))
  survey.grid.cell_mm = cell_mm
  survey
}

// Falls by 1.5% toward a bearing, which turns from south to east. Its edges are drains.
fn plane(degrees: Degrees, cell_mm: CellMm) -> Survey {
  angle = F64(degrees).to_radians()
  var survey = level_floor(cell_mm)
  for index, edit cell in survey.cells {
    (east, south) = offset(index)
    cell.height_mm = -0.015 * F64(cell_mm) * (east * angle.sin() + south * angle.cos())
    if is_on_edge(index) { cell.kind = :drain }
  }

  survey
}

// Drips a litre on the middle, in weather so dry that no cell is soaked.
fn stains(take survey: Survey) -> List<Stain> {
  park(edit survey, [middle], 0.2)
  winter = Winter { run_mm: run_cells * survey.grid.cell_mm, drying_um_per_day: 50_000 }
  water = (Deck.new(survey, Conditions { winter }) catch e { panic("{e}") }).meltwater()
  List.filled_by(side * side, cell => {
    (east, south) = offset(cell)
    Stain { east, south, share: F64(water.dried_ul[cell]) / 1e6 }
  })
}

// How many cells east and south the water went, on average.
fn mean_offset(dried: [Stain]) -> (F64, F64) {
  (dried.sum(stain => stain.east * stain.share), dried.sum(stain => stain.south * stain.share))
}

// How far the water went on average, as a share of the run that the conditions give.
fn share_of_run(dried: [Stain]) -> F64 {
  (east, south) = mean_offset(dried)
  (east * east + south * south).sqrt() / F64(run_cells)
}

test "on any plane, water goes the average run" (degrees: Degrees, cell_mm: CellMm) {
  expect 0.99 <= share_of_run(stains(plane(degrees, cell_mm))) <= 1.001
}

// Its path is straight and then diagonal, which is up to 8% longer than the line between its ends.
test "over level floor, water goes the average run toward a drain in any direction" {
  for drain in 0..side * side {
    if not is_on_edge(drain) { continue }

    var survey = level_floor(250)
    survey.cells[drain].kind = :drain
    (east, south) = offset(drain)
    is_bent = east != 0.0 and south != 0.0 and east.abs() != south.abs()
    expect (if is_bent { 0.92 } else { 0.99 }) <= share_of_run(stains(survey)) <= 1.001
  }
}

test "on any plane, water follows the true fall" (degrees: Degrees, cell_mm: CellMm) {
  (east, south) = mean_offset(stains(plane(degrees, cell_mm)))
  angle = F64(degrees).to_radians()
  down = east * angle.sin() + south * angle.cos()
  aside = east * angle.cos() - south * angle.sin()
  expect aside.abs() < 0.002 * down
}

test "turning a plane by a degree moves little of its water" {
  turned = List.filled_by(361, degrees => stains(plane(degrees % 360, 250)))
  for degrees in 0..360 {
    var moved = 0.0
    for cell, stain in turned[degrees] {
      moved += max(stain.share - turned[degrees + 1][cell].share, 0.0)
    }

    expect moved < 0.03
  }
}

// The edges are left out, since less floor is uphill of them.
test "water that drips evenly on any plane wets it evenly, though heights are rounded" (
  degrees: Degrees,
) {
  var survey = plane(degrees, 250)
  for edit cell in survey.cells { cell.height_mm = cell.height_mm.round() }
  park(edit survey, List.filled_by(side * side, cell => cell), 10.0)
  water = Deck.new(survey, Conditions { winter: Winter { run_mm: 2000 } }).meltwater()
  fair_ul = F64(water.dripped_ul) / F64(side * side)
  for cell, ul in water.dried_ul {
    (east, south) = offset(cell)
    if max(east.abs(), south.abs()) <= 10.0 { expect 0.6 < F64(ul) / fair_ul < 1.4 }
  }
}
