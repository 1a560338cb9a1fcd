// Small decks, zones and work for the other tests.

import random { Rng }
import ./coats { Sealer }
import ./grid { Grid, Zone }
import ./plan { Patch, Work }
import ./survey { Cell, Space, Survey }

// The numbers from `first` to `last`, inclusive.
pub fn numbers(first: Size, last: Size) -> List<Size> {
  List.filled_by(last - first + 1, at => first + at)
}

// Some columns of the first row.
pub fn columns(first_column: Size, last_column: Size) -> Zone {
  Zone { first_column, first_row: 0, last_column, last_row: 0 }
}

// A floor of 1 m cells with these heights, and no drains or spaces.
pub fn bare_floor(width: Int, heights_mm: [Int], thickness_mm: Int = 120) -> Survey {
  Survey {
    grid: Grid { columns: width, rows: heights_mm.size / width, cell_mm: 1000 },
    thickness_mm,
    cells: heights_mm.map(height => Cell { height_mm: F64(height), cover_mm: 40 }),
    spaces: [],
  }
}

// Adds a parking space that's made of these cells.
pub fn park(edit survey: Survey, cells: [Int], cars_per_day: F64) {
  for cell in cells { survey.cells[cell].space = survey.spaces.size }
  survey.spaces.push(Space { cars_per_day })
}

// A space of two cells that slopes to a low spot.
pub fn short_bay() -> Survey {
  var survey = bare_floor(3, [20, 10, 0], thickness_mm: 180)
  park(edit survey, [0, 1], 0.2)
  survey
}

// A random floor of up to 8 by 8 cells, with walls, drains, cracks, scattered spaces and many ties.
pub fn rough_floor(seed: u32) -> Survey {
  var rng = random.new(seed)
  width = 1 + rng.below(8)
  roughness = 1 + rng.below(9)
  count = width * (1 + rng.below(8))
  var survey = bare_floor(width, List.filled_by(count, _ => rng.below(roughness)))
  var spaces = List.filled(5, List<Int>())
  for index, edit cell in survey.cells {
    cell.cover_mm = 10 + rng.below(40)
    cell.crack_um = 200 * rng.below(3)
    match rng.below(12) {
      0 => cell.kind = :wall
      1 => cell.kind = :drain
      2..=5 => spaces[rng.below(5)].push(index)
      else => {}
    }
  }

  for cells in spaces {
    if not cells.is_empty() { park(edit survey, cells, F64(1 + rng.below(9))) }
  }

  survey
}

// A zone that's anywhere on the grid, and within any limits that are given.
pub fn random_zone(
  edit rng: Rng,
  grid: Grid,
  max_columns: Int = Int.max_value(),
  max_rows: Int = Int.max_value(),
) -> Zone {
  (first_column, first_row) = (rng.below(grid.columns), rng.below(grid.rows))
  last_column = first_column + rng.below(min(grid.columns - first_column, max_columns))
  last_row = first_row + rng.below(min(grid.rows - first_row, max_rows))
  Zone { first_column, first_row, last_column, last_row }
}

// A wash, a sealer, or a patch with or without a salt limit.
pub fn random_work(edit rng: Rng, max_life_years: Int) -> Work {
  match rng.below(4) {
    0 => :wash(rng.below(101))
    1 => :seal(Sealer { blocks_percent: rng.below(101), life_years: 1 + rng.below(max_life_years) })
    2 => :patch(Patch { behind_steel_mm: rng.below(40) })
    else => :patch(Patch { behind_steel_mm: rng.below(40), also_over_ppm: rng.below(2000) })
  }
}
