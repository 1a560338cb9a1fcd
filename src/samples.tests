// Small decks for the other tests.

import random
import ./grid { Grid }
import ./survey { Cell, Space, Survey }

// A floor of 1 m cells with these heights, and no drains or spaces.
pub fn bare_floor(columns: Int, heights_mm: [Int]) -> Survey {
  Survey {
    grid: Grid { columns, rows: heights_mm.size / columns, cell_mm: 1000 },
    thickness_mm: 120,
    cells: heights_mm.map(height => Cell { height_mm: F64(height), cover_mm: 40 }),
    spaces: [],
  }
}

// Adds a parking space that's made of these cells.
pub fn park(edit survey: Survey, cells: [Int], cars_per_day: F64) {
  for cell in cells { survey.cells[cell].space = survey.spaces.size }
  survey.spaces.push(Space { cars_per_day })
}

// A random floor of up to 8 by 8 cells, with walls, drains, cracks, scattered spaces and many ties.
pub fn rough_floor(seed: u32) -> Survey {
  var rng = random.new(seed)
  columns = 1 + rng.below(8)
  roughness = 1 + rng.below(9)
  count = columns * (1 + rng.below(8))
  var survey = bare_floor(columns, List.filled_by(count, _ => rng.below(roughness)))
  var spaces = List.filled(5, List<Int>())
  for index, edit cell in survey.cells {
    cell.cover_mm = 10 + rng.below(40)
    cell.crack_um = 200 * rng.below(3)
    match rng.below(12) {
      0 => cell.kind = :wall
      1 => cell.kind = :drain
      2..=5 => spaces[rng.below(5)].push(index)
      else => {}
    }
  }

  for cells in spaces {
    if not cells.is_empty() { park(edit survey, cells, F64(1 + rng.below(9))) }
  }

  survey
}
