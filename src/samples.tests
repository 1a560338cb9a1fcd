// Small decks for the other tests.

import ./grid { Grid }
import ./survey { Cell, Space, Survey }

// A floor of 1 m cells with these heights, and no drains or spaces.
pub fn bare_floor(columns: Int, heights_mm: [Int]) -> Survey {
  Survey {
    grid: Grid { columns, rows: heights_mm.size / columns, cell_mm: 1000 },
    thickness_mm: 120,
    cells: heights_mm.map(height => Cell { height_mm: F64(height), cover_mm: 40 }),
    spaces: [],
  }
}

// Adds a parking space that's made of these cells.
pub fn park(edit survey: Survey, cells: [Int], cars_per_day: F64) {
  for cell in cells { survey.cells[cell].space = survey.spaces.size }
  survey.spaces.push(Space { cars_per_day })
}
