import random

const wide = Grid { columns: 5, rows: 4, cell_mm: 500 }

test "no cells make no groups" { expect group(wide, [], 1).is_empty() }

test "the end of a row isn't near the start of the next" {
  expect group(wide, [4, 5], 3) == [[4], [5]]
  expect group(wide, [4, 5], 4) == [[4, 5]]
}

test "two arms that only meet further down are one group" {
  expect group(wide, [0, 4, 6, 8], 1) == [[0, 6], [4, 8]]
  expect group(wide, [0, 4, 6, 8, 12], 1) == [[0, 4, 6, 8, 12]]
}

// Passes the lowest number between every near pair, until nothing changes.
fn plain_groups(columns: Int, cells: [Size], reach: Int) -> List<List<Size>> {
  var lowest = Map.of(cells, cell => (cell, cell)), changed = true
  while changed {
    changed = false
    for a in cells {
      for b in cells {
        distance = max((a % columns - b % columns).abs(), (a / columns - b / columns).abs())
        if distance <= reach and lowest[b] < lowest[a] {
          lowest[a] = lowest[b]
          changed = true
        }
      }
    }
  }

  cells.group_by(cell => lowest[cell]).values()
}

test "the groups are those found by comparing every pair" (seed: u32) {
  var rng = random.new(seed)
  floor = Grid { columns: 1 + rng.below(14), rows: 1 + rng.below(14), cell_mm: 500 }
  (rarity, reach) = (2 + rng.below(14), 1 + rng.below(4))
  var cells = List<Size>()
  for cell in 0..floor.cell_count() {
    if rng.below(rarity) == 0 { cells.push(cell) }
  }

  expect group(floor, cells, reach) == plain_groups(floor.columns, cells, reach)
}
