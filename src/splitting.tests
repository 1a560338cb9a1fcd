import random
import ./samples { bare_floor, park }

// One row of cells, each in one of three spaces or in an aisle.
fn row_of(spaces: [Size?], reach: Size) -> Footprints {
  var survey = bare_floor(spaces.size, List.filled(spaces.size, 0))
  for _ in 0..3 { park(edit survey, [], 0.0) }
  for cell, space in spaces { survey.cells[cell].space = space }
  Footprints.new(Closures.new(survey, reach))
}

test "a cell goes back to the earliest part that can take it" {
  parts = parts_of([0, 1, 2, 3, 4], row_of([0, 1, 2, none, 1], 0), 2)
  expect parts == [Part { cells: [0, 1, 3, 4], spaces: [0, 1] }, Part { cells: [2], spaces: [2] }]
}

test "an earlier part with room beats a later one that already closes the cell's space" {
  parts = parts_of([0, 3, 6], row_of([0, none, 1, 2, none, none, none, 2], 1), 2)
  expect parts.map(part => (part.cells, part.spaces)) == [([0, 6], [0, 2]), ([3], [1, 2])]
}

test "cells that are over the cap share a part, which takes no cell that closes fewer spaces" {
  parts = parts_of([0, 1, 2, 3, 5], row_of([0, 1, 1, 1, none, none], 1), 1)
  expect parts.map(part => (part.cells, part.spaces)) == [([0, 1], [0, 1]), ([2, 3, 5], [1])]
}

// Tries every part in turn, and works out afresh what it would close.
fn plain_split(cells: [Size], closures: Closures, cap: Int) -> List<List<Size>> {
  var parts = List<List<Size>>()
  for cell in cells {
    own = closures.for_cells([cell])
    home = parts.find_where(part => {
      if own.size > cap { return closures.for_cells(part) == own }
      closures.for_cells(part + [cell]).size <= cap
    })

    if home is some(at) { parts[at].push(cell) } else { parts.push([cell]) }
  }

  parts
}

test "the parts are those found by trying each one, among many scattered spaces" (seed: u32) {
  var rng = random.new(seed)
  (columns, rows) = (1 + rng.below(12), 1 + rng.below(8))
  var survey = bare_floor(columns, List.filled(columns * rows, 0))
  var spaces = List.filled(1 + rng.below(20), List<Int>()), cells = List<Size>()
  rarity = 1 + rng.below(5)
  for cell in 0..columns * rows {
    if rng.below(rarity) == 0 { spaces[rng.below(spaces.size)].push(cell) }
    if rng.below(4) > 0 { cells.push(cell) }
  }

  for space in spaces { park(edit survey, space, 0.0) }
  (closures, cap) = (Closures.new(survey, rng.below(3)), 1 + rng.below(8))
  parts = parts_of(cells, Footprints.new(closures), cap)
  expect parts.map(part => part.cells) == plain_split(cells, closures, cap)
  for part in parts {
    expect part.spaces.sorted() == closures.for_cells(part.cells)
  }
}
