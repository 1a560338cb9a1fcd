import random
import ./samples { random_zone }

const floor = Grid { columns: 7, rows: 5, cell_mm: 500 }

test "a row of zones that touch is kept as one" {
  var region = Region.new()
  for cell in [7, 8, 9, 11] { region.add(floor.around(cell, 0)) }
  expect region.zones == [floor.bounds([7, 9]), floor.bounds([11])]
}

test "a region has just the cells of its zones" (seed: u32) {
  var rng = random.new(seed), region = Region.new()
  zones =
    List.filled_by(rng.below(6), _ => random_zone(edit rng, floor, max_columns: 3, max_rows: 2))
  for zone in zones { region.add(zone) }
  cells = List<Size>.filled_by(1 + rng.below(6), _ => rng.below(35)).sorted()
  expected = zones.any(zone => cells.any(cell => floor.is_in(cell, zone)))
  expect region.has_any(floor, cells, floor.bounds(cells)) == expected
}
