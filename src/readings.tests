fn of(pairs: [(Int, Int)]) -> List<Reading> {
  pairs.map(((depth_mm, ppm)) => Reading { depth_mm, ppm })
}

test "a layer's salt is rounded down, whether the line rises or falls" {
  expect layers(of([(0, 0), (3, 1)]), 10) == [833, 1000]
  expect layers(of([(0, 1), (3, 0)]), 10) == [166, 0]
}

test "one reading holds from the surface to the underside" {
  expect layers(of([(each(0, 7, 15), 10_000)]), 15) == [10_000_000; 3]
}

test "a layer is read between the two readings that are nearest its middle" {
  expect layers(of([(0, 900), (2, 10), (3, 20), (4, 900)]), 5) == [15_000]
}

test "a last layer that's thin still has its middle 2.5 mm down" {
  expect layers(of([(0, 0), (8, 80)]), 8) == [25_000, 75_000]
  expect layers(of([(0, 0), (6, 60)]), 6) == [25_000, 60_000]
}
