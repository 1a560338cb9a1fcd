// Keeps a slab's surface saturated for some years.
fn steeped(thickness_mm: Size, diffusion: Size, years: Int, blocked: Percent = 0) -> Salt {
  var salt = Salt.new(thickness_mm)
  salt.deposit(1000 * saturated)
  for _ in 0..12 * years { salt.soak(diffusion, blocked) }
  salt
}

// With Dt = 400 mm2, the textbook answer is erfc(depth / 40 mm). These are from a table of erfc.
test "soaking matches the exact solution of Fick's law, to 0.3% of the surface's salt" {
  (diffusion, years) = each((10, 40), (40, 10), (400, 1))
  salt = steeped(200, diffusion, years)
  for (depth, share) in [
    (10, 0.72367),
    (20, 0.47950),
    (40, 0.15730),
    (60, 0.03389),
    (80, 0.00468),
  ] {
    expect (F64(salt.at_depth(depth)) / F64(saturated) - share).abs() < 0.003
  }
}

test "a thin slab fills up, and no further" {
  salt = steeped(each(1, 5, 6, 30), each(75, 5000), 100)
  expect salt.layers.all(ppb => ppb > saturated - 100)
}

test "a better sealer lets in less, and a perfect one nothing" {
  inside = [0, 50, 90, 100].map(blocked => steeped(100, 40, 5, blocked).layers.sum())
  expect inside[0] > inside[1] > inside[2] > 0 and inside[3] == 0
}

test "salt under a perfect sealer keeps sinking" {
  var salt = steeped(100, 40, 2)
  before = salt.at_depth(40)
  for _ in 0..24 { salt.soak(40, 100) }
  expect salt.at_depth(40) > 5 * before
}

test "sweeping takes its share of the loose salt" {
  var salt = Salt { loose: 1000, layers: [7] }
  salt.sweep(80)
  expect salt.loose == 200
}

test "cutting out leaves the deeper salt" {
  var salt = Salt { loose: 9, layers: [8, 7, 6, 5] }
  salt.cut_out(6)
  expect salt == Salt { loose: 0, layers: [0, 0, 6, 5] }
  salt.cut_out(500)
  expect salt.layers == [0, 0, 0, 0]
}

test "a depth is read between the layers' middles" {
  salt = Salt { loose: 0, layers: [1000, 500, 100] }
  expect [1, 3, 5, 10, 12, 14].map(mm => salt.at_depth(mm)) == [1000, 950, 750, 300, 140, 100]
}
