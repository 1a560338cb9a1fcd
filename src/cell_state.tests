const pond_salt = 6_000_000

fn new_state(cover_mm: Depth = 30, crack_um: CrackWidth = 0, steel: Steel = Steel {}) -> CellState {
  CellState.new(Cell { height_mm: 0.0, cover_mm, crack_um }, 150, Concrete {}, steel)
}

// Salts a cell all year, and returns how many months pass before its condition changes.
fn months_to_worsen(edit state: CellState, wetness: Percent = 100) -> Int {
  before = state.condition()
  for month in 1..2000 {
    state.pass_month(pond_salt, wetness)
    if state.condition() != before { return month }
  }

  panic("it never changed")
}

fn months_to_rust(take state: CellState) -> Int { months_to_worsen(edit state) }

fn rusting_state() -> CellState {
  var state = new_state()
  _ = months_to_worsen(edit state)
  state
}

test "steel twice as deep lasts about four times as long" {
  shallow = months_to_rust(new_state(cover_mm: 30))
  expect 37 * shallow <= 10 * months_to_rust(new_state(cover_mm: 60)) <= 41 * shallow
}

test "a wider crack lets salt in sooner, until it's fully open" {
  months = [0, 100, 1000, 9000].map(crack_um => months_to_rust(new_state(crack_um: crack_um)))
  expect months[0] > months[1] > months[2] and months[2] == months[3]
}

test "salt that only equals the threshold starts no rust" {
  var state = new_state(steel: Steel { threshold_ppm: 0 })
  for _ in 0..120 { state.pass_month(0, 100) }
  expect state.condition() == :sound
}

// 30 mm of cover breaks at 60 um of rust, which takes 2.4 years at 25 um a year.
test "rust breaks a wet surface four times as soon as a dry one" {
  (wetness, months) = each((100, 28), (0, 112))
  var state = rusting_state()
  expect months_to_worsen(edit state, wetness) == months
  expect state.condition() == :damaged
}

// Rust grows by 10 um a month, from the month that it begins, and 10 mm of cover takes 30 um.
test "the surface breaks in the month that rust just reaches the breaking depth" {
  steel = Steel { rust_um_per_year: 120, breaking_rust_um_per_mm: 3 }
  var state = new_state(cover_mm: 10, steel: steel)
  _ = months_to_worsen(edit state)
  expect months_to_worsen(edit state) == 2 and state.rust_nm == 30_000
}

test "a sealer wears away evenly" {
  var state = new_state()
  state.seal(Sealer { blocks_percent: 80, life_years: 2 })
  for expected in [80, 40, 0, 0] {
    expect state.blocked_percent() == expected
    for _ in 0..12 { state.pass_month(0, 0) }
  }
}

// A coat, and how many months pass before the next one.
data Coating { sealer: Sealer, months: u8 }
type Coatings = List<Coating> where it.size <= 8

test "in each month, a cell is protected as well as by its best coat alone" (coatings: Coatings) {
  var state = new_state(), alone = List<CellState>()
  for coating in coatings {
    var single = new_state()
    single.seal(coating.sealer)
    alone.push(single)
    state.seal(coating.sealer)
    for _ in 0..coating.months {
      expect state.blocked_percent() == alone.map(other => other.blocked_percent()).max()
      state.pass_month(0, 0)
      for edit other in alone { other.pass_month(0, 0) }
    }
  }
}

test "a sealer that comes too late doesn't stop the salt that's inside from starting rust" {
  var state = new_state()
  for _ in 0..30 { state.pass_month(pond_salt, 100) }
  expect state.condition() == :sound
  state.seal(Sealer { blocks_percent: 100, life_years: 1000 })
  inside = state.salt.layers.sum()
  expect months_to_worsen(edit state) < 36
  expect state.salt.layers.sum() == inside
}

test "a sealer slows rust by keeping water out, and is no use on a broken surface" {
  var state = rusting_state()
  sealer = Sealer { blocks_percent: 100, life_years: 1000 }
  state.seal(sealer)
  expect months_to_worsen(edit state) == 112
  state.seal(sealer)
  expect state.blocked_percent() == 0
}

test "a patch lasts longer if it's cut behind the steel, and it closes the crack" {
  var state = new_state(crack_um: 100)
  for _ in 0..120 { state.pass_month(pond_salt, 100) }
  months = [0, 40, 500].map(behind_steel_mm => {
    var patched = copy state
    patched.patch(behind_steel_mm)
    months_to_rust(patched)
  })

  expect months[0] == 1 and 1 < months[1] <= months[2]
  expect months[2] == months_to_rust(new_state())
}

test "rust goes on after the salt at the steel has fallen below the threshold again" {
  var state = new_state(cover_mm: 5)
  state.pass_month(pond_salt, 0)
  state.wash(100)
  expect state.condition() == :rusting
  for _ in 0..120 { state.pass_month(0, 0) }
  before = state.rust_nm
  state.pass_month(0, 0)
  expect state.salt.at_depth(5) < 500_000 and state.rust_nm > before
}
