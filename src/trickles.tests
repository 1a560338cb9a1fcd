import ./samples { bare_floor }

fn empty() -> Trickles { Trickles.new(bare_floor(4, [0; 4])) }

fn Trickles.next(edit self) -> Trickle? { @take_next(proof_only(bare_floor(4, [0; 4]))) }

test "a cell's water is joined, and moves in one turn" {
  var moving = empty()
  moving.add(Trickle { cell: 2, arriving_ul: 5 }, 1.0, 0)
  moving.add(Trickle { cell: 2, arriving_ul: 6, leaving_ul: 7 }, 1.0, 0)
  moving.add(Trickle { cell: 3 }, 9.0, 0)
  expect moving.next() == Trickle { cell: 2, arriving_ul: 11, leaving_ul: 7 }
  expect moving.next() is none
}

test "the highest cell goes first, then the farthest from a way down, then the lowest number" {
  var moving = empty()
  for (cell, height_mm, steps) in [(1, 1.0, 0), (0, 1.0, 0), (2, 1.0, 1), (3, 2.0, 0)] {
    moving.add(Trickle { cell, leaving_ul: 1 }, height_mm, steps)
  }

  for cell in [3, 2, 0, 1] { expect moving.next()?.cell == cell }
}

test "water that arrives above the sweep waits for the next, but a rising pond's doesn't" {
  var moving = empty()
  moving.add(Trickle { cell: 0, leaving_ul: 1 }, 5.0, 0)
  moving.add(Trickle { cell: 1, leaving_ul: 1 }, 1.0, 0)
  expect moving.next()?.cell == 0
  moving.add(Trickle { cell: 2, arriving_ul: 1 }, 9.0, 0)
  moving.add(Trickle { cell: 3, leaving_ul: 1 }, 7.0, 0)
  for cell in [3, 1, 2] { expect moving.next()?.cell == cell }
}
