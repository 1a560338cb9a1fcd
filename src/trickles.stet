// The water that's still moving, and the order in which it moves. Working from the top down lets a
// cell gather all of its water before it passes any on, so few cells are crossed twice.
//
// A pond is only found to be full once the sweep has reached its bottom, so it may spill onto floor
// that the sweep has passed. That water waits for the next sweep. If it moved at once, each pond's
// spill would spread over the floor below on its own, which on a pitted slope takes minutes.

import ./survey { Survey }

pub type Microlitres = Int where it >= 0

// Water on one cell. What's arriving has yet to wet the cell, and what's leaving already has.
pub data Trickle { cell: Size, arriving_ul: Microlitres = 0, leaving_ul: Microlitres = 0 }

pub type Trickles {
  arriving_ul: List<Microlitres>,
  leaving_ul: List<Microlitres>,
  turns: Heap<Turn> = Heap(),
  sweep: Int = 0,
  // How far down this sweep has come.
  reached_mm: F64 = F64.infinity(),
}
  claim @arriving_ul.size == @leaving_ul.size
  // No water is left without a turn to move in.
  claim every cell, ul in @arriving_ul {
    ul + @leaving_ul[cell] == 0 or @turns.items().any(turn => turn.cell == cell)
  }

type Turn { sweep: Int, height_mm: F64, level_steps: Size, cell: Size }

pub spec fn Trickles.volume(self) -> Int { @arriving_ul.sum() + @leaving_ul.sum() }

// Water waits only on plain floor, and never on a wall or a drain.
pub spec fn can_wait_on(survey: Survey, cell: Size) -> Bool {
  survey.has_floor(cell) and survey.cells[cell].kind != :drain
}

pub spec fn Trickles.is_on_floor(self, survey: Survey) -> Bool {
  every turn in @turns.items() { can_wait_on(survey, turn.cell) }
}

pub fn Trickles.new(survey: Survey) -> Trickles {
  claim result.volume() == 0 and result.is_on_floor(survey)

  dry = List<Microlitres>.filled(survey.cells.size, 0)
  Trickles { arriving_ul: dry, leaving_ul: dry }
}

// Joins a trickle to any water that's already on its cell.
pub fn Trickles.add(edit self, trickle: Trickle, height_mm: F64, level_steps: Size) {
  claim @volume() == old @volume() + trickle.arriving_ul + trickle.leaving_ul
  claim every survey: Survey {
    if (old self).is_on_floor(survey) and can_wait_on(survey, trickle.cell) { @is_on_floor(survey) }
  }

  cell = trickle.cell
  if trickle.arriving_ul + trickle.leaving_ul == 0 { return }
  if @arriving_ul[cell] + @leaving_ul[cell] == 0 {
    // A rising pond's water is never arriving, so it goes on filling in this sweep.
    is_late = trickle.arriving_ul > 0 and height_mm > @reached_mm
    sweep = if is_late { @sweep + 1 } else { @sweep }
    @turns.push(Turn { sweep, height_mm, level_steps, cell }, is_sooner)
  }

  @arriving_ul[cell] += trickle.arriving_ul
  @leaving_ul[cell] += trickle.leaving_ul
}

// Removes all the water from the cell whose turn is next.
pub fn Trickles.take_next(edit self, survey: ProofOnly<Survey>) -> Trickle? {
  proved require @is_on_floor(survey)
  claim @is_on_floor(survey)
  claim match result {
    some(trickle) => can_wait_on(survey, trickle.cell)
      and @volume() + trickle.arriving_ul + trickle.leaving_ul == old @volume()
    none => old @volume() == 0
  }

  Turn { sweep, height_mm, cell, .. } = try @turns.pop(is_sooner)
  @reached_mm = if sweep == @sweep { min(@reached_mm, height_mm) } else { height_mm }
  @sweep = sweep
  Trickle {
    cell,
    arriving_ul: replace(edit @arriving_ul[cell], 0),
    leaving_ul: replace(edit @leaving_ul[cell], 0),
  }
}

// Level floor counts as higher where it's farther from its way down.
fn is_sooner(a: Turn, b: Turn) -> Bool {
  if a.sweep != b.sweep { return a.sweep < b.sweep }
  if a.height_mm != b.height_mm { return a.height_mm > b.height_mm }
  if a.level_steps != b.level_steps { a.level_steps > b.level_steps } else { a.cell < b.cell }
}
