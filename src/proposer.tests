import ./grid { Zone }
import ./reports { closed_by_any }
import ./samples { bare_floor, park }

// Two rows of nine 1 m cells. The first row is three spaces, and the second is an aisle.
fn proposer(join_gap_mm: Int, clearance_mm: Int) -> Proposer {
  var survey = bare_floor(9, List.filled(18, 0))
  for first in [0, 3, 6] { park(edit survey, [first, first + 1, first + 2], 1.0) }
  Proposer.new(survey, RepairRules { join_gap_mm, clearance_mm })
}

test "cells that touch, even at a corner, are one job" {
  bounds = Zone { first_column: 2, first_row: 0, last_column: 4, last_row: 1 }
  job = Repair { cells: [3, 11, 13], bounds, area_m2: 3.0, closed_spaces: [1] }
  expect proposer(0, 0).propose([3, 11, 13]) == [job]
}

test "a job crosses a gap of just the joining distance" {
  expect proposer(2000, 0).propose([0, 3]).size == 1
  expect proposer(1999, 0).propose([0, 3]).size == 2
}

test "a space that's just the clearance away stays open" {
  closed = [0, 1, 1000, 1001].map(mm => proposer(0, mm).propose([13])[0].closed_spaces)
  expect closed == [[], [1], [1], [0, 1, 2]]
}

test "two jobs each list a space that they share, and together they close it once" {
  jobs = proposer(0, 1000).propose([2, 3, 6])
  expect jobs.map(job => job.closed_spaces) == [[0, 1], [1, 2]]
  expect closed_by_any(jobs) == [0, 1, 2]
}

test "gaps are measured in millimetres, and straight through walls" {
  var survey = bare_floor(each(1, 4), [0, 0, 0, 0])
  survey.grid.cell_mm = 300
  for cell in [1, 2] { survey.cells[cell].kind = :wall }
  park(edit survey, [3], 1.0)
  mm = each(599, 600)
  jobs = Proposer.new(survey, RepairRules { join_gap_mm: mm, clearance_mm: 600 }).propose([0, 3])
  expect jobs.size == if mm == 600 { 1 } else { 2 }
  expect jobs.all(job => job.closed_spaces.has(0) == job.cells.has(3))
  wider = Proposer.new(survey, RepairRules { clearance_mm: 601 })
  expect wider.propose([0])[0].closed_spaces == [0]
}
