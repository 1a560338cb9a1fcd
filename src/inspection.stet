// What the operator knows about a deck that isn't new.

import ./calendar { Age }
import ./cell_state { Found }
import ./grid { Grid, Zone }
import ./plan { Plan }
import ./readings { Reading, are_in_order, depths_rise, layers }
import ./survey { BadSurvey, Survey }

// `salt` has one or more readings, whose depths rise strictly and end inside the slab or at its
// underside. A `whole` surface hasn't broken, and a `damaged` one has. Kinds apply in this order,
// however they're listed.
pub type FindingKind = salt(List<Reading>) | whole | damaged

// A finding skips the walls in its zone.
pub data Finding { zone: Zone, kind: FindingKind }

// The deck is replayed from opening day to its age. Corrected by the findings, that's *today*.
pub data Inspection {
  age_years: Age = 0,
  // Its years count from opening day. Work that's due after today is ignored.
  past_work: Plan = Plan {},
  findings: List<Finding> = [],
}

pub spec fn Inspection.is_valid(self, survey: Survey) -> Bool {
  @past_work.keeps_zones_inside(survey.grid) and @findings.all(finding => finding.is_valid(survey))
}

spec fn Finding.is_valid(self, survey: Survey) -> Bool {
  @zone.last_column < survey.grid.columns
    and @zone.last_row < survey.grid.rows
    and if @kind is :salt(readings) {
      readings.size > 0
        and depths_rise(readings)
        and readings.all(reading => reading.depth_mm <= survey.thickness_mm)
    }
}

// Fails unless the inspection fits the deck.
pub fn Inspection.validate(self, survey: Survey) {
  claim succeeds == @is_valid(survey)

  for index, treatment in @past_work.treatments {
    if treatment.zone is some(zone) and not survey.grid.fits(zone) {
      fail BadSurvey.past_work_off_deck(index)
    }
  }

  for index, finding in @findings {
    if not survey.grid.fits(finding.zone) { fail BadSurvey.finding_off_deck(index) }

    :salt(readings) = finding.kind else continue
    if readings.is_empty() { fail BadSurvey.no_readings(index) }
    if not are_in_order(readings) { fail BadSurvey.readings_out_of_order(index) }
    if readings.any(reading => reading.depth_mm > survey.thickness_mm) {
      fail BadSurvey.reading_below_slab(index)
    }
  }
}

pub spec fn covers(findings: [Finding], grid: Grid, cell: Size) -> Bool {
  findings.any(finding => grid.is_in(cell, finding.zone))
}

pub spec fn finds(findings: [Finding], kind: FindingKind, grid: Grid, cell: Size) -> Bool {
  findings.any(finding => finding.kind == kind and grid.is_in(cell, finding.zone))
}

pub spec fn is_found_on(found: Found, findings: [Finding], grid: Grid, cell: Size) -> Bool {
  found.is_whole == finds(findings, :whole, grid, cell)
    and found.is_damaged == finds(findings, :damaged, grid, cell)
    and (covers(findings, grid, cell) or found == Found {})
}

// Returns what was found on each cell. There may be thousands of small findings, so each visits its
// own cells, and no cell searches the list.
pub fn Inspection.by_cell(self, survey: Survey) -> List<Found> {
  proved require @is_valid(survey)
  claim result.size == survey.grid.cell_count()
  claim every cell, found in result { is_found_on(found, @findings, survey.grid, cell) }

  grid = survey.grid
  var by_cell = List.filled(grid.cell_count(), Found {})
  for done, finding in @findings {
    invariant every cell, so_far in by_cell { is_found_on(so_far, @findings[..done], grid, cell) }

    found = match finding.kind {
      :salt(readings) => Found { layers_ppb: layers(readings, survey.thickness_mm) }
      :whole => Found { is_whole: true }
      :damaged => Found { is_damaged: true }
    }

    mark(edit by_cell, grid, finding.zone, found)
  }

  by_cell
}

fn mark(edit by_cell: [Found], grid: Grid, zone: Zone, found: Found) {
  proved require grid.fits(zone) and by_cell.size == grid.cell_count()
  claim every cell: Size {
    if cell < by_cell.size {
      if grid.is_in(cell, zone) {
        by_cell[cell].joins((old by_cell)[cell], found)
      } else {
        by_cell[cell] == (old by_cell)[cell]
      }
    }
  }

  for row in zone.first_row..zone.last_row + 1 {
    for column in zone.first_column..zone.last_column + 1 {
      by_cell[grid.cell_at(column, row)].add(found)
    }
  }
}
