// A part of a deck, held as rectangles, so that its size costs nothing.

import ./grid { Grid, Zone }

// The zones may overlap.
pub type Region { zones: List<Zone> = [], bounds: Zone? = none }
  claim every zone in @zones { @bounds is some(bounds) and bounds.holds(zone) }

pub fn Region.new() -> Region {
  claim every column: Int {
    every row: Int { not result.has(column, row) }
  }

  Region {}
}

pub spec fn Region.has(self, column: Int, row: Int) -> Bool {
  @zones.any(zone => zone.has(column, row))
}

// A zone that carries on from the last one along the same rows is joined to it.
pub fn Region.add(edit self, zone: Zone) {
  claim every column: Int {
    every row: Int {
      @has(column, row) == ((old self).has(column, row) or zone.has(column, row))
    }
  }

  @bounds = zone.spanning(@bounds else zone)
  if edit @zones.last() is some(last) and carries_on(zone, last) {
    last = last.spanning(zone)
  } else {
    @zones.push(zone)
  }
}

fn carries_on(zone: Zone, last: Zone) -> Bool {
  (zone.first_row, zone.last_row) == (last.first_row, last.last_row)
    and last.first_column <= zone.first_column <= last.last_column + 1
}

// Returns the columns that the region has in a row, in rising order.
pub fn Region.columns_in(self, row: Size) -> List<Size> {
  claim every column: Size {
    result.count_of(column) == if @has(column, row) { 1 } else { 0 }
  }

  var columns = List<Size>()
  bounds = @bounds else return columns
  if row < bounds.first_row or row > bounds.last_row { return columns }

  zones = @zones.filter(zone => zone.first_row <= row <= zone.last_row)
  for column in bounds.first_column..bounds.last_column + 1 {
    invariant every other: Size {
      columns.count_of(other) == if other < column and @has(other, row) { 1 } else { 0 }
    }

    if zones.any(zone => zone.first_column <= column <= zone.last_column) { columns.push(column) }
  }

  columns
}

// If this is true, the region has the same columns in a row as in the row before.
pub fn Region.repeats_in(self, row: Size) -> Bool {
  claim if result {
    every column: Int { @has(column, row) == @has(column, row - 1) }
  }

  bounds = @bounds else return true
  if row < bounds.first_row or row > bounds.last_row + 1 { return true }
  @zones.all(zone => zone.first_row != row and zone.last_row != row - 1)
}

// True if the region has any of the cells, which are in rising order and inside `bounds`.
pub fn Region.has_any(self, grid: Grid, cells: [Size], bounds: Zone) -> Bool {
  proved require cells.is_sorted()
  proved require grid.fits(bounds) and cells.all(cell => grid.is_in(cell, bounds))
  claim result == cells.any(cell => @has(cell % grid.columns, cell / grid.columns))

  if @bounds is some(own) and own.overlap(bounds) is none { return false }
  for zone in @zones {
    if zone.overlap(bounds) is some(shared) and zone_has_any(shared, grid, cells) { return true }
  }

  false
}

// A row's cells have consecutive numbers, so one binary search settles each row.
fn zone_has_any(zone: Zone, grid: Grid, cells: [Size]) -> Bool {
  proved require cells.is_sorted() and grid.fits(zone)
  claim result == cells.any(cell => grid.is_in(cell, zone))

  for row in zone.first_row..zone.last_row + 1 {
    invariant every cell in cells { not (grid.is_in(cell, zone) and cell / grid.columns < row) }

    (first, last) = (grid.cell_at(zone.first_column, row), grid.cell_at(zone.last_column, row))
    next = cells.partition_point(cell => cell < first)
    if next < cells.size and cells[next] <= last { return true }
  }

  false
}
