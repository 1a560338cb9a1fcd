// The geometry of a deck's cells, which are numbered row by row from 0.

pub type CellSize = Int where 10 <= it <= 10_000
pub type Extent = Int where 1 <= it < 1 << 31

// A grid of square cells. A cell's number is `row * columns + column`.
pub data Grid { columns: Extent, rows: Extent, cell_mm: CellSize }

// A rectangle of cells, which includes its last column and row.
pub data Zone { first_column: Size, first_row: Size, last_column: Size, last_row: Size }
  where first_column <= last_column and first_row <= last_row

pub spec fn Zone.has(self, column: Int, row: Int) -> Bool {
  @first_column <= column <= @last_column and @first_row <= row <= @last_row
}

pub spec fn Zone.holds(self, other: Zone) -> Bool {
  @has(other.first_column, other.first_row) and @has(other.last_column, other.last_row)
}

// Returns the smallest zone that holds both.
pub fn Zone.spanning(self, other: Zone) -> Zone {
  Zone {
    first_column: min(@first_column, other.first_column),
    first_row: min(@first_row, other.first_row),
    last_column: max(@last_column, other.last_column),
    last_row: max(@last_row, other.last_row),
  }
}

// Returns the cells that are in both, if there are any.
pub fn Zone.overlap(self, other: Zone) -> Zone? {
  first_column = max(@first_column, other.first_column)
  last_column = min(@last_column, other.last_column)
  (first_row, last_row) = (max(@first_row, other.first_row), min(@last_row, other.last_row))
  if first_column > last_column or first_row > last_row { return none }
  Zone { first_column, first_row, last_column, last_row }
}

pub fn Grid.cell_count(self) -> Int { @columns * @rows }

pub fn Grid.cell_at(self, column: Size, row: Size) -> Size { row * @columns + column }

pub fn Grid.column_of(self, cell: Size) -> Size { cell % @columns }

pub fn Grid.row_of(self, cell: Size) -> Size { cell / @columns }

pub fn Grid.cell_area_mm2(self) -> Int { @cell_mm * @cell_mm }

// How many columns or rows apart two cells are, whichever is more.
pub spec fn Grid.distance(self, a: Int, b: Int) -> Int {
  max((a % @columns - b % @columns).abs(), (a / @columns - b / @columns).abs())
}

// The gap between two cells' edges. It's 0 if they touch, and negative if they're the same cell.
pub spec fn Grid.gap_mm(self, a: Int, b: Int) -> Int { (@distance(a, b) - 1) * @cell_mm }

// Returns the part of the grid that's at most `reach` columns and `reach` rows from a cell.
pub fn Grid.around(self, cell: Size, reach: Size) -> Zone {
  require cell < @cell_count()
  claim @fits(result)
  claim every other: Size {
    @is_in(other, result) == (other < @cell_count() and @distance(cell, other) <= reach)
  }

  (column, row) = (@column_of(cell), @row_of(cell))
  Zone {
    first_column: max(column - reach, 0),
    first_row: max(row - reach, 0),
    last_column: min(column + reach, @columns - 1),
    last_row: min(row + reach, @rows - 1),
  }
}

pub fn Grid.whole(self) -> Zone {
  Zone { first_column: 0, first_row: 0, last_column: @columns - 1, last_row: @rows - 1 }
}

pub fn Grid.fits(self, zone: Zone) -> Bool { zone.last_column < @columns and zone.last_row < @rows }

pub fn Grid.is_in(self, cell: Size, zone: Zone) -> Bool {
  zone.first_column <= @column_of(cell) <= zone.last_column
    and zone.first_row <= @row_of(cell) <= zone.last_row
}

pub spec fn Grid.is_area_of(self, m2: F64, cells: Int) -> Bool {
  Size.of(cells) is some(count) and identical(m2, F64(count) * F64(@cell_mm * @cell_mm) / 1e6)
}

pub fn Grid.area_m2(self, cells: Size) -> F64 {
  claim @is_area_of(result, cells)

  F64(cells) * F64(@cell_area_mm2()) / 1e6
}

// True if the zone holds all of the cells, and has one of them on each of its sides.
pub spec fn Grid.is_bounds_of(self, zone: Zone, cells: [Size]) -> Bool {
  cells.all(cell => zone.first_column <= cell % @columns <= zone.last_column)
    and cells.all(cell => zone.first_row <= cell / @columns <= zone.last_row)
    and cells.any(cell => cell % @columns == zone.first_column)
    and cells.any(cell => cell % @columns == zone.last_column)
    and cells.any(cell => cell / @columns == zone.first_row)
    and cells.any(cell => cell / @columns == zone.last_row)
}

// Returns the smallest zone that holds the cells.
pub fn Grid.bounds(self, cells: [Size]) -> Zone {
  require not cells.is_empty()
  claim @is_bounds_of(result, cells)

  var zone = @around(cells[0], 0)
  for index, cell in cells {
    invariant @is_bounds_of(zone, cells[..max(index, 1)])

    zone.first_column = min(zone.first_column, @column_of(cell))
    zone.first_row = min(zone.first_row, @row_of(cell))
    zone.last_column = max(zone.last_column, @column_of(cell))
    zone.last_row = max(zone.last_row, @row_of(cell))
  }

  zone
}
