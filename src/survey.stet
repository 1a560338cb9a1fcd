// What the operator knows about one floor of a garage.

import ./grid { Grid }

pub type Height = F64 where -1e7 <= it <= 1e7
pub type Depth = Int where 1 <= it <= 2000
pub type CrackWidth = Int where 0 <= it
pub type CarsPerDay = F64 where 0.0 <= it <= 1440.0

// A `drain` is floor that water leaves by. A `wall` is any cell that has no floor and keeps water
// out, such as a column or a curbed stairwell.
pub type CellKind = floor | drain | wall

// One cell as it was surveyed.
pub data Cell {
  kind: CellKind = :floor,
  // The height of the surface above any datum. Slopes are the differences between cells.
  height_mm: Height,
  // The depth of the reinforcing steel.
  cover_mm: Depth,
  // The width of the cell's widest crack, or 0.
  crack_um: CrackWidth = 0,
  // The parking space that the cell is part of, as an index into the survey's spaces.
  space: Size? = none,
}

// A parking space, with the number of cars that arrive in it on an average winter day.
pub data Space { cars_per_day: CarsPerDay }

pub data Survey { grid: Grid, thickness_mm: Depth, cells: List<Cell>, spaces: List<Space> }

// Why a survey or its inspection was refused. A number is the index of the item that's at fault.
pub type BadSurvey =
  | wrong_cell_count
  | steel_below_slab(Size)
  | unknown_space(Size)
  | space_in_wall(Size)
  | space_without_cells(Size)
  | past_work_off_deck(Size)
  | finding_off_deck(Size)
  | no_readings(Size)
  | readings_out_of_order(Size)
  | reading_below_slab(Size)

BadSurvey is Shown {
  fn text(self) -> Text {
    match self {
      :wrong_cell_count => "the number of cells isn't the grid's columns times its rows"
      :steel_below_slab(cell) => "the steel of cell {cell} isn't inside the slab"
      :unknown_space(cell) => "cell {cell} is part of a space that the survey doesn't list"
      :space_in_wall(cell) => "cell {cell} is both a wall and part of a space"
      :space_without_cells(space) => "space {space} has no cells"
      :past_work_off_deck(index) => "the zone of past treatment {index} is off the deck"
      :finding_off_deck(index) => "the zone of finding {index} is off the deck"
      :no_readings(index) => "finding {index} has no readings"
      :readings_out_of_order(index) => "the readings of finding {index} are out of order"
      :reading_below_slab(index) => "finding {index} has a reading below the slab"
    }
  }
}

pub spec fn Survey.is_valid(self) -> Bool {
  @cells.size == @grid.columns * @grid.rows
    and (every cell in @cells { cell.kind == :wall or cell.cover_mm < @thickness_mm })
    and (every cell in @cells {
      if cell.space is some(space) { space < @spaces.size and cell.kind != :wall }
    })
    and every space in 0..@spaces.size { @cells.count(cell => cell.space == space) > 0 }
}

// Fails unless the survey's parts agree with each other.
pub fn Survey.validate(self) {
  claim succeeds == @is_valid()

  if @cells.size != @grid.cell_count() { fail BadSurvey.wrong_cell_count }

  for index, cell in @cells {
    if cell.kind != :wall and cell.cover_mm >= @thickness_mm {
      fail BadSurvey.steel_below_slab(index)
    }

    space = cell.space else continue
    if space >= @spaces.size { fail BadSurvey.unknown_space(index) }
    if cell.kind == :wall { fail BadSurvey.space_in_wall(index) }
  }

  // Its cars' slush would have nowhere to land.
  if @cells_per_space().find(0) is some(space) { fail BadSurvey.space_without_cells(space) }
}

pub fn Survey.cells_per_space(self) -> List<Int> {
  claim result.size == @spaces.size
  claim every space, count in result { count == @cells.count(cell => cell.space == space) }

  var counts = List.filled(@spaces.size, 0)
  for cell in @cells {
    if cell.space is some(space) { counts[space] += 1 }
  }

  counts
}

pub fn Survey.has_floor(self, cell: Size) -> Bool {
  cell < @cells.size and @cells[cell].kind != :wall
}
