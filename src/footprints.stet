// A cell's footprint is the spaces that work on that cell alone would close.

import ./closures { Closures }

// Cells with the same footprint share one list, so a deck has only a few for each space.
pub type Footprints {
  pub readonly lists: List<List<Size>>,
  // The index of each cell's footprint in `lists`.
  pub readonly by_cell: List<Size>,
}

pub spec fn Footprints.closes(self, cell: Size, space: Size) -> Bool {
  @by_cell.get(cell) is some(index) and @lists.get(index) is some(spaces) and spaces.has(space)
}

pub spec fn is_footprint(spaces: [Size], closures: Closures, cell: Size) -> Bool {
  every space: Size {
    spaces.count_of(space) == if closures.closes(cell, space) { 1 } else { 0 }
  }
}

pub spec fn Footprints.agree_with(self, closures: Closures) -> Bool {
  every cell, index in @by_cell {
    index < @lists.size and is_footprint(@lists[index], closures, cell)
  }
}

pub fn Footprints.new(closures: Closures) -> Footprints {
  claim result.by_cell.size == closures.grid.cell_count() and result.agree_with(closures)

  var footprints = Footprints { lists: [], by_cell: [] }, indexes = Map<List<Size>, Size>()
  for row in 0..closures.grid.rows {
    invariant footprints.by_cell.size == row * closures.grid.columns
      and footprints.agree_with(closures)
    invariant every spaces, index in indexes { footprints.lists.get(index) == spaces }

    // Under a clearance that spans the floor, every row is like the first, and costly to work out.
    if row > 0 and closures.by_space.all(region => region.repeats_in(row)) {
      for _ in 0..closures.grid.columns {
        footprints.by_cell.push(footprints.by_cell[footprints.by_cell.size - closures.grid.columns])
      }

      continue
    }

    for spaces in along_row(closures, row) {
      if not indexes.has(spaces) {
        indexes[spaces] = footprints.lists.size
        footprints.lists.push(spaces)
      }

      footprints.by_cell.push(indexes[spaces])
    }
  }

  footprints
}

fn along_row(closures: Closures, row: Size) -> List<List<Size>> {
  claim result.size == closures.grid.columns
  claim every column, spaces in result {
    every space: Size {
      is_closed = space < closures.by_space.size and closures.by_space[space].has(column, row)
      spaces.count_of(space) == if is_closed { 1 } else { 0 }
    }
  }

  var lists = List.filled(closures.grid.columns, List<Size>())
  for space, surroundings in closures.by_space {
    spec before = lists
    columns = surroundings.columns_in(row)
    for done, column in columns {
      invariant every at, spaces in lists {
        every other: Size {
          spaces.count_of(other)
            == before[at].count_of(other)
              + if other == space { columns[..done].count_of(at) } else { 0 }
        }
      }

      lists[column].push(space)
    }
  }

  lists
}
