// A cell's footprint is the spaces that work on that cell alone would close.

import ./closures { Closures }

// Cells with the same footprint share one list, so a deck has only a few for each space.
pub type Footprints {
  pub readonly lists: List<List<Size>>,
  // The index of each cell's footprint in `lists`.
  pub readonly by_cell: List<Size>,
}

pub spec fn is_footprint(spaces: [Size], closures: Closures, cell: Size) -> Bool {
  every space: Size {
    spaces.count_of(space) == if closures.closes(cell, space) { 1 } else { 0 }
  }
}

pub spec fn Footprints.agree_with(self, closures: Closures) -> Bool {
  every cell, index in @by_cell {
    index < @lists.size and is_footprint(@lists[index], closures, cell)
  }
}

pub fn Footprints.new(closures: Closures) -> Footprints {
  claim result.agree_with(closures)

  var footprints = Footprints { lists: [], by_cell: [] }, indexes = Map<List<Size>, Size>()
  for row in 0..closures.grid.rows {
    for spaces in along_row(closures, row) {
      if not indexes.has(spaces) {
        indexes[spaces] = footprints.lists.size
        footprints.lists.push(spaces)
      }

      footprints.by_cell.push(indexes[spaces])
    }
  }

  footprints
}

fn along_row(closures: Closures, row: Size) -> List<List<Size>> {
  var lists = List.filled(closures.grid.columns, List<Size>())
  for space, surroundings in closures.by_space {
    for column in surroundings.columns_in(row) { lists[column].push(space) }
  }

  lists
}
