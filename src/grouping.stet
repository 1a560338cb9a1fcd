// Groups cells that are near each other.

import graph { UnionFind }
import ./grid { Grid }

// Two cells share a group if a chain of cells links them, each within `reach` rows and columns of
// the next. The cells have to be in rising order. Groups are in the order of their first cells.
pub fn group(grid: Grid, cells: [Size], reach: Size) -> List<List<Size>> {
  require cells.is_sorted()

  // **One repair.**
  claim every cell: Size {
    result.sum(members => members.count_of(cell)) == cells.count_of(cell)
  }

  claim every members in result { members.size > 0 }

  labels = link(grid, cells, reach).labels(cells.size)
  var groups = List<List<Size>>(), positions = Map<Size, Size>()
  for index, cell in cells {
    invariant every other: Size {
      groups.sum(members => members.count_of(other)) == cells[..index].count_of(other)
    }

    if positions.get(labels[index]) is some(position) {
      groups[position].push(cell)
    } else {
      positions[labels[index]] = groups.size
      groups.push([cell])
    }
  }

  groups
}

// Links the indexes of nearby cells. It's enough to look at the latest cell of each column, since
// any earlier one that's in reach is already linked to that.
fn link(grid: Grid, cells: [Size], reach: Size) -> UnionFind {
  var links = UnionFind.new()
  var latest = List<Size?>.filled(grid.columns, none)
  for index, cell in cells {
    zone = grid.around(cell, reach)
    for column in zone.first_column..=zone.last_column {
      other = latest[column] else continue
      if cells[other] >= grid.cell_at(0, zone.first_row) { _ = links.union(index, other) }
    }

    latest[grid.column_of(cell)] = index
  }

  links
}
