// Groups cells that are near each other.

import graph { UnionFind }
import ./grid { Grid }

// True if none of the cells that are in `part` is within reach of one that isn't.
pub spec fn stands_apart(part: [Size], grid: Grid, cells: [Size], reach: Int) -> Bool {
  every a in cells {
    every b in cells { grid.distance(a, b) > reach or part.has(a) == part.has(b) }
  }
}

// True if `part` has some of the members, but not all.
pub spec fn splits(part: [Size], members: [Size]) -> Bool {
  members.any(cell => part.has(cell)) and members.any(cell => not part.has(cell))
}

// Two cells share a group if a chain of cells links them, each within `reach` rows and columns of
// the next. The cells have to be in rising order. Groups are in the order of their first cells.
pub fn group(grid: Grid, cells: [Size], reach: Size) -> List<List<Size>> {
  require cells.is_sorted()

  // **One repair.**
  claim every cell: Size {
    result.sum(members => members.count_of(cell)) == cells.count_of(cell)
  }

  claim every members in result { members.size > 0 }

  // A group has every cell that's near it, and couldn't be split without parting two that are near.
  claim every members in result { stands_apart(members, grid, cells, reach) }
  claim every members in result {
    every part: List<Size> {
      not (splits(part, members) and stands_apart(part, grid, cells, reach))
    }
  }

  labels = link(grid, cells, reach).labels(cells.size)
  var groups = List<List<Size>>(), positions = Map<Size, Size>()
  spec var group_labels = List<Size>()
  for index, cell in cells {
    invariant every other: Size {
      groups.sum(members => members.count_of(other)) == cells[..index].count_of(other)
    }

    invariant group_labels.size == groups.size
    invariant every at, label in group_labels { positions.get(label) == at }
    invariant every label, at in positions { group_labels.get(at) == label }
    invariant every done in 0..index {
      positions.get(labels[done]) is some(at) and at < groups.size and groups[at].has(cells[done])
    }

    invariant every at, members in groups {
      every member in members {
        any done in 0..index { cells[done] == member and labels[done] == group_labels[at] }
      }
    }

    if positions.get(labels[index]) is some(position) {
      groups[position].push(cell)
    } else {
      positions[labels[index]] = groups.size
      groups.push([cell])
      spec group_labels += [labels[index]]
    }
  }

  groups
}

// Links the indexes of nearby cells. It's enough to look at the latest cell of each column, since
// any earlier one that's in reach is already linked to that.
fn link(grid: Grid, cells: [Size], reach: Size) -> UnionFind {
  proved require cells.is_sorted()
  claim links_all_near(result, grid, cells, reach, cells.size)
  claim links_only_chains(result, grid, cells, reach)

  var links = UnionFind.new()
  var latest = List<Size?>.filled(grid.columns, none)
  for index, cell in cells {
    invariant links_all_near(links, grid, cells, reach, index)
    invariant links_only_chains(links, grid, cells, reach)
    invariant are_latest(latest, grid, cells, index)

    // A near cell to the left has already been linked to all that's in its own reach.
    zone = grid.around(cell, reach)
    var first_new = zone.first_column
    if index > 0 and cells[index - 1] >= grid.cell_at(zone.first_column, grid.row_of(cell)) {
      _ = links.union(index, index - 1)
      first_new = grid.around(cells[index - 1], reach).last_column + 1
    }

    for column in first_new..zone.last_column + 1 {
      invariant links_all_near(links, grid, cells, reach, index)
      invariant links_only_chains(links, grid, cells, reach)
      invariant every done in 0..index {
        if cells[done] % grid.columns < column and grid.distance(cells[done], cell) <= reach {
          links.smallest_in_set(done) == links.smallest_in_set(index)
        }
      }

      other = latest[column] else continue
      proof rows_rise(grid, cells, other, index)
      prove every done in 0..other + 1 { cells[done] / grid.columns <= cells[other] / grid.columns }

      prove (cells[other] >= zone.first_row * grid.columns)
        == (grid.distance(cells[other], cell) <= reach)
      prove every done in 0..index {
        if cells[done] % grid.columns == column and grid.distance(cells[done], cell) <= reach {
          grid.distance(cells[other], cell) <= reach
            and grid.distance(cells[done], cells[other]) <= reach
        }
      }

      if cells[other] >= grid.cell_at(0, zone.first_row) { _ = links.union(index, other) }
    }

    latest[grid.column_of(cell)] = index
  }

  links
}

// True if any two of the first `count` cells that are within reach of each other are linked.
spec fn links_all_near(
  links: UnionFind,
  grid: Grid,
  cells: [Size],
  reach: Int,
  count: Int,
) -> Bool {
  every a in 0..min(count, cells.size) {
    every b in 0..min(count, cells.size) {
      grid.distance(cells[a], cells[b]) > reach
        or links.smallest_in_set(a) == links.smallest_in_set(b)
    }
  }
}

// True if no link leaves any part of the cells that stands apart from the rest.
spec fn links_only_chains(links: UnionFind, grid: Grid, cells: [Size], reach: Int) -> Bool {
  every part: List<Size> {
    if stands_apart(part, grid, cells, reach) {
      every index, cell in cells {
        cells.get(links.smallest_in_set(index)) is some(root) and part.has(root) == part.has(cell)
      }
    }
  }
}

// True if `latest` has the index of each column's last cell, among the first `count` cells.
spec fn are_latest(latest: [Size?], grid: Grid, cells: [Size], count: Int) -> Bool {
  count <= cells.size
    and latest.size == grid.columns
    and (every column, found in latest {
      if found is some(last) { last < count and cells[last] % grid.columns == column }
    })
    and every index in 0..count {
      latest[cells[index] % grid.columns] is some(last) and index <= last
    }
}

proof fn rows_rise(grid: Grid, cells: [Size], a: Int, b: Int) {
  require every index in 1..cells.size { cells[index - 1] <= cells[index] }
  require 0 <= a <= b < cells.size
  claim cells[a] / grid.columns <= cells[b] / grid.columns
}
