// Splits a job into parts that each close no more spaces than a cap.

import ./conditions { Cap }
import ./footprints { Footprints }

pub data Part { cells: List<Size>, spaces: List<Size> }

// Puts each cell in the earliest part that would still be within the cap, or else in a new one.
// A cell that alone is over the cap still has to be repaired, and is a part of its own.
pub fn split(cells: [Size], footprints: Footprints, cap: Cap) -> List<Part> {
  var parts = List<Part>(), finder = Finder { cap }

  // Parts only grow, so a footprint's later cells belong wherever its first one went.
  var homes = Map<Size, Size>()
  for cell in cells {
    footprint = footprints.by_cell[cell]
    spaces = footprints.lists[footprint]
    if spaces.size > cap {
      parts.push(Part { cells: [cell], spaces })
    } else if homes.get(footprint) is some(home) {
      parts[home].cells.push(cell)
    } else {
      homes[footprint] = finder.place(edit parts, cell, spaces)
    }
  }

  parts
}

// Finds a cell's part without trying them all, since a floor's job can have thousands.
type Finder {
  cap: Cap,
  // For each space, the parts that close it. Those that are over the cap are left out.
  closers: Map<Size, List<Size>> = Map(),
  // For each number of spaces, how many of the first parts are known to have no room for it.
  too_full: Map<Size, Size> = Map(),
}

// Adds a cell that closes these spaces, and returns its part's position.
fn Finder.place(edit self, edit parts: List<Part>, cell: Size, spaces: [Size]) -> Size {
  var home = @first_with_room(parts, spaces.size)

  // A fuller part can only take the cell if it already closes some of its spaces.
  for at, shared in @shared_with(spaces) {
    if at < home and parts[at].spaces.size + spaces.size - shared <= @cap { home = at }
  }

  if home == parts.size { parts.push(Part { cells: [], spaces: [] }) }
  parts[home].cells.push(cell)
  for space in spaces {
    edit closers = @closers.get_or_insert(space, [])
    if not closers.has(home) {
      closers.push(home)
      parts[home].spaces.push(space)
    }
  }

  home
}

// Returns the first part that has room for `count` more spaces, or `parts.size` if none has.
fn Finder.first_with_room(edit self, parts: [Part], count: Size) -> Size {
  var at = @too_full.get(count) else 0
  while at < parts.size and parts[at].spaces.size + count > @cap { at += 1 }
  @too_full[count] = at
  at
}

// Returns how many of the spaces each part closes, for the parts that close any.
fn Finder.shared_with(self, spaces: [Size]) -> Map<Size, Int> {
  var counts = Map<Size, Int>()
  for space in spaces {
    closers = @closers.get(space) else continue
    for at in closers { counts.increment(at) }
  }

  counts
}
