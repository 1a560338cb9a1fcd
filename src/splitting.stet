// Splits each job that's over the cap into parts. Each part is within the cap, unless every one of
// its cells is over the cap by itself.

import ./closures { Closures }
import ./conditions { Cap, RepairRules }
import ./footprints { Footprints }
import ./grid { Grid }
import ./repairs { Repair, disturbs, times_listed }
import ./survey { Survey }

pub type Splitter {
  grid: Grid,
  cap: Cap,
  footprints: Footprints,
  pub readonly survey: ProofOnly<Survey>,
  pub readonly rules: ProofOnly<RepairRules>,
}
  claim @grid == @survey.grid and @rules.max_closed_spaces == @cap
  claim every index in @footprints.by_cell {
    index < @footprints.lists.size and is_distinct(@footprints.lists[index])
  }
  claim @footprints.by_cell.size == @grid.cell_count()
  claim every cell: Size {
    every space: Size {
      if cell < @grid.cell_count() {
        @footprints.closes(cell, space) == disturbs(@survey, @rules, cell, space)
      }
    }
  }

// Returns none if there's no cap, or the deck has too few spaces for a job to be over it.
pub fn Splitter.if_needed(survey: Survey, rules: RepairRules, closures: Closures) -> Splitter? {
  proved require closures.keep_to(survey, rules)
  claim if result is some(splitter) {
    identical(splitter.survey, survey) and splitter.rules == rules
  } else {
    if rules.max_closed_spaces is some(cap) { survey.spaces.size <= cap }
  }

  cap = try rules.max_closed_spaces
  if survey.spaces.size <= cap { return none }

  Splitter {
    grid: survey.grid,
    cap,
    footprints: Footprints.new(closures),
    survey: proof_only(survey),
    rules: proof_only(rules),
  }
}

// Returns the repairs for the jobs of the `damaged` cells, in the order of their first cells.
pub fn Splitter.fit_to_cap(
  self,
  take jobs: List<Repair>,
  damaged: ProofOnly<List<Size>>,
) -> List<Repair> {
  proved require every job in jobs {
    job.joins_just_what_is_near(damaged, @survey.grid, @rules) and job.is_described(@survey, @rules)
  }

  claim every cell: Size { times_listed(result, cell) == times_listed(old jobs, cell) }
  claim every repair in result { repair.is_job_or_part(damaged, @survey, @rules) }
  claim every repair in result {
    repair.is_described(@survey, @rules) and repair.keeps_to_the_cap(@survey, @rules)
  }

  var repairs = List<Repair>()
  for job in take jobs {
    if job.closed_spaces.size > @cap {
      repairs.append(@split(job.cells))
    } else {
      repairs.push(job)
    }
  }

  repairs.sort_by_int(repair => repair.cells[0])
  repairs
}

fn Splitter.split(self, cells: [Size]) -> List<Repair> {
  claim every cell: Size { times_listed(result, cell) == cells.count_of(cell) }
  claim every repair in result { repair.cells.all(cell => cells.has(cell)) }
  claim every repair in result {
    repair.is_described(@survey, @rules) and repair.keeps_to_the_cap(@survey, @rules)
  }

  parts = parts_of(cells, @footprints, @cap)
  var repairs = List<Repair>()
  for done, part in parts {
    invariant every cell: Size {
      times_listed(repairs, cell) == parts[..done].sum(other => other.cells.count_of(cell))
    }

    repair = Repair.new(@grid, part.cells, part.spaces.sorted())
    prove repair.is_described(@survey, @rules)
    prove repair.keeps_to_the_cap(@survey, @rules)
    repairs.push(repair)
  }

  repairs
}

data Part { cells: List<Size>, spaces: List<Size> }

spec fn is_distinct(spaces: [Size]) -> Bool {
  every space: Size { spaces.count_of(space) <= 1 }
}

spec fn Part.closes_its_footprints(self, footprints: Footprints) -> Bool {
  every space: Size {
    @spaces.count_of(space)
      == if @cells.any(cell => footprints.closes(cell, space)) { 1 } else { 0 }
  }
}

// True if each of the cells alone closes all of the spaces, so that no split would close fewer.
spec fn Part.is_indivisible(self, footprints: Footprints) -> Bool {
  every cell in @cells {
    every space in @spaces { footprints.closes(cell, space) }
  }
}

// Puts each cell in the earliest part that would still be within the cap, or else in a new one.
// Cells that alone are over the cap still have to be repaired. Those that close the same spaces
// share a part, which takes no other cell.
fn parts_of(cells: [Size], footprints: Footprints, cap: Cap) -> List<Part> {
  proved require every index in footprints.by_cell {
    index < footprints.lists.size and is_distinct(footprints.lists[index])
  }

  claim every cell: Size {
    result.sum(part => part.cells.count_of(cell)) == cells.count_of(cell)
  }

  claim every part in result {
    part.cells.all(cell => cells.has(cell) and cell < footprints.by_cell.size)
  }

  claim every part in result { part.closes_its_footprints(footprints) }
  claim every part in result { part.spaces.size <= cap or part.is_indivisible(footprints) }

  var parts = List<Part>(), finder = Finder { cap }

  // Parts only grow, so a footprint's later cells belong wherever its first one went.
  var homes = Map<Size, Size>()
  for done, cell in cells {
    invariant every other: Size {
      parts.sum(part => part.cells.count_of(other)) == cells[..done].count_of(other)
    }

    invariant every part in parts { part.closes_its_footprints(footprints) }

    // A part that's over the cap only ever takes cells with its own footprint.
    invariant every part in parts { part.spaces.size <= cap or part.is_indivisible(footprints) }
    invariant finder.cap == cap and finder.knows(parts)
    invariant every index, at in homes {
      at < parts.size
        and index < footprints.lists.size
        and (parts[at].spaces.size <= cap or parts[at].spaces == footprints.lists[index])
        and footprints.lists[index].all(space => parts[at].spaces.has(space))
    }

    footprint = footprints.by_cell[cell]
    spaces = footprints.lists[footprint]
    if homes.get(footprint) is some(home) {
      parts[home].cells.push(cell)
    } else if spaces.size > cap {
      homes[footprint] = parts.size
      parts.push(Part { cells: [cell], spaces })
    } else {
      home = finder.find(parts, spaces)
      if home == parts.size { parts.push(Part { cells: [], spaces: [] }) }
      finder.add(edit parts[home].spaces, home, spaces)
      parts[home].cells.push(cell)
      homes[footprint] = home
    }
  }

  parts
}

// Finds a cell's part without trying them all, since a floor's job can have thousands.
type Finder {
  cap: Cap,
  // For each space, the parts that close it. Those that are over the cap are left out.
  closers: Map<Size, List<Size>> = Map(),
  // For each number of spaces, how many of the first parts are known to have no room for it.
  too_full: Map<Size, Size> = Map(),
}

spec fn Finder.times_listed(self, at: Size, space: Size) -> Int {
  if @closers.get(space) is some(closers) { closers.count_of(at) } else { 0 }
}

// True if `closers` is up to date with these parts.
spec fn Finder.knows(self, parts: [Part]) -> Bool {
  every at: Size {
    every space: Size {
      is_closer = at < parts.size and parts[at].spaces.size <= @cap and parts[at].spaces.has(space)
      @times_listed(at, space) == if is_closer { 1 } else { 0 }
    }
  }
}

// Returns the first part that could also close these spaces, or `parts.size` if none could.
fn Finder.find(edit self, parts: [Part], spaces: [Size]) -> Size {
  proved require @knows(parts)
  claim @cap == old @cap and identical(@closers, old @closers)
  claim if result < parts.size { size_with(parts[result].spaces, spaces) <= @cap }

  var home = @first_with_room(parts, spaces.size)

  // A fuller part can only take them if it already closes some.
  for at, shared in @shared_with(spaces) {
    if at < home and parts[at].spaces.size + spaces.size - shared <= @cap { home = at }
  }

  home
}

// How many spaces a part would close if it took on these too.
spec fn size_with(closed: [Size], spaces: [Size]) -> Int {
  closed.size + spaces.count(space => not closed.has(space))
}

// Adds spaces to those that the part at `home` closes.
fn Finder.add(edit self, edit closed: List<Size>, home: Size, spaces: [Size]) {
  proved require every space: Size {
    @times_listed(home, space) == closed.count_of(space) and closed.count_of(space) <= 1
  }

  claim @cap == old @cap and closed.size <= size_with(old closed, spaces)
  claim every space: Size {
    closed.count_of(space) == if (old closed).has(space) or spaces.has(space) { 1 } else { 0 }
  }

  claim every at: Size {
    every space: Size {
      @times_listed(at, space)
        == if at == home { closed.count_of(space) } else { (old self).times_listed(at, space) }
    }
  }

  for done, space in spaces {
    invariant closed.size <= size_with(old closed, spaces[..done])
    invariant every other: Size {
      closed.count_of(other)
        == if (old closed).has(other) or spaces[..done].has(other) { 1 } else { 0 }
    }

    invariant every at: Size {
      every other: Size {
        @times_listed(at, other)
          == if at == home { closed.count_of(other) } else { (old self).times_listed(at, other) }
      }
    }

    edit closers = @closers.get_or_insert(space, [])
    if not closers.has(home) {
      closers.push(home)
      closed.push(space)
    }
  }
}

// Returns the first part that has room for `count` more spaces, or `parts.size` if none has.
fn Finder.first_with_room(edit self, parts: [Part], count: Size) -> Size {
  var at = @too_full.get(count) else 0
  while at < parts.size and parts[at].spaces.size + count > @cap { at += 1 }
  @too_full[count] = at
  at
}

// Returns how many of the spaces each part closes, for the parts that close any.
fn Finder.shared_with(self, spaces: [Size]) -> Map<Size, Int> {
  claim every at: Size {
    (result.get(at) else 0) == spaces.sum(space => @times_listed(at, space))
  }

  var counts = Map<Size, Int>()
  for done, space in spaces {
    invariant every at: Size {
      (counts.get(at) else 0) == spaces[..done].sum(other => @times_listed(at, other))
    }

    closers = @closers.get(space) else continue
    spec before = counts
    for seen, closer in closers {
      invariant every at: Size {
        (counts.get(at) else 0) == (before.get(at) else 0) + closers[..seen].count_of(at)
      }

      counts.get_or_insert(closer, 0) += 1
    }
  }

  counts
}
