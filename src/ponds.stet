// Ponds, which grow from low spots a cell at a time. A pond always sends more water to the lowest
// cell on its shore. If that's below the pond's level, the water has crossed a rim and runs away.
// Otherwise the pond rises to cover it, and joins any other pond that's there.

import graph { UnionFind }
import ./slopes { Slopes, neighbors }
import ./survey { Survey }

pub type Ponds {
  pub readonly is_flooded: List<Bool>,
  joined: UnionFind = UnionFind.new(),
  by_root: Map<Size, Pond> = Map(),
  flooded_count: Int = 0,
}

// The shore may still list cells that the pond has since covered.
type Pond { level_mm: F64, shore: Heap<Shore> }

// On a level floor, the cell that was reached first floods first, so that a puddle spreads evenly.
type Shore { cell: Size, height_mm: F64, reached: Int }

// Where more water goes from a cell. It `runs_off` floor that no pond covers.
pub type Outlet = runs_off | spills_to(Size) | floods(Size) | nowhere

// No pond can spread over a wall, or spill onto one.
pub spec fn Ponds.avoids_walls(self, survey: Survey) -> Bool {
  every _, pond in @by_root { has_no_wall(pond.shore, survey) }
}

spec fn has_no_wall(shore: Heap<Shore>, survey: Survey) -> Bool {
  every edge in shore.items() { survey.has_floor(edge.cell) }
}

pub fn Ponds.new(survey: Survey) -> Ponds {
  claim result.avoids_walls(survey)

  Ponds { is_flooded: List.filled(survey.cells.size, false) }
}

// Returns where water that a cell can't dry goes next. At a low spot, this starts a pond.
pub fn Ponds.outlet(edit self, survey: Survey, slopes: Slopes, cell: Size) -> Outlet {
  proved require @avoids_walls(survey) and slopes.drains_level_floor(survey)
  proved require cell < survey.cells.size and survey.cells[cell].kind != :drain
  claim @avoids_walls(survey)
  claim match result {
    :spills_to(next) | :floods(next) => survey.has_floor(next)
    :runs_off => slopes.by_cell[cell] is not :hollow and not old @is_flooded[cell]
    :nowhere => true
  }

  // **Level floor.** Water runs on from any floor that has a way down, unless a pond has covered
  // it.
  claim if slopes.by_cell[cell] is not :hollow and not old @is_flooded[cell] {
    result is :runs_off and @is_flooded == old @is_flooded
  }

  if not @is_flooded[cell] {
    if slopes.by_cell[cell] is not :hollow { return :runs_off }
    @start(survey, cell)
  }

  next = @lowest_shore(cell, proof_only(survey)) else return :nowhere
  spills = @level_mm(survey, next) < @level_mm(survey, cell)
  if spills or survey.cells[next].kind == :drain { :spills_to(next) } else { :floods(next) }
}

// Spreads the pond at `cell` over `shore`, which `outlet` said that it floods.
pub fn Ponds.cover(edit self, survey: Survey, cell: Size, shore: Size) {
  proved require @avoids_walls(survey)
  claim @avoids_walls(survey)

  if not @is_flooded[shore] { @start(survey, shore) }

  var larger = @remove(cell), smaller = @remove(shore)
  if larger.shore.size < smaller.shore.size { swap(edit larger, edit smaller) }
  larger.level_mm = max(larger.level_mm, smaller.level_mm)
  for edge in smaller.shore.unordered() {
    invariant has_no_wall(larger.shore, survey)

    larger.shore.push(edge, is_lower)
  }

  _ = @joined.union(cell, shore)
  root = @joined.find(cell)
  @by_root[root] = larger
}

fn Ponds.start(edit self, survey: Survey, cell: Size) {
  proved require @avoids_walls(survey)
  claim @avoids_walls(survey)

  var shore = Heap<Shore>()
  for other in neighbors(survey, cell) {
    invariant has_no_wall(shore, survey)

    height_mm = survey.cells[other].height_mm
    shore.push(Shore { cell: other, height_mm, reached: @flooded_count }, is_lower)
  }

  @is_flooded[cell] = true
  @flooded_count += 1
  @by_root[cell] = Pond { level_mm: survey.cells[cell].height_mm, shore }
}

fn Ponds.remove(edit self, cell: Size) -> Pond {
  root = @joined.find(cell)
  @by_root.swap_remove(root) else panic("a flooded cell has a pond")
}

// Returns the height of the water on a cell, or of its floor if it isn't flooded.
pub fn Ponds.level_mm(edit self, survey: Survey, cell: Size) -> F64 {
  if not @is_flooded[cell] { return survey.cells[cell].height_mm }

  root = @joined.find(cell)
  @by_root.get(root)?.level_mm else panic("a flooded cell has a pond")
}

// Returns none if the pond covers all the floor that it can reach.
fn Ponds.lowest_shore(edit self, cell: Size, survey: ProofOnly<Survey>) -> Size? {
  proved require @avoids_walls(survey)
  claim @avoids_walls(survey)
  claim if result is some(next) { survey.has_floor(next) }

  root = @joined.find(cell)
  edit pond = @by_root.get(root) else panic("a flooded cell has a pond")
  loop {
    invariant has_no_wall(pond.shore, survey)

    lowest = (try pond.shore.peek()).cell
    if @joined.find(lowest) != root { return lowest }
    pond.shore.pop(is_lower)
  }
}

fn is_lower(a: Shore, b: Shore) -> Bool {
  if a.height_mm != b.height_mm { return a.height_mm < b.height_mm }
  (a.reached, a.cell) < (b.reached, b.cell)
}
