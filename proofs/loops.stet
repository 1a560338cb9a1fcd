// What holds each time around the loops of `forecast` and `cores`. Only their proofs use this.

part of saltdeck

// True if this is the deck's slab after some years of a plan.
spec fn Deck.is_slab_after(self, slab: Slab, plan: Plan, years: Int) -> Bool {
  slab.grid == @survey.grid
    and identical(slab.cells, @cells_after(plan, years))
    and (every cell, place in slab.cells { (place is not none) == @survey.has_floor(cell) })
    and every cell, place in slab.cells {
      if place is some(aging) {
        aging.months_passed == 12 * years
          and aging.state.cover_mm == @survey.cells[cell].cover_mm
          and @cell_today(cell) is some(today)
          and aging.start == today.start
      }
    }
}

// True if these report on each of the years that led to this slab.
spec fn Deck.are_reports_so_far(
  self,
  year_ends: [YearEnd],
  slab: Slab,
  plan: Plan,
  years: Int,
) -> Bool {
  year_ends.size == years
    and (every index, year in year_ends {
      year.year == index + 1 and year.reports_on(@cells_after(plan, index + 1), @survey.grid)
    })
    and every year in year_ends {
      every cell in year.damaged_cells {
        cell < slab.cells.size
          and slab.cells[cell] is some(aging)
          and aging.outlook.has_rusted_by(year.year)
      }
    }
}

// True if this is one of the deck's cells after some years of a plan.
spec fn Deck.is_cell_after(self, aging: AgingCell, cell: Size, plan: Plan, years: Int) -> Bool {
  identical(@cell_after(cell, plan, years), some(aging))
    and aging.months_passed == 12 * years
    and aging.state.is_found_damaged
      == (@finds_damage(cell) and not plan.patches_by(@survey.grid, cell, years))
}

// True if these are the cores of each of the years that led to this cell.
spec fn Deck.are_cores_so_far(
  self,
  cores: [Core],
  aging: AgingCell,
  cell: Size,
  plan: Plan,
  years: Int,
) -> Bool {
  cores.size == years
    and (if @core_today(cell) returns today {
      if years > 0 { cores[0].keeps_salt_of(today, plan, @survey.grid, cell, 1) }
    })
    and (if cores.last() is some(last) { last == aging.core() })
    and every done in 1..years {
      cores[done].keeps_salt_of(cores[done - 1], plan, @survey.grid, cell, done + 1)
    }
}
