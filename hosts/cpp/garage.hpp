// A made-up survey, in place of one from the operator's records.
#pragma once

#include <cmath>

#include "saltdeck.hpp"

// A floor 17 m wide, with an aisle between two rows of spaces. Each bay is 10 m long, and falls to
// a drain in its middle. `cell_mm` has to divide 500.
inline saltdeck::Survey sample_garage(int bays, int cell_mm) {
  const int bay_columns = 10'000 / cell_mm, columns = bays * bay_columns, rows = 17'000 / cell_mm;
  saltdeck::Survey survey{.grid = {.columns = columns, .rows = rows, .cell_mm = cell_mm},
                          .thickness_mm = 180};

  // Spaces are 2.5 m by 5 m, and the busiest are by the lift at the west end.
  const int spaces_per_row = 4 * bays;
  for (int space = 0; space < 2 * spaces_per_row; ++space) {
    const double from_lift = double(space % spaces_per_row) / spaces_per_row;
    survey.spaces.push_back({.cars_per_day = 3 * std::exp(-2.5 * from_lift)});
  }

  for (int row = 0; row < rows; ++row) {
    for (int column = 0; column < columns; ++column) {
      const double x = (column + 0.5) * cell_mm / 1000, y = (row + 0.5) * cell_mm / 1000;
      const double fall = 12 * std::abs(y - 8.5) + 4 * std::abs(std::fmod(x, 10) - 5);

      // Every 40 m the slab has sagged into a dip, where the steel is shallower too.
      const double sag = std::exp(-std::pow(std::hypot(std::fmod(x, 40) - 23, y - 4.5) / 1.8, 2));
      const double cover = 48 + 4 * std::sin(x / 1.7) * std::cos(y / 2.3) - 10 * sag;
      saltdeck_Cell cell = saltdeck::floor_cell(fall - 45 * sag, std::lround(cover));

      // The slab has cracked over the beam between each two bays, which rests on a column.
      const int in_bay = column % bay_columns;
      if (in_bay == 0 && column > 0) cell.crack_um = 250;
      if (in_bay == bay_columns / 2 && row == rows / 2) cell.kind = saltdeck_CellKind_drain;
      if (std::fmod(x, 10) < 0.5 && (y < 1 || y > 16)) {
        cell.kind = saltdeck_CellKind_wall;
      } else if (y < 5 || y > 12) {
        cell.space = saltdeck::some(int(x / 2.5) + (y < 5 ? 0 : spaces_per_row));
      }

      survey.cells.push_back(cell);
    }
  }

  return survey;
}

// A 180 mm slab whose cells come from `cell_at(column, row)`. The caller lists its spaces.
inline saltdeck::Survey surveyed(int columns, int rows, int cell_mm, auto cell_at) {
  saltdeck::Survey survey{.grid = {.columns = columns, .rows = rows, .cell_mm = cell_mm},
                          .thickness_mm = 180};
  for (int row = 0; row < rows; ++row) {
    for (int column = 0; column < columns; ++column) survey.cells.push_back(cell_at(column, row));
  }

  return survey;
}

inline saltdeck::Survey with_rounded_heights(saltdeck::Survey survey, double step_mm) {
  for (saltdeck_Cell &cell : survey.cells) {
    cell.height_mm = step_mm * std::round(cell.height_mm / step_mm);
  }

  return survey;
}
