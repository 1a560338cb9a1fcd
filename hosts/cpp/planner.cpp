// A small planning program: compares five plans for one floor, and shows what neglect would cost.
#include <algorithm>
#include <cinttypes>
#include <cstdio>

#include "garage.hpp"

using namespace saltdeck;

namespace {

const int horizon_years = 40;

void print_comparison(const Deck &deck) {
  const saltdeck_Treatment washing = every(1, wash(80)), sealing = every(4, seal(100, 20));
  const saltdeck_Treatment patching = every(5, patch(25));
  const char *names[] = {"Do nothing", "Wash each spring", "Seal every 4 years",
                         "Patch every 5 years", "All three"};
  const std::vector<Plan> plans{{}, {washing}, {sealing}, {patching}, {washing, sealing, patching}};

  std::puts("Plan                 First rust   Rust (m2 x years)  Patched (m2)");
  for (const saltdeck_Outcome &outcome : deck.compare(plans, horizon_years)) {
    std::printf("%-21s", names[outcome.plan]);
    if (outcome.first_rust_month.is_some) {
      std::printf("%4.1f years", outcome.first_rust_month.value / 12.0);
    } else {
      std::printf("%10s", "none");
    }

    std::printf("%20.0f%14.0f\n", outcome.rusted_m2_years, outcome.patched_m2);
  }
}

// Returns the decade of the first rust in a block of cells, so that a thin crack still shows.
char map_symbol(const Survey &survey, const saltdeck_Forecast &forecast, saltdeck_Zone block) {
  int64_t first = INT64_MAX;
  for (int64_t row = block.first_row; row <= block.last_row; ++row) {
    for (int64_t column = block.first_column; column <= block.last_column; ++column) {
      const int64_t cell = row * survey.grid.columns + column;
      if (survey.cells[cell].kind == saltdeck_CellKind_wall) return '#';
      if (survey.cells[cell].kind == saltdeck_CellKind_drain) return 'O';
      const saltdeck_IntOrNone month = items(forecast.cells)[cell].first_rust_month;
      if (month.is_some) first = std::min(first, month.value);
    }
  }

  return first == INT64_MAX ? '.' : char('1' + (first - 1) / 120);
}

void print_map(const Survey &survey, const saltdeck_Forecast &forecast) {
  std::puts("\nWith nothing done, the decade in which rust begins (O is a drain, # a column):");
  for (int64_t row = 0; row + 4 <= survey.grid.rows; row += 4) {
    for (int64_t column = 0; column + 2 <= survey.grid.columns; column += 2) {
      const saltdeck_Zone block{.first_column = column, .first_row = row,
                                .last_column = column + 1, .last_row = row + 3};
      std::putchar(map_symbol(survey, forecast, block));
    }

    std::putchar('\n');
  }
}

void print_years(const saltdeck_Forecast &forecast) {
  std::puts("\nYear  Rusting (m2)  Damaged (m2)  Repairs  Spaces closed");
  for (const saltdeck_YearEnd &end : items(forecast.years)) {
    if (end.year % 5 != 0) continue;
    std::printf("%4" PRId64 "%14.1f%14.1f%9zu%15zu\n", end.year, end.rusting_m2, end.damaged_m2,
                end.repairs.size, end.closed_spaces.size);
  }
}

void print_repairs(const Survey &survey, const saltdeck_YearEnd &end) {
  const double side = survey.grid.cell_mm / 1000.0;
  std::printf("\nRepairs proposed in year %" PRId64 ":\n", end.year);
  for (const saltdeck_Repair &repair : items(end.repairs)) {
    const saltdeck_Zone &zone = repair.bounds;
    std::printf("%6.2f m2, %g to %g m east and %g to %g m south, closing", repair.area_m2,
                zone.first_column * side, (zone.last_column + 1) * side, zone.first_row * side,
                (zone.last_row + 1) * side);
    for (int64_t space : items(repair.closed_spaces)) std::printf(" #%" PRId64, space);
    std::puts(repair.closed_spaces.size == 0 ? " no spaces" : "");
  }
}

}  // namespace

int main() try {
  const Survey survey = sample_garage(4, 250);
  const Deck deck(survey, saltdeck_typical_conditions());
  print_comparison(deck);

  const auto neglected = deck.forecast({}, horizon_years);
  print_map(survey, *neglected);
  print_years(*neglected);
  print_repairs(survey, items(neglected->years)[14]);
} catch (const Error &error) {
  std::fprintf(stderr, "planner: %s\n", error.what());
  return 1;
}
