// Forecasts smooth floors whose true answer is known, and checks that how they were surveyed has
// little say in it.
#include <algorithm>
#include <numbers>

#include "check.hpp"
#include "samples.hpp"

using namespace saltdeck;

namespace {

int64_t first_rust_month(const Survey &survey) {
  const saltdeck_IntOrNone month = typical_deck(survey).compare({Plan{}}, 25)[0].first_rust_month;
  CHECK(month.is_some);
  return month.value;
}

double damaged_m2(const Survey &survey, int year) {
  const auto forecast = typical_deck(survey).forecast({}, year);
  return items(forecast->years).back().damaged_m2;
}

bool is_between(double low, double value, double high) { return low <= value && value <= high; }

// Eight spaces lie along the top of a floor that falls south and east, to drains along those edges.
// With a curb, the east edge is plain floor.
Survey plane(double south_percent, double east_percent, bool has_curb = false) {
  Survey survey = surveyed(80, 48, 250, [&](int column, int row) {
    saltdeck_Cell cell = floor_cell(300 - 2.5 * south_percent * row - 2.5 * east_percent * column, 40);
    if (row == 47 || (column == 79 && !has_curb)) cell.kind = saltdeck_CellKind_drain;
    if (row < 20) cell.space = some(column / 10);
    return cell;
  });

  survey.spaces.assign(8, {.cars_per_day = 1});
  return survey;
}

void a_plane_has_no_streaks() {
  for (const Survey &survey : {plane(1.5, 0.5), with_rounded_heights(plane(1.5, 0.5), 1)}) {
    CHECK(is_between(170, first_rust_month(survey), 230));
    CHECK(damaged_m2(survey, 20) < 10 && is_between(115, damaged_m2(survey, 40), 165));
    const auto water = typical_deck(survey).meltwater();
    for (int64_t ul : items(water->dried_ul).subspan(36 * 80, 79)) CHECK(ul > 0);
  }
}

void rounding_moves_no_plane_by_over_five_years() {
  for (const double south_percent : {1.0, 1.25, 1.5, 1.75, 2.0}) {
    for (const double east_percent : {0.1, 0.2, 0.3, 0.4, 0.5}) {
      const Survey exact = plane(south_percent, east_percent);
      CHECK(std::abs(first_rust_month(exact) - first_rust_month(with_rounded_heights(exact, 1))) <= 60);
    }
  }
}

void a_slight_sideways_fall_wets_the_curb() {
  const int64_t gentler = first_rust_month(plane(1.5, 0.62, true));
  const int64_t steeper = first_rust_month(plane(1.5, 0.63, true));
  CHECK(gentler < 130 && steeper < 130 && std::abs(gentler - steeper) <= 6);
}

// A floor of 10 m by 17 m that falls to a drain in its centre, with four spaces at each end.
Survey dish(int cell_mm) {
  const int columns = 10'000 / cell_mm, rows = 17'000 / cell_mm;
  Survey survey = surveyed(columns, rows, cell_mm, [&](int column, int row) {
    const double x = (column + 0.5) * cell_mm / 1000, y = (row + 0.5) * cell_mm / 1000;
    saltdeck_Cell cell = floor_cell(15 * std::hypot(x - 5, y - 8.5), 45);
    if (column == columns / 2 && row == rows / 2) cell.kind = saltdeck_CellKind_drain;
    if (y < 5 || y > 12) cell.space = some(int(x / 2.5) + (y < 5 ? 0 : 4));
    return cell;
  });

  survey.spaces.assign(8, {.cars_per_day = 1.5});
  return survey;
}

void a_dish_is_damaged_alike_on_any_cells() {
  std::vector<double> areas;
  for (const int cell_mm : {500, 250, 100}) {
    CHECK(first_rust_month(dish(cell_mm)) == 111);
    areas.push_back(damaged_m2(dish(cell_mm), 25));
  }

  CHECK(std::ranges::max(areas) <= 1.25 * std::ranges::min(areas));
}

// A band of parking 5 m wide lies across a 1.5% slope, which is at an angle to the grid.
Survey band(double degrees) {
  const double angle = degrees * std::numbers::pi / 180;
  const auto metres_down = [&](int column, int row) {
    return 0.25 * (row * std::cos(angle) + column * std::sin(angle));
  };

  int parked = 0;
  Survey survey = surveyed(160, 160, 250, [&](int column, int row) {
    const double down = metres_down(column, row);
    saltdeck_Cell cell = floor_cell(-15 * down, 40);
    if (column == 159 || row == 159) cell.kind = saltdeck_CellKind_drain;
    if (20 <= down && down < 25) cell.space = some(0);
    parked += cell.space.is_some;
    return cell;
  });

  survey.spaces = {{.cars_per_day = parked / 200.0}};
  return survey;
}

void a_band_rusts_alike_at_any_angle() {
  for (const double degrees : {0, 15, 22, 23, 30, 45}) {
    CHECK(is_between(195, first_rust_month(band(degrees)), 235));
  }
}

}  // namespace

int main() {
  a_plane_has_no_streaks();
  rounding_moves_no_plane_by_over_five_years();
  a_slight_sideways_fall_wets_the_curb();
  a_dish_is_damaged_alike_on_any_cells();
  a_band_rusts_alike_at_any_angle();
  std::puts("The known floors passed.");
}
