// Forecasts smooth floors whose true answer is known, and checks that how they were surveyed has
// little say in it.
#include <numbers>

#include "check.hpp"
#include "garage.hpp"

using namespace saltdeck;

namespace {

Deck open(const Survey &survey) { return Deck(survey, saltdeck_typical_conditions()); }

int64_t first_rust_month(const Survey &survey) {
  const saltdeck_IntOrNone month = open(survey).compare({Plan{}}, 25)[0].first_rust_month;
  CHECK(month.is_some);
  return month.value;
}

bool is_between(double low, double value, double high) { return low <= value && value <= high; }

// A band of parking 5 m wide lies across a 1.5% slope, which is at an angle to the grid.
Survey band(double degrees) {
  const double angle = degrees * std::numbers::pi / 180;
  const auto metres_down = [&](int column, int row) {
    return 0.25 * (row * std::cos(angle) + column * std::sin(angle));
  };

  int parked = 0;
  Survey survey = surveyed(160, 160, 250, [&](int column, int row) {
    const double down = metres_down(column, row);
    saltdeck_Cell cell = floor_cell(-15 * down, 40);
    if (column == 159 || row == 159) cell.kind = saltdeck_CellKind_drain;
    if (20 <= down && down < 25) cell.space = some(0);
    parked += cell.space.is_some;
    return cell;
  });

  survey.spaces = {{.cars_per_day = parked / 200.0}};
  return survey;
}

void a_band_rusts_alike_at_any_angle() {
  for (const double degrees : {0, 15, 22, 23, 30, 45}) {
    CHECK(is_between(195, first_rust_month(band(degrees)), 235));
  }
}

}  // namespace

int main() {
  a_band_rusts_alike_at_any_angle();
  std::puts("The known floors passed.");
}
