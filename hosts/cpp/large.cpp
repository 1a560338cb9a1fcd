// Runs large and awkward decks through the library, checks the results, and prints how long each
// took. The arguments are the number of 10 m bays, the side of a cell in mm, and the years.
#include <algorithm>
#include <chrono>
#include <functional>
#include <numeric>
#include <random>
#include <set>

#include "check.hpp"
#include "samples.hpp"

using namespace saltdeck;

namespace {

void check_water(const saltdeck_Meltwater &water, bool has_drains) {
  const auto dried = items(water.dried_ul);
  const int64_t dried_ul = std::accumulate(dried.begin(), dried.end(), int64_t{0});
  CHECK(dried_ul + water.drained_ul + water.standing_ul == water.dripped_ul);
  CHECK(has_drains ? water.standing_ul == 0 : water.drained_ul == 0);
}

void check_repairs(const saltdeck_Forecast &forecast, const saltdeck_YearEnd &end) {
  std::vector<int64_t> cells;
  std::set<int64_t> spaces;
  for (const saltdeck_Repair &repair : items(end.repairs)) {
    for (int64_t cell : items(repair.cells)) cells.push_back(cell);
    for (int64_t space : items(repair.closed_spaces)) spaces.insert(space);
  }

  std::ranges::sort(cells);
  CHECK(std::ranges::equal(cells, items(end.damaged_cells)));
  CHECK(std::ranges::equal(spaces, items(end.closed_spaces)));
  for (int64_t cell : cells) {
    const saltdeck_IntOrNone month = items(forecast.cells)[cell].first_rust_month;
    CHECK(month.is_some && month.value <= 12 * end.year);
  }
}

using Clock = std::chrono::steady_clock;
using Seconds = std::chrono::duration<double>;

void run(const char *name, const Survey &survey, int years, bool has_drains = true) {
  const auto started = Clock::now();
  const Deck deck = typical_deck(survey);
  const auto opened = Clock::now();
  const auto forecast = deck.forecast({every(1, wash(50)), every(15, patch(20))}, years);
  std::printf("%-28s %zu cells: water %.2f s, %d years %.2f s\n", name, survey.cells.size(),
              Seconds(opened - started).count(), years, Seconds(Clock::now() - opened).count());

  const auto water = deck.meltwater();
  check_water(*water, has_drains);
  for (const saltdeck_YearEnd &end : items(forecast->years)) check_repairs(*forecast, end);
  CHECK(items(forecast->years).back().repairs.size > 0);
}

// Half of the years are past. Every cell has a core, and one in twenty is found damaged.
void run_inspected(const Survey &survey, int years) {
  const int64_t columns = survey.grid.columns;
  const saltdeck_Zone all = whole_floor(survey);
  Inspection inspection{.age_years = years / 2,
                        .past_work = {every(1, wash(50))},
                        .findings = {found_salt(all, {{10, 2000}, {40, 400}, {70, 0}})}};
  std::vector<int64_t> damaged;
  for (int64_t cell = 0; cell < std::ssize(survey.cells); cell += 20) {
    const int64_t column = cell % columns, row = cell / columns;
    inspection.findings.push_back(found_damaged({column, row, column, row}));
    if (survey.cells[cell].kind != saltdeck_CellKind_wall) damaged.push_back(cell);
  }

  inspection.findings.push_back(found_whole(all));
  const auto started = Clock::now();
  const Deck deck = typical_deck(survey, inspection);
  const auto opened = Clock::now();
  const auto forecast = deck.forecast({every(15, patch(20))}, years / 2);
  std::printf("%-28s %zu cells: past %.2f s, %d years %.2f s\n", "inspected", survey.cells.size(),
              Seconds(opened - started).count(), years / 2, Seconds(Clock::now() - opened).count());

  const auto today = deck.today();
  CHECK(std::ranges::equal(items(today->damaged_cells), damaged));
  CHECK(items(forecast->years)[0].patched_count == std::ssize(damaged));
  check_repairs(*forecast, *today);
  for (const saltdeck_YearEnd &end : items(forecast->years)) check_repairs(*forecast, end);
}

// No cell of this floor closes more than two spaces by itself, so every repair can meet the cap.
void run_capped(const Survey &survey, int years) {
  saltdeck_Conditions conditions = saltdeck_typical_conditions();
  conditions.repairs.max_closed_spaces = some(2);
  const Deck deck(survey, conditions);
  const auto started = Clock::now();
  const auto forecast = deck.forecast({}, years);
  std::printf("%-28s %zu cells: %d years %.2f s\n", "capped", survey.cells.size(), years,
              Seconds(Clock::now() - started).count());

  for (const saltdeck_YearEnd &end : items(forecast->years)) {
    check_repairs(*forecast, end);
    for (const saltdeck_Repair &repair : items(end.repairs)) CHECK(repair.closed_spaces.size <= 2);
  }

  CHECK(items(forecast->years).back().closed_spaces.size > survey.spaces.size() / 2);
}

}  // namespace

int main(int count, char **arguments) {
  CHECK(count == 4);
  const int years = std::stoi(arguments[3]);
  Survey survey = sample_garage(std::stoi(arguments[1]), std::stoi(arguments[2]));
  run("sloping", survey, years);
  run_inspected(survey, years);
  run_capped(survey, years);

  std::mt19937 random(1);
  for (saltdeck_Space &space : survey.spaces) space.cars_per_day = 8;
  for (saltdeck_Cell &cell : survey.cells) cell.height_mm += random() % 2000 / 100.0;
  run("busy and pitted", survey, years);

  for (size_t index = 0; index < survey.cells.size(); ++index) {
    saltdeck_Cell &cell = survey.cells[index];
    if (cell.kind == saltdeck_CellKind_drain) cell.kind = saltdeck_CellKind_floor;
    cell.height_mm += index % survey.grid.columns * survey.grid.cell_mm / 100.0;
  }

  run("a pitted ramp with no drains", survey, years, false);

  for (saltdeck_Cell &cell : survey.cells) cell.height_mm = 0;
  run("level with no drains", survey, years, false);
}
