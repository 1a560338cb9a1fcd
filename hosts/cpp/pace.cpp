// Checks that no detailed plan, wide repair rules, cap, level or rough floor or inspection makes a
// forecast much slower.
#include <ctime>
#include <random>

#include "check.hpp"
#include "samples.hpp"

using namespace saltdeck;

namespace {

const int years = 40;

// This is processor time, which other programs disturb less than they do the clock's.
double seconds_for(auto job) {
  const std::clock_t started = std::clock();
  job();
  return double(std::clock() - started) / CLOCKS_PER_SEC;
}

// A job may take four times as long as the plain one. Noise only ever adds time, so a slow run gets
// two more tries.
void check_pace(const char *name, auto plain, auto job) {
  for (int attempt = 0; attempt < 3; ++attempt) {
    const double ratio = seconds_for(job) / seconds_for(plain);
    std::printf("%-44s %.1f times as long\n", name, ratio);
    if (ratio <= 4) return;
  }

  fail(__LINE__, name);
}

// Times a forecast against that of a plain deck that's left alone.
void check_pace(const char *name, const Deck &plain, const Deck &deck, const Plan &plan) {
  check_pace(name, [&] { plain.forecast({}, years); }, [&] { deck.forecast(plan, years); });
}

// Times making a deck, which is when its water runs, against making a plain one.
void check_water_pace(const char *name, const Survey &plain, const Survey &survey) {
  check_pace(name, [&] { typical_deck(plain); }, [&] { typical_deck(survey); });
}

// Real floors and their steel aren't even, so damage comes in many small spots.
Survey uneven_garage(int bays) {
  Survey survey = sample_garage(bays, 250);
  std::mt19937 random(1);
  for (saltdeck_Cell &cell : survey.cells) {
    cell.cover_mm += int(random() % 17) - 8;
    cell.height_mm += random() % 300 / 100.0;
  }

  return survey;
}

// A planner books each proposed repair for the next year, as a patch with a zone of its own.
void booking_each_repair() {
  const Deck deck = typical_deck(uneven_garage(20));
  const Plan yearly{every(1, patch(20))};
  const auto proposed = deck.forecast(yearly, years);
  Plan booked;
  for (const saltdeck_YearEnd &end : items(proposed->years)) {
    for (const saltdeck_Repair &repair : items(end.repairs)) {
      booked.push_back(within(repair.bounds, in_year(end.year + 1, patch(20))));
    }
  }

  CHECK(booked.size() > 2000);
  check_pace("booking each repair", deck, deck, booked);
  const auto ranked = deck.compare({yearly, booked}, years);
  CHECK(ranked[0].rusted_cell_years == ranked[1].rusted_cell_years);
  CHECK(ranked[0].patched_m2 == ranked[1].patched_m2);
}

// A plan's cost should be that of the work that it does, however that's cut up. Each of these has
// thousands of random treatments, which between them cover the deck a few times a year at most.
void scattered_work() {
  const Survey survey = uneven_garage(12);
  const Deck deck = typical_deck(survey);
  const int64_t columns = survey.grid.columns, rows = survey.grid.rows;
  const struct {
    const char *name;
    int64_t width, height, every_years;
  } shapes[] = {{"single cells, every year", 1, 1, 1},
                {"small blocks, every few years", 10, 20, 8},
                {"strips across the deck, every few years", 1, rows, 4},
                {"strips along the deck, once each", columns, 1, years}};

  std::mt19937_64 random(2);
  const auto below = [&](int64_t limit) { return int64_t(random() % limit); };
  for (const auto &shape : shapes) {
    Plan plan;
    while (plan.size() < 5000) {
      const int64_t column = below(columns - shape.width + 1), row = below(rows - shape.height + 1);
      const saltdeck_Zone zone{.first_column = column, .first_row = row,
                               .last_column = column + shape.width - 1,
                               .last_row = row + shape.height - 1};
      const saltdeck_Work works[] = {wash(80), seal(90, 10), patch(20), patch(40, some(400))};
      const saltdeck_Work work = works[below(4)];
      plan.push_back(within(zone, every(shape.every_years, work, 1 + below(shape.every_years))));
    }

    check_pace(shape.name, deck, deck, plan);
  }
}

// An operator who shuts the whole floor for any repair says so with a clearance that spans it.
void closing_the_floor() {
  const Survey survey = sample_garage(150, 500);
  saltdeck_Conditions conditions = saltdeck_typical_conditions();
  const Deck plain(survey, conditions);
  conditions.repairs.clearance_mm = 1'000'000;
  const Deck deck(survey, conditions);
  check_pace("closing the whole floor", plain, deck, {});
  const auto forecast = deck.forecast({}, years);
  CHECK(items(forecast->years).back().closed_spaces.size == survey.spaces.size());
}

// The repair rules only decide how damage is reported, so no distances should cost much. The slab is
// thin, so that it's soon damaged and ageing it is cheap, and the spaces are square or angled.
void any_repair_rules() {
  for (const bool is_angled : {false, true}) {
    Survey survey = is_angled ? sample_garage(1, 50) : sample_garage(60, 500);
    survey.thickness_mm = 30;
    const int64_t columns = survey.grid.columns;
    for (int64_t index = 0; index < std::ssize(survey.cells); ++index) {
      saltdeck_Cell &cell = survey.cells[index];
      cell.cover_mm /= 2;
      if (is_angled && cell.space.is_some) {
        cell.space.value = cell.space.value / 4 * 4 + (index % columns + index / columns) / 50 % 4;
      }
    }

    const Deck plain = typical_deck(survey);
    for (const int64_t join_gap_mm : {0, 20'000, 10'000'000}) {
      for (const int64_t clearance_mm : {0, 20'000, 10'000'000}) {
        saltdeck_Conditions conditions = saltdeck_typical_conditions();
        conditions.repairs.join_gap_mm = join_gap_mm;
        conditions.repairs.clearance_mm = clearance_mm;
        const std::string name = std::string(is_angled ? "angled" : "square") + ", gap " +
                                 std::to_string(join_gap_mm) + ", clearance " +
                                 std::to_string(clearance_mm);
        check_pace(name.c_str(), plain, Deck(survey, conditions), {});
      }
    }
  }
}

// A deck whose whole floor is found damaged, so that it's one job.
Deck ruined(const Survey &survey, int64_t clearance_mm, saltdeck_IntOrNone cap) {
  saltdeck_Conditions conditions = saltdeck_typical_conditions();
  conditions.repairs.clearance_mm = clearance_mm;
  conditions.repairs.max_closed_spaces = cap;
  return Deck(survey, conditions, {.findings = {found_damaged(whole_floor(survey))}});
}

// The job closes thousands of spaces, so it may have thousands of parts.
void any_cap() {
  const Survey survey = sample_garage(250, 500);
  const Deck plain = ruined(survey, saltdeck_typical_conditions().repairs.clearance_mm, {});
  const struct {
    int64_t cap, clearance_mm;
  } cases[] = {{1, 1000}, {2, 1000}, {1000, 1000}, {40, 20'000}, {2000, 10'000'000},
               {4, 10'000'000}};

  for (const auto &[cap, clearance_mm] : cases) {
    const Deck deck = ruined(survey, clearance_mm, some(cap));
    const std::string name = "cap " + std::to_string(cap) + ", clearance " +
                             std::to_string(clearance_mm);
    check_pace(name.c_str(), [&] { plain.forecast({}, 4); }, [&] { deck.forecast({}, 4); });
  }
}

// Every cell alone closes every space, so a small cap has nothing to split.
void a_small_cap_on_a_closed_floor() {
  const Survey survey = sample_garage(150, 500);
  const Deck plain = ruined(survey, 10'000'000, {}), deck = ruined(survey, 10'000'000, some(4));
  check_pace("comparing under a small cap", [&] { plain.compare({Plan{}}, 2); },
             [&] { deck.compare({Plan{}}, 2); });

  const auto forecast = deck.forecast({}, 50);
  for (const saltdeck_YearEnd &end : items(forecast->years)) {
    CHECK(end.repairs.size == 1 && items(end.repairs)[0].closed_spaces.size == 1200);
  }
}

// Each of these sealers is weaker than the last and outlives it, so none makes another useless.
void many_coats() {
  const Deck deck = typical_deck(sample_garage(4, 250));
  Plan at_once, yearly;
  for (int i = 0; i < 100; ++i) at_once.push_back(in_year(1, seal(100 - i, 10 + 10 * i)));
  for (int i = 0; i < 20; ++i) yearly.push_back(every(1, seal(100 - i, 10 + 50 * i)));
  check_pace("a hundred coats at once", deck, deck, at_once);
  check_pace("twenty coats every year", deck, deck, yearly);
}

// The water may cross 3,000 cells to the only drain.
void level_floors() {
  const Survey sloping = sample_garage(150, 500);
  const int64_t columns = sloping.grid.columns;
  check_water_pace("rounded heights", sloping, with_rounded_heights(sloping, 20));
  for (const int64_t drain_column : {int64_t{1}, columns - 1}) {
    for (const int64_t terrace_columns : {int64_t{50}, columns}) {
      Survey survey = sloping;
      for (int64_t index = 0; index < std::ssize(survey.cells); ++index) {
        saltdeck_Cell &cell = survey.cells[index];
        cell.height_mm = std::abs(index % columns - drain_column) / terrace_columns;
        if (cell.kind == saltdeck_CellKind_drain) cell.kind = saltdeck_CellKind_floor;
      }

      survey.cells[drain_column].kind = saltdeck_CellKind_drain;
      check_water_pace(terrace_columns == columns ? "dead level" : "level terraces", sloping, survey);
    }
  }
}

// Each hollow on a busy slope fills and spills, and what it spills spreads over the floor below.
void rough_floors() {
  std::mt19937 random(4);
  const auto slope = [&](int one_in, int most_depth_mm) {
    Survey survey = surveyed(330, 330, 250, [&](int column, int row) {
      const double depth_mm = random() % one_in == 0 ? random() % 1000 / 1000.0 * most_depth_mm : 0;
      saltdeck_Cell cell = floor_cell(-3 * row - column - depth_mm, 40);
      if (row == 329) cell.kind = saltdeck_CellKind_drain;
      cell.space = some(row);
      return cell;
    });

    survey.spaces.assign(330, {.cars_per_day = 5});
    return survey;
  };

  const Survey smooth = slope(1, 0);
  check_water_pace("a rough slope", smooth, slope(1, 30));
  check_water_pace("a slope with potholes", smooth, slope(20, 200));
  check_water_pace("a slope with deep pits", smooth, slope(100, 2000));
}

// Replaying the past for each plan would take about twenty times as long.
void a_long_past() {
  const Survey survey = sample_garage(4, 250);
  const saltdeck_Conditions conditions = saltdeck_typical_conditions();
  const Deck plain(survey, conditions);
  const Deck deck(survey, conditions, {.age_years = 100, .past_work = {every(5, seal(90, 10))}});
  const std::vector<Plan> plans(10, {every(1, wash(80))});
  check_pace("ten plans after a hundred years", [&] { plain.compare(plans, 5); },
             [&] { deck.compare(plans, 5); });
}

// The deck is a year old, so that its past can't hide the cost of the findings.
void many_findings() {
  const Survey survey = sample_garage(40, 250);
  const saltdeck_Conditions conditions = saltdeck_typical_conditions();
  std::mt19937_64 random(3);
  const auto below = [&](int64_t limit) { return int64_t(random() % limit); };
  Inspection inspection{.age_years = 1};
  while (inspection.findings.size() < 10'000) {
    const int64_t column = below(survey.grid.columns - 3), row = below(survey.grid.rows - 3);
    const saltdeck_Zone zone{.first_column = column, .first_row = row,
                             .last_column = column + below(4), .last_row = row + below(4)};
    const Finding findings[] = {found_salt(zone, {{10, below(5000)}, {30, below(900)}, {50, 100}}),
                                found_whole(zone), found_damaged(zone)};
    inspection.findings.push_back(findings[below(3)]);
  }

  check_pace("ten thousand small findings", [&] { Deck(survey, conditions, {.age_years = 1}).today(); },
             [&] { Deck(survey, conditions, inspection).today(); });
}

}  // namespace

int main() {
  any_repair_rules();
  closing_the_floor();
  any_cap();
  a_small_cap_on_a_closed_floor();
  scattered_work();
  booking_each_repair();
  many_coats();
  level_floors();
  rough_floors();
  a_long_past();
  many_findings();
}
