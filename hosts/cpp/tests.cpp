// Tests the built library as a C++ program sees it.
#include <cmath>
#include <cstdio>
#include <future>
#include <string_view>

#include "check.hpp"
#include "samples.hpp"

using namespace saltdeck;

#define CHECK_REFUSED(call, words) check_refused(__LINE__, [&] { (void)call; }, words)

namespace {

void check_refused(int line, auto call, std::string_view words) {
  try {
    call();
  } catch (const Error &error) {
    if (std::string_view(error.what()).find(words) == std::string_view::npos) fail(line, error.what());
    return;
  }

  fail(line, "the call wasn't refused");
}

// A row of 1 m cells with these heights. One space covers the cells from `first` to `last`.
Survey row_with_space(const std::vector<double> &heights_mm, int first, int last,
                      double cars_per_day) {
  Survey survey = surveyed(std::ssize(heights_mm), 1, 1000, [&](int column, int) {
    saltdeck_Cell cell = floor_cell(heights_mm[column], 40);
    if (first <= column && column <= last) cell.space = some(0);
    return cell;
  });

  survey.spaces = {{.cars_per_day = cars_per_day}};
  return survey;
}

saltdeck_Zone columns(int64_t first, int64_t last) {
  return {.first_column = first, .first_row = 0, .last_column = last, .last_row = 0};
}

// A dry ridge, and then a space of two cells that slopes to a low spot.
Survey bay() {
  Survey survey = row_with_space({30, 20, 10, 0}, 1, 2, 0.2);
  survey.thickness_mm = 120;
  return survey;
}

const int64_t low_spot = 3;

void results_outlive_their_deck() {
  const auto water = typical_deck(bay()).meltwater();
  CHECK(water->dripped_ul == 1'000'000 && items(water->dried_ul)[0] == 0);

  const auto forecast = typical_deck(bay()).forecast({}, 60);
  const saltdeck_YearEnd &last = items(forecast->years).back();
  CHECK(last.year == 60 && last.damaged_m2 == 2 && last.repairs.size == 1);
  CHECK(last.closed_spaces.size == 1 && items(last.repairs)[0].bounds.last_column == low_spot);
}

void plans_are_ranked() {
  const auto ranked = typical_deck(bay()).compare(
      {{}, {every(1, patch(20))}, {every(1, wash(80))}, {every(1, seal(100, 1000))}}, 60);
  CHECK(ranked.size() == 4 && !ranked[0].first_rust_month.is_some);
  for (int place = 0; place < 4; ++place) CHECK(ranked[place].plan == 3 - place);
  CHECK(typical_deck(bay()).compare({}, 60).empty());
}

void a_zone_limits_a_patch() {
  const saltdeck_Zone zone = columns(low_spot, low_spot);
  const auto forecast = typical_deck(bay()).forecast({within(zone, in_year(60, patch(20)))}, 60);
  const saltdeck_YearEnd &last = items(forecast->years).back();
  CHECK(last.patched_m2 == 1 && last.damaged_cells.size == 1 && items(last.damaged_cells)[0] == 2);
}

void the_supplied_threshold_decides() {
  const auto cores = typical_deck(bay()).cores(low_spot, {}, 10);
  const int64_t reached_ppm = items(*cores).back().peak_steel_ppb / 1000;
  for (int64_t threshold_ppm : {reached_ppm - 1, reached_ppm + 1}) {
    saltdeck_Conditions conditions = saltdeck_typical_conditions();
    conditions.steel.threshold_ppm = threshold_ppm;
    const auto ranked = Deck(bay(), conditions).compare({Plan{}}, 10);
    CHECK(ranked[0].first_rust_month.is_some == (threshold_ppm < reached_ppm));
  }
}

// With exact heights, this floor first rusts in month 111.
void rounded_heights_barely_move_the_first_rust() {
  for (const auto &[cell_mm, step_mm] : {std::pair{50, 1}, {100, 5}}) {
    const Deck deck = typical_deck(with_rounded_heights(sample_garage(2, cell_mm), step_mm));
    const saltdeck_IntOrNone month = deck.compare({Plan{}}, 25)[0].first_rust_month;
    CHECK(month.is_some && std::abs(month.value - 111) <= 6);
  }
}

void bad_surveys_throw() {
  Survey survey = bay();
  survey.cells[2].cover_mm = 120;
  CHECK_REFUSED(typical_deck(survey), "the steel of cell 2 isn't inside the slab");
  survey.cells[2].cover_mm = -1;
  CHECK_REFUSED(typical_deck(survey), "isn't a valid Depth");
  survey.cells[2] = floor_cell(NAN, 40);
  CHECK_REFUSED(typical_deck(survey), "isn't a valid Height");
  survey.cells.clear();
  CHECK_REFUSED(typical_deck(survey), "the number of cells");
}

void a_deck_survives_bad_calls() {
  const Deck deck = typical_deck(bay());
  const Plan off_deck{within(columns(0, 4), every(1, wash(80)))};
  CHECK_REFUSED(deck.forecast({}, 0), "isn't a valid Years");
  CHECK_REFUSED(deck.forecast({every(0, wash(80))}, 5), "isn't a valid Years");
  CHECK_REFUSED(deck.forecast({every(1, wash(101))}, 5), "isn't a valid Percent");
  CHECK_REFUSED(deck.forecast({every(1, wash(80), 5, 4)}, 5), "isn't a valid Treatment");
  CHECK_REFUSED(deck.forecast(off_deck, 5), "keeps_zones_inside");
  CHECK_REFUSED(deck.compare({off_deck}, 5), "keeps_zones_inside");
  CHECK_REFUSED(deck.cores(4, {}, 5), "has_floor(cell)");

  const auto forecast = deck.forecast({}, saltdeck_max_years);
  CHECK(forecast->years.size == saltdeck_max_years);
}

void threads_share_a_deck(const Deck &deck) {
  const auto rust_with_wash = [&](int percent) {
    return deck.compare({{every(1, wash(percent))}}, 500)[0].rusted_m2_years;
  };

  std::vector<std::future<double>> calls;
  for (int i = 0; i <= 10; ++i) calls.push_back(std::async(std::launch::async, rust_with_wash, 10 * i));
  for (int i = 0; i <= 10; ++i) CHECK(calls[i].get() == rust_with_wash(10 * i));
}

// A space of two cells that slopes to a low spot. The inspection is gone once the deck is made.
Deck short_bay(Inspection inspection) {
  return typical_deck(row_with_space({20, 10, 0}, 0, 1, 0.2), inspection);
}

void an_old_deck_is_forecast_from_today() {
  const Plan sealing{every(5, seal(95, 15))};
  const auto sealed = short_bay({.age_years = 10, .past_work = sealing}).forecast({}, 30);
  CHECK(items(sealed->cells)[2].first_rust_month.value == 14);

  const Deck deck = short_bay({.age_years = 15});
  const auto today = deck.today();
  CHECK(today->year == 0 && today->damaged_m2 == 1 && today->repairs.size == 1);

  const auto ranked = deck.compare({{}, {every(1, wash(80))}, sealing, {every(5, patch(20))}}, 20);
  CHECK(ranked[0].plan == 3 && ranked[0].rusted_m2_years == 11 && ranked[0].newly_rusted_m2 == 1);
  CHECK(ranked[0].first_rust_month.is_some && ranked[0].first_rust_month.value == 0);
  CHECK(ranked[1].plan == 1 && ranked[1].newly_rusted_m2 == 0);
}

// The replay doesn't have this cell damaged by year 20, so a plain patch then cuts nothing.
void a_past_patch_can_be_recorded_as_cut() {
  const Survey survey = row_with_space({0}, 0, 0, 0.05);
  const auto after = [&](saltdeck_Work work) {
    const Plan past_work{within(columns(0, 0), in_year(20, work))};
    return typical_deck(survey, {.age_years = 30, .past_work = past_work});
  };

  const auto ignored = after(patch(25)).core_today(0);
  CHECK(ignored->condition == saltdeck_Condition_damaged);

  const Deck deck = after(patch(25, some(0)));
  const auto cut = deck.core_today(0);
  CHECK(cut->condition == saltdeck_Condition_sound);
  CHECK(deck.compare({Plan{}}, 5)[0].first_rust_month.value == 22);
}

void findings_correct_today() {
  const Deck deck = short_bay({.age_years = 40,
                               .findings = {found_damaged(columns(0, 0)), found_whole(columns(0, 2)),
                                            found_salt(columns(1, 1), {{10, 3000}, {50, 0}}),
                                            found_salt(columns(1, 1), {{0, 100}})}});
  const auto today = deck.today();
  CHECK(today->rusting_m2 == 2 && today->damaged_m2 == 1 && items(today->damaged_cells)[0] == 0);

  const auto core = deck.core_today(1);
  CHECK(core->peak_steel_ppb == 750'000 && items(core->layers_ppb).back() == 100'000);
}

void bad_inspections_throw() {
  const auto measured = [](std::vector<saltdeck_Reading> readings) {
    return short_bay({.findings = {found_salt(columns(0, 2), readings)}});
  };

  CHECK_REFUSED(short_bay({.findings = {found_whole(columns(0, 3))}}), "finding 0 is off the deck");
  CHECK_REFUSED(short_bay({.past_work = {within(columns(0, 3), every(1, wash(80)))}}),
                "past treatment 0 is off the deck");
  CHECK_REFUSED(measured({}), "finding 0 has no readings");
  CHECK_REFUSED(measured({{30, 900}, {30, 800}}), "the readings of finding 0 are out of order");
  CHECK_REFUSED(measured({{181, 0}}), "finding 0 has a reading below the slab");
  CHECK_REFUSED(measured({{INT64_MAX, 0}}), "finding 0 has a reading below the slab");
  CHECK_REFUSED(measured({{10, 10'001}}), "isn't a valid MeasuredPpm");
  CHECK_REFUSED(measured({{10, -1}}), "isn't a valid MeasuredPpm");
  CHECK_REFUSED(measured({{-1, 0}}), "isn't a valid ReadingDepth");
  CHECK_REFUSED(short_bay({.age_years = -1}), "isn't a valid Age");
  CHECK_REFUSED(short_bay({.age_years = 1001}), "isn't a valid Age");
  CHECK_REFUSED(typical_deck(Survey{bay().grid, 120}, {}), "number of cells");
  measured({{0, 10'000}, {180, 0}});
}

void age_plus_years_is_limited() {
  const Deck deck = short_bay({.age_years = 40});
  CHECK_REFUSED(deck.forecast({}, 961), "age_years + years <= max_years");
  CHECK_REFUSED(deck.compare({}, 961), "age_years + years <= max_years");
  CHECK_REFUSED(deck.cores(0, {}, 961), "age_years + years <= max_years");
  CHECK_REFUSED(deck.core_today(3), "has_floor(cell)");
  const auto forecast = deck.forecast({}, 960);
  const auto cores = deck.cores(0, {}, 960);
  CHECK(forecast->years.size == 960 && cores->size == 960 && deck.compare({Plan{}}, 960).size() == 1);

  const auto oldest = short_bay({.age_years = saltdeck_max_years}).today();
  CHECK(oldest->damaged_m2 == 3);
}

// Twelve damaged cells, in four spaces of three.
Deck damaged_row(int64_t join_gap_mm, saltdeck_IntOrNone cap) {
  Survey survey = surveyed(12, 1, 1000, [](int column, int) {
    saltdeck_Cell cell = floor_cell(0, 40);
    cell.space = some(column / 3);
    return cell;
  });

  survey.spaces.assign(4, {.cars_per_day = 0});
  saltdeck_Conditions conditions = saltdeck_typical_conditions();
  conditions.repairs = {.join_gap_mm = join_gap_mm, .clearance_mm = 1000, .max_closed_spaces = cap};
  return Deck(survey, conditions, {.findings = {found_damaged(whole_floor(survey))}});
}

void a_cap_is_optional() {
  CHECK(!saltdeck_typical_conditions().repairs.max_closed_spaces.is_some);
  const auto today = damaged_row(1000, {}).today();
  CHECK(today->repairs.size == 1 && items(today->repairs)[0].closed_spaces.size == 4);
}

void a_cap_splits_a_job() {
  const auto today = damaged_row(0, some(3)).today();
  const auto repairs = items(today->repairs);
  CHECK(repairs.size() == 2 && repairs[0].area_m2 == 8 && repairs[0].closed_spaces.size == 3);
  CHECK(repairs[1].area_m2 == 4 && repairs[1].closed_spaces.size == 2);
}

void a_cap_under_one_is_refused() {
  for (const int64_t cap : {0, -1}) {
    CHECK_REFUSED(damaged_row(0, some(cap)), "isn't a valid Cap");
    saltdeck_Conditions conditions = saltdeck_typical_conditions();
    conditions.repairs.max_closed_spaces = some(cap);
    CHECK_REFUSED(Deck(bay(), conditions), "isn't a valid Cap");
  }
}

}  // namespace

int main() {
  results_outlive_their_deck();
  plans_are_ranked();
  a_zone_limits_a_patch();
  the_supplied_threshold_decides();
  rounded_heights_barely_move_the_first_rust();
  bad_surveys_throw();
  a_deck_survives_bad_calls();
  threads_share_a_deck(typical_deck(bay()));
  threads_share_a_deck(short_bay({.age_years = 10, .findings = {found_damaged(columns(0, 0))}}));
  an_old_deck_is_forecast_from_today();
  a_past_patch_can_be_recorded_as_cut();
  findings_correct_today();
  bad_inspections_throw();
  age_plus_years_is_limited();
  a_cap_is_optional();
  a_cap_splits_a_job();
  a_cap_under_one_is_refused();
  std::puts("The C++ tests passed.");
}
