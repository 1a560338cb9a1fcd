// The library's C++20 interface. It adds ownership and exceptions to the generated saltdeck.h,
// which documents every struct, field and range.
#pragma once

#include <cstdint>
#include <memory>
#include <new>
#include <span>
#include <stdexcept>
#include <string>
#include <utility>
#include <vector>

// Otherwise the C structs are hidden, and g++ warns of each class that holds one.
#ifndef STET_HIDES_NOTHING
#define STET_HIDES_NOTHING
#endif
#include "saltdeck.h"

namespace saltdeck {

// Thrown for a refused argument, or for a bug in the library. The Deck stays usable.
struct Error : std::runtime_error {
  using std::runtime_error::runtime_error;
};

// Views any of the library's lists, as in `for (auto &year : items(forecast->years))`.
template <class List> auto items(const List &list) {
  return std::span<const std::remove_pointer_t<decltype(list.data)>>(list.data, list.size);
}

// Owns what one call returned. Each call has its own heap, so one that's stopped loses nothing else.
template <class T> class Result {
public:
  template <class Function, class... Arguments>
  explicit Result(Function *function, Arguments... arguments) {
    const saltdeck_TryStatus status = function(heap_.get(), arguments..., &value_);
    if (status == saltdeck_OUT_OF_MEMORY) throw std::bad_alloc();
    if (status != saltdeck_RETURNED) throw Error(saltdeck_stopped());
  }

  const T &operator*() const & { return value_; }
  const T *operator->() const & { return &value_; }

  // Name a result before you look inside it. A temporary would be freed before a loop over it began.
  const T &operator*() const && = delete;
  const T *operator->() const && = delete;

private:
  struct FreeHeap {
    void operator()(saltdeck_Heap *heap) const {
      saltdeck_free_heap(heap);
      delete heap;
    }
  };

  std::unique_ptr<saltdeck_Heap, FreeHeap> heap_{new saltdeck_Heap{}};
  T value_{};
};

struct Survey {
  saltdeck_Grid grid;
  int64_t thickness_mm;
  std::vector<saltdeck_Cell> cells{};  // row by row
  std::vector<saltdeck_Space> spaces{};
};

inline saltdeck_Cell floor_cell(double height_mm, int64_t cover_mm) {
  return {.kind = saltdeck_CellKind_floor, .height_mm = height_mm, .cover_mm = cover_mm,
          .crack_um = 0, .space = {}};
}

inline saltdeck_IntOrNone some(int64_t value) { return {.is_some = true, .value = value}; }

using Plan = std::vector<saltdeck_Treatment>;

inline saltdeck_Work wash(int64_t removes_percent) {
  return {.kind = saltdeck_Work_wash, .wash = removes_percent};
}

inline saltdeck_Work seal(int64_t blocks_percent, int64_t life_years) {
  return {.kind = saltdeck_Work_seal,
          .seal = {.blocks_percent = blocks_percent, .life_years = life_years}};
}

inline saltdeck_Work patch(int64_t behind_steel_mm, saltdeck_IntOrNone also_over_ppm = {}) {
  return {.kind = saltdeck_Work_patch,
          .patch = {.behind_steel_mm = behind_steel_mm, .also_over_ppm = also_over_ppm}};
}

inline saltdeck_Treatment every(int64_t years, saltdeck_Work work, int64_t first_year = 1,
                                int64_t last_year = saltdeck_max_years) {
  return {.work = work, .first_year = first_year, .last_year = last_year, .every_years = years,
          .zone = {}};
}

inline saltdeck_Treatment in_year(int64_t year, saltdeck_Work work) {
  return every(1, work, year, year);
}

inline saltdeck_Treatment within(saltdeck_Zone zone, saltdeck_Treatment treatment) {
  treatment.zone = {.is_some = true, .value = zone};
  return treatment;
}

// Make one with `found_salt`, `found_whole` or `found_damaged`.
struct Finding {
  saltdeck_Zone zone;
  uint8_t kind;
  std::vector<saltdeck_Reading> readings{};
};

// Each reading is {depth_mm, ppm}, from the surface down.
inline Finding found_salt(saltdeck_Zone zone, std::vector<saltdeck_Reading> readings) {
  return {.zone = zone, .kind = saltdeck_FindingKind_salt, .readings = std::move(readings)};
}

inline Finding found_whole(saltdeck_Zone zone) {
  return {.zone = zone, .kind = saltdeck_FindingKind_whole};
}

inline Finding found_damaged(saltdeck_Zone zone) {
  return {.zone = zone, .kind = saltdeck_FindingKind_damaged};
}

struct Inspection {
  int64_t age_years = 0;
  Plan past_work{};  // its years count from opening day
  std::vector<Finding> findings{};
};

// One floor of a garage. It keeps a copy of its survey, and several threads may use it at once.
class Deck {
public:
  Deck(const Survey &survey, const saltdeck_Conditions &conditions)
      : deck_(open(saltdeck_try_Deck_new, survey, conditions)) {}

  // Replays the past once. Plans, forecasts and cores then count from today.
  Deck(const Survey &survey, const saltdeck_Conditions &conditions, const Inspection &inspection)
      : deck_(inspect(survey, conditions, inspection)) {}

  Result<saltdeck_YearEnd> today() const {
    return Result<saltdeck_YearEnd>(saltdeck_try_Deck_today, &deck_->ok);
  }

  Result<saltdeck_Core> core_today(int64_t cell) const {
    return Result<saltdeck_Core>(saltdeck_try_Deck_core_today, &deck_->ok, cell);
  }

  Result<saltdeck_Meltwater> meltwater() const {
    return Result<saltdeck_Meltwater>(saltdeck_try_Deck_meltwater, &deck_->ok);
  }

  Result<saltdeck_Forecast> forecast(const Plan &plan, int64_t years) const {
    const saltdeck_Plan lent = lend(plan);
    return Result<saltdeck_Forecast>(saltdeck_try_Deck_forecast, &deck_->ok, &lent, years);
  }

  std::vector<saltdeck_Outcome> compare(const std::vector<Plan> &plans, int64_t years) const {
    std::vector<saltdeck_Plan> lent;
    for (const Plan &plan : plans) lent.push_back(lend(plan));
    const saltdeck_PlanSlice slice{.data = lent.data(), .size = lent.size()};
    const Result<saltdeck_OutcomeList> ranked(saltdeck_try_Deck_compare, &deck_->ok, slice, years);
    return {ranked->data, ranked->data + ranked->size};
  }

  Result<saltdeck_CoreList> cores(int64_t cell, const Plan &plan, int64_t years) const {
    const saltdeck_Plan lent = lend(plan);
    return Result<saltdeck_CoreList>(saltdeck_try_Deck_cores, &deck_->ok, cell, &lent, years);
  }

private:
  // The library never changes or frees a list whose capacity is 0.
  template <class List, class Item> static List as_list(const std::vector<Item> &vector) {
    return {.data = const_cast<Item *>(vector.data()), .size = vector.size(), .capacity = 0};
  }

  static saltdeck_Plan lend(const Plan &plan) { return {as_list<saltdeck_TreatmentList>(plan)}; }

  static Result<saltdeck_DeckOrBadSurvey> inspect(const Survey &survey,
                                                  const saltdeck_Conditions &conditions,
                                                  const Inspection &inspection) {
    std::vector<saltdeck_Finding> findings;
    for (const Finding &finding : inspection.findings) {
      const auto readings = as_list<saltdeck_ReadingList>(finding.readings);
      findings.push_back({.zone = finding.zone, .kind = {.kind = finding.kind, .salt = readings}});
    }

    const saltdeck_Inspection lent{.age_years = inspection.age_years,
                                   .past_work = lend(inspection.past_work),
                                   .findings = as_list<saltdeck_FindingList>(findings)};
    return open(saltdeck_try_Deck_with_inspection, survey, conditions, &lent);
  }

  template <class Function, class... Rest>
  static Result<saltdeck_DeckOrBadSurvey> open(Function *function, const Survey &survey,
                                               const saltdeck_Conditions &conditions, Rest... rest) {
    const saltdeck_Survey lent{.grid = survey.grid,
                               .thickness_mm = survey.thickness_mm,
                               .cells = as_list<saltdeck_CellList>(survey.cells),
                               .spaces = as_list<saltdeck_SpaceList>(survey.spaces)};
    Result<saltdeck_DeckOrBadSurvey> deck(function, &lent, &conditions, rest...);
    if (deck->kind == saltdeck_DeckOrBadSurvey_ok) return deck;

    const Result<saltdeck_Text> reason(saltdeck_try_explain, &deck->failed);
    throw Error(std::string(reason->data, reason->size));
  }

  Result<saltdeck_DeckOrBadSurvey> deck_;
};

}  // namespace saltdeck
