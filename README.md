# Salt in the Parking Deck
A library for C++ that follows road salt from parked cars into a garage floor over decades. It runs meltwater toward low spots, soaks the salt downward, and grows rust until the surface breaks away. It ranks plans for washing, sealing and patching by when the steel begins to rust, and groups each year's damage into repair jobs, with the parking spaces that each would close. A forecast can begin on opening day, or from an inspection of an old garage.

## Building it
You need Stet, and gcc or clang with C++20.
```sh
stet build saltdeck.stet --lib c -o dist/c
(cd dist/c && cc -O2 -c saltdeck_rt.c saltdeck_try.c && ar rs libsaltdeck.a saltdeck_rt.o saltdeck_try.o)
c++ -std=c++20 -O2 -Idist/c -Ihosts/cpp hosts/cpp/planner.cpp dist/c/libsaltdeck.a -pthread -o dist/planner
dist/planner
```
To ship it, write `release` in place of `build`. That proves the claims first, and only then does the header call them proved.

The planner is a small caller that compares five plans for a sample floor, and prints [this report](hosts/cpp/planner.txt). `test/hosts.sh` runs the C++ tests, `test/pace.sh` the checks on speed, and `test/warnings.sh` those on your compiler's warnings.

## Calling it
Compile this in place of planner.cpp.
```cpp
#include <iostream>
#include "saltdeck.hpp"
using namespace saltdeck;

int main() {
  // Three 1 m cells, with steel 40 mm down. A space covers the two that slope to a low spot.
  Survey survey{.grid = {.columns = 3, .rows = 1, .cell_mm = 1000}, .thickness_mm = 180};
  for (double height_mm : {20, 10, 0}) survey.cells.push_back(floor_cell(height_mm, 40));
  survey.spaces = {{.cars_per_day = 0.2}};
  survey.cells[0].space = survey.cells[1].space = some(0);

  saltdeck_Conditions conditions = saltdeck_typical_conditions();
  conditions.steel.threshold_ppm = 400;
  const Deck deck(survey, conditions);

  const std::vector<Plan> plans{{}, {every(1, wash(80))}, {every(5, seal(95, 15)), every(10, patch(25))}};
  for (const saltdeck_Outcome &outcome : deck.compare(plans, 40)) {
    if (!outcome.first_rust_month.is_some) continue;
    std::cout << "plan " << outcome.plan << " rusts in month " << outcome.first_rust_month.value << "\n";
  }

  const auto forecast = deck.forecast(plans[0], 40);
  for (const saltdeck_Repair &repair : items(items(forecast->years).back().repairs)) {
    std::cout << repair.area_m2 << " m2 to repair, closing " << repair.closed_spaces.size << " space\n";
  }
}
```

| A `Deck`'s call | Returns |
|-|-|
| `compare(plans, years)` | Each plan's outcome, with the latest first rust first |
| `forecast(plan, years)` | Each year's damaged cells, repairs and closed spaces, and when each cell first rusts |
| `cores(cell, plan, years)` | One cell's salt by depth in each year, to set beside real cores |
| `today()` | Today's damaged cells, repairs and closed spaces, as year 0 |
| `core_today(cell)` | One cell's salt by depth today |
| `meltwater()` | Where a winter day's water dries, drains or stands |

A Deck is one floor. Results free themselves, and bad input throws `saltdeck::Error`. The generated dist/c/saltdeck.h gives each field's meaning, unit and range.

Take care with these inputs:
- **Heights.** Give them as finely as you have them, since [rounding can move an answer](#how-far-the-survey-can-move-an-answer). Level floor that leads to a drain or a drop counts as sloping. Heights aren't smoothed, so floor that's truly dead level is taken to drain, and a hollow that rounding erased is lost.
- **Diagonal curbs.** Water crosses a raised diagonal line that's one cell thick. Survey such a curb as walls, or two cells thick.
- **Sealers.** A sealer's percentage is of the rate at which salt enters. A data sheet's percentage can mean more, such as a share of all the salt over years. On a lightly used cell, a 90% sealer that's renewed yearly keeps out 61% over ten years.

## An old garage
Give a Deck an inspection: its age, its past work and what you found. It replays the past once and corrects the result by the findings, and that's *today*. Plans, forecasts and cores then count their years and months from today, and age plus years can be up to 1,000. Add this to the `main` above.
```cpp
  const auto cell = [](int64_t column) {
    return saltdeck_Zone{.first_column = column, .first_row = 0, .last_column = column, .last_row = 0};
  };

  const Inspection inspection{
      .age_years = 25,
      .past_work = {in_year(10, seal(90, 8))},  // ten years from opening day
      .findings = {found_salt(cell(1), {{10, 3000}, {30, 900}, {50, 100}}),  // {mm, ppm}
                   found_whole(cell(2)), found_damaged(cell(0))}};
  const Deck old_deck(survey, conditions, inspection);

  const auto today = old_deck.today();
  std::cout << today->damaged_m2 << " m2 is damaged today\n";
  for (const saltdeck_Outcome &outcome : old_deck.compare(plans, 20)) {
    std::cout << "plan " << outcome.plan << " has " << outcome.rusted_m2_years << " m2-years of rust, and "
              << outcome.newly_rusted_m2 << " m2 newly rusted\n";
  }
```

| Findings, in the order that they apply | What each does to the floor in its zone |
|-|-|
| `found_salt(zone, readings)` | Sets each layer's salt from the line between the readings, or the most where findings overlap. If the steel's salt then passes the threshold, the cell keeps its rust, or is half gone if it had none. Otherwise it's sound |
| `found_whole(zone)` | Makes a damaged cell half gone |
| `found_damaged(zone)` | Makes the cell damaged until it's patched, whatever its salt |

Rust that's there today has its first rust in month 0. So on a rusted deck every plan ties on that, and they're ranked by rusted area. `newly_rusted_m2` says how much of the floor that's sound today goes on to rust.

An inspection has these limits:
- **A past patch cuts only what the replay has as damaged.** A record can't say whether all of its zone was cut or only the broken parts. So a plain `patch(25)` skips, with no warning, each cell that the replay hasn't broken by that year, and floor that you really patched can be reported damaged today. Record such a patch as shown below.
- **Half gone is a guess.** It means half the rust that breaks the surface. Neither a core nor a sounding measures rust, so such a cell may really break much sooner or later.
- **The last reading holds to the underside.** If your deepest reading is still salty, the whole slab below it is taken to be as salty. Likewise the first reading holds up to the surface.
- **Findings correct only their own zones.** A core says nothing about the next cell, and doesn't calibrate the conditions. Give it a zone as large as the floor that it stands for.
- **The past uses the same survey and conditions.** A surveyed crack is there from opening day, and stays closed if past work patches its cell.

To record a patch that was really cut, give it the zone that was cut and a salt limit of 0.
```cpp
  const Inspection patched{.age_years = 30,
                           .past_work = {within(cell(1), in_year(20, patch(25, some(0))))}};
```
That cuts each cell of the zone that has any salt at its steel, damaged or not. It still skips one where no salt had reached the steel by then.

## A cap on closed spaces
The repair rules can take a *cap*, which is the most spaces that one repair may close. Set it before you make the Deck.
```cpp
  conditions.repairs.max_closed_spaces = some(4);
```
It has to be 1 or more, and the typical conditions have none. It applies to today's report and to every year's, and changes no rust date, core or ranking, nor what a plan patches.

Damage is first grouped into jobs as usual, and a job that's within the cap stays as it is. One that's over it is split. Its cells are taken in rising order, and each goes in the earliest part that would still be within the cap, or else opens a new one. A part's cells needn't touch, and parts of different jobs are never mixed. Each part is a repair like any other, and repairs are listed in the order of their first cells. Parts may close the same space, so count from the year's list, which a cap doesn't change.

**One cell can be over the cap by itself.** With a cap of 1 and the typical clearance, damage beside the line between two spaces closes both. Such cells still have to be repaired. Those in one job that close exactly the same spaces share one repair, even if they don't touch. It takes no other cell, and lists all that they close. No other repair is ever over the cap.

Set just that field, as above. `conditions.repairs = {…}` makes 0 of any field that it leaves out, so naming only the cap loses the gap and the clearance. g++ warns of that under `-Wextra`, and also of older code that leaves out the cap. To mend that code, add `.max_closed_spaces = {}`.

## The model
- **Water** drips evenly over each space. **Each cell shares its water among all the lower cells of the eight around it, in proportion to how steeply the floor falls to each.** So it spreads, and on average follows the true fall at any angle to the grid. Over level floor it heads for the nearest way down, without spreading. Some dries as it goes and leaves its salt, at the rate that gives the conditions' average run in every direction. A pond grows until it dries as fast as it's fed, or spills.
- **Salt** lies loose on the surface until it soaks in, is tracked off or is washed away. Inside, it diffuses through 5 mm layers by Fick's law, faster under a crack.
- **Rust** begins when salt at the steel passes the threshold, and grows faster under wetter floor. Deeper cover takes more rust to break.
- **Work** may overlap. Each coat of sealer wears on its own, and the one that then blocks most protects the cell. Of the patches that apply to a cell in a year, the deepest is cut.

The typical conditions are plausible round numbers, and haven't been fitted to a real garage. Calibrate them against your own cores before you budget by the dates. [NOTES.md](NOTES.md) has the finer rules.

## How far the survey can move an answer
These figures were measured under the typical conditions, and aren't bounds.

**Rounding** makes the water uneven, so the first rust comes sooner and less floor is damaged later. This is the most that it moved any of 25 flat floors of 20 m by 12 m, with falls of 1 to 2% one way and 0.1 to 0.5% the other. With exact heights they first rust in about month 215.

| Cells | Heights to 1 mm | To 2 mm | To 5 mm |
|-|-|-|-|
| 500 mm | 20 months sooner, 5% less damage in year 40 | 43 months, 17% | 58 months, 27% |
| 250 mm | 45 months, 18% | 66 months, 25% | 131 months, 82% |
| 100 mm | 71 months, 32% | 130 months, 82% | 130 months, 82% |

Among 300 more such floors with random falls, on 250 mm cells, 1 mm moved the first rust by up to 57 months. Keep the rounding well under the fall across one cell. Once it's more than that, the floor becomes level terraces, and water crosses those in streaks. So with rounded heights, larger cells are safer. Where the first rust is in a pond or a soaked gutter, it barely moves: the planner's floor has month 76 with any of these roundings.

**Cell size** matters little on open floor. With exact heights and cells from 500 mm down to 50 mm, a flat floor's first rust moved by 3 months, and its damage in year 40 by 9%. A dish's damage moved by 4% in year 25, and 12% in year 40. It matters more where water gathers in a line, along a curb or a gutter, since that stream is narrower on smaller cells. Along a curb that the floor falls toward at 0.5%, rust begins in month 138 on 500 mm cells, 105 on 250 mm and 88 on 100 mm. The planner's floor has gutters, and its damage in year 25 goes from 88 m2 on 500 mm cells to 71 m2 on 50 mm.

## What's proved
These hold for every call that returns. That a call does return is only tested.
- **Threshold.** A cell that's rusting or damaged today has its first rust in month 0. Any other first rusts in the first month that ends with more than the supplied threshold of salt at its steel. That salt is read at the cell's surveyed depth, to within 1 ppb of the line between the nearest layers' middles. A cell has rust exactly when its core's peak has passed the threshold. The exception is a cell that's found damaged, which stays damaged until a patch is due on it. No cell is damaged in a year before its first rust. How much salt reaches each layer, how fast rust grows and how much of it breaks the surface are only tested.
- **Sealing.** Sealing or washing leaves every layer's salt as it was. From today on, under any plan, the total salt inside a cell falls only in a year when the cell is patched. That takes a patch that's due on it, and either damage or more salt than the patch's limit. How much a sealer or a wash helps is only tested.
- **One repair.** Each report, for today or for a year, lists exactly the cells whose cores show damage, once each. Today's includes every floor cell that's found damaged. Each listed cell is in exactly one repair, and no other cell is in any. A repair's area and bounds are those of its cells.
- **Jobs.** Two damaged cells share a job exactly when a chain of damaged cells links them, each within the joining gap of the next. Each repair is a whole job, or a part of one job that's over the cap.
- **Counted once.** A repair closes exactly the spaces that it's in or that are less than the clearance away, and lists each once. A year lists once each space that any of its repairs closes, and no other.
- **Cap.** A repair is over the cap only if each of its cells alone closes all the spaces that it lists. Which part a cell goes in is only tested, so it isn't proved that such cells do share a repair, or that a job is cut no finer than the rule says. That a cap changes no rust date, core or ranking is also only tested.
- **Ranking.** `compare` returns each plan once, with the first rust, the totals and the newly rusted area of its own forecast. No rust comes before late rust, and late before early. A tie goes to less rust over the years, counted in whole cells, and then to the caller's order.
- **The past.** A cell that no finding covers is today just as its past work has left it, with the same salt, rust, crack and coats. That it then goes on exactly as from opening day is only tested.
- **Water.** The total that drips is what the cars bring, rounded to a microlitre for each space, and all of it dries, drains or stands. No amount is negative, none dries on a wall, no cell dries more than a day's depth (rounded up to a microlitre), and none drains from a deck without drains. Where it lands, which way it runs and how far, and so how much dries, drains or stands, are only tested.
- **Surveys.** A survey whose numbers are in range is accepted exactly when it has a cell for each place in its grid, each floor cell's steel is inside the slab, and each space is listed, has a cell and has no wall.
- **Inspections.** An inspection whose numbers are in range is accepted exactly when all of its zones are on the deck, and each salt finding has readings whose depths rise strictly and aren't below the slab.

The next four are each proved of one step of the work, and not of the answers that a Deck returns. That the step is given the right input, and that its result is used, is only tested.
- **Patches.** When a cell is patched, a layer loses its salt exactly when a patch reaches it that applied to the cell as the year began.
- **Coats.** A cell's coats wear evenly, and together block the percentage that the best of them does in that month. Sealing adds a coat, a patch removes them all, and nothing else removes any. It's only tested that none works on a damaged cell, and that a forecast ignores the order of patches and sealers.
- **Findings.** One finding's readings give each layer the value on their line, rounded down to a ppb. When a cell is corrected, only measured salt changes its layers or its peak, and nothing changes its loose salt, crack or coats. It's left damaged if it's found so. Otherwise it's left damaged exactly when it was damaged, isn't found whole and still has a peak over the threshold. It's only tested that a salt or whole finding takes effect on the cells of its zone, that overlapping salt findings give each layer the most, and how much rust a corrected cell has.
- **Level floor.** No pond starts on a cell that reaches a drain or a drop over level floor. Water runs on from it, unless a pond from elsewhere has covered it. How much it holds back, which way the rest goes, and that other level floor does hold a puddle are only tested.

## What's only tested
| Part | Checked against |
|-|-|
| Diffusion | The exact solution of Fick's law |
| Salt from meltwater, cracks, rust, sealers, washes, patches and their order in a year | A plain model of one cell, on random materials and schedules, and worked examples. The model uses the library's own diffusion |
| The order of a plan's patches and sealers | The same cell under the shuffled plan, on random schedules |
| Findings, and their order | The plain model on random inspections, shuffled findings, random decks and worked examples |
| Going on from today without findings | The same deck from opening day under the same work, on random floors and plans |
| Slopes and ponds | Worked examples, and a sample floor with rounded heights. On random floors, water spreads as a plain model does, crosses no wall, climbs only from soaked floor, and stands only where it can neither dry nor drain |
| Which way water runs, and how far | The true fall and the average run on planes at any angle, and the run on level floor. Forecasts of planes, a dish and a band of parking, with several roundings, cell sizes and angles |
| The order of cells, repairs and spaces in their lists | Brute-force versions on random decks, and examples |
| Which part each cell goes in, and that a cap changes nothing but the repairs | Trying every part in turn, and the same deck with no cap, on random decks. No job closes the same spaces twice. Worked examples |
| Calls return | Random conditions, the ends of the ranges, and decks of 100,000 cells |
| Plans with many zones or coats, wide repair rules, caps, and level or pitted floors stay quick | The time for the same deck with no plan, the typical rules and its slopes |
| A long past and many findings stay quick | The time for the same plans on a new deck, and for the same deck with no findings |
| The C++ header, and threads that share a Deck | The C++ tests. A careless caller is still warned, and no header changes its warnings |

## What's checked at run time
The ranges of inputs, that a plan's zones are on the deck, that age plus years is at most 1,000, that a core is taken from floor, and indexes and overflow. A call that breaks one of those throws. Even a wall's unused height and cover have to be in range.

## Speed
On four cores, a 50-year forecast takes about 2 s for 100,000 cells, even with thousands of small zones in the plan or repair rules that span the floor. A million take 15 to 20 s and about 1 GB, or 200 MB more if they're all sealed. Each treatment that's due on a cell adds a little, so twenty coats or washes on every cell in every year take about twice as long as none.

Making a Deck takes 0.1 to 0.3 s for 100,000 cells, smooth or rough, and 2 to 6 s for a million.

A cap adds little, even if one job spans a million cells or the clearance spans the floor. A wide clearance that falls short of that costs more, since it makes thousands of repairs that each have a long list of spaces in every year. On 100,000 cells that are all damaged, 50 m took twice the time and memory of no cap. On a million, lists of 10,000 spaces took 70 s and 18 GB. `compare` pays this too, though a cap changes none of its answers.

An inspected Deck pays for its past once, when it's made, at about the cost of a forecast of as many years. Thousands of small findings add next to nothing. It keeps today's cells, so a million need about 2 GB during a forecast.
