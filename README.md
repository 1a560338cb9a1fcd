# Salt in the Parking Deck
Every winter, cars drip salty slush onto a garage's floors. This library tells a C++ program where and when that salt will rust the steel inside a floor and break its surface. It ranks plans for washing, sealing and patching by how long they hold off the rust. For each year it proposes repairs, and lists the parking spaces that each would close. A forecast can begin on opening day, or from an inspection of an old garage.

Read its [limits](#limits) before you budget by its dates. Some of its rules are [proved](#whats-proved), and the rest are [only tested](#whats-only-tested).

## Comparing plans for a floor
You need Stet, and gcc or clang with C++20. First build the library.
```sh
stet build saltdeck.stet --lib c -o dist/c
(cd dist/c && cc -O2 -c saltdeck_rt.c saltdeck_try.c && ar rs libsaltdeck.a saltdeck_rt.o saltdeck_try.o)
```
To ship it, write `release` in place of `build`. Only that runs the proofs.

A `Survey` describes a floor as a grid of square cells, and a `Deck` is that floor under some weather and materials. Save this program as dist/example.cpp.
```cpp
#include <iostream>
#include "saltdeck.hpp"
using namespace saltdeck;

int main() {
  // Three 1 m cells, with steel 40 mm down. A space covers the two that slope to a low spot.
  Survey survey{.grid = {.columns = 3, .rows = 1, .cell_mm = 1000}, .thickness_mm = 180};
  for (double height_mm : {20, 10, 0}) survey.cells.push_back(floor_cell(height_mm, 40));
  survey.spaces = {{.cars_per_day = 0.2}};
  survey.cells[0].space = survey.cells[1].space = some(0);

  saltdeck_Conditions conditions = saltdeck_typical_conditions();
  conditions.steel.threshold_ppm = 400;
  const Deck deck(survey, conditions);

  // Do nothing, wash off 80% of the loose salt each year, or seal and patch.
  const std::vector<Plan> plans{{}, {every(1, wash(80))}, {every(5, seal(95, 15)), every(10, patch(25))}};
  for (const saltdeck_Outcome &outcome : deck.compare(plans, 40)) {
    if (!outcome.first_rust_month.is_some) continue;
    std::cout << "Plan " << outcome.plan << " rusts in month " << outcome.first_rust_month.value << ".\n";
  }

  const auto forecast = deck.forecast(plans[0], 40);
  for (const saltdeck_Repair &repair : items(items(forecast->years).back().repairs)) {
    std::cout << "Left alone, it needs a repair of " << repair.area_m2 << " m2, which closes "
              << repair.closed_spaces.size << " space.\n";
  }
}
```
Then compile and run it, as you can each example on this page.
```sh
c++ -std=c++20 -O2 -Idist/c -Ihosts/cpp dist/example.cpp dist/c/libsaltdeck.a -pthread -o dist/example
dist/example
```
```text
Plan 2 rusts in month 121.
Plan 1 rusts in month 91.
Plan 0 rusts in month 82.
Left alone, it needs a repair of 2 m2, which closes 1 space.
```
[The planner](hosts/cpp/planner.cpp) is a larger example. It compares five plans for a sample floor, and prints [this report](hosts/cpp/planner.txt).

| A `Deck`'s call | Returns |
|-|-|
| `compare(plans, years)` | Each plan's outcome, with the latest first rust first |
| `forecast(plan, years)` | Each year's damaged cells, repairs and closed spaces, and when each cell first rusts |
| `cores(cell, plan, years)` | One cell's salt by depth in each year, to set beside real cores |
| `today()` | Today's damaged cells, repairs and closed spaces, as year 0 |
| `core_today(cell)` | One cell's salt by depth today |
| `meltwater()` | Where a winter day's water dries, drains or stands |

Results free themselves, and bad input throws `saltdeck::Error`. The generated dist/c/saltdeck.h gives each field's meaning, unit and range.

## An old garage
An inspection gives a Deck its age, its past work and what you found. The Deck replays the past once and corrects the result by the findings, and that's *today*. Plans, forecasts and cores then count their years and months from today.
```cpp
#include <iostream>
#include "garage.hpp"  // the planner's sample floor
using namespace saltdeck;

int main() {
  // A zone is {first_column, first_row, last_column, last_row}, and a reading is {mm, ppm}.
  const Inspection inspection{
      .age_years = 20,
      .past_work = {in_year(10, seal(90, 8)),  // Past years count from opening day.
                    within({0, 0, 39, 19}, in_year(18, patch(25, some(0))))},
      .findings = {found_salt({40, 0, 79, 19}, {{10, 3000}, {30, 900}, {50, 100}}),
                   found_whole({0, 48, 39, 67}), found_damaged({120, 10, 123, 13})}};
  const Deck deck(sample_garage(4, 250), saltdeck_typical_conditions(), inspection);

  const auto today = deck.today();
  std::cout << today->damaged_m2 << " m2 is damaged today.\n";
  for (const saltdeck_Outcome &outcome : deck.compare({{}, {every(5, seal(95, 15))}}, 20)) {
    std::cout << "Plan " << outcome.plan << " has " << outcome.rusted_m2_years
              << " m2-years of rust, and " << outcome.newly_rusted_m2 << " m2 newly rusted.\n";
  }
}
```
```text
29.5625 m2 is damaged today.
Plan 1 has 4061.62 m2-years of rust, and 164.938 m2 newly rusted.
Plan 0 has 4342 m2-years of rust, and 197.875 m2 newly rusted.
```
Rust that's there today has its first rust in month 0. So on a rusted deck every plan ties on that, and they're ranked by rusted area. `newly_rusted_m2` says how much of the floor that's sound today goes on to rust.

Findings apply in the order of this table. A cell is *half gone* when it has half the rust that breaks the surface.

| Finding | What it does to the floor in its zone |
|-|-|
| `found_salt(zone, readings)` | It sets each layer's salt from the line between the readings, or the most where findings overlap. If the steel's salt then passes the threshold, the cell keeps its rust, or is half gone if it had none. Otherwise it's sound. |
| `found_whole(zone)` | It makes a damaged cell half gone. |
| `found_damaged(zone)` | It makes the cell damaged until it's patched, whatever its salt. |

## Repairs, and a cap on closed spaces
Damaged cells that lie within the joining gap of each other form a *job*, and a job is usually one *repair*. A repair closes the spaces that it's in, and those that are less than the clearance away. Two repairs may close the same space, so count spaces from the year's own list.

The *cap* is the most spaces that one repair may close. It has to be 1 or more, and the typical conditions have none.
```cpp
#include <iostream>
#include "garage.hpp"
using namespace saltdeck;

int main() {
  saltdeck_Conditions conditions = saltdeck_typical_conditions();
  for (const saltdeck_IntOrNone cap : {saltdeck_IntOrNone{}, some(4)}) {
    conditions.repairs.max_closed_spaces = cap;
    const auto today = Deck(sample_garage(4, 250), conditions, {.age_years = 20}).today();
    std::cout << (cap.is_some ? "With a cap of 4" : "With no cap") << ", the repairs close";
    for (const saltdeck_Repair &repair : items(today->repairs)) std::cout << " " << repair.closed_spaces.size;
    std::cout << " spaces, and " << today->closed_spaces.size << " between them.\n";
  }
}
```
```text
With no cap, the repairs close 5 4 3 0 spaces, and 12 between them.
With a cap of 4, the repairs close 3 4 3 0 2 spaces, and 12 between them.
```
Set just that field, as above. `conditions.repairs = {…}` makes 0 of any field that it leaves out, so naming only the cap loses the gap and the clearance. g++ warns of that under `-Wextra`.

A job that's over the cap is split into several repairs, whose cells needn't touch. The cap applies to today's report and to every year's. It changes no rust date, core or ranking, nor what a plan patches, nor a year's list of spaces.

**One cell can be over the cap by itself.** With a cap of 1 and the typical clearance, damage beside the line between two spaces closes both. Such cells in one job share a repair if they close exactly the same spaces, and it takes no other cell. No other repair is ever over the cap.

## The model
- **Water** drips evenly over each space. Each cell shares its water among all the lower cells of the eight around it, in proportion to how steeply the floor falls to each. Over level floor it heads for the nearest way down, without spreading. Some dries as it goes, and leaves its salt. A pond grows until it dries as fast as it's fed, or spills.
- **Salt** lies loose on the surface until it soaks in, is tracked off or is washed away. Inside, it diffuses through 5 mm layers by Fick's law, and faster under a crack.
- **Rust** begins when salt at the steel passes the threshold, and grows faster under wetter floor. Deeper cover takes more rust to break.
- **Work** may overlap. Each coat of sealer wears on its own, and the one that then blocks most protects the cell. Of the patches that apply to a cell in a year, the deepest is cut.

[NOTES.md](NOTES.md) has the finer rules.

## Limits
### The conditions and the survey
- **The typical conditions haven't been fitted to a real garage.** They're plausible round numbers, so calibrate them against your own cores.
- **A sealer's percentage is of the rate at which salt enters.** A data sheet's percentage can mean more, such as a share of all the salt over years. On a lightly used cell, a 90% sealer that's renewed yearly keeps out 61% over ten years.
- **Heights aren't smoothed.** Level floor that leads to a drain or a drop counts as sloping. So floor that's truly dead level is taken to drain, and a hollow that rounding erased is lost.
- **Water crosses a raised diagonal line that's one cell thick.** Survey such a curb as walls, or two cells thick.

### Rounded heights and cell size
These figures were measured under the typical conditions, and aren't bounds.

**Give heights as finely as you have them.** On a flat floor, rounding brings the first rust sooner and lessens the later damage. This is the most that it moved any of 25 floors that fall 1 to 2% one way and 0.1 to 0.5% the other, and first rust in about month 215.

| Cells | Heights to 1 mm | To 2 mm | To 5 mm |
|-|-|-|-|
| 500 mm | 20 months sooner, 5% less damage in year 40 | 43 months, 17% | 58 months, 27% |
| 250 mm | 45 months, 18% | 66 months, 25% | 131 months, 82% |
| 100 mm | 71 months, 32% | 130 months, 82% | 130 months, 82% |

Among 300 more floors on 250 mm cells, 1 mm moved it by up to 57 months. Keep the rounding well under the fall across one cell, or the floor becomes level terraces that water crosses in streaks. So with rounded heights, larger cells are safer. A first rust that's in a pond or a soaked gutter barely moves.

**Rounding can also raise the damage.** At 5 mm, the planner's floor has 98 m2 damaged in year 25, against 84 with exact heights.

**Cell size matters most where water gathers in a line,** since that stream is narrower on smaller cells. Along a curb that the floor falls toward at 0.5%, rust begins in month 138 on 500 mm cells, 105 on 250 mm and 88 on 100 mm. The planner's floor has gutters, and its damage in year 25 goes from 88 m2 on 500 mm cells to 71 m2 on 50 mm. Open floor moves less. Over those sizes, with exact heights, a flat floor's first rust moved by 3 months, and its damage in year 40 by 9%. A dish's damage moved by 4% in year 25, and 12% in year 40.

### Inspections
- **A past patch cuts only what the replay has as damaged.** So a plain `patch(25)` skips, with no warning, each cell that the replay hasn't broken by that year, and floor that you really patched can be reported damaged today. To record a patch that was really cut, give it its zone and a salt limit of 0, as the example does with `patch(25, some(0))`. That cuts each cell that has any salt at its steel, but still skips one that had none by then.
- **Half gone is a guess.** Neither a core nor a sounding measures rust, so such a cell may really break much sooner or later.
- **A cell can break later than one that's a year younger,** under the same findings. A cell that's rusting in the replay keeps that rust, while a sound or a broken one is guessed to be half gone. Take one 1 m cell with 40 mm of cover and 0.05 cars a day. It's found whole, with 3,000, 1,200 and 100 ppm at 10, 40 and 80 mm. At ages 13, 14, 20 and 21, it breaks in years 4, 7, 1 and 4.
- **A reading at the steel's own depth can end up on the other side of the threshold,** because the steel's salt is read from the 5 mm layers. Take 40 mm of cover and the typical threshold of 500 ppm. Readings of 2,000, 400 and 100 ppm at 30, 40 and 50 mm give 562.5 ppm, so the cell is rusting. Readings of 520, 520 and 100 give 467.5, so it's sound.
- **The last reading holds to the underside.** If your deepest reading is still salty, the whole slab below it is taken to be as salty. Likewise the first reading holds up to the surface.
- **Findings correct only their own zones.** A core says nothing about the next cell, and doesn't calibrate the conditions. Give it a zone as large as the floor that it stands for.
- **The past uses the same survey and conditions.** A surveyed crack is there from opening day, and stays closed if past work patches its cell.

### Time and memory
- **A 50-year forecast takes about 2 s for 100,000 cells,** on four cores, even with thousands of small zones in the plan or repair rules that span the floor. A million take 15 to 20 s and about 1 GB, or 200 MB more if they're all sealed. Twenty coats or washes on every cell in every year take about twice as long as none.
- **Tens of thousands of scattered repairs slow a forecast.** On a million cells, 50,000 or more repairs a year took 36 s with 3,200 spaces, and 62 s with 12,000.
- **A result that's kept holds its call's working memory,** so copy out what you want to keep, and let the result go. Fifty of today's reports on 108,800 cells took 2 GB.
- **Making a Deck takes 0.1 to 0.3 s for 100,000 cells,** smooth or rough, and 2 to 6 s for a million. An inspected Deck also pays once for its past, at about the cost of a forecast of as many years. Thousands of small findings add next to nothing. It keeps today's cells, so a million need about 2 GB during a forecast.
- **A cap is costly under a wide clearance that doesn't span the floor.** That makes thousands of repairs that each have a long list of spaces in every year. On 100,000 cells that are all damaged, 50 m took twice the time and memory of no cap. On a million, lists of 10,000 spaces took 70 s and 18 GB. `compare` pays this too, though a cap changes none of its answers. Otherwise a cap adds little, even if one job spans a million cells.

## What's proved
These hold for every call that returns.
- **Threshold.** A cell that's rusting or damaged today has its first rust in month 0. Any other first rusts in the first month that ends with more than the supplied threshold of salt at its steel. That salt is read at the cell's surveyed depth, to within 1 ppb of the line between the nearest layers' middles. A cell has rust exactly when its core's peak has passed the threshold. The exception is a cell that's found damaged, which stays damaged until a patch is due on it. No cell is damaged in a year before its first rust.
- **Sealing.** From today on, under any plan, the total salt inside a cell falls only in a year when the cell is patched. That takes a patch that's due on it, and either damage or more salt than the patch's limit.
- **One repair.** Each report, for today or for a year, lists exactly the cells whose cores show damage, once each. Today's includes every floor cell that's found damaged. Each listed cell is in exactly one repair, and no other cell is in any. A repair's area and bounds are those of its cells.
- **Jobs.** Each repair is a whole job, or a part of one that's over the cap. A job is all the damaged cells that a chain links, each within the joining gap of the next.
- **Counted once.** A repair closes exactly the spaces that it's in or that are less than the clearance away, and lists each once. A year lists once each space that any of its repairs closes, and no other.
- **Cap.** A repair is over the cap only if each of its cells alone closes all the spaces that it lists.
- **Ranking.** `compare` returns each plan once, with the first rust, the totals and the newly rusted area of its own forecast. No rust comes before late rust, and late before early. A tie goes to less rust over the years, counted in whole cells, and then to the caller's order.
- **The past.** A cell that no finding covers is today just as its past work has left it, with the same salt, rust, crack and coats.
- **Water.** The total that drips is what the cars bring, rounded to a microlitre for each space, and all of it dries, drains or stands. No amount is negative, none dries on a wall, no cell dries more than a day's depth (rounded up to a microlitre), and none drains from a deck without drains.
- **Surveys.** A survey whose numbers are in range is accepted exactly when it has a cell for each place in its grid, each floor cell's steel is inside the slab, and each space is listed, has a cell and has no wall.
- **Inspections.** An inspection whose numbers are in range is accepted exactly when all of its zones are on the deck, and each salt finding has readings whose depths rise strictly and aren't below the slab.

### Proved of one step only
Each of these is proved of one step inside the library, and not of the answers that a Deck returns.
- **Sealers and washes.** Putting on a sealer, or washing, leaves every layer's salt as it was.
- **Coats.** A cell's coats wear evenly, and together block the percentage that the best of them does in that month. Sealing adds a coat, a patch removes them all, and nothing else removes any.
- **Patches.** When a cell is patched, a layer loses its salt exactly when a patch reaches it that applied to the cell as the year began.
- **Findings.** One finding's readings give each layer the value on their line, rounded down to a ppb. When a cell is corrected, only measured salt changes its layers or its peak, and nothing changes its loose salt, crack or coats. It's left damaged if it's found so. Otherwise it's left damaged exactly when it was damaged, isn't found whole and still has a peak over the threshold.
- **Level floor.** No pond starts on a cell that reaches a drain or a drop over level floor. Water runs on from it, unless a pond from elsewhere has covered it.

## What's only tested
None of this is proved, so a forecast's dates and areas rest on tests.
- **Where water goes** is checked against a plain model on random floors, and against the true answer on planes, a dish and level floor. That covers how far it runs, where it ponds, and how much dries, drains or stands.
- **How much salt reaches each layer** is checked against the exact solution of Fick's law, and a plain model of one cell.
- **How a cell ages** is checked against that model, which shares the library's diffusion. That covers how fast rust grows and breaks the surface, how much a sealer or a wash helps, that no coat works on a damaged cell, and what findings do to their zones, alone or overlapping.
- **Which repair a cell goes in under a cap** is checked by trying every part in turn. That covers cells over the cap sharing a repair, and a job being cut no finer than the rule says.
- **What should make no difference** is checked on random decks. A cap changes only the repairs, and the order of patches, sealers or findings changes nothing. Without findings, a deck goes on from today as from opening day.
- **The rest** has examples and random inputs. The single steps above get the right input, and their results are used. Lists are in order, calls return, awkward decks stay quick, and threads can share a Deck. The C++ header and this page's examples work.

Some things are checked on every call, which throws if one fails. Inputs have to be in range, even a wall's unused height and cover. A plan's zones have to be on the deck, a core has to come from floor, and age plus years can't pass 1,000. No index may be out of range, and no number may overflow.

`stet prove` runs the proofs, and `stet test --scripts` runs all the tests. [AGENTS.md](AGENTS.md) says where the code and its tests live.
