# Reviews

## 2027-01-08, at 9a4afde
I found no wrong answer, and one bug of time and memory, under unusual settings.

### What I tried
All of it went through saltdeck.hpp, from C++ callers that aren't committed.
- 20,000 random inspected decks with caps, with square, angled and scattered spaces, and with gaps and clearances on either side of a cell's size. Every report's repairs and closed spaces matched a brute-force model. The cap changed nothing else, nor did shuffling findings, patches and sealers. Cores went on from today as from opening day, and tied plans kept their order.
- 630,000 random floors with ponds, walls and level ground. None hung or threw. On 6,000 random bays, an extra wash or sealer never brought the first rust sooner.
- Caps of 0, -1 and the ends of int64_t, NaNs, bad kinds, bad zones, a deck of walls, and ages of 999 and 1,000. Each was refused or accepted as it should be.
- Results that outlive their Deck, a Deck that outlives its survey, eight threads on one Deck, a fork, repeated calls for leaks, and README.md's examples.
- Times with and without a cap, on up to a million cells.

### Bug: a small cap with a floor-wide clearance runs out of memory on an old deck
**Input.** `sample_garage(150, 500)` from garage.hpp, which has 102,000 cells and 1,200 spaces. The conditions are typical, but with `clearance_mm = 10'000'000`, as pace.cpp has for an operator who shuts the floor for any repair, and a cap of 4. The plan is empty.

**Right answer.** The ticket says that a forecast with a cap is about as quick as one without. README.md makes an exception of this case, but puts it at "20 s and 8 GB for 100,000 cells".

**What it did.** That figure is for a new deck, over 50 years. The cost is about 1 GB for each year in which the whole floor is damaged. `compare` pays it too, though it returns no repairs and a cap changes none of its answers.

| Deck | Call | No cap | Cap of 4 |
|-|-|-|-|
| All found damaged | `compare`, 10 years | 0.3 s, 0.15 GB | 14 s, 9.6 GB |
| 30 years old | `compare`, 25 years | 1.1 s, 0.18 GB | 20 s, 9.0 GB |
| All found damaged | `forecast`, 5 and 10 years | 1.7 s and 0.23 GB for 50 years | 7.5 s and 4.9 GB, and 14 s and 9.6 GB |

On a square floor of that size (102,400 cells and 1,216 spaces, all found damaged, with a clearance of 1 km), a 50-year forecast took 1.2 s with no cap. With a cap of 4 the calling program was killed, on a machine with 23 GB, and got no exception. Few users would pair these settings. With clearances of 5 m or less, a cap took at most about twice the time and memory.

### For the owner to decide
README.md or NOTES.md gives each of these rules, and the program follows them. But each could hurt a user.
1. **A repair can be over the cap.** This is NOTES.md's open question. On `sample_garage(4, 250)` at age 30, a cap of 1 turns today's 4 repairs into 1,039, of which 1,025 are single cells that close two spaces. It isn't only a cap of 1: on 250 mm cells, 4 m2 of damage where four spaces meet is 64 repairs under a cap of 2 or 3, and each closes all four. Should cells that close the same spaces share a repair?
2. **The header silences a warning that would catch a wrong cap setting.** `conditions.repairs = {.max_closed_spaces = some(4)}` also sets the gap and the clearance to 0. It compiles under `-Wall -Wextra -Werror` only because saltdeck.hpp turns off `-Wmissing-field-initializers`, which it does for the caller's own structs too. On that garage at age 20, today's report then closes 7 spaces, against 12 with README.md's way of setting the cap. Is sparing the old callers a warning worth that?
3. **A reading at the steel's own depth can be overruled,** since the steel's salt is read from the 5 mm layers. Take one dry cell with 40 mm of cover, and the typical threshold of 500 ppm. Readings (30, 2000), (40, 400) and (50, 100) give 562.5 ppm, so it's half gone today. Readings (30, 520), (40, 520) and (50, 100) give 467.5 ppm, so it's sound, and doesn't rust in 100 years. Should the readings themselves decide?
4. **A core that stops short of the steel can condemn it.** On that cell, (10, 3000) and (20, 1500) give rust today and damage in year 7. With (40, 100) and (60, 0) added, rust begins in month 40 and damage in year 17. Should such a core be refused?
5. **A tiny hollow decides the date.** In a level row of five 1 m cells, with 0.2 cars a day on the first and a drain on the last, rust begins in month 373. With the first cell 0.4 mm lower, which rounding would erase, it's month 88.
6. **Two gaps that the owner has settled are as README.md says.** A raised diagonal curb that's one cell thick let 68% of the water through to a drain. A 90% sealer that's renewed yearly kept out about 60% of the salt.

## 2027-01-08, second review, at 4b67d0d
I found two wrong answers, both in the meltwater, and both give wrong rust dates with no warning. The review above checked that the program follows its rules, so this one mostly tried floors whose true answer is known.

### What I tried
All of it went through saltdeck.hpp, from C++ callers that aren't committed. Conditions are typical and the plan is empty, unless it says otherwise.
- Flat, tilted floors at several angles, with exact, rounded and noisy heights.
- The sample garage turned, mirrored, raised to another datum, and on cells of 25 to 500 mm. With exact heights, only the cell size mattered: damage in year 30 went from 169 m2 at 500 mm to 141 m2 at 25 mm, and the first rust stayed put.
- Sweeps of one cell's cover, cars, crack and age. Deeper cover never brought rust sooner, and neither more cars nor a wider crack ever delayed it.
- Times. Noisy floors of up to 1.4 million cells took under 3 s to make a Deck. A core's cost doesn't grow with the deck, and `compare` grows in step with its plans, up to 4,000. Scattered damage is slower than README.md's 15 to 20 s for a million cells: 50,000 or more repairs a year took 36 s with 3,200 spaces, and 62 s with 12,000.
- Global Decks, Decks made and freed on different threads, refusals on several threads at once, small stacks, floating-point traps, and results kept by the thousand. The planner's report was the same under sanitizers, static linking, `-O0`, `-O3 -ffast-math -flto`, C++23 and README.md's `release` build.

### Bug 1: rounding heights to a millimetre can move the first rust by ten years
**Input.** A flat, tilted floor of 80 columns and 48 rows, with 250 mm cells, a 180 mm slab and 40 mm of cover. A cell's height is `300 - 3.75 * row - 1.25 * column`, which is a fall of 1.5% one way and 0.5% the other. The last row and the last column are drains. Rows 0 to 19 are eight spaces, numbered `column / 10`, with one car a day each. Then round it by `with_rounded_heights(survey, 1)` from garage.hpp.

**Right answer.** About the same as with exact heights. README.md says that heights "may be rounded", with two limits, and neither applies. This floor has no hollow and no level part, since even after rounding every cell is at least 3 mm above the one in the next row. Water that drips evenly on a plane runs off evenly.

**What it did.** The water gathered into streaks that are one cell wide, with dry floor between them.

| Heights | First rust | Damaged in year 20 | In year 40 | Dry cells in row 36 |
|-|-|-|-|-|
| Exact | Month 220 | 0 m2 | 148 m2 | 1 of 80 |
| Rounded to 1 mm | Month 100 | 38 m2 | 48 m2 | 63 of 80 |

It also changes what a plan is worth. `every(5, seal(95, 15))` saves 85% of 40 years' rust with exact heights, and 22% with rounded ones.

It depends on the slopes. Of 44 such floors, with falls of 1% to 2% and 0.1% to 0.4%, rounding to 1 mm brought four more than five years sooner. `sample_garage(4, 250)` is little changed at 1 mm. But at 2 mm its year 30 has 92 m2 damaged and 25 spaces closed, against 157 m2 and 19. Random errors of at most 0.25 mm in its heights give 122 m2 and 30.

### Bug 2: water that runs diagonally goes 41% too far, so rust is forecast late
**Input.** A floor of 160 by 160 cells, with the same cells, slab and cover, whose last row and column are drains. A cell is `u` metres down the slope, and its height is `-15 * u` mm. One space covers the cells with `20 <= u < 25`, and has a car a day for each 200 cells. Survey it with the slope along the grid, where `u = 0.25 * row`, and across it, where `u = 0.25 * (row + column) / sqrt(2)`.

**Right answer.** About the same first rust, since the slope, the band of parking and its use are the same. saltdeck.h says that `run_mm` is "how far a trickle runs over sloping floor before it dries, on average", and it's 10,000 here. NOTES.md's "a diagonal step counts as one" is only about finding the nearest way down over level floor.

**What it did.** Along the grid, rust begins in month 220 and damage in year 28. Across it, they're month 284 and year 34. With one dripping cell at the top of a 150 m plane, `meltwater()` shows a mean run of 10.0 m for slopes at 0, 15 and 22 degrees to the grid, and 14.1 m at 23, 30 and 45 degrees. That's so on both 250 mm and 1 m cells.

### For the owner to decide
The program follows its rules in each of these, but each could hurt a user.
1. **A patch that was really made can be ignored.** Past work patches only the cells that the replay has as damaged. Take one 1 m cell with 40 mm of cover and 0.05 cars a day, at age 30, with `in_year(20, patch(25))` on it. It's reported damaged today, as if it had never been patched. With `patch(25, some(0))`, which forces the cut, it's sound. README.md's section on old garages doesn't warn of this. Should a past patch with a zone always be cut?
2. **A sideways fall does nothing until it's 22.5 degrees off the grid.** Take bug 1's floor with exact heights, and with the last column as plain floor, so that it ends at the deck's curb. With a sideways fall of 0.62%, no water gathers along that curb, and the first rust is in month 220. With 0.63% it's month 88. A real floor would wet the curb at either. Is one of eight directions close enough to "the steepest way down"?
3. **The same findings can give a worse cell a later date.** Find item 1's cell whole, with no past work and the readings (10, 3000), (40, 1200) and (80, 100). At ages 13, 14, 20 and 21 it breaks in years 4, 7, 1 and 4. A cell that the replay has just begun to rust, or has almost broken, keeps that rust, while one on either side is half gone. Are those jumps wanted?
4. **A result that's kept holds far more memory than its answer.** On `sample_garage(400, 250)` at age 20, which has a million cells, today's report is 0.7 MB, and each one that's kept holds 400 MB. Twelve took the program from 0.75 GB to 5.6 GB. On a tenth of that floor, fifty took 2.1 GB. Kept forecasts do the same. Should README.md tell callers to copy out what they keep?
