# Reviews

## 2027-01-08, at 9a4afde
I found no wrong answer, and one bug of time and memory, under unusual settings.

### What I tried
All of it went through saltdeck.hpp, from C++ callers that aren't committed.
- 20,000 random inspected decks with caps, with square, angled and scattered spaces, and with gaps and clearances on either side of a cell's size. Every report's repairs and closed spaces matched a brute-force model. The cap changed nothing else, nor did shuffling findings, patches and sealers. Cores went on from today as from opening day, and tied plans kept their order.
- 630,000 random floors with ponds, walls and level ground. None hung or threw. On 6,000 random bays, an extra wash or sealer never brought the first rust sooner.
- Caps of 0, -1 and the ends of int64_t, NaNs, bad kinds, bad zones, a deck of walls, and ages of 999 and 1,000. Each was refused or accepted as it should be.
- Results that outlive their Deck, a Deck that outlives its survey, eight threads on one Deck, a fork, repeated calls for leaks, and README.md's examples.
- Times with and without a cap, on up to a million cells.

### Bug: a small cap with a floor-wide clearance runs out of memory on an old deck
**Input.** `sample_garage(150, 500)` from garage.hpp, which has 102,000 cells and 1,200 spaces. The conditions are typical, but with `clearance_mm = 10'000'000`, as pace.cpp has for an operator who shuts the floor for any repair, and a cap of 4. The plan is empty.

**Right answer.** The ticket says that a forecast with a cap is about as quick as one without. README.md makes an exception of this case, but puts it at "20 s and 8 GB for 100,000 cells".

**What it did.** That figure is for a new deck, over 50 years. The cost is about 1 GB for each year in which the whole floor is damaged. `compare` pays it too, though it returns no repairs and a cap changes none of its answers.

| Deck | Call | No cap | Cap of 4 |
|-|-|-|-|
| All found damaged | `compare`, 10 years | 0.3 s, 0.15 GB | 14 s, 9.6 GB |
| 30 years old | `compare`, 25 years | 1.1 s, 0.18 GB | 20 s, 9.0 GB |
| All found damaged | `forecast`, 5 and 10 years | 1.7 s and 0.23 GB for 50 years | 7.5 s and 4.9 GB, and 14 s and 9.6 GB |

On a square floor of that size (102,400 cells and 1,216 spaces, all found damaged, with a clearance of 1 km), a 50-year forecast took 1.2 s with no cap. With a cap of 4 the calling program was killed, on a machine with 23 GB, and got no exception. Few users would pair these settings. With clearances of 5 m or less, a cap took at most about twice the time and memory.

### For the owner to decide
README.md or NOTES.md gives each of these rules, and the program follows them. But each could hurt a user.
1. **A repair can be over the cap.** This is NOTES.md's open question. On `sample_garage(4, 250)` at age 30, a cap of 1 turns today's 4 repairs into 1,039, of which 1,025 are single cells that close two spaces. It isn't only a cap of 1: on 250 mm cells, 4 m2 of damage where four spaces meet is 64 repairs under a cap of 2 or 3, and each closes all four. Should cells that close the same spaces share a repair?
2. **The header silences a warning that would catch a wrong cap setting.** `conditions.repairs = {.max_closed_spaces = some(4)}` also sets the gap and the clearance to 0. It compiles under `-Wall -Wextra -Werror` only because saltdeck.hpp turns off `-Wmissing-field-initializers`, which it does for the caller's own structs too. On that garage at age 20, today's report then closes 7 spaces, against 12 with README.md's way of setting the cap. Is sparing the old callers a warning worth that?
3. **A reading at the steel's own depth can be overruled,** since the steel's salt is read from the 5 mm layers. Take one dry cell with 40 mm of cover, and the typical threshold of 500 ppm. Readings (30, 2000), (40, 400) and (50, 100) give 562.5 ppm, so it's half gone today. Readings (30, 520), (40, 520) and (50, 100) give 467.5 ppm, so it's sound, and doesn't rust in 100 years. Should the readings themselves decide?
4. **A core that stops short of the steel can condemn it.** On that cell, (10, 3000) and (20, 1500) give rust today and damage in year 7. With (40, 100) and (60, 0) added, rust begins in month 40 and damage in year 17. Should such a core be refused?
5. **A tiny hollow decides the date.** In a level row of five 1 m cells, with 0.2 cars a day on the first and a drain on the last, rust begins in month 373. With the first cell 0.4 mm lower, which rounding would erase, it's month 88.
6. **Two gaps that the owner has settled are as README.md says.** A raised diagonal curb that's one cell thick let 68% of the water through to a drain. A 90% sealer that's renewed yearly kept out about 60% of the salt.
