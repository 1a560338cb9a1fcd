# Notes

## Open questions
- **Does a space that two repairs would close belong to one of them?** Here each repair lists every space that it would close, since it may be done alone. The year has its own list, with that space once. So count from the year's list, and don't add up the repairs'.
- **Does a repair in an aisle close the spaces beyond it?** The operator supplies no driving routes, so here it closes only the spaces within the work's clearance.
- **Can a deck begin with salt in it?** The spec lists no such input, so a forecast begins on opening day. For an older garage, put its past work at the start of each plan.

## Rules that must always hold
1. **Threshold.** Rust begins only where salt at the steel has passed the supplied threshold, and only rust breaks the surface.
2. **Sealing.** Sealing a surface never removes salt already inside it. Only a patch takes salt out of the concrete.
3. **One repair.** Every damaged cell belongs to exactly one proposed repair, and no other cell belongs to any.
4. **Counted once.** A closed space is counted only once, in a repair and in a year.
5. **Water.** No meltwater is lost or made up on its way from the cars to the low spots. No amount is negative, and none is on a wall.
6. **Ranking.** Each plan that's compared comes back once, with its own forecast's figures, and the latest first rust comes first.

## Other rules
- A year is twelve 30-day months. It begins with patching and then sealing, then comes the winter, then any wash. Damage is reported at its end, so a patch mends what the year before proposed.
- Patching damage can't delay the first rust. So plans that tie are ranked by rusted area summed over the years, counted in whole cells so that rounding has no say, and then in the caller's order. A patch can also be told to cut out salty concrete before it rusts.
- Salt that only equals the threshold starts no rust. Once begun, rust goes on until it's patched, even if the salt falls again.
- Salt moves only up and down within a cell, and leaves by neither the top nor the underside. A wash takes only loose salt.
- A sealer's percentage is of the rate at which salt enters, and not of a year's total, since blocked salt stays on the surface and keeps soaking. It also slows rust by keeping water out. It does nothing on a damaged cell.
- A new coat replaces the old one. Of two that are due in the same year, the one listed last stays.
- A patch cleans the steel, closes the crack, and removes the sealer and the loose salt. Salt below the cut stays, and can soak back up.
- Patches that are due in the same year go in the order listed, and each sees the cell as the one before left it. So a damaged cell is cut to the first one's depth, even if a later one is deeper.
- The deck's edges are curbed, so water leaves only by drains. Water that can neither dry nor drain is reported as standing, and adds no salt to floor that's already always wet.
- Water can move diagonally, except between two walls that meet at a corner. So survey a diagonal curb as walls, or two cells thick.
- Cracks, damage and repairs change neither where water runs nor how spaces are used. No water leaks to the floor below.
- The gaps for joining repairs and closing spaces are measured straight through walls.
