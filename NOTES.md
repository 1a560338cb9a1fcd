# Notes

## Open questions
None.

## Rules that must always hold
1. **Threshold.** Except on a cell that's found damaged, rust begins only where salt at the steel has passed the supplied threshold, and only rust breaks the surface.
2. **Sealing.** Sealing a surface never removes salt already inside it, measured or not. Only a patch takes salt out of the concrete, though a salt finding corrects how much is there today.
3. **One repair.** Every damaged cell belongs to exactly one proposed repair, and no other cell belongs to any. So every cell that's found damaged is in exactly one of today's repairs.
4. **Counted once.** A closed space is counted only once, in a repair and in a year.
5. **Water.** No meltwater is lost or made up on its way from the cars to the low spots. No amount is negative, and none is on a wall.
6. **Ranking.** Each plan that's compared comes back once, with its own forecast's figures, and the latest first rust comes first.
7. **Level floor.** Level floor with a way down never starts a puddle. A *way down* is a drain, or a cell with a lower neighbor.
8. **Order.** The order in which a plan lists its patches and sealers changes no answer. Nor does the order of an inspection's findings.
9. **The past.** Without findings, each year's report and cores go on exactly as from opening day under the same work.
10. **Cap.** A repair is over the cap only if each of its cells alone closes all the spaces that it lists. A cap changes no rust date, core or ranking.

## Other rules
- A year is twelve 30-day months. It begins with patching and then sealing, then comes the winter, then any wash. Damage is reported at its end, so a patch mends what the year before proposed.
- Patching damage can't delay the first rust. So plans that tie are ranked by rusted area summed over the years, counted in whole cells so that rounding has no say, and then in the caller's order. A patch can also be told to cut out salty concrete before it rusts.
- Salt that only equals the threshold starts no rust. Once begun, rust goes on until it's patched, even if the salt falls again. Only a finding can say otherwise.
- Steel rusts all year at the rate that its cell's winter wetness sets.
- Salt moves only up and down within a cell, and leaves by neither the top nor the underside. A wash takes only loose salt. Two washes in one year go in the order listed, which matters only to their rounding.
- A sealer's percentage is of the rate at which salt enters, and not of the total, since blocked salt stays on the surface and keeps soaking.
- Each coat wears on its own, from the year that it's put on. In each month, a cell is protected by whichever of its coats then blocks most. Coats never add up.
- A sealer also slows rust by keeping water out. No coat works on a damaged cell.
- Each patch that's due is judged by the cell as the year began. Of those that apply, the deepest is cut, and the cell counts once in the patched area.
- A patch cleans the steel, closes the crack, and removes all the coats and the loose salt. Salt below the cut stays, and can soak back up.
- A sloping cell holds back `stride / (stride + run)` of the water that crosses it, rounded down to a microlitre, so the thinnest film runs on without drying. The rest is shared among its lower neighbors, each to the nearest microlitre.
- A cell's *stride* is its water's average drop, divided by its slope. The slope is that of its steepest fall along the row and its steepest along the column taken together, or that of its steepest fall of all if that's more. With one way on, the stride is the length of that step, on level floor too. A drain's is its side.
- A cell that isn't a way down, but reaches one through neighbors of exactly its own height, the way down included, counts as sloping. It holds back a slope's share, and passes the rest to a neighbor of that height that's one step nearer to the nearest way down. In finding that, a diagonal step counts as one. Among equally near neighbors, a straight step goes before a diagonal one, and then the lower cell number.
- Level floor with no way down holds a puddle. A pond may cover any level floor as it grows. A full pond spills at one place, and the water spreads from there.
- Water can move diagonally, except between two walls that meet at a corner. So it crosses a diagonal curb that's one cell thick.
- The deck's edges are curbed, so water leaves only by drains. Water that can neither dry nor drain is reported as standing, and adds no salt to floor that's already always wet.
- Cracks, damage and repairs change neither where water runs nor how spaces are used. No water leaks to the floor below.
- A space that two repairs close is in both of their lists, and once in the year's. So count from the year's list, and don't add up the repairs'.
- A repair in an aisle closes only the spaces within its clearance, and not those that cars would reach by passing it.
- The gaps for joining repairs and closing spaces are measured straight through walls.
- A cap is a whole number of spaces, 1 or more, and the typical conditions have none. It applies to today's report and to every year's, and has no say in what a plan patches.
- Damage is grouped into jobs first, and only a job that's over the cap is split. Its cells are taken in rising order, and each goes in the earliest of its parts that would still be within the cap, or else opens a new one. A part's cells needn't touch.
- Within one job, cells that are over the cap by themselves and close exactly the same spaces share one part, which takes no other cell.
- Each part is a repair like any other, and all repairs are listed in the order of their first cells. The cap is on each repair, so a year's closed spaces are the same with it as without.

### Inspections
- *Today* is the deck after its age in years under its past work, corrected by the findings. Salt, rust, closed cracks and worn coats all carry over. Without an inspection, today is opening day.
- Past work counts its years from opening day. Any that's due after today is ignored, but its zone still has to be on the deck.
- Plans, forecasts and cores count their years and months from today, beginning at 1. Age plus years is at most 1,000, so a deck of that age can only be asked about today.
- Findings skip walls. They apply in the order salt, whole, damaged, and change nothing else, so loose salt, cracks and coats stay. *Half gone* means having half the rust that breaks the surface.
- A salt finding sets each layer to the value at its middle, on the straight line between readings, rounded down to a ppb. Beyond the first or last reading, a layer takes that reading. The last layer counts as a full 5 mm, even if the slab ends inside it. Where salt findings overlap, each layer takes the most.
- A measured cell's peak restarts from the salt at its steel, read from the layers. If that doesn't pass the threshold, the cell is sound. Otherwise it keeps its rust, or is half gone if it had none.
- A damaged cell that's found whole becomes half gone, so its coats work again. Any other keeps its rust.
- A cell that's found damaged stays so until it's patched, whatever its salt. No salt or peak is made up to explain it.
- Today's report is year 0, with nothing patched. A patch in year 1 judges cells as they are today.
- A cell that's rusting or damaged today has its first rust in month 0, even if year 1 patches it. Rust that past work or a finding cleared doesn't count. A cell's peak in a forecast starts from its core's today.
- An outcome's totals leave out the past and year 0. Its newly rusted area is the cells that are sound today and rust during the forecast, each counted once, and has no say in the ranking.
- A salt finding needs a reading. Depths rise strictly, from 0 to the slab's thickness inclusive, and salt is 0 to 10,000 ppm. A refusal numbers findings and past treatments from 0.
