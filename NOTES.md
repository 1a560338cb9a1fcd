# Notes

## Open questions
None.

## Rules that must always hold
1. **Threshold.** Except on a cell that's found damaged, rust begins only where salt at the steel has passed the supplied threshold, and only rust breaks the surface.
2. **Sealing.** Sealing a surface never removes salt already inside it, measured or not. Only a patch takes salt out of the concrete, though a salt finding corrects how much is there today.
3. **One repair.** Every damaged cell belongs to exactly one proposed repair, and no other cell belongs to any. So every cell that's found damaged is in exactly one of today's repairs.
4. **Counted once.** A closed space is counted only once, in a repair and in a year.
5. **Water.** No meltwater is lost or made up on its way from the cars to the low spots. No amount is negative, and none is on a wall.
6. **Ranking.** Each plan that's compared comes back once, with its own forecast's figures, and the latest first rust comes first.
7. **Level floor.** Level floor with a way down never starts a puddle. A *way down* is a drain, or a cell with a lower neighbor.
8. **Order.** The order in which a plan lists its patches and sealers changes no answer. Nor does the order of an inspection's findings.
9. **The past.** Without findings, each year's report and cores go on exactly as from opening day under the same work.
10. **Cap.** A repair is over the cap only if each of its cells alone closes all the spaces that it lists. A cap changes no rust date, core or ranking.

## Other rules
These are the rules that neither SPEC.md nor README.md gives.

### Water
- A sloping cell holds back `stride / (stride + run)` of the water that crosses it, rounded down to a microlitre, so the thinnest film runs on without drying. The rest is shared among its lower neighbors, each to the nearest microlitre.
- A cell's *stride* is its water's average drop, divided by its slope. The slope is that of its steepest fall along the row and its steepest along the column taken together, or that of its steepest fall of all if that's more. With one way on, the stride is the length of that step, on level floor too. A drain's is its side.
- Floor is *level* where neighbors have exactly the same height. It passes its water to a level neighbor that's one step nearer to the nearest way down, and a diagonal step counts as one. Among equally near neighbors, a straight step goes before a diagonal one, and then the lower cell number.
- Level floor with no way down holds a puddle. A pond may cover any level floor as it grows. A full pond spills at one place, and the water spreads from there.
- Water never passes between two walls that meet at a corner.
- Water leaves only by drains, and never over the deck's edges or to the floor below. What can neither dry nor drain is reported as standing, and adds no salt to floor that's already always wet.
- Cracks, damage and repairs change neither where water runs nor how spaces are used.

### A cell's year
- A year is twelve 30-day months. It begins with patching and then sealing, then comes the winter, then any wash. Damage is reported at its end, so a patch mends what the year before proposed.
- Salt moves only up and down within a cell, and leaves by neither the top nor the underside. What a sealer blocks stays on the surface, and keeps soaking. Two washes in one year go in the order listed, which matters only to their rounding.
- Once begun, rust goes on even if the salt falls again, until a patch or a finding clears it. It grows all year, at the rate that its cell's winter wetness sets. A sealer slows it by keeping water out.
- A patch also cleans the steel, closes the crack and removes the loose salt. Salt below the cut can soak back up. A cell counts once in a year's patched area, however many patches apply to it.

### Repairs
- The joining gap and the clearance are measured straight through walls. A repair in an aisle doesn't close the spaces that cars would reach by passing it, unless they're within its clearance.
- To split a job, its cells are taken in rising order. Each goes in the earliest of that job's parts that would still be within the cap, or else opens a new one.
- All repairs are listed in the order of their first cells.

### Inspections
- Without an inspection, today is opening day. Today's report has nothing patched. A plan's year 1 begins today, so a deck that's 1,000 years old can only be asked about today.
- Past work that's due after today is ignored.
- Findings skip walls.
- A reading is at a depth of 0 or more, and has 0 to 10,000 ppm. A layer takes the value at its middle, and the last layer counts as a full 5 mm even if the slab ends inside it.
- A measured cell's peak restarts from the salt at its steel. A cell's peak in a forecast starts from its core's today.
- The coats on a damaged cell work again if it's found whole.
- Today's rust is in month 0 even if year 1 patches it. Rust that past work or a finding cleared doesn't count.
- An outcome's totals leave out the past and year 0. Its newly rusted area counts each cell once, and has no say in the ranking.
- A refusal numbers findings and past treatments from 0.
