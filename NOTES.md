# Notes

## Open questions
- **Does a space that two repairs would close belong to one of them?** Here each repair lists every space that it would close, since it may be done alone. The year has its own list, with that space once. So count from the year's list, and don't add up the repairs'.
- **Does a repair in an aisle close the spaces beyond it?** The operator supplies no driving routes, so here it closes only the spaces within the work's clearance.
- **Can a deck begin with salt in it?** The spec lists no such input, so a forecast begins on opening day. For an older garage, put its past work at the start of each plan.

## Rules that must always hold
1. **Threshold.** Rust begins only where salt at the steel has passed the supplied threshold, and only rust breaks the surface.
2. **Sealing.** Sealing a surface never removes salt already inside it. Only a patch takes salt out of the concrete.
3. **One repair.** Every damaged cell belongs to exactly one proposed repair, and no other cell belongs to any.
4. **Counted once.** A closed space is counted only once, in a repair and in a year.
5. **Water.** No meltwater is lost or made up on its way to the low spots.
