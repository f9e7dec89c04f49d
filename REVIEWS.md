# Reviews

## 2027-01-07, of 409d272
**No bug found.**

### What I tried
- **Every call against models of my own,** on about 75,000 generated grids: 48,000 on the released crate on one to four cores, and 27,000 on a build without AVX-512. They had many ties, mark bytes other than 1, unaligned slices, sides up to 70,000 cells, spacings on each side of both overflow limits, and radii on and just under a cell's distance, up to the largest `u64`. Every answer and refusal matched.
- **The largest grids,** at sampled cells: `measure` on a square of 46,341, `measure_signed` on one of 32,768, and `grow` on a square of 70,000 and a row of 4,294,967,295.
- **Odd calls:** empty grids, a spacing of 0, junk indexes for the ridge, 16 callers at once on small stacks with some stopped by a memory limit, and a call after `fork`.
- **Time and memory,** changing the size, spacing, mask and radius in turn. A cell costs about the same on 16 times as many, and the scratch memory is about what README.md says. The slowest measuring took 14 ns a cell, on a diagonal or a parabola, where README.md gives up to 11.
- **The tool,** on the ticket's pictures, CR LF, ragged and empty maps, odd lengths, a map of 4096 by 4096, and its own output through a pipe.

I couldn't run the machine code for processors that lack AVX2.

### For the owner to decide
README.md or NOTES.md names each of these, so none is a bug. But each could hurt a user.
1. **A body can hang off the map.** The edge isn't a wall, so a wall that stops short of it leaves a gap that counts as twice as wide. Take a 7 by 7 map whose middle row is `#####..` and the rest floor. `regions 1.9` finds one region, though that body is 3.8 wide and the gap is 2. `route 0 0 0 6` follows the edge, and `close 1.5` leaves the gap open, though it seals one of two cells within a wall. A border of wall avoids this.
2. **Clearance runs to a wall's center, and not its face.** `regions 0.99` joins two rooms through a doorway of one cell, though that body is 1.98 wide. A game whose walls are solid squares has to allow for their size.
3. **`trace_ridge` accepts the nearest cells of `measure_signed`,** which have the same name and type as `measure`'s. On `..###..` it then marks the wall's middle cell, and gives no warning.
4. **`is_measurable` doesn't speak for `measure_signed`,** and no other call tells beforehand. A 1024 by 1024 checkerboard with spacings of 33 is measurable, and `measure` takes it. `measure_signed` refuses it with `CouldOverflow`. The ticket doesn't list that refusal.
5. **A call that's stopped can leave outputs that look finished.** Under `Limits::memory` of 7 bytes a cell, `measure_signed` returned `TooLarge` with the floor's answers written, and a wall at 0 and naming itself. A caller that keeps its last answers after an error has lost them.
6. **One slanted wall has a ridge.** On a wall that drops a row every 8 cells, with no other wall, `ridge 3` draws a branch from each step to the edge of the map.
