# Reviews

## 2027-01-07, of 409d272
**No bug found.**

### What I tried
- **Every call against models of my own,** on about 75,000 generated grids: 48,000 on the released crate on one to four cores, and 27,000 on a build without AVX-512. They had many ties, mark bytes other than 1, unaligned slices, sides up to 70,000 cells, spacings on each side of both overflow limits, and radii on and just under a cell's distance, up to the largest `u64`. Every answer and refusal matched.
- **The largest grids,** at sampled cells: `measure` on a square of 46,341, `measure_signed` on one of 32,768, and `grow` on a square of 70,000 and a row of 4,294,967,295.
- **Odd calls:** empty grids, a spacing of 0, junk indexes for the ridge, 16 callers at once on small stacks with some stopped by a memory limit, and a call after `fork`.
- **Time and memory,** changing the size, spacing, mask and radius in turn. A cell costs about the same on 16 times as many, and the scratch memory is about what README.md says. The slowest measuring took 14 ns a cell, on a diagonal or a parabola, where README.md gives up to 11.
- **The tool,** on the ticket's pictures, CR LF, ragged and empty maps, odd lengths, a map of 4096 by 4096, and its own output through a pipe.

I couldn't run the machine code for processors that lack AVX2.

### For the owner to decide
README.md or NOTES.md names each of these, so none is a bug. But each could hurt a user.
1. **A body can hang off the map.** The edge isn't a wall, so a wall that stops short of it leaves a gap that counts as twice as wide. Take a 7 by 7 map whose middle row is `#####..` and the rest floor. `regions 1.9` finds one region, though that body is 3.8 wide and the gap is 2. `route 0 0 0 6` follows the edge, and `close 1.5` leaves the gap open, though it seals one of two cells within a wall. A border of wall avoids this.
2. **Clearance runs to a wall's center, and not its face.** `regions 0.99` joins two rooms through a doorway of one cell, though that body is 1.98 wide. A game whose walls are solid squares has to allow for their size.
3. **`trace_ridge` accepts the nearest cells of `measure_signed`,** which have the same name and type as `measure`'s. On `..###..` it then marks the wall's middle cell, and gives no warning.
4. **`is_measurable` doesn't speak for `measure_signed`,** and no other call tells beforehand. A 1024 by 1024 checkerboard with spacings of 33 is measurable, and `measure` takes it. `measure_signed` refuses it with `CouldOverflow`. The ticket doesn't list that refusal.
5. **A call that's stopped can leave outputs that look finished.** Under `Limits::memory` of 7 bytes a cell, `measure_signed` returned `TooLarge` with the floor's answers written, and a wall at 0 and naming itself. A caller that keeps its last answers after an error has lost them.
6. **One slanted wall has a ridge.** On a wall that drops a row every 8 cells, with no other wall, `ridge 3` draws a branch from each step to the edge of the map.

## 2027-01-07, of 7e87083
A second review of the same code, which looks where the first didn't. **No bug found,** though the first gap below is a crash.

### What I tried
- **The machine code for processors that lack AVX2,** by making the released crate choose it on a newer one. Every call matched models of my own on about 6,000 generated grids, and on about 9,000 more with AVX2 or AVX-512. Each slice lay against a page that can't be touched, and the inputs were read-only.
- **An awkward host:** each float rounding mode, flush to zero, float traps turned on, threads that fail to start, a signal every 100 microseconds, and calls from a thread's destructors. No call failed, and the caller's float settings were kept.
- **A long session:** 4,500 calls in a row, 2,100 short-lived calling threads, and each call under memory limits from 1 byte to 40 MB. Memory and threads leveled off. Each limited call gave the usual answer or `TooLarge`, and the next call was unharmed.
- **Time,** on grids 1 to 16 cells wide or tall, and on about 2,500 masks drawn to be slow. The slowest mask took 24 ns a cell to measure on one thread, with spacings of 24 by 1, and a grid one cell wide took 78. The `timing` example's diagonal took 18, where README.md gives up to 11, but ordinary maps also took about 1.6 times its figures here.
- **README.md's three programs,** in a debug build, the three timing examples, and its promise that `Squared(2)` seals a crack, on 8,400 cracks within straight walls.
- **The tool,** on a byte order mark, a blank last line, bare CRs, bytes that aren't UTF-8, a folder and a full disk. Each time it said why, and exited with 1.

### For the owner to decide
These are in addition to the six above, which are still open. The maps are in hosts/rust/maps.
1. **Unloading a plugin that has the crate in it crashes the host,** as an editor's hot reload would. Build a `cdylib` that calls `measure` on 2048 by 2048 cells, then `dlopen` it, call it and `dlclose` it. The answer is right, but within two seconds the host dies of a segmentation fault. With `loop_threads(1)`, it dies when the calling thread ends. Linking the plugin with `-z nodelete` stopped the crash. I don't count it as a bug, since it's a limit of every Stet crate that `stet doc BIND-RUST` gives. But neither README.md nor the crate's documentation warns of it.
2. **A start or a goal beside a wall makes the whole route narrow.** Both ends count toward a way's clearance, so every way then ties at 1, and the shortest wins. On two_rooms.txt, `route 3 3 9 3` takes the doorway of three cells. `route 1 3 9 3` runs through the doorway of one cell, and its choke is the start, so it names no doorway.
3. **README.md's `safe` cells aren't safe from the monster.** They're where its center can't get, and its body covers more. In that example the monster has a radius of 2 and starts at (3, 3), yet (2, 3), (4, 3) and (3, 2) are all `safe`.
4. **A diagonal corridor can be closed to a body that would slide along it,** since no step is diagonal. On a 12 by 12 map with a wall wherever x and y differ by 3 or more, a body of radius 2 can go straight down the middle and stay over 2.1 from every wall's center. `regions 2` finds 12 regions of one cell each.
5. **Rounding off erases thin walls.** README.md's table says that it removes corners and specks, but it also removes any wall that the disk doesn't fit in. On two_rooms.txt, `round 1.5` leaves no wall at all. On cellar.txt it removes the whole outer wall, so the level is open on every side.
