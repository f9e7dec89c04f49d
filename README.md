# Exact distances from a mask

A library for Rust, written in Stet. It finds every cell's nearest marked cell in linear time, and grows, shrinks and rounds off shapes by any radius. From those distances it shows where a body can go. You keep the maps, and it writes into your slices.

## Use it
Build the crate, and add `stet_distances = { path = "dist/rust" }` to your dependencies:

    stet release distances.stet --lib rust -o dist/rust

<!-- use_it.rs -->
```rust
use stet_distances::{grow, measure, Grid, Length};

fn main() -> Result<(), Box<dyn std::error::Error>> {
    let grid = Grid { width: 3, height: 2, spacing_x: 2, spacing_y: 3 };
    let walls = [1, 0, 0, 0, 0, 1]; // Row by row. Any byte but 0 is a mark.

    let (mut squared, mut nearest) = ([0; 6], [0; 6]);
    measure(&grid, &walls, &mut squared, &mut nearest)?;
    assert_eq!(squared, [0, 4, 9, 9, 4, 0]);
    assert_eq!(nearest, [0, 0, 5, 0, 5, 5]); // Each is y * width + x.

    let mut thicker = [0; 6];
    grow(&grid, &walls, &Length::Units(2), &mut thicker)?;
    assert_eq!(thicker, [1, 1, 0, 0, 1, 1]);
    Ok(())
}
```

| Call | What it writes |
|-|-|
| `measure` | Each cell's squared distance and nearest marked cell. A tie goes to the topmost, and then the leftmost. |
| `measure_signed` | The same to the nearest cell of the other kind, as an `i32` that's negative in a wall. |
| `mark_within` | The cells whose measured distance is at most a radius, so that one measurement serves many radii. |
| `grow` | The same cells, straight from the mask. |
| `shrink` | The cells that are more than a radius from every unmarked cell. |
| `close_cracks` | The shape grown and then shrunk, which fills the gaps that a disk can't get into. That rounds a room's inner corners too, and removes no wall. |
| `round_off` | The shape shrunk and then grown, which removes corners, specks and [any wall that's too thin for the disk](#rounding-off-thin-walls). |
| `trace_ridge` | The cells midway between walls, from the measured nearest cells. A larger `min_gap` prunes its branches, such as those at the steps of a slanted wall, and cuts it in passages that are no wider. |
| `find_regions` | A number for each region that a body of some radius can move about in, and 0 where it doesn't fit. It returns how many there are. |
| `measure_reach` | For each cell, the clearance of the widest way to it from any of the starts. |
| `find_route` | The cells of the widest way between two cells. It returns the way's clearance, length and choke, or `None`. |

- **Lengths** run between the cells' centers, in the unit of the spacings. `Length::Squared` gives one that isn't whole: `Squared(2)` reaches as far as 1.5 does.
- **A crack in a thin wall needs a disk with flat sides.** A disk whose radius is a whole number of cells has a one-cell tip, which pokes into a crack from both ends. `Squared(2)` is a 3 by 3 block when the spacings are 1, and seals a crack of one or two cells in any straight wall along a row or a column.
- **Refusals** leave your outputs untouched. Every call refuses slices of the wrong size. `measure`, `trace_ridge`, `find_regions`, `measure_reach` and `find_route` refuse a grid whose far corners are 65,536 units or more apart, since a squared distance is a `u32`, and `Grid::is_measurable` tells you beforehand. `measure` and `measure_reach` refuse a mask with no mark, and `trace_ridge` and `find_route` an index that's outside the grid. `trace_ridge` also refuses [nearest cells of which none names itself](#inside-the-walls). `measure_signed` has [its own limits](#inside-the-walls).

hosts/rust is a small level-building tool that calls the library. Its commands are `distances`, `signed`, `grow`, `shrink`, `close`, `round`, `ridge`, `regions`, `reach` and `route`:

    cd hosts/rust
    cargo run --release maps/cellar.txt distances
    cargo run --release maps/cellar.txt close 1.5
    cargo run --release maps/cellar.txt ridge 3
    cargo run --release --example timing
    cargo run --release --example rebuild
    cargo run --release --example bodies

## Rounding off thin walls
**`round_off` removes any wall that's too thin for the disk, which can open up a level.** `round 1.5` leaves no wall at all in the two rooms, and takes the cellar's whole outer wall.

Divide the radius by the spacing across a wall, round down, and call that n. A straight wall along a row or a column must be 2n + 1 cells thick, or all of it goes. One that lies along the map's edge needs only n + 1, since the disk may hang over. A wall that's thick enough can still lose its corners. With spacings of 1, the least thicknesses are:

| Radius | With floor on both sides | Along the edge |
|-|-|-|
| 1 | 3 | 2 |
| 1.5 | 3 | 2 |
| 2 | 5 | 3 |
| 3 | 7 | 4 |

To round a room's inner corners, use `close_cracks`, which removes no wall. `close 1` fills (1, 1), (11, 1), (1, 8) and (11, 8) in the two rooms. It leaves a corner that the disk can get into, such as (5, 1) beside the doorway, or any square corner if the radius is 1.5, whose disk is a square. It also fills a doorway that the disk can't get into.

## In a plugin
**Unloading a plugin that has this crate in it crashes the host,** as an editor's hot reload would. The crate's helper threads outlive a call, and a thread that has called it runs its code again as it ends. So the host dies of a segmentation fault some time after `dlclose`, even if each call was kept to one thread.

On Linux, link the plugin with `-z nodelete`, and the host carries on. Put this build.rs beside the Cargo.toml that says `crate-type = ["cdylib"]`:

<!-- plugin_build.rs -->
```rust
fn main() {
    println!("cargo:rustc-link-arg-cdylib=-Wl,-z,nodelete");
}
```

The plugin then stays in memory until the host exits, and loading the same path again gives you the old code. So for a hot reload, copy each build to a new name and load that. On other systems, never unload it.

## Inside the walls
`measure_signed` tells how deep in the rock something is, and which way to push it out. Floor, which is unmarked, gets its squared distance to the nearest wall. A wall gets minus its squared distance to the nearest floor. No cell gets 0, and the edge of the map is neither wall nor floor.

<!-- signed.rs -->
```rust
use stet_distances::{measure_signed, Grid};

fn main() -> Result<(), Box<dyn std::error::Error>> {
    let (grid, walls) = (Grid::with_defaults(7, 1), [0, 0, 1, 1, 1, 0, 0]);
    let (mut signed, mut nearest) = ([0; 7], [0; 7]);
    measure_signed(&grid, &walls, &mut signed, &mut nearest)?;
    assert_eq!(signed, [4, 1, -1, -4, -1, 1, 4]);
    assert_eq!(nearest, [2, 2, 1, 1, 5, 4, 4]); // A crate in cell 3 comes out at cell 1.
    Ok(())
}
```

- **An `i32` holds less than a `u32`.** A grid whose far corners' squared distance is over 2,147,483,647 is refused with `CouldOverflow`, even if `is_measurable` is true of it. So the corners can be about 46,341 units apart, and the largest square has 32,768 cells a side.
- **A map needs both kinds of cell.** After the grid and the slices' sizes are checked, one with no wall is refused with `NothingMarked`, and one with no floor with `EverythingMarked`. A grid with no cells is accepted.
- **The ridge needs the nearest cells from `measure`.** There a wall names itself, and here no cell does. So after its other checks, `trace_ridge` refuses a grid that has cells with `NoCellNamesItself` if none names itself. That doesn't catch every wrong input: one cell that names itself is enough, so nearest cells that are stale, edited or from another map can still give a ridge through a wall.
- **It costs three to four times what `measure` does,** since it measures twice and merges the answers. On 4096 by 4096 maps of rooms, caves and open ground, it took 3.2 ns a cell on four cores and 8 on one, where `measure` took 0.8 and 2.6. It needs 9 bytes a cell of scratch memory more than `measure`. Rock that's far from any floor goes [the slower way](#speed), as floor that's far from any wall does.

The tool's `signed` draws floor as `distances` does, and a wall by its distance from the floor, rounded down: `a` to `i` for 1 to 9, and `#` from 10 up.

    cargo run --release maps/cellar.txt signed

## Where a body can go
A cell's **clearance** is its squared distance, and a body fits where that's more than its radius squared. It moves by steps up, down, left and right. A way's clearance is the least of its cells', and the widest way has the greatest. Measure once, and then ask. The programs here read their map from hosts/rust, so run them there:

<!-- safe_floor.rs -->
```rust
use std::error::Error;
use stet_distances::{find_regions, find_route, grow, mark_within, measure, measure_reach};
use stet_distances::{Grid, Length};

/// Marks the floor that a body with this reach can't touch.
fn safe_floor(
    grid: &Grid,
    walls: &[u8],
    reach: &[u32],
    radius: &Length,
) -> Result<Vec<u8>, Box<dyn Error>> {
    let (mut out_of_reach, mut touched) = (vec![0; walls.len()], vec![0; walls.len()]);
    mark_within(reach, radius, &mut out_of_reach)?; // Where its center can't get.
    let centers: Vec<u8> = out_of_reach.iter().map(|mark| 1 - mark).collect();
    grow(grid, &centers, radius, &mut touched)?; // Its body covers more.
    Ok(walls.iter().zip(touched).map(|(&wall, touch)| u8::from(wall == 0 && touch == 0)).collect())
}

fn main() -> Result<(), Box<dyn Error>> {
    let map = std::fs::read("maps/two_rooms.txt")?;
    let walls: Vec<u8> = map.iter().filter(|&&c| c != b'\n').map(|&c| (c == b'#').into()).collect();
    let grid = Grid::with_defaults(13, 10);
    let (mut squared, mut nearest) = ([0; 130], [0; 130]);
    measure(&grid, &walls, &mut squared, &mut nearest)?;
    let (lair, vault, monster) = (3 * 13 + 3, 3 * 13 + 9, Length::Units(2));

    // Can the monster get from one room to the other? No: they're different regions.
    let mut regions = [0; 130];
    assert_eq!(find_regions(&grid, &squared, &monster, &mut regions)?, 2);
    assert_eq!((regions[lair], regions[vault]), (1, 2));

    // One reach serves monsters of every size.
    let (mut starts, mut reach) = ([0; 130], [0; 130]);
    starts[lair] = 1;
    measure_reach(&grid, &squared, &starts, &mut reach)?;
    let safe = safe_floor(&grid, &walls, &reach, &monster)?;
    assert_eq!((reach[vault], safe[vault]), (4, 1));
    assert_eq!((safe[3 * 13 + 2], safe[6 * 13 + 6]), (0, 0)); // It can touch (2, 3) and (6, 6).
    assert_eq!(safe[13 + 1], 1); // It can't get into the corner at (1, 1).

    // Which doorway stops it? The one at (6, 6).
    let mut way = [0; 130];
    let route = find_route(&grid, &squared, lair as u32, vault as u32, &mut way)?.ok_or("sealed")?;
    assert_eq!((route.clearance, route.length, route.choke), (4, 12, 6 * 13 + 6));
    Ok(())
}
```

- **A reach is about a body's center.** The body can touch every cell within its radius of one that its center can reach, and only the rest of the floor is safe. From a start where it doesn't fit, it reaches nothing and all the floor looks safe, so [move such a start](#an-end-beside-a-wall) first.
- **Any distances are accepted,** so zeroing a doorway's cells locks it.
- **Of equally wide ways,** a route is the shortest in units. If several remain, each step from the start goes to the topmost, and then leftmost, cell that continues one of them.
- **The choke** is the route's cell just after the last one that a wider way from the start reaches, or the start if there's none.
- **Both ends count** toward a route's clearance, so [one beside a wall](#an-end-beside-a-wall) hides the doorway.
- **No route** is an answer and not a refusal: if the widest way's clearance is 0, you get `None` and a mask of zeros.

The tool draws all three. Its positions count from 0 at the top left, and `X` is the choke:

    cargo run --release maps/two_rooms.txt regions 2
    cargo run --release maps/two_rooms.txt reach 3 3
    cargo run --release maps/two_rooms.txt route 3 3 9 3

    #############
    #.....#.....#
    #...........#
    #..oo.#.oo..#
    #...o.#.o...#
    #...o...o...#
    #...ooXoo...#
    #...........#
    #.....#.....#
    #############
    clearance 4 length 12 choke 6 6

These calls take linear time even in a maze, but run on your own thread, and cost far more than measuring does. A route searches all that its start can reach, however near the goal is. The times are in nanoseconds a cell, for 4096 by 4096 maps on a Xeon server.

| Call | Rooms | Caves | Open ground | Random distances | Scratch memory, in bytes a cell |
|-|-|-|-|-|-|
| `find_regions` | 12 | 11 | 12 | 10 | About 1, and up to 4 |
| `measure_reach` | 22 | 35 | 75 | 150 | 1 to 4 from one start, and about 16 if every cell is one |
| `find_route` | 50 | 50 | 90 | 180 | About 17 |

### An end beside a wall
**A route is no wider than its ends,** and it isn't told the body's size. From a cell beside a wall, every way ties and the shortest wins. So on the two rooms, `route 1 3 9 3` takes the narrowest doorway, and its choke is the start. That's common, above all in caves. To find the doorway that stops a body, first move each end to the nearest cell where it fits:

<!-- moved_ends.rs -->
```rust
use std::error::Error;
use stet_distances::{find_route, mark_within, measure, Grid, Length};

/// For each cell, the nearest one where the body fits.
fn nearest_fit(grid: &Grid, squared: &[u32], radius: &Length) -> Result<Vec<u32>, Box<dyn Error>> {
    let mut too_tight = vec![0; squared.len()];
    mark_within(squared, radius, &mut too_tight)?;
    let fits: Vec<u8> = too_tight.iter().map(|mark| 1 - mark).collect();
    let (mut moved_by, mut fit) = (vec![0; squared.len()], vec![0; squared.len()]);
    measure(grid, &fits, &mut moved_by, &mut fit)?; // `NothingMarked` if it fits nowhere.
    Ok(fit)
}

fn main() -> Result<(), Box<dyn Error>> {
    let map = std::fs::read("maps/two_rooms.txt")?;
    let walls: Vec<u8> = map.iter().filter(|&&c| c != b'\n').map(|&c| (c == b'#').into()).collect();
    let grid = Grid::with_defaults(13, 10);
    let (mut squared, mut nearest) = ([0; 130], [0; 130]);
    measure(&grid, &walls, &mut squared, &mut nearest)?;

    // For a radius of 2, the ends (1, 3) and (11, 3) move to (3, 3) and (9, 3).
    let fit = nearest_fit(&grid, &squared, &Length::Units(2))?;
    let (start, goal) = (fit[3 * 13 + 1], fit[3 * 13 + 11]);
    assert_eq!((start, goal), (3 * 13 + 3, 3 * 13 + 9));

    let mut way = [0; 130];
    let route = find_route(&grid, &squared, start, goal, &mut way)?.ok_or("sealed")?;
    assert_eq!((route.clearance, route.length, route.choke), (4, 12, 6 * 13 + 6));
    Ok(())
}
```

If that route's clearance is more than the radius squared, the body gets through. Otherwise its choke is a cell where the body doesn't fit.

**The nearest cell where the body fits may be beyond a wall,** since it's nearest in a straight line. On `#..#.....#` with a radius of 2, an end in the closet moves to the middle of the next room, and the route then says nothing about getting out of the closet.

## Speed
The other calls are much quicker. A long one shares its work among one thread for each core, and its answers don't depend on how many there are. To keep it on your own thread, make it inside `stet::Limits::new().loop_threads(1).run(…)`.

These times are in nanoseconds a cell, for 4096 by 4096 maps of rooms, caves and open ground on a Xeon server. Without AVX-512, measuring and the ridge take about 1.6 times as long, and on an x86 without AVX2 measuring takes about ten times as long. A grid that's only a few cells wide or tall takes more time and memory for each cell.

| Call | Four cores | One core | Scratch memory |
|-|-|-|-|
| `measure` | 0.6 | 1.8 | A quarter of a byte a cell, and a third of a megabyte a thread |
| `mark_within` | 0.07 | 0.3 | None |
| `grow` or `shrink`, by up to 40 cells | 0.07 | 0.2 | A band of rows a thread, at a bit a cell |
| `close_cracks` or `round_off`, by up to 4 cells | 0.06 | 0.2 | The same |
| `trace_ridge` | 0.3 | 0.9 | A bit a cell |

Two kinds of work go a slower way, mostly on your own thread, and still in linear time:
- **Measuring far from every mark** takes 2 to 11 ns a cell, and under a kilobyte more for each row. That applies to the columns around any cell that's over about 470 units from a mark when the spacings are 1, or 900 when they're 2 by 3. Longer spacings allow fewer cells, and the whole grid goes this way if `spacing_y` is 25 or more, or `spacing_x` is over 24 times `spacing_y`.
- **A radius of over 63 columns or 127 rows** takes up to 3 ns a cell to grow or shrink by. Closing or rounding off then takes twice that, and a byte a cell. All four need 13 bytes for each column.

## What's proved, and what's only tested
Proved of the library's Stet code, for every grid, mask, radius and set of distances:
- **Measuring.** Every squared distance is exact. It's to the cell that's named as nearest, no marked cell is closer, and a tie goes to the topmost and then the leftmost.
- **Signed distances.** Floor is always above 0, and a wall below 0. The cell that's named is of the other kind, none of that kind is closer, and a tie goes to the topmost and then the leftmost. Without its sign, the number is the exact squared distance to that cell.
- **Shapes.** `grow` marks precisely the cells within the radius of a mark, and `shrink` keeps precisely those with no unmarked cell within it. `mark_within` marks precisely the cells whose given distance is within it.
- **Closing and rounding off.** `close_cracks` leaves open precisely the cells that a disk of open cells covers, and never removes a wall. `round_off` keeps precisely those that a disk of marked cells covers, and never adds one. A disk is centered on a cell, and may hang over the edge.
- **The ridge.** Wherever two cells side by side have different walls nearest, `trace_ridge` marks the one that's closer to midway, and it marks nothing else. Each ridge cell is within half a step of the line midway between two such walls, and none is a wall. Two marked cells count as different walls if they don't touch and are more than `min_gap` apart, even if they're parts of one slanted wall. All this needs the nearest cells that `measure` wrote. It never refuses those, and always refuses those from `measure_signed` on a grid that has cells. Given any others that it accepts, it's only proved to write ones and zeros.
- **Regions.** Precisely the cells where the body fits have a number. Two cells share one if it fits all along some way between them, and otherwise they don't. The numbers run from 1 to the count, in the order of each region's first cell.
- **Reach.** Where a cell's reach is above 0, some way from a start is that wide. No way from a start is wider than its reach.
- **Routes.** If some way's clearance is above 0, you get a route, and otherwise `None` and a mask of zeros. A route's mask is precisely the cells of an unbroken way from the start to the goal, with the clearance and the length that are returned. No way is wider, and none that's as wide is shorter. Ties and the choke are as [described above](#where-a-body-can-go). The choke's own clearance is the route's. Regions, reach and routes are all proved against one definition of a way, so they agree.
- **A route keeps clear.** On the distances that `measure` wrote, no point along it, even partway through a step, is nearer to a wall's center than its clearance says.
- **Refusals.** A call is refused in precisely the cases that this page lists. It then gives the right reason, and changes no output. On a grid that's accepted for measuring, the squared distance between any two cells fits in a `u32`, and on one that's accepted for signed distances it fits in an `i32`.
- **Every call ends, and none panics,** so none leaves your grids half written unless memory runs out or you stop it, as `Limits::memory` does.

All of these measure between the cells' centers, and the edge of the map isn't a wall. So a body that fits can still overlap a wall's square, or hang off a map that has no wall around it.

Checked on every call:
- The quick way of measuring takes square roots in floats, which the prover can't follow. So each measurement first checks every root that its grid could need, and would go the slower way if one were wrong. The answers are proved exact either way, and tests find no wrong root for any spacing.

Only tested:
- That the time is linear. A cell's cost is compared between short and long grids, and with a fixed yardstick, for each kind of radius and for masks that make the search work hardest. Signed distances are timed on the same masks. Regions, reach and routes are timed on small and large squares of mazes, ties and noise. That ordinary maps take the quick ways is only tested too.
- What lies between the proofs and your program: the Rust crate, the machine code and the threads. It's the crate that rejects a spacing of 0, as a bad argument. The Rust tests compare the built library with a search of all the cells and with plain sweeps, and its routes with all the ways on small grids. They run several callers at once, and run with and without AVX-512. The machine code for processors that lack AVX2 isn't run by the tests on one that has it.
- How thick a straight wall must be to survive rounding off.
- That a host on Linux outlives a plugin that's built [as above](#in-a-plugin), and that this page's programs run as shown. Their `safe_floor` and `nearest_fit` are also compared with plain searches.
- The level-building tool: how it reads maps, lengths and positions, and what it draws.

Each call's claims are at the top of its function, those about two calls in a row are in proved.stet, and the lemmas behind them are in proofs/. `stet prove` checks them. The scripts in test/ run the Rust tests. slow/largest.sh checks the largest square that can be measured, 46,341 cells a side, or 32,768 for signed distances. A route on the first would need over 45 GB in all, so it checks one on a square of 24,001.
