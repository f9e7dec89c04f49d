# Exact distances from a mask

This library tells a level-building tool how far each cell of a map is from a wall, exactly and in linear time. It also grows, shrinks and rounds off shapes, traces the ridge midway between walls, and shows where a body of some size can go. It's written in Stet, and you call it from Rust. You keep the maps, and it writes into your slices.

## Measure a map
Build the crate, and add `stet_distances = { path = "dist/rust" }` to your dependencies:

    stet release distances.stet --lib rust -o dist/rust

This program finds each cell's nearest wall, and then thickens the walls:

<!-- use_it.rs -->
```rust
use stet_distances::{grow, measure, Grid, Length};

fn main() -> Result<(), Box<dyn std::error::Error>> {
    let grid = Grid { width: 3, height: 2, spacing_x: 2, spacing_y: 3 };
    let walls = [1, 0, 0, 0, 0, 1];

    let (mut squared, mut nearest) = ([0; 6], [0; 6]);
    measure(&grid, &walls, &mut squared, &mut nearest)?;
    assert_eq!(squared, [0, 4, 9, 9, 4, 0]);
    assert_eq!(nearest, [0, 0, 5, 0, 5, 5]);

    let mut thicker = [0; 6];
    grow(&grid, &walls, &Length::Units(2), &mut thicker)?;
    assert_eq!(thicker, [1, 1, 0, 0, 1, 1]);
    Ok(())
}
```

A **mask** has a byte for each cell, row by row, so the cell at (x, y) has the index `y * width + x`. Any byte but 0 marks a wall, and the rest is floor. A mask that the library writes holds only 0 and 1.

Distances run between the cells' centers, in the unit of the grid's spacings, and the map's edge is neither wall nor floor. `Length::Units` gives a whole length, and `Length::Squared` gives any other by its square, rounded down. So `Squared(2)` goes as far as 1.5 does.

| Call | What it writes |
|-|-|
| `measure` | Each cell's squared distance and nearest wall |
| [`measure_signed`](#signed-distances) | The same for floor, and how deep in the rock each wall is |
| [`grow`, `shrink`](#shapes) | The walls made thicker or thinner by a radius |
| [`close_cracks`, `round_off`](#shapes) | The walls with their gaps filled, or their corners removed |
| [`mark_within`](#shapes) | The cells whose measured distance is within a radius |
| [`trace_ridge`](#the-ridge) | The cells midway between walls |
| [`find_regions`](#where-a-body-can-go) | A number for each region that a body can move about in |
| [`measure_reach`](#where-a-body-can-go) | How wide a body can get to each cell from some starts |
| [`find_route`](#where-a-body-can-go) | The widest way between two cells |

Read [the limits](#limits) before you rely on an answer. One of them can crash a program that loads plugins.

## What's proved, and what's only tested
These are proved of the library's Stet code, for every grid, mask, radius and set of distances:
- **Measuring.** Every squared distance is exact. It's to the wall that's named as nearest, no wall is closer, and a tie goes to the topmost and then the leftmost.
- **Signed distances.** The same holds of each cell and the nearest one of the other kind, apart from the sign. Floor is always above 0, and a wall below 0.
- **Shapes.** Each of the five calls marks precisely the cells that [its rule about the radius](#shapes) gives. Closing never removes a wall, and rounding off never adds one.
- **The ridge.** On the nearest cells that `measure` wrote, it marks precisely the cells that [its rule](#the-ridge) gives. Each is within half a step of the line midway between two different walls, and none is a wall. It never refuses those nearest cells, and always refuses those from `measure_signed` on a grid that has cells. Given any others that it accepts, it's only proved to write ones and zeros.
- **Regions, reach and routes.** Each is just as [described below](#where-a-body-can-go), ties and the choke included. All three are proved against one definition of a way, so they agree. A route is unbroken, and on the distances that `measure` wrote, no point along it is nearer to a wall's center than its clearance says, even partway through a step.
- **Refusals.** A call is refused in precisely [the cases listed](#refusals-and-stopped-calls). It then gives the right reason, and changes no output. On a grid that's accepted for measuring, the squared distance between any two cells fits the output's type.
- **Every call ends, and none panics,** unless memory runs out or you stop it.

One thing is checked on every call. The quick way of measuring takes square roots in floats, which the prover can't follow. So each measurement first checks every root that its grid could need, and would go a slower way if one were wrong. The answers are proved exact either way, and tests find no wrong root for any spacing.

These are only tested:
- **The time is linear,** on the masks, radii and mazes that are hardest for each call, and ordinary maps take the quick ways.
- **The Rust crate, the machine code and the threads** give the proved answers, and the crate rejects a spacing of 0. Tests compare the built library with plain searches, with and without AVX-512, and run several callers at once. They don't run the code for processors that lack AVX2 on one that has it.
- **The advice on this page** comes from tests: which cracks are sealed, how thick a wall must be, and how to build a plugin. Its programs are run just as they're shown.
- **The level-building tool** is tested on what it reads and draws.

`stet prove` checks the proofs, and `stet test --scripts` runs the tests. slow/largest.sh tries the largest squares that can be measured, but a route only on one of 24,001 cells a side, for lack of memory. AGENTS.md is a guide to the source.

## The level-building tool
hosts/rust is a small tool that calls the library and draws its answers. It reads a map in which `#` is a wall and `.` is floor, and its positions count from 0 at the top left. Its commands are `distances`, `signed`, `grow`, `shrink`, `close`, `round`, `ridge`, `regions`, `reach` and `route`. Once the crate is built, try it on the two maps that come with it:

    cd hosts/rust
    cargo run --release maps/cellar.txt distances
    cargo run --release maps/cellar.txt close 1.5
    cargo run --release maps/cellar.txt ridge 3
    cargo run --release maps/two_rooms.txt route 3 3 9 3

The last command draws a route on the map that this page calls **the two rooms.** They're joined by a doorway of one cell and a doorway of three, and `X` is where a larger body would be stopped:

    #############
    #.....#.....#
    #...........#
    #..oo.#.oo..#
    #...o.#.o...#
    #...o...o...#
    #...ooXoo...#
    #...........#
    #.....#.....#
    #############
    clearance 4 length 12 choke 6 6

The programs below that read this map should be run in hosts/rust too.

## Signed distances
`measure_signed` tells how deep in the rock something is, and which way to push it out. Floor gets its squared distance to the nearest wall, and a wall gets minus its squared distance to the nearest floor.

<!-- signed.rs -->
```rust
use stet_distances::{measure_signed, Grid};

fn main() -> Result<(), Box<dyn std::error::Error>> {
    let (grid, walls) = (Grid::with_defaults(7, 1), [0, 0, 1, 1, 1, 0, 0]);
    let (mut signed, mut nearest) = ([0; 7], [0; 7]);
    measure_signed(&grid, &walls, &mut signed, &mut nearest)?;
    assert_eq!(signed, [4, 1, -1, -4, -1, 1, 4]);
    assert_eq!(nearest, [2, 2, 1, 1, 5, 4, 4]); // A crate in cell 3 comes out at cell 1.
    Ok(())
}
```

The tool's `signed` draws floor as `distances` does, and a wall by its distance from the floor, rounded down: `a` to `i` for 1 to 9, and `#` from 10 up.

## Shapes
Each of these calls takes a radius. A disk has that radius, is centered on a cell, and may hang over the map's edge.
- `grow` marks the cells that are at most the radius from a wall.
- `mark_within` marks the cells whose given distance is at most the radius, so one measurement can serve to grow by many radii.
- `shrink` keeps the walls that are more than the radius from all the floor.
- `close_cracks` grows and then shrinks, which leaves open just the cells that a disk of floor covers. So it fills cracks and narrow doorways, and rounds a room's inner corners. In the two rooms, `close 1` fills (1, 1), (11, 1), (1, 8) and (11, 8). It leaves any corner that the disk can get into, such as (5, 1) beside the doorway.
- `round_off` shrinks and then grows, which keeps just the cells that a disk of wall covers. So it removes corners, specks and [thin walls](#thin-walls).

**To seal a crack in a thin wall, use a disk with flat sides.** A disk whose radius is a whole number of cells has a one-cell tip, which pokes into a crack from both ends. With spacings of 1, the disk of 1.5 is a 3 by 3 block. It seals a crack of one or two cells in any straight wall along a row or a column, but it doesn't round a square corner.

## The ridge
`trace_ridge` takes the nearest cells that `measure` wrote. Wherever two cells that share a side have different walls nearest, it marks the one that's closer to midway. Two marked cells count as different walls if they don't touch, even at a corner, and are more than `min_gap` apart.

That holds even if they're parts of one slanted wall, so a branch runs out from each of its steps. A larger `min_gap` prunes such branches, and also cuts the ridge in passages that are no wider.

## Where a body can go
A cell's **clearance** is its squared distance, and a body fits where that's more than its radius squared. A **way** is made of steps up, down, left and right. Its clearance is the least of its cells', both ends included, and the widest way has the greatest. These calls accept any distances, so you can lock a doorway by zeroing its cells.
- `find_regions` writes 0 where the body doesn't fit. Two other cells share a number just when it fits all along some way between them. The numbers run from 1, in the order of each region's first cell, and the call returns how many there are.
- `measure_reach` writes each cell's **reach,** which is the clearance of the widest way to it from any of the starts.
- `find_route` marks the widest way from a start to a goal, and returns its clearance, length and choke. If that clearance would be 0, you get `None` and a mask of zeros, which isn't a refusal.

Of equally wide ways, a route is the shortest in units. If several remain, each step from the start goes to the topmost, and then leftmost, cell that continues one of them. Its **choke** is its cell just after the last one that a wider way from the start reaches, or the start if there's none. The choke's own clearance is the route's.

A reach is about a body's center. The body can touch every cell within its radius of one that its center can reach, and only the rest of the floor is safe:

<!-- safe_floor.rs -->
```rust
use std::error::Error;
use stet_distances::{find_regions, find_route, grow, mark_within, measure, measure_reach};
use stet_distances::{Grid, Length};

/// Marks the floor that a body with this reach can't touch.
fn safe_floor(
    grid: &Grid,
    walls: &[u8],
    reach: &[u32],
    radius: &Length,
) -> Result<Vec<u8>, Box<dyn Error>> {
    let (mut out_of_reach, mut touched) = (vec![0; walls.len()], vec![0; walls.len()]);
    mark_within(reach, radius, &mut out_of_reach)?; // Where its center can't get.
    let centers: Vec<u8> = out_of_reach.iter().map(|mark| 1 - mark).collect();
    grow(grid, &centers, radius, &mut touched)?; // Its body covers more.
    Ok(walls.iter().zip(touched).map(|(&wall, touch)| u8::from(wall == 0 && touch == 0)).collect())
}

fn main() -> Result<(), Box<dyn Error>> {
    let map = std::fs::read("maps/two_rooms.txt")?;
    let walls: Vec<u8> = map.iter().filter(|&&c| c != b'\n').map(|&c| (c == b'#').into()).collect();
    let grid = Grid::with_defaults(13, 10);
    let (mut squared, mut nearest) = ([0; 130], [0; 130]);
    measure(&grid, &walls, &mut squared, &mut nearest)?;
    let (lair, vault, monster) = (3 * 13 + 3, 3 * 13 + 9, Length::Units(2));

    // Can the monster get from one room to the other? No: they're different regions.
    let mut regions = [0; 130];
    assert_eq!(find_regions(&grid, &squared, &monster, &mut regions)?, 2);
    assert_eq!((regions[lair], regions[vault]), (1, 2));

    // One reach serves monsters of every size.
    let (mut starts, mut reach) = ([0; 130], [0; 130]);
    starts[lair] = 1;
    measure_reach(&grid, &squared, &starts, &mut reach)?;
    let safe = safe_floor(&grid, &walls, &reach, &monster)?;
    assert_eq!((reach[vault], safe[vault]), (4, 1));
    assert_eq!((safe[3 * 13 + 2], safe[6 * 13 + 6]), (0, 0)); // It can touch (2, 3) and (6, 6).
    assert_eq!(safe[13 + 1], 1); // It can't get into the corner at (1, 1).

    // Which doorway stops it? The one at (6, 6).
    let mut way = [0; 130];
    let route = find_route(&grid, &squared, lair as u32, vault as u32, &mut way)?.ok_or("sealed")?;
    assert_eq!((route.clearance, route.length, route.choke), (4, 12, 6 * 13 + 6));
    Ok(())
}
```

### Moving an end away from a wall
A start or a goal that's [too near a wall](#bodies) spoils the answer. To find the doorway that stops a body, first move each end to the nearest cell where it fits:

<!-- moved_ends.rs -->
```rust
use std::error::Error;
use stet_distances::{find_route, mark_within, measure, Grid, Length};

/// For each cell, the nearest one where the body fits.
fn nearest_fit(grid: &Grid, squared: &[u32], radius: &Length) -> Result<Vec<u32>, Box<dyn Error>> {
    let mut too_tight = vec![0; squared.len()];
    mark_within(squared, radius, &mut too_tight)?;
    let fits: Vec<u8> = too_tight.iter().map(|mark| 1 - mark).collect();
    let (mut moved_by, mut fit) = (vec![0; squared.len()], vec![0; squared.len()]);
    measure(grid, &fits, &mut moved_by, &mut fit)?; // `NothingMarked` if it fits nowhere.
    Ok(fit)
}

fn main() -> Result<(), Box<dyn Error>> {
    let map = std::fs::read("maps/two_rooms.txt")?;
    let walls: Vec<u8> = map.iter().filter(|&&c| c != b'\n').map(|&c| (c == b'#').into()).collect();
    let grid = Grid::with_defaults(13, 10);
    let (mut squared, mut nearest) = ([0; 130], [0; 130]);
    measure(&grid, &walls, &mut squared, &mut nearest)?;

    // For a radius of 2, the ends (1, 3) and (11, 3) move to (3, 3) and (9, 3).
    let fit = nearest_fit(&grid, &squared, &Length::Units(2))?;
    let (start, goal) = (fit[3 * 13 + 1], fit[3 * 13 + 11]);
    assert_eq!((start, goal), (3 * 13 + 3, 3 * 13 + 9));

    let mut way = [0; 130];
    let route = find_route(&grid, &squared, start, goal, &mut way)?.ok_or("sealed")?;
    assert_eq!((route.clearance, route.length, route.choke), (4, 12, 6 * 13 + 6));
    Ok(())
}
```

If that route's clearance is more than the radius squared, the body gets through. Otherwise its choke is a cell where the body doesn't fit.

## Limits
### Refusals and stopped calls
A call that's refused leaves your outputs untouched. It gives one of these reasons:

| Refusal | When you get it |
|-|-|
| `WrongSize` | A slice doesn't have one item for each cell. |
| `CouldOverflow` | The grid's far corners are 65,536 units or more apart, so their squared distance doesn't fit in a `u32`. That's refused whatever the mask, and `Grid::is_measurable` tells you beforehand. The calls on shapes have no such limit. |
| `CouldOverflow` | In `measure_signed`, that squared distance is over 2,147,483,647, the most that an `i32` holds. `is_measurable` doesn't tell you of this. |
| `NothingMarked` | `measure` or `measure_signed` is given cells but no wall, or `measure_reach` cells but no start. |
| `EverythingMarked` | `measure_signed` is given cells but no floor. |
| `NoSuchCell` | `trace_ridge` or `find_route` is given an index that's off the grid. |
| `NoCellNamesItself` | `trace_ridge` is given cells of which none is its own nearest, as a wall is after `measure`. |

With spacings of 1, the largest square that can be measured has 46,341 cells a side, or 32,768 for signed distances. The crate rejects a spacing of 0 as a bad argument, before the call begins.

**A call that a memory limit stops can leave outputs that look finished.** Under `Limits::memory`, `measure_signed` can return `TooLarge` with the floor's answers written and every wall at 0. So after any error that isn't a refusal, trust neither the new answers nor the old ones.

**The ridge doesn't catch every wrong input.** One cell that names itself is enough, so nearest cells that are stale, edited or from another map can give a ridge through a wall.

### Bodies
- **A body that fits can overlap a wall's square,** since its clearance runs to the wall's center.
- **A gap at the map's edge counts as twice as wide, unless there's a border of wall.** That's because a body can hang off the map. One of radius 1.9 gets past a wall that stops two cells short of the edge.
- **A diagonal corridor can be closed to a body that would slide along it,** since no step is diagonal. With a wall wherever x and y differ by 3 or more, a body of radius 2 fits on each cell of the diagonal, but each is a region of its own.
- **A route is no wider than its ends,** and it isn't told the body's size. From a cell beside a wall, every way ties and the shortest wins, which is common in caves. In the two rooms, `route 1 3 9 3` takes the narrow doorway, and its choke is the start. [Move the ends](#moving-an-end-away-from-a-wall) first.
- **From a start where the body doesn't fit, all the floor looks safe,** since it reaches nothing. Move such a start too.
- **A moved end may be beyond a wall,** since it goes to the nearest fit in a straight line. On `#..#.....#` with a radius of 2, an end in the closet moves to the middle of the next room, and the route then says nothing about getting out of the closet.

### Thin walls
**`round_off` removes any wall that's too thin for the disk, which can open up a level.** `round 1.5` leaves no wall at all in the two rooms, and takes the cellar's whole outer wall. To round a room's corners and lose no wall, use `close_cracks`.

Divide the radius by the spacing across a wall, round down, and call that n. A straight wall along a row or a column must be 2n + 1 cells thick, or all of it goes. One that lies along the map's edge needs only n + 1, since the disk may hang over. A wall that's thick enough can still lose its corners. With spacings of 1, the least thicknesses are:

| Radius | With floor on both sides | Along the edge |
|-|-|-|
| 1 | 3 | 2 |
| 1.5 | 3 | 2 |
| 2 | 5 | 3 |
| 3 | 7 | 4 |

### Plugins
**Unloading a plugin that has this crate in it crashes the host,** as an editor's hot reload would. The crate's helper threads outlive a call, and a thread that has called it runs its code again as it ends. So the host dies of a segmentation fault some time after `dlclose`, even if each call was kept to one thread.

On Linux, link the plugin with `-z nodelete`, and the host carries on. Put this build.rs beside the Cargo.toml that says `crate-type = ["cdylib"]`:

<!-- plugin_build.rs -->
```rust
fn main() {
    println!("cargo:rustc-link-arg-cdylib=-Wl,-z,nodelete");
}
```

The plugin then stays in memory until the host exits, and loading the same path again gives you the old code. So for a hot reload, copy each build to a new name and load that. On other systems, never unload it.

## Speed
These times are in nanoseconds a cell, for 4096 by 4096 maps of rooms, caves and open ground on a Xeon server with four cores. They often vary by a third from run to run. To take your own, run the examples `rebuild`, `timing` and `bodies` in hosts/rust, as in `cargo run --release --example timing`.

The calls in the first table share long work among one thread for each core, and their answers don't depend on how many there are. To keep one on your own thread, make it inside `stet::Limits::new().loop_threads(1).run(…)`.

| Call | Four cores | One core | Scratch memory |
|-|-|-|-|
| `measure` | 0.7 | 2.1 | A quarter of a byte a cell, and a third of a megabyte a thread |
| `measure_signed` | 3 | 8 | The same, and 9 bytes a cell |
| `mark_within` | 0.12 | 0.4 | None |
| `grow` or `shrink`, by up to 40 cells | 0.09 | 0.3 | A band of rows a thread, at a bit a cell |
| `close_cracks` or `round_off`, by up to 4 cells | 0.07 | 0.23 | The same |
| `trace_ridge` | 0.35 | 1.1 | A bit a cell |

Without AVX-512, measuring and the ridge take about 1.6 times as long, and on an x86 without AVX2 measuring takes about ten times as long. A grid that's only a few cells wide or tall takes more time and memory for each cell.

Two kinds of work go a slower way, mostly on your own thread:
- **Measuring far from every wall** took 3 to 5 ns a cell around one post, and 11 to 19 around a diagonal wall, where another machine took up to 21. It needs under a kilobyte more for each row. This applies to the columns around any cell that's over about 470 units from a wall when the spacings are 1, or 900 when they're 2 by 3. Longer spacings allow fewer cells, and the whole grid goes this way if `spacing_y` is 25 or more, or `spacing_x` is over 24 times `spacing_y`. For signed distances, so does rock that's far from any floor.
- **Growing or shrinking by over 63 columns or 127 rows** took 2.5 to 5.5 ns a cell on most maps, where another machine took 6. Closing or rounding off then does that work twice, and needs a byte a cell. All four need 13 bytes for each column.

Regions, reach and routes run on your own thread, and cost far more than measuring does. A route searches all that its start can reach, however near the goal is.

| Call | Rooms | Caves | Open ground | Random distances | Scratch memory, in bytes a cell |
|-|-|-|-|-|-|
| `find_regions` | 11 | 11 | 11 | 10 | About 1, and up to 4 |
| `measure_reach` | 21 | 35 | 90 | 150 | 1 to 4 from one start, and about 16 if every cell is one |
| `find_route` | 47 | 53 | 105 | 165 | About 17 |
