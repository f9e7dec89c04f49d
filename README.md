# Exact distances from a mask

A library for Rust, written in Stet. It finds every cell's nearest marked cell in linear time, and grows, shrinks and rounds off shapes by any radius. You keep the maps, and it writes into your slices.

## Use it
Build the crate, and add `stet_distances = { path = "dist/rust" }` to your dependencies:

    stet release distances.stet --lib rust -o dist/rust

```rust
use stet_distances::{grow, measure, Grid, Length};

fn main() -> Result<(), Box<dyn std::error::Error>> {
    let grid = Grid { width: 3, height: 2, spacing_x: 2, spacing_y: 3 };
    let walls = [1, 0, 0, 0, 0, 1]; // Row by row. Any byte but 0 is a mark.

    let (mut squared, mut nearest) = ([0; 6], [0; 6]);
    measure(&grid, &walls, &mut squared, &mut nearest)?;
    assert_eq!(squared, [0, 4, 9, 9, 4, 0]);
    assert_eq!(nearest, [0, 0, 5, 0, 5, 5]); // Each is y * width + x.

    let mut thicker = [0; 6];
    grow(&grid, &walls, &Length::Units(2), &mut thicker)?;
    assert_eq!(thicker, [1, 1, 0, 0, 1, 1]);
    Ok(())
}
```

| Call | What it writes |
|-|-|
| `measure` | Each cell's squared distance and nearest marked cell. A tie goes to the topmost, and then the leftmost. |
| `mark_within` | The cells whose measured distance is at most a radius, so that one measurement serves many radii. |
| `grow` | The same cells, straight from the mask. |
| `shrink` | The cells that are more than a radius from every unmarked cell. |
| `close_cracks` | The shape grown and then shrunk, which fills the gaps that a disk can't get into. |
| `round_off` | The shape shrunk and then grown, which removes corners and specks. |
| `trace_ridge` | The cells midway between walls, from the measured nearest cells. A larger `min_gap` prunes its branches, such as those at the steps of a slanted wall, and cuts it in passages that are no wider. |

- **Lengths** run between the cells' centers, in the unit of the spacings. `Length::Squared` gives one that isn't whole: `Squared(2)` reaches as far as 1.5 does.
- **A crack in a thin wall needs a disk with flat sides.** A disk whose radius is a whole number of cells has a one-cell tip, which pokes into a crack from both ends. `Squared(2)` is a 3 by 3 block when the spacings are 1, and seals a crack of one or two cells in any straight wall along a row or a column.
- **Refusals** leave your outputs untouched. Every call refuses slices of the wrong size. `measure` and `trace_ridge` refuse a grid whose far corners are 65,536 units or more apart, since a squared distance is a `u32`, and `Grid::is_measurable` tells you beforehand. `measure` refuses a mask with no mark, and `trace_ridge` an index that's outside the grid.

hosts/rust is a small level-building tool that calls the library. Its commands are `distances`, `grow`, `shrink`, `close`, `round` and `ridge`:

    cd hosts/rust
    cargo run --release maps/cellar.txt distances
    cargo run --release maps/cellar.txt close 1.5
    cargo run --release maps/cellar.txt ridge 3
    cargo run --release --example timing
    cargo run --release --example rebuild

## Speed
A long call shares its work among one thread for each core, and its answers don't depend on how many there are. To keep it on your own thread, make it inside `stet::Limits::new().loop_threads(1).run(…)`.

These times are in nanoseconds a cell, for 4096 by 4096 maps of rooms, caves and open ground on a Xeon server. Without AVX-512, measuring and the ridge take about 1.6 times as long, and on an x86 without AVX2 measuring takes about ten times as long. A grid that's only a few cells wide or tall takes more time and memory for each cell.

| Call | Four cores | One core | Scratch memory |
|-|-|-|-|
| `measure` | 0.6 | 1.8 | A quarter of a byte a cell, and a third of a megabyte a thread |
| `mark_within` | 0.07 | 0.3 | None |
| `grow` or `shrink`, by up to 40 cells | 0.07 | 0.2 | A band of rows a thread, at a bit a cell |
| `close_cracks` or `round_off`, by up to 4 cells | 0.06 | 0.2 | The same |
| `trace_ridge` | 0.3 | 0.9 | A bit a cell |

Two kinds of work go a slower way, mostly on your own thread, and still in linear time:
- **Measuring far from every mark** takes 2 to 11 ns a cell, and under a kilobyte more for each row. That applies to the columns around any cell that's over about 470 units from a mark when the spacings are 1, or 900 when they're 2 by 3. Longer spacings allow fewer cells, and the whole grid goes this way if `spacing_y` is 25 or more, or `spacing_x` is over 24 times `spacing_y`.
- **A radius of over 63 columns or 127 rows** takes up to 3 ns a cell to grow or shrink by. Closing or rounding off then takes twice that, and a byte a cell. All four need 13 bytes for each column.

## What's proved, and what's only tested
Proved of the tuned code itself, for every grid, mask and radius:
- **Measuring.** Every squared distance is exact. It's to the cell that's named as nearest, no marked cell is closer, and a tie goes to the topmost and then the leftmost.
- **Shapes.** `grow` marks precisely the cells within the radius of a mark, and `shrink` keeps precisely those with no unmarked cell within it. `mark_within` marks precisely the cells whose given distance is within it.
- **Closing and rounding off.** `close_cracks` leaves open precisely the cells that a disk of open cells covers, and never removes a wall. `round_off` keeps precisely those that a disk of marked cells covers, and never adds one. A disk is centered on a cell, and may hang over the edge.
- **The ridge.** Given the nearest cells that `measure` wrote, `trace_ridge` marks precisely the ridge that NOTES.md defines. Wherever two cells side by side have different walls nearest, one of them is on it. Each of its cells is within half a step of the line midway between two such walls, and none is a wall. Given any other indexes on the grid, all that's proved is that it writes ones and zeros.
- **Refusals.** A call is refused in just the cases above, gives the right reason, and changes no output. On a grid that's accepted for measuring, the squared distance between any two cells fits in a `u32`.
- **Every call ends, and none panics,** so none leaves your grids half written unless memory runs out or you stop it.

Checked on every call:
- The search of nearby rows takes a quick square root in floats, which the prover can't follow. So `measure` first tries each root that the grid could need, and would go the slower way if one were wrong. The answers are proved exact either way. That none is wrong is tested, for every spacing.

Only tested:
- That the time is linear. A cell's cost is compared between short and long grids, and with a fixed yardstick, for each kind of radius and for masks that make the search work hardest. That ordinary maps take the quick ways is only tested too.
- What lies between the proofs and your program: the Rust crate, the machine code and the threads. The Rust tests compare the built library with a search of all the cells and with plain sweeps, and run several callers at once. They run with and without AVX-512. The machine code for processors that lack AVX2 isn't run by the tests on one that has it.

Each call's claims are at the top of its function, and the lemmas behind them are in proofs/. `stet prove` checks them. test/hosts.sh runs the Rust tests. slow/largest.sh checks the largest square that can be measured, 46,341 cells a side.
