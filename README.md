# Exact distances from a mask

A library for Rust, written in Stet. It finds every cell's nearest marked cell in linear time, and grows, shrinks and rounds off shapes by any radius. You keep the maps, and it writes into your slices.

## Use it
Build the crate, and add `stet_distances = { path = "dist/rust" }` to your dependencies:

    stet release distances.stet --lib rust -o dist/rust

```rust
use stet_distances::{grow, measure, Grid, Length};

fn main() -> Result<(), Box<dyn std::error::Error>> {
    let grid = Grid { width: 3, height: 2, spacing_x: 2, spacing_y: 3 };
    let walls = [1, 0, 0, 0, 0, 1]; // Row by row. Any byte but 0 is a mark.

    let (mut squared, mut nearest) = ([0; 6], [0; 6]);
    measure(&grid, &walls, &mut squared, &mut nearest)?;
    assert_eq!(squared, [0, 4, 9, 9, 4, 0]);
    assert_eq!(nearest, [0, 0, 5, 0, 5, 5]); // Each is y * width + x.

    let mut thicker = [0; 6];
    grow(&grid, &walls, &Length::Units(2), &mut thicker)?;
    assert_eq!(thicker, [1, 1, 0, 0, 1, 1]);
    Ok(())
}
```

| Call | What it writes |
|-|-|
| `measure` | Each cell's squared distance and nearest marked cell. A tie goes to the topmost, and then the leftmost. |
| `mark_within` | The cells whose measured distance is at most a radius, so that one measurement serves many radii. |
| `grow` | The same cells, straight from the mask. |
| `shrink` | The cells that are more than a radius from every unmarked cell. |
| `close_cracks` | The shape grown and then shrunk, which fills the gaps that a disk can't get into. |
| `round_off` | The shape shrunk and then grown, which removes corners and specks. |
| `trace_ridge` | The cells midway between walls, from the measured nearest cells. A larger `min_gap` prunes its branches. |

- **Lengths** run between the cells' centers, in the unit of the spacings. `Length::Squared` gives one that isn't whole: `Squared(2)` reaches as far as 1.5 does.
- **A crack in a thin wall needs a disk with flat sides.** A disk whose radius is a whole number of cells has a one-cell tip, which pokes into a crack from both ends. `Squared(2)` is a 3 by 3 block when the spacings are 1, and seals a crack of one or two cells in any straight wall along a row or a column.
- **Refusals** leave your outputs untouched. Every call refuses slices of the wrong size. `measure` and `trace_ridge` refuse a grid whose far corners are 65,536 units or more apart, since a squared distance is a `u32`, and `Grid::is_measurable` tells you beforehand. `measure` refuses a mask with no mark, and `trace_ridge` an index that's outside the grid.

hosts/rust is a small level-building tool that calls the library. Its commands are `distances`, `grow`, `shrink`, `close`, `round` and `ridge`:

    cd hosts/rust
    cargo run --release maps/cellar.txt distances
    cargo run --release maps/cellar.txt close 1.5
    cargo run --release maps/cellar.txt ridge 3
    cargo run --release --example timing
    cargo run --release --example rebuild

## Speed
A long call shares its work among one thread for each core, and its answers don't depend on how many there are. To keep it on your own thread, make it inside `stet::Limits::new().loop_threads(1).run(…)`.

These times are in nanoseconds a cell, for 4096 by 4096 maps of rooms, caves and open ground on a Xeon server. Without AVX-512, measuring and the ridge take about 1.6 times as long.

| Call | Four cores | One core | Scratch memory |
|-|-|-|-|
| `measure` | 0.6 | 1.8 | A quarter of a byte a cell, and a third of a megabyte a thread |
| `mark_within` | 0.07 | 0.3 | None |
| `grow` or `shrink`, by up to 40 cells | 0.07 | 0.2 | A band of rows a thread, at a bit a cell |
| `close_cracks` or `round_off`, by up to 4 cells | 0.06 | 0.2 | The same |
| `trace_ridge` | 0.3 | 0.9 | A bit a cell |

Two kinds of work go a slower way, mostly on your own thread, and still in linear time:
- **Measuring far from every mark** takes 2 to 11 ns a cell, and under a kilobyte more for each row. That applies to the columns around any cell that's over about 470 units from a mark when the spacings are 1, or 900 when they're 2 by 3. Longer spacings allow fewer cells, and the whole grid goes this way if `spacing_y` is 25 or more, or `spacing_x` is over 24 times `spacing_y`.
- **A radius of over 63 columns or 127 rows** takes up to 3 ns a cell to grow or shrink by. Closing or rounding off then takes twice that, and a byte a cell.

## What's proved, and what's only tested
Proved, for every call that returns:
- A call is refused in just the cases above, and a refused call changes no output.
- On a grid that's accepted for measuring, the squared distance between any two cells fits in a `u32`.
- `mark_within` marks precisely the cells whose given distance is within the radius.

Only tested:
- That the distances are exact, that ties go as described, and that growing, shrinking, closing and rounding off mark precisely the right cells. These are compared with a search of all the cells, on generated maps, and for measuring also on every mask of some small grids. On larger maps, they're compared with plain sweeps.
- That the ridge follows its definition, stays midway and keeps off walls.
- That threads don't change an answer, even with several callers at once.
- That the time is linear, and which reason a refusal gives.
- That the sweeps never panic. Their indexes are checked at run time, so a bug there would come back as an error, perhaps with the outputs partly written.

test/hosts.sh runs the Rust tests. slow/largest.sh checks the largest square that can be measured, 46,341 cells a side.
