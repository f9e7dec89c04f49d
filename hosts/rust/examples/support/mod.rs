//! What the examples that time square maps share.

use std::time::Instant;
use stet_distances::Grid;

/// A square whose side is the program's argument, or else 4096.
pub fn square_grid() -> Grid {
    let side = std::env::args().nth(1).map_or(4096, |arg| arg.parse().expect("a side"));
    Grid::with_defaults(side, side)
}

/// Prints the best of three times, in nanoseconds a cell.
pub fn time(cells: usize, mut call: impl FnMut()) {
    let times = (0..3).map(|_| {
        let start = Instant::now();
        call();
        start.elapsed()
    });
    print!("{:9.2}", times.min().unwrap().as_secs_f64() * 1e9 / cells as f64);
}
