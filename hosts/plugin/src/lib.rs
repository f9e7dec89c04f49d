//! A plugin that has the crate in it.

use std::sync::atomic::{AtomicU32, Ordering::Relaxed};
use stet_distances::{measure, stet::Limits, Grid};

static CALLS: AtomicU32 = AtomicU32::new(0);

/// How often this copy of the plugin has measured, which tells a new copy from an old one.
#[no_mangle]
pub extern "C" fn calls() -> u32 {
    CALLS.load(Relaxed)
}

/// Measures a square whose first cell is marked, and returns its last cell's squared distance.
#[no_mangle]
pub extern "C" fn far_corner(side: u32, one_thread: bool) -> u32 {
    CALLS.fetch_add(1, Relaxed);
    let (grid, cells) = (Grid::with_defaults(side, side), (side * side) as usize);
    let (mut mask, mut squared, mut nearest) = (vec![0; cells], vec![0; cells], vec![0; cells]);
    mask[0] = 1;
    let limits = if one_thread { Limits::new().loop_threads(1) } else { Limits::new() };
    limits.run(|| measure(&grid, &mask, &mut squared, &mut nearest)).unwrap();
    squared[cells - 1]
}
