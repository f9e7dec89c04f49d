//! Checks that a cell costs about the same on a grid of any size, whatever the mask and the radius.
//!
//! Times are only compared with each other, so the machine's speed doesn't matter. They're taken on
//! one thread, and a comparison that fails is tried again, since other work can only slow a call.

mod common;

use common::*;
use std::{hint::black_box, time::Instant};
use stet_distances::{self as distances, stet::Limits, Grid, Length};

/// Whether the cell at (x, y) is a wall.
type Pattern = fn(u32, u32) -> bool;

/// Each comes with the spacing of its columns. With rows 1 apart, the search of nearby rows gives
/// up at 471 units from a mark.
const MAPS: [(&str, u32, Pattern); 9] = [
    ("all wall", 1, |_, _| true),
    ("one post", 1, |x, y| x + y == 0),
    ("two edges", 1, |x, y| x == 0 || y == 0),
    ("every pair in doubt for the ridge", 1, |x, y| x % 3 == 0 && y % 3 == 0),
    ("slanted walls, which fill the envelopes", 1, |x, y| (x + y) % 2000 == 0),
    ("walls as far apart as the search goes", 1, |_, y| y % 930 == 0),
    ("a search that gives up at each tile's end", 1, |x, y| y % 930 == 0 && x % 512 < 400),
    ("strips whose answers are far above and below", 24, |x, y| (y + x % 2 * 450) % 900 == 0),
    ("strips whose answers span the most rows", 24, |x, y| (y + x * 24) % 1300 == 0),
];

/// No disk, the smallest and largest that are spread in bits, and two for the countdown.
const RADII: [u32; 5] = [0, 1, 63, 128, 30_000];

/// In nanoseconds a cell.
fn time(grid: &Grid, call: impl FnOnce()) -> f64 {
    let start = Instant::now();
    Limits::new().loop_threads(1).run(call);
    start.elapsed().as_secs_f64() * 1e9 / cells(grid) as f64
}

/// Times each call, and each radius of those that take one.
fn times(grid: &Grid, is_wall: Pattern) -> Vec<(String, f64)> {
    let wall_at = |cell| u8::from(is_wall(cell % grid.width, cell / grid.width));
    let mask: Vec<u8> = (0..grid.width * grid.height).map(wall_at).collect();
    let (mut squared, mut nearest) = (vec![7; mask.len()], vec![7; mask.len()]);
    let mut out = vec![7; mask.len()];

    let measure = || distances::measure(grid, &mask, &mut squared, &mut nearest).unwrap();
    let mut times = vec![("measure".to_string(), time(grid, measure))];
    for radius in RADII.map(Length::Units) {
        let ridge = || distances::trace_ridge(grid, &nearest, &radius, &mut out).unwrap();
        times.push((format!("trace_ridge, {radius:?}"), time(grid, ridge)));
        let close = || distances::close_cracks(grid, &mask, &radius, &mut out).unwrap();
        times.push((format!("close_cracks, {radius:?}"), time(grid, close)));
        let shrink = || distances::shrink(grid, &mask, &radius, &mut out).unwrap();
        times.push((format!("shrink, {radius:?}"), time(grid, shrink)));
    }
    times
}

/// The time that it takes to work out one distance for each cell, in the plain way.
fn yardstick(grid: &Grid) -> f64 {
    let distance = |cell| _ = black_box(squared_distance(black_box(grid), cell, 0));
    time(grid, || (0..cells(grid)).for_each(distance))
}

/// Passes once each call's best time is within what `allowed` says, given its place in `times`.
fn assert_quick(name: &str, grid: &Grid, is_wall: Pattern, allowed: impl Fn() -> Vec<f64>) {
    let mut slow: Vec<usize> = (0..1 + 3 * RADII.len()).collect();
    let mut report = Vec::new();
    for _ in 0..5 {
        let (times, allowed) = (times(grid, is_wall), allowed());
        slow.retain(|&call| times[call].1 > allowed[call]);
        if slow.is_empty() {
            return;
        }
        report = slow.iter().map(|&call| (times[call].clone(), allowed[call])).collect();
    }
    panic!("{name}, on {grid:?}: these took more nanoseconds a cell than allowed: {report:?}");
}

/// Work that grew with the square of a side would cost 16 times as much for each cell.
#[test]
fn a_cell_costs_the_same_on_a_side_16_times_as_long() {
    for (name, spacing_x, is_wall) in MAPS {
        let grid = |width, height| Grid { width, height, spacing_x, spacing_y: 1 };
        let wide = 4000 / spacing_x;
        for (short, long) in
            [(grid(130, 2000), grid(130, 32_000)), (grid(wide, 64), grid(16 * wide, 64))]
        {
            let allowed = || {
                // Only the short grid fits in the cache, which shows in the quickest calls.
                let cache_misses = yardstick(&short) / 8.0;
                times(&short, is_wall).iter().map(|(_, time)| 5.0 * time + cache_misses).collect()
            };
            assert_quick(name, &long, is_wall, allowed);
        }
    }
}

/// The hardest of these masks takes about three yardsticks, or five without AVX-512.
#[test]
fn no_mask_or_radius_makes_a_cell_cost_much() {
    for (name, spacing_x, is_wall) in MAPS {
        let grid = Grid { width: 1024, height: 4000, spacing_x, spacing_y: 1 };
        assert_quick(name, &grid, is_wall, || vec![10.0 * yardstick(&grid); 1 + 3 * RADII.len()]);
    }
}
