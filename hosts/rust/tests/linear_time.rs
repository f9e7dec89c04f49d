//! Checks that a cell costs about the same on a grid of any size, whatever the mask and the radius.
//!
//! Times are only compared with each other, so the machine's speed doesn't matter. They're the CPU
//! time of one thread. A comparison that fails is tried again, since other work can slow a call.

mod common;

use common::*;
use std::{collections::HashSet, ffi::c_long, hint::black_box};
use stet_distances::stet::{Error, Limits};
use stet_distances::{self as distances, Grid, Length, Refusal};

/// Each comes with the spacing of its columns. With rows 1 apart, the search of nearby rows gives
/// up at 471 units from a mark.
const MAPS: [(&str, u32, Pattern); 9] = [
    ("all wall", 1, |_, _| true),
    ("one post", 1, |x, y| x + y == 0),
    ("two edges", 1, |x, y| x == 0 || y == 0),
    ("every pair in doubt for the ridge", 1, |x, y| x % 3 == 0 && y % 3 == 0),
    ("slanted walls, which fill the envelopes", 1, |x, y| (x + y) % 2000 == 0),
    ("walls as far apart as the search goes", 1, |_, y| y % 930 == 0),
    ("a search that gives up at each tile's end", 1, |x, y| y % 930 == 0 && x % 512 < 400),
    ("strips whose answers are far above and below", 24, |x, y| (y + x % 2 * 450) % 900 == 0),
    ("strips whose answers span the most rows", 24, |x, y| (y + x * 24) % 1300 == 0),
];

/// No disk, the smallest and largest that are spread in bits, and three for the countdown. Each
/// comes with the yardsticks that shaping by it may take.
const RADII: [(u32, f64); 6] =
    [(0, 0.5), (1, 0.5), (63, 1.5), (128, 5.0), (1000, 5.0), (100_000, 5.0)];

type Reshape = fn(&Grid, &[u8], &Length, &mut [u8]) -> Result<(), Error<Refusal>>;

const SHAPING: [(&str, Reshape); 3] = [
    ("close_cracks", distances::close_cracks),
    ("round_off", distances::round_off),
    ("shrink", distances::shrink),
];

/// The clearance of the cell at (x, y). There's always a way between the far corners.
type Clearances = fn(&Grid, u32, u32) -> u32;

const FIELDS: [(&str, Clearances); 7] = [
    ("all equal, so that every way ties", |_, _, _| 5),
    ("a maze of rows", |grid, x, y| u32::from(is_corridor(grid.width, x, y))),
    ("a maze of columns", |grid, x, y| u32::from(is_corridor(grid.height, y, x))),
    ("a region for every other cell", |_, x, y| 1 + (x + y) % 2),
    ("a new level at every cell", |grid, x, y| u32::MAX - (y * grid.width + x) * 4000),
    ("each way wider than the shorter ones", |grid, x, y| match x {
        0 => u32::MAX - y,
        _ if x % 2 == 1 && y > 0 => 1 + y,
        _ => u32::MAX - grid.height + y,
    }),
    ("noise in every bit", |_, x, y| {
        1 + Rng(u64::from(y << 16 | x).pow(2) * 5 + 1).below(u32::MAX)
    }),
];

/// This thread's CPU time in nanoseconds, which stands still while other programs have the core.
fn cpu_time() -> f64 {
    extern "C" {
        fn clock_gettime(clock: i32, time: *mut [c_long; 2]) -> i32;
    }
    const THREAD_CLOCK: i32 = if cfg!(target_os = "macos") { 16 } else { 3 };

    let mut time = [0; 2];
    // SAFETY: a timespec is two longs.
    assert_eq!(unsafe { clock_gettime(THREAD_CLOCK, &mut time) }, 0);
    time[0] as f64 * 1e9 + time[1] as f64
}

/// In nanoseconds a cell.
fn time(grid: &Grid, call: impl FnOnce()) -> f64 {
    let start = cpu_time();
    Limits::new().loop_threads(1).run(call);
    (cpu_time() - start) / cells(grid) as f64
}

struct Timing {
    call: String,
    time: f64,
    /// The most that the call may take on any mask, which is at least three times what it does.
    yardsticks: f64,
}

impl Timing {
    fn of(grid: &Grid, call: &str, yardsticks: f64, run: impl FnOnce()) -> Timing {
        Timing { call: call.into(), time: time(grid, run), yardsticks }
    }
}

/// Times measuring, and then the ridge and shaping by each radius.
fn timings(grid: &Grid, mask: Vec<u8>) -> Vec<Timing> {
    let (mut squared, mut nearest) = (vec![7; mask.len()], vec![7; mask.len()]);
    let mut out = vec![7; mask.len()];

    let measure = || distances::measure(grid, &mask, &mut squared, &mut nearest).unwrap();
    let mut timings = vec![Timing::of(grid, "measure", 14.0, measure)];
    for (units, yardsticks) in RADII {
        let radius = Length::Units(units);
        let ridge = || distances::trace_ridge(grid, &nearest, &radius, &mut out).unwrap();
        timings.push(Timing::of(grid, &format!("trace_ridge by {units}"), 2.5, ridge));
        for (call, reshape) in SHAPING {
            let run = || reshape(grid, &mask, &radius, &mut out).unwrap();
            timings.push(Timing::of(grid, &format!("{call} by {units}"), yardsticks, run));
        }
    }
    timings
}

/// Signed distances are timed apart, since they refuse the longest grids above. They need some
/// floor, so the second cell always is.
fn signed_timings(grid: &Grid, mut mask: Vec<u8>) -> Vec<Timing> {
    mask[1] = 0;
    let (mut signed, mut nearest) = (vec![7; mask.len()], vec![7; mask.len()]);
    let measure = || distances::measure_signed(grid, &mask, &mut signed, &mut nearest).unwrap();
    vec![Timing::of(grid, "measure_signed", 20.0, measure)]
}

/// Times regions, a reach from one start and from all of them, and a route between far corners.
fn search_timings(grid: &Grid, clearance: Clearances) -> Vec<Timing> {
    let squared = filled(grid, |x, y| clearance(grid, x, y));
    let everywhere: Vec<usize> = (0..squared.len()).collect();
    let timing = |call, yardsticks, run: &dyn Fn()| Timing::of(grid, call, yardsticks, run);
    vec![
        timing("find_regions by 0", 10.0, &|| _ = regions(grid, &squared, 0)),
        timing("find_regions by 1", 10.0, &|| _ = regions(grid, &squared, 1)),
        timing("measure_reach from a corner", 45.0, &|| _ = reach(grid, &squared, &[0])),
        timing("measure_reach from every cell", 100.0, &|| _ = reach(grid, &squared, &everywhere)),
        timing("find_route", 60.0, &|| {
            assert!(route(grid, &squared, 0, squared.len() - 1).0.is_some())
        }),
    ]
}

/// The time that it takes to work out one distance for each cell, in the plain way.
fn yardstick(grid: &Grid) -> f64 {
    let distance = |cell| _ = black_box(squared_distance(black_box(grid), cell, 0));
    time(grid, || (0..cells(grid)).for_each(distance))
}

/// Passes once each call has been within the time that it's allowed, in any of several tries.
fn assert_quick(
    name: &str,
    grid: &Grid,
    timings: impl Fn(&Grid) -> Vec<Timing>,
    allowed: impl Fn(&[Timing]) -> Vec<f64>,
) {
    let mut was_quick = HashSet::new();
    let mut slow = Vec::new();
    for _ in 0..8 {
        let timings = timings(grid);
        slow.clear();
        for (Timing { call, time, .. }, allowed) in timings.iter().zip(allowed(&timings)) {
            if *time <= allowed {
                was_quick.insert(call.clone());
            } else if !was_quick.contains(call) {
                slow.push(format!("{call} took {time:.2} ns a cell, and may take {allowed:.2}"));
            }
        }
        if slow.is_empty() {
            return;
        }
    }
    panic!("{name}, on {grid:?}: {slow:#?}");
}

/// Times each map on a tall grid and a wide one, and again with the long side 16 times as long.
/// Work that grew with the square of a side would cost 16 times as much for each cell.
///
/// The tall grid is `tall` cells across and down, and the wide one is `wide` units across.
/// `allowed` gives a call's limit on the longer grid, from its timing and the yardstick on the
/// shorter one.
fn assert_linear(
    tall: (u32, u32),
    wide: u32,
    timings: fn(&Grid, Vec<u8>) -> Vec<Timing>,
    allowed: fn(&Timing, f64) -> f64,
) {
    for (name, spacing_x, is_wall) in MAPS {
        let grid = |width, height| Grid { width, height, spacing_x, spacing_y: 1 };
        let timings = |grid: &Grid| timings(grid, mask_of(grid, is_wall));
        let ((width, height), columns) = (tall, wide / spacing_x);
        for (short, long) in [
            (grid(width, height), grid(width, 16 * height)),
            (grid(columns, 64), grid(16 * columns, 64)),
        ] {
            assert_quick(name, &long, timings, |_| {
                let yardstick = yardstick(&short);
                timings(&short).iter().map(|timing| allowed(timing, yardstick)).collect()
            });
        }
    }
}

/// Only the short grid fits in the cache, which shows in the quickest calls. So each is allowed a
/// little more, for cache misses.
#[test]
fn a_cell_costs_the_same_on_a_side_16_times_as_long() {
    let allowed = |short: &Timing, yardstick: f64| 5.0 * short.time + yardstick / 8.0;
    assert_linear((130, 2000), 4000, timings, allowed);
}

/// The long grids are about as long as an i32 allows.
#[test]
fn a_signed_distance_costs_the_same_on_a_side_16_times_as_long() {
    let allowed =
        |short: &Timing, yardstick: f64| f64::min(5.0 * short.time, short.yardsticks * yardstick);
    assert_linear((64, 2800), 2800, signed_timings, allowed);
}

#[test]
fn no_mask_or_radius_makes_a_cell_cost_much() {
    for (name, spacing_x, is_wall) in MAPS {
        let grid = Grid { width: 1024, height: 4000, spacing_x, spacing_y: 1 };
        let timings = |grid: &Grid| timings(grid, mask_of(grid, is_wall));
        assert_quick(name, &grid, timings, |timings| {
            let yardstick = yardstick(&grid);
            timings.iter().map(|it| it.yardsticks * yardstick).collect()
        });
    }
}

/// Work that grew with a side, for each cell, would cost 16 times as much on the larger square.
#[test]
fn a_search_costs_the_same_for_each_cell_of_256_times_as_many() {
    let grid = |side| Grid { width: side, height: side, spacing_x: 2, spacing_y: 3 };
    let (small, large) = (grid(63), grid(1009));
    for (name, clearance) in FIELDS {
        let timings = |grid: &Grid| search_timings(grid, clearance);
        assert_quick(name, &large, timings, |large_timings| {
            let (yardstick, small_timings) = (yardstick(&large), timings(&small));
            let allowed = |(small, large): (&Timing, &Timing)| {
                f64::min(5.0 * small.time + yardstick, large.yardsticks * yardstick)
            };
            small_timings.iter().zip(large_timings).map(allowed).collect()
        });
    }
}
