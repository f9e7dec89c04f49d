//! Times each call on several kinds of square map: `timing [SIDE]`.

use std::time::Instant;
use stet_distances::{self as distances, Grid, Length};

/// Whether the cell at (x, y) is a wall.
type Pattern = fn(u64, u64) -> bool;

const MAPS: [(&str, Pattern); 5] = [
    ("rooms", |x, y| (x % 97 < 3 && y % 50 > 10) || (y % 61 < 3 && x % 70 > 10)),
    ("one post", |x, y| x + y == 0),
    ("diagonal", |x, y| x == y),
    ("1% noise", |x, y| scramble(x, y) % 100 < 1),
    ("20% noise", |x, y| scramble(x, y) % 100 < 20),
];

fn scramble(x: u64, y: u64) -> u64 {
    let mix = |n: u64| (n ^ n >> 29).wrapping_mul(0x9e37_79b9_7f4a_7c15);
    mix(mix(y << 32 | x)) >> 32
}

/// Prints the best of three times, in nanoseconds a cell.
fn time(cells: usize, mut call: impl FnMut()) {
    let times = (0..3).map(|_| {
        let start = Instant::now();
        call();
        start.elapsed()
    });
    print!("{:9.2}", times.min().unwrap().as_secs_f64() * 1e9 / cells as f64);
}

fn main() {
    let side: u32 = std::env::args().nth(1).map_or(4096, |arg| arg.parse().expect("a side"));
    let grid = Grid::with_defaults(side, side);
    let cells = side as usize * side as usize;
    let (mut squared, mut nearest, mut out) = (vec![0; cells], vec![0; cells], vec![0; cells]);
    let mut signed = vec![0; cells];
    let (small, large) = (Length::Units(3), Length::Units(1000));

    println!("ns a cell  measure   within   grow 3  grow 1k   shrink    close    ridge   signed");
    for (name, is_wall) in MAPS {
        let side = u64::from(side);
        let mask: Vec<u8> =
            (0..side * side).map(|cell| u8::from(is_wall(cell % side, cell / side))).collect();
        print!("{name:9}");
        time(cells, || distances::measure(&grid, &mask, &mut squared, &mut nearest).unwrap());
        time(cells, || distances::mark_within(&squared, &small, &mut out).unwrap());
        time(cells, || distances::grow(&grid, &mask, &small, &mut out).unwrap());
        time(cells, || distances::grow(&grid, &mask, &large, &mut out).unwrap());
        time(cells, || distances::shrink(&grid, &mask, &small, &mut out).unwrap());
        time(cells, || distances::close_cracks(&grid, &mask, &small, &mut out).unwrap());
        time(cells, || distances::trace_ridge(&grid, &nearest, &small, &mut out).unwrap());
        time(cells, || distances::measure_signed(&grid, &mask, &mut signed, &mut nearest).unwrap());
        println!();
    }
}
