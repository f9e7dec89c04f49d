//! Times each call on several kinds of square map: `timing [SIDE]`.

#[path = "../tests/common/mod.rs"]
mod common;
mod support;

use common::{cells, mask_of, Pattern};
use stet_distances::{self as distances, Length};
use support::{square_grid, time};

const MAPS: [(&str, Pattern); 5] = [
    ("rooms", |x, y| (x % 97 < 3 && y % 50 > 10) || (y % 61 < 3 && x % 70 > 10)),
    ("one post", |x, y| x + y == 0),
    ("diagonal", |x, y| x == y),
    ("1% noise", |x, y| scramble(x, y) % 100 < 1),
    ("20% noise", |x, y| scramble(x, y) % 100 < 20),
];

fn scramble(x: u32, y: u32) -> u64 {
    let mix = |n: u64| (n ^ n >> 29).wrapping_mul(0x9e37_79b9_7f4a_7c15);
    mix(mix(u64::from(y) << 32 | u64::from(x))) >> 32
}

fn main() {
    let grid = square_grid();
    let cells = cells(&grid);
    let (mut squared, mut nearest, mut out) = (vec![0; cells], vec![0; cells], vec![0; cells]);
    let mut signed = vec![0; cells];
    let (small, large) = (Length::Units(3), Length::Units(1000));

    println!("ns a cell  measure   within   grow 3  grow 1k   shrink    close    ridge   signed");
    for (name, is_wall) in MAPS {
        let mask = mask_of(&grid, is_wall);
        print!("{name:9}");
        time(cells, || distances::measure(&grid, &mask, &mut squared, &mut nearest).unwrap());
        time(cells, || distances::mark_within(&squared, &small, &mut out).unwrap());
        time(cells, || distances::grow(&grid, &mask, &small, &mut out).unwrap());
        time(cells, || distances::grow(&grid, &mask, &large, &mut out).unwrap());
        time(cells, || distances::shrink(&grid, &mask, &small, &mut out).unwrap());
        time(cells, || distances::close_cracks(&grid, &mask, &small, &mut out).unwrap());
        time(cells, || distances::trace_ridge(&grid, &nearest, &small, &mut out).unwrap());
        time(cells, || distances::measure_signed(&grid, &mask, &mut signed, &mut nearest).unwrap());
        println!();
    }
}
