//! Runs every call on large grids.

mod common;

use common::*;
use stet_distances::{self as distances, Grid, Length, Route};

/// Puts a post in each of two far corners of a square, and checks a sample of each call's cells.
fn check_two_posts(side: u32) {
    let grid = Grid::with_defaults(side, side);
    let posts = [0, cells(&grid) - 1];
    let sample = || (0..posts[1]).step_by(4099).chain([posts[1]]);
    let closest = |cell| search(&grid, &posts, cell).unwrap();
    let radius = Length::Units(side / 2);
    let is_within = |cell| u8::from(closest(cell).0 <= u128::from(side / 2).pow(2));
    let new_mask = || {
        let mut mask = vec![0; cells(&grid)];
        posts.iter().for_each(|&post| mask[post] = 1);
        mask
    };

    // The mask's memory is used again for the outputs, so that the largest grid fits.
    let mut out = new_mask();
    let (squared, nearest) = measured(&grid, &out);
    assert!(sample().all(|cell| (squared[cell].into(), nearest[cell] as usize) == closest(cell)));
    distances::mark_within(&squared, &radius, &mut out).unwrap();
    assert!(sample().all(|cell| out[cell] == is_within(cell)));

    distances::trace_ridge(&grid, &nearest, &Length::Units(0), &mut out).unwrap();
    let other_diagonal = (1..=side as usize).map(|row| row * (side as usize - 1));
    assert!(marked_cells(&out).into_iter().eq(other_diagonal));
    drop((squared, nearest));

    let mask = new_mask();
    distances::grow(&grid, &mask, &radius, &mut out).unwrap();
    assert!(sample().all(|cell| out[cell] == is_within(cell)));
    distances::close_cracks(&grid, &mask, &radius, &mut out).unwrap();
    assert!(out == mask);
    distances::round_off(&grid, &mask, &radius, &mut out).unwrap();
    assert!(!out.contains(&1));
}

#[test]
fn a_large_square() {
    check_two_posts(4001);
}

#[test]
#[ignore = "needs 20 GB of memory, so slow/largest.sh runs it"]
fn the_largest_square_that_can_be_measured() {
    check_two_posts(46_341);
}

#[test]
fn a_large_square_that_is_half_rock() {
    let grid = Grid::with_defaults(4096, 4096);
    let mask = mask_of(&grid, |x, _| x < 2048);
    let (signed, nearest) = measured_signed(&grid, &mask);
    for row in (0..mask.len()).step_by(4096) {
        let answer = |x: usize| (signed[row + x], nearest[row + x] as usize - row);
        assert_eq!([answer(0), answer(4095)], [(-4_194_304, 2048), (4_194_304, 2047)]);
        assert_eq!([answer(2047), answer(2048)], [(-1, 2048), (1, 2047)]);
    }
}

/// The first cell is the only one of its kind, so the last is as far from it as any can be.
#[test]
#[ignore = "needs 20 GB of memory, so slow/largest.sh runs it"]
fn signed_distances_on_the_largest_square_that_has_them() {
    let grid = Grid::with_defaults(32_768, 32_768);
    for (mark, sign) in [(0, 1), (1, -1)] {
        let mut mask = vec![mark; cells(&grid)];
        mask[0] = 1 - mark;
        let (signed, nearest) = measured_signed(&grid, &mask);
        assert_eq!((signed[0], nearest[0]), (-sign, 1));
        assert_eq!(signed[mask.len() - 1], sign * 2_147_352_578);
        let is_exact = |cell| signed[cell] == sign * squared_distance(&grid, cell, 0) as i32;
        assert!((1..mask.len()).all(|cell| is_exact(cell) && nearest[cell] == 0));
    }
}

/// Searches a maze that's one corridor, on a square whose side is 1 more than a multiple of 4.
fn check_corridor(side: u32, length: u64) {
    let grid = Grid::with_defaults(side, side);
    let walls = mask_of(&grid, |x, y| !is_corridor(side, x, y));
    let is_just_floor = |cell: usize, value: u32| value + u32::from(walls[cell]) == 1;
    let (squared, _) = measured(&grid, &walls);

    let (count, numbers) = regions(&grid, &squared, 0);
    assert_eq!(count, 1);
    assert!(numbers.into_iter().enumerate().all(|(cell, number)| is_just_floor(cell, number)));

    let reach = reach(&grid, &squared, &[0]);
    assert!(reach.into_iter().enumerate().all(|(cell, reach)| is_just_floor(cell, reach)));

    let (found, way) = route(&grid, &squared, 0, walls.len() - 1);
    assert_eq!(found, Some(Route { clearance: 1, length, choke: 0 }));
    assert!(way.into_iter().enumerate().all(|(cell, mark)| is_just_floor(cell, mark.into())));
}

#[test]
fn a_long_corridor() {
    check_corridor(4001, 8_008_000);
}

#[test]
#[ignore = "needs 15 GB of memory, so slow/largest.sh runs it"]
fn a_corridor_of_over_half_a_billion_cells() {
    check_corridor(24_001, 288_048_000);
}

/// A route there would need twice the memory.
#[test]
#[ignore = "needs 20 GB of memory, so slow/largest.sh runs it"]
fn regions_and_reach_on_the_largest_square() {
    let grid = Grid::with_defaults(46_341, 46_341);
    let squared = filled(&grid, |x, y| u32::from(is_corridor(grid.width, x, y)));
    assert!(matches!(regions(&grid, &squared, 0), (1, numbers) if numbers == squared));
    assert!(reach(&grid, &squared, &[squared.len() - 1]) == squared);
}
