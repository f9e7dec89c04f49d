//! Compares the built library with plain sweeps, on maps that are too large to search.

mod common;

use common::{terrain::Terrain, *};
use stet_distances::{close_cracks, grow, mark_within, round_off, shrink, Grid, Length};

/// Each cell's squared distance and nearest source, or None if there are no sources.
fn plain_sweeps(grid: &Grid, is_source: impl Fn(usize) -> bool) -> Vec<Option<(u128, usize)>> {
    let (width, count) = (grid.width as usize, cells(grid));
    let offer = |cell, source: Option<usize>| source.map(|s| (squared_distance(grid, cell, s), s));
    let nearer = |a: Option<(u128, usize)>, b| a.into_iter().chain(b).min();

    let mut in_row = vec![None; count];
    for row in (0..count).step_by(width) {
        let mut passed = None;
        for cell in (row..row + width).chain((row..row + width).rev()) {
            passed = if is_source(cell) { Some(cell) } else { passed };
            in_row[cell] = nearer(in_row[cell], offer(cell, passed));
        }
    }
    if in_row.iter().all(Option::is_none) {
        return in_row;
    }

    let search_column = |cell: usize| {
        let mut best = in_row[cell];
        for rows in 1..grid.height as usize {
            let down = (rows as u128 * u128::from(grid.spacing_y)).pow(2);
            if best.is_some_and(|(least, _)| least < down) {
                break;
            }
            for other in [cell.wrapping_sub(rows * width), cell + rows * width] {
                if let Some(&Some((across, source))) = in_row.get(other) {
                    best = nearer(best, Some((across + down, source)));
                }
            }
        }
        best
    };
    (0..count).map(search_column).collect()
}

/// The mask after the cells that are `value` have spread over the radius.
fn plain_spread(grid: &Grid, mask: &[u8], value: u8, squared_radius: u64) -> Vec<u8> {
    let is_covered = |(squared, _)| squared <= squared_radius.into();
    let found = plain_sweeps(grid, |cell| u8::from(mask[cell] != 0) == value);
    found.into_iter().map(|it| if it.is_some_and(is_covered) { value } else { 1 - value }).collect()
}

fn assert_measures(grid: &Grid, mask: &[u8]) {
    let (squared, nearest) = measured(grid, mask);
    for (cell, expected) in plain_sweeps(grid, |cell| mask[cell] != 0).into_iter().enumerate() {
        let found = (u128::from(squared[cell]), nearest[cell] as usize);
        assert_eq!(Some(found), expected, "cell {cell} of {grid:?}");
    }
}

fn assert_shapes(grid: &Grid, mask: &[u8], limit: u64) {
    let (radius, mut out) = (Length::Squared(limit), vec![7; mask.len()]);
    let (grown, shrunk) = (plain_spread(grid, mask, 1, limit), plain_spread(grid, mask, 0, limit));
    grow(grid, mask, &radius, &mut out).unwrap();
    assert!(out == grown, "growing {grid:?} by {radius:?}");
    shrink(grid, mask, &radius, &mut out).unwrap();
    assert!(out == shrunk, "shrinking {grid:?} by {radius:?}");
    mark_within(&measured(grid, mask).0, &radius, &mut out).unwrap();
    assert!(out == grown, "marking {grid:?} within {radius:?}");
    round_off(grid, mask, &radius, &mut out).unwrap();
    assert!(out == plain_spread(grid, &shrunk, 1, limit), "rounding {grid:?} by {radius:?}");
    close_cracks(grid, mask, &radius, &mut out).unwrap();
    assert!(out == plain_spread(grid, &grown, 0, limit), "closing {grid:?} by {radius:?}");
}

#[test]
fn measuring_a_games_maps() {
    let mut rng = Rng(8);
    for (width, height, spacing_x, spacing_y) in
        [(2048, 600, 1, 1), (1031, 777, 2, 3), (333, 1290, 9, 1), (515, 515, 1, 12)]
    {
        let grid = Grid { width, height, spacing_x, spacing_y };
        for terrain in Terrain::ALL {
            assert_measures(&grid, &terrain.generate(&mut rng, &grid));
        }
    }
}

#[test]
fn signed_distances_of_a_games_maps() {
    let grid = Grid { width: 601, height: 333, spacing_x: 2, spacing_y: 3 };
    for terrain in Terrain::ALL {
        let mask = terrain.generate(&mut Rng(16), &grid);
        let (signed, nearest) = measured_signed(&grid, &mask);
        let to_wall = plain_sweeps(&grid, |cell| mask[cell] != 0);
        let to_floor = plain_sweeps(&grid, |cell| mask[cell] == 0);
        for cell in 0..mask.len() {
            let (sign, other) = if mask[cell] == 0 { (1, &to_wall) } else { (-1, &to_floor) };
            let expected = other[cell].map(|(squared, found)| (sign * squared as i128, found));
            let answer = (i128::from(signed[cell]), nearest[cell] as usize);
            assert_eq!(Some(answer), expected, "cell {cell} of {terrain:?}");
        }
    }
}

#[test]
fn shaping_a_games_maps() {
    let mut rng = Rng(9);
    for (width, height, spacing_x, spacing_y, limit) in
        [(1024, 600, 1, 1, 2), (447, 700, 2, 3, 64), (600, 513, 1, 1, 1600)]
    {
        let grid = Grid { width, height, spacing_x, spacing_y };
        for terrain in Terrain::ALL {
            assert_shapes(&grid, &terrain.generate(&mut rng, &grid), limit);
        }
    }
}

/// A disk of up to 63 columns and 127 rows from its center is spread in bits.
#[test]
fn shaping_by_disks_on_each_side_of_the_largest_in_bits() {
    let mut rng = Rng(10);
    for (width, spacing_x, radius) in [(193, 1, 63), (193, 1, 64), (99, 3, 127), (99, 3, 128)] {
        let grid = Grid { width, height: 500, spacing_x, spacing_y: 1 };
        for wall in [0, 1] {
            let mut mask = vec![1 - wall; cells(&grid)];
            (0..5).for_each(|_| mask[random_cell(&mut rng, &grid)] = wall);
            assert_shapes(&grid, &mask, radius * radius);
        }
    }
}

/// The search of nearby rows gives up at a few hundred cells, or fewer if the spacings are long.
#[test]
fn measuring_posts_about_as_far_apart_as_the_search_goes() {
    let mut rng = Rng(12);
    for round in 0..120 {
        let (spacing_x, spacing_y) =
            (1 + rng.below(5).pow(round % 4), 1 + rng.below(3).pow(round % 5));
        let (width, height) = match round % 3 {
            0 => (1 + rng.below(40), 1 + rng.below(2400 / spacing_y)),
            1 => (1 + rng.below(2400 / spacing_x), 1 + rng.below(40)),
            _ => (1 + rng.below(400), 1 + rng.below(200)),
        };
        let grid = Grid { width, height, spacing_x, spacing_y };
        let mut mask = vec![0; cells(&grid)];
        (0..1 + rng.below(5)).for_each(|_| mask[random_cell(&mut rng, &grid)] = 1);
        assert_measures(&grid, &mask);
    }
}
