//! Compares the built library with a search of all the marked cells.

mod common;

use common::*;
use stet_distances::{close_cracks, grow, mark_within, round_off, shrink, Grid, Length};

fn assert_exact(grid: &Grid, mask: &[u8], cells: impl Iterator<Item = usize>) {
    let (squared, nearest) = measured(grid, mask);
    let marks = marked_cells(mask);
    for cell in cells {
        let found = (u128::from(squared[cell]), nearest[cell] as usize);
        assert_eq!(Some(found), search(grid, &marks, cell), "cell {cell} of {grid:?}");
    }
}

#[test]
fn measuring_every_mask_of_a_small_grid() {
    for (width, height, spacing_x, spacing_y) in [(4, 4, 1, 1), (3, 5, 2, 1), (2, 8, 3, 1)] {
        let grid = Grid { width, height, spacing_x, spacing_y };
        for bits in 1..1u32 << cells(&grid) {
            let mask: Vec<u8> = (0..cells(&grid)).map(|cell| (bits >> cell & 1) as u8).collect();
            assert_exact(&grid, &mask, 0..mask.len());
        }
    }
}

#[test]
fn measuring_generated_maps() {
    let mut rng = Rng(1);
    for _ in 0..500 {
        let grid = random_grid(&mut rng);
        assert_exact(&grid, &random_mask(&mut rng, &grid), 0..cells(&grid));
    }
}

#[test]
fn measuring_the_widest_and_tallest_grids() {
    let mut rng = Rng(2);
    for (width, height) in [(65_536, 363), (363, 65_536), (65_536, 1), (1, 65_536)] {
        let grid = Grid::with_defaults(width, height);
        let last = cells(&grid) - 1;
        let scattered = (0..2000).map(|_| random_cell(&mut rng, &grid)).collect();
        for marks in [vec![0], vec![last], scattered] {
            let mut mask = vec![0; cells(&grid)];
            marks.into_iter().for_each(|cell| mask[cell] = 1);
            assert_exact(&grid, &mask, (0..last).step_by(1009).chain([last]));
        }
    }
}

#[test]
fn signed_distances_of_generated_maps() {
    let mut rng = Rng(15);
    for _ in 0..100 {
        // The longest spacings are cut down to what an i32 has room for.
        let mut grid = random_grid(&mut rng);
        grid.spacing_x = grid.spacing_x.min(32_767 / (grid.width - 1).max(1));
        grid.spacing_y = grid.spacing_y.min(32_767 / (grid.height - 1).max(1));
        let mask = random_mask(&mut rng, &grid);
        let (walls, floor): (Vec<_>, Vec<_>) = (0..mask.len()).partition(|&cell| mask[cell] != 0);
        if floor.is_empty() {
            continue;
        }

        let (signed, nearest) = measured_signed(&grid, &mask);
        for (own, others, sign) in [(&floor, &walls, 1), (&walls, &floor, -1)] {
            for &cell in own {
                let (squared, found) = search(&grid, others, cell).unwrap();
                let answer = (i128::from(signed[cell]), nearest[cell] as usize);
                assert_eq!(answer, (sign * squared as i128, found), "cell {cell} of {grid:?}");
            }
        }
    }
}

/// Whether each cell has one of `sources` within the radius.
fn near(grid: &Grid, sources: &[usize], squared_radius: u64) -> Vec<bool> {
    let is_near = |cell, source| squared_distance(grid, cell, source) <= squared_radius.into();
    (0..cells(grid)).map(|cell| sources.iter().any(|&source| is_near(cell, source))).collect()
}

#[test]
fn growing_and_shrinking_generated_maps() {
    let mut rng = Rng(3);
    for _ in 0..300 {
        let grid = random_grid(&mut rng);
        let mask = random_mask(&mut rng, &grid);
        let (squared, _) = measured(&grid, &mask);
        let unmarked: Vec<usize> = (0..mask.len()).filter(|&cell| mask[cell] == 0).collect();

        // A radius that some cell is exactly at, or only just outside.
        let some_distance = squared[random_cell(&mut rng, &grid)];
        let limit = u64::from(some_distance.saturating_sub(rng.below(2)));
        let radius = Length::Squared(limit);
        let grown = near(&grid, &marked_cells(&mask), limit).into_iter().map(u8::from);
        let shrunk = near(&grid, &unmarked, limit).into_iter().map(|is_near| u8::from(!is_near));

        let mut out = vec![7; mask.len()];
        grow(&grid, &mask, &radius, &mut out).unwrap();
        assert!(grown.clone().eq(out.iter().copied()), "growing {grid:?} by {radius:?}");
        shrink(&grid, &mask, &radius, &mut out).unwrap();
        assert!(shrunk.eq(out.iter().copied()), "shrinking {grid:?} by {radius:?}");
        mark_within(&squared, &radius, &mut out).unwrap();
        assert!(grown.eq(out), "marking {grid:?} within {radius:?}");
    }
}

#[test]
fn growing_a_grid_that_is_too_long_to_measure() {
    for grid in [Grid::with_defaults(200_000, 2), Grid::with_defaults(2, 200_000)] {
        let (mut mask, mut out) = (vec![0; 400_000], vec![7; 400_000]);
        mask[1] = 1;
        grow(&grid, &mask, &Length::Units(150_000), &mut out).unwrap();
        assert!(near(&grid, &[1], 150_000 * 150_000).into_iter().map(u8::from).eq(out));
    }
}

/// Whether each cell is in some disk, centered on a cell, that has none of `obstacles` in it.
fn in_a_clear_disk(grid: &Grid, obstacles: &[usize], squared_radius: u64) -> Vec<bool> {
    let is_blocked = near(grid, obstacles, squared_radius);
    let centers: Vec<usize> = (0..cells(grid)).filter(|&cell| !is_blocked[cell]).collect();
    near(grid, &centers, squared_radius)
}

#[test]
fn closing_and_rounding_off_generated_maps() {
    let mut rng = Rng(4);
    for _ in 0..100 {
        let grid = random_grid(&mut rng);
        let mask = random_mask(&mut rng, &grid);
        let unmarked: Vec<usize> = (0..mask.len()).filter(|&cell| mask[cell] == 0).collect();
        let limit = u64::from(rng.below(30)) * u64::from(grid.spacing_x).pow(2);

        let mut out = vec![7; mask.len()];
        close_cracks(&grid, &mask, &Length::Squared(limit), &mut out).unwrap();
        let stays_open = in_a_clear_disk(&grid, &marked_cells(&mask), limit);
        assert!(stays_open.iter().map(|is_open| u8::from(!is_open)).eq(out.clone()), "{grid:?}");

        round_off(&grid, &mask, &Length::Squared(limit), &mut out).unwrap();
        let stays_marked = in_a_clear_disk(&grid, &unmarked, limit);
        assert!(stays_marked.into_iter().map(u8::from).eq(out), "{grid:?}");
    }
}
