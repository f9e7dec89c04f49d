//! Compares the ridge with its definition, and checks that it's of use to a level builder.

mod common;

use common::{terrain::Terrain, *};
use stet_distances::{stet::Error, trace_ridge, Grid, Length, Refusal};

fn traced(grid: &Grid, nearest: &[u32], squared_gap: u64) -> Vec<u8> {
    let mut out = vec![7; nearest.len()];
    trace_ridge(grid, nearest, &Length::Squared(squared_gap), &mut out).unwrap();
    out
}

/// Each pair of cells that share a side, with the upper or left one first.
fn neighbors(grid: &Grid) -> impl Iterator<Item = (usize, usize)> {
    let (width, count) = (grid.width as usize, cells(grid));
    let across = (1..count).filter(move |cell| cell % width != 0).map(|cell| (cell - 1, cell));
    across.chain((width..count).map(move |cell| (cell - width, cell)))
}

fn plain_ridge(grid: &Grid, nearest: &[u32], squared_gap: u64) -> Vec<u8> {
    let in_cells = Grid::with_defaults(grid.width, grid.height);
    let mut out = vec![0; nearest.len()];
    for (first, second) in neighbors(grid) {
        let (a, b) = (nearest[first] as usize, nearest[second] as usize);
        let touch = squared_distance(&in_cells, a, b) <= 2;
        if !touch && squared_distance(grid, a, b) > squared_gap.into() {
            let off_midway =
                |cell| squared_distance(grid, cell, a).abs_diff(squared_distance(grid, cell, b));
            out[if off_midway(first) <= off_midway(second) { first } else { second }] = 1;
        }
    }
    out
}

#[test]
fn the_ridge_of_generated_maps() {
    let mut rng = Rng(5);
    for _ in 0..500 {
        let grid = random_grid(&mut rng);
        let mask = random_mask(&mut rng, &grid);
        let (_, nearest) = measured(&grid, &mask);
        let gap = u64::from(rng.below(6) * grid.spacing_x).pow(2);
        let ridge = traced(&grid, &nearest, gap);
        assert!(ridge == plain_ridge(&grid, &nearest, gap), "{grid:?}");
        assert!(ridge.iter().zip(&mask).all(|(&on_ridge, &wall)| on_ridge == 0 || wall == 0));
    }
}

#[test]
fn the_ridge_of_the_widest_and_tallest_grids() {
    let mut rng = Rng(6);
    for grid in [Grid::with_defaults(65_536, 9), Grid::with_defaults(9, 65_536)] {
        let mut mask: Vec<u8> = (0..cells(&grid)).map(|_| u8::from(rng.below(40) == 0)).collect();
        mask[cells(&grid) - 1] = 1;
        let (_, nearest) = measured(&grid, &mask);
        assert!(traced(&grid, &nearest, 0) == plain_ridge(&grid, &nearest, 0), "{grid:?}");
    }
}

#[test]
fn the_ridge_between_two_posts_is_unbroken_and_midway() {
    let mut rng = Rng(7);
    for _ in 0..500 {
        let grid = random_grid(&mut rng);
        let [a, b] = [(); 2].map(|_| random_cell(&mut rng, &grid));
        if squared_distance(&Grid::with_defaults(grid.width, grid.height), a, b) <= 2 {
            continue;
        }
        let mut mask = vec![0; cells(&grid)];
        (mask[a], mask[b]) = (1, 1);
        let ridge = traced(&grid, &measured(&grid, &mask).1, 0);

        // No step gets from one post's side to the other's without touching the ridge.
        let side = |cell| squared_distance(&grid, cell, a).cmp(&squared_distance(&grid, cell, b));
        for (first, second) in neighbors(&grid) {
            let crosses = side(first).is_ne() && side(first) == side(second).reverse();
            assert!(!crosses || ridge[first] + ridge[second] > 0, "{grid:?}");
        }

        // A cell that's within half a step of midway is within a step of equally far from both.
        let step = f64::from(grid.spacing_x.max(grid.spacing_y));
        for cell in marked_cells(&ridge) {
            let distance = |post| (squared_distance(&grid, cell, post) as f64).sqrt();
            assert!((distance(a) - distance(b)).abs() <= step + 1e-6, "{grid:?}");
        }
    }
}

#[test]
fn the_ridge_of_a_games_maps() {
    let mut rng = Rng(11);
    for (width, height, spacing_x, spacing_y, gap) in
        [(2048, 300, 1, 1, 9), (1031, 400, 2, 3, 36), (333, 900, 1, 1, 900)]
    {
        let grid = Grid { width, height, spacing_x, spacing_y };
        for terrain in Terrain::ALL {
            let (_, nearest) = measured(&grid, &terrain.generate(&mut rng, &grid));
            assert!(traced(&grid, &nearest, gap) == plain_ridge(&grid, &nearest, gap), "{grid:?}");
        }
    }
}

#[test]
fn a_bad_index_anywhere_in_a_large_grid_is_refused_untouched() {
    let grid = Grid::with_defaults(1001, 700);
    for cell in (0..cells(&grid)).step_by(9973).chain([cells(&grid) - 1]) {
        let (mut nearest, mut out) = (vec![0; cells(&grid)], vec![7; cells(&grid)]);
        nearest[cell] = 700_700;
        let error = trace_ridge(&grid, &nearest, &Length::Units(3), &mut out).unwrap_err();
        assert!(matches!(error, Error::Failed(Refusal::NoSuchCell(700_700))));
        assert!(out.iter().all(|&mark| mark == 7));
    }
}

#[test]
fn the_highest_bad_index_is_named_wherever_it_is() {
    let grid = Grid::with_defaults(1001, 700);
    for indexes in [(800_000, 900_000), (900_000, 800_000)] {
        let (mut nearest, mut out) = (vec![0; cells(&grid)], vec![7; cells(&grid)]);
        (nearest[5], nearest[700_695]) = indexes;
        let error = trace_ridge(&grid, &nearest, &Length::Units(0), &mut out).unwrap_err();
        assert!(matches!(error, Error::Failed(Refusal::NoSuchCell(900_000))));
        assert!(out.iter().all(|&mark| mark == 7));
    }
}

#[test]
fn the_signed_nearest_cells_of_a_games_maps_are_refused_untouched() {
    let (grid, mut rng) = (Grid::with_defaults(1031, 400), Rng(12));
    for terrain in Terrain::ALL {
        let (_, nearest) = measured_signed(&grid, &terrain.generate(&mut rng, &grid));
        let mut out = vec![7; cells(&grid)];
        let error = trace_ridge(&grid, &nearest, &Length::Units(3), &mut out).unwrap_err();
        assert!(matches!(error, Error::Failed(Refusal::NoCellNamesItself)));
        let advice = "no cell names itself, so use the nearest cells from plain measuring";
        assert_eq!(error.to_string(), advice);
        assert!(out.iter().all(|&mark| mark == 7));
    }
}

/// No other cell names it, so it can only be found where it is.
#[test]
fn one_cell_that_names_itself_is_enough_anywhere_in_a_large_grid() {
    let grid = Grid::with_defaults(1001, 700);
    let row_ends = (1..=50).flat_map(|row| [row * 1001 - 1, row * 1001]);
    for cell in (2..cells(&grid)).step_by(9973).chain(row_ends).chain([cells(&grid) - 1]) {
        let (mut nearest, mut out) = (vec![0; cells(&grid)], vec![7; cells(&grid)]);
        (nearest[0], nearest[cell]) = (1, cell as u32);
        trace_ridge(&grid, &nearest, &Length::Units(3), &mut out).unwrap();
        assert!(out.iter().all(|&mark| mark <= 1));
    }
}

/// In 16 bits, the two ends of the longest sides are next to each other.
#[test]
fn the_ridge_between_the_ends_of_the_longest_sides() {
    for length in [65_000, 65_535, 65_536] {
        for grid in [Grid::with_defaults(length, 1), Grid::with_defaults(1, length)] {
            let mut mask = vec![0; cells(&grid)];
            (mask[0], mask[length as usize - 1]) = (1, 1);
            for gap in [0, 9, 4_000_000] {
                let ridge = traced(&grid, &measured(&grid, &mask).1, gap);
                assert_eq!(marked_cells(&ridge), [(length as usize - 1) / 2], "{grid:?}");
            }
        }
    }
}
