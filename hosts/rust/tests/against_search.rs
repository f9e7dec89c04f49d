//! Compares the built library with a search of all the marked cells.

mod common;

use common::*;
use stet_distances::Grid;

fn assert_exact(grid: &Grid, mask: &[u8], cells: impl Iterator<Item = usize>) {
    let (squared, nearest) = measured(grid, mask);
    let marks = marked_cells(mask);
    for cell in cells {
        let found = (u128::from(squared[cell]), nearest[cell] as usize);
        assert_eq!(Some(found), search(grid, &marks, cell), "cell {cell} of {grid:?}");
    }
}

#[test]
fn measuring_every_mask_of_a_small_grid() {
    for (width, height, spacing_x, spacing_y) in [(4, 4, 1, 1), (3, 5, 2, 1), (2, 8, 3, 1)] {
        let grid = Grid { width, height, spacing_x, spacing_y };
        for bits in 1..1u32 << cells(&grid) {
            let mask: Vec<u8> = (0..cells(&grid)).map(|cell| (bits >> cell & 1) as u8).collect();
            assert_exact(&grid, &mask, 0..mask.len());
        }
    }
}

#[test]
fn measuring_generated_maps() {
    let mut rng = Rng(1);
    for _ in 0..500 {
        let grid = random_grid(&mut rng);
        assert_exact(&grid, &random_mask(&mut rng, &grid), 0..cells(&grid));
    }
}

#[test]
fn measuring_the_widest_and_tallest_grids() {
    let mut rng = Rng(2);
    for (width, height) in [(65_536, 363), (363, 65_536), (65_536, 1), (1, 65_536)] {
        let grid = Grid::with_defaults(width, height);
        let last = cells(&grid) - 1;
        let scattered = (0..2000).map(|_| rng.below(width * height) as usize).collect();
        for marks in [vec![0], vec![last], scattered] {
            let mut mask = vec![0; cells(&grid)];
            marks.into_iter().for_each(|cell| mask[cell] = 1);
            assert_exact(&grid, &mask, (0..last).step_by(1009).chain([last]));
        }
    }
}
