//! README.md's way to find the floor that a monster can't touch.

// This file isn't in the repository. It's the program that README.md gives this name, and
// test/readme.sh saves it in a copy of this package before it runs these tests.
include!("../src/bin/safe_floor.rs");

#[path = "../../rust/tests/common/mod.rs"]
mod common;

use common::*;

/// What a monster of radius 2 can touch from (3, 3).
const TOUCHED: [&str; 10] = [
    "#############",
    "#..o..#.....#",
    "#.ooo.......#",
    "#ooooo#.....#",
    "#ooooo#.....#",
    "#oooooo.....#",
    "#ooooooo....#",
    "#.ooooo.....#",
    "#..ooo#.....#",
    "#############",
];

#[test]
fn the_cells_under_the_monster_are_not_safe() {
    let (grid, walls) = drawn(include_str!("../../rust/maps/two_rooms.txt"));
    let reach = reach(&grid, &measured(&grid, &walls).0, &[3 * 13 + 3]);
    assert_eq!(reach.iter().filter(|&&clearance| clearance > 4).count(), 7);

    let safe = safe_floor(&grid, &walls, &reach, &Length::Units(2)).unwrap();
    assert_eq!([(2, 3), (6, 6), (1, 1), (9, 3)].map(|(x, y)| safe[y * 13 + x]), [0, 0, 1, 1]);
    assert!(safe.into_iter().eq(TOUCHED.concat().bytes().map(|cell| u8::from(cell == b'.'))));
}

/// The cells that a body's center can walk to, a step at a time.
fn walked(grid: &Grid, squared: &[u32], squared_radius: u32, start: usize) -> Vec<usize> {
    let width = grid.width as usize;
    let (mut seen, mut pending) = (vec![0; squared.len()], vec![start]);
    while let Some(cell) = pending.pop() {
        if cell < seen.len() && seen[cell] == 0 && squared[cell] > squared_radius {
            seen[cell] = 1;
            pending.push(cell + width);
            pending.extend(cell.checked_sub(width));
            pending.extend((cell % width > 0).then(|| cell - 1));
            pending.extend((cell % width < width - 1).then_some(cell + 1));
        }
    }
    marked_cells(&seen)
}

#[test]
fn the_safe_cells_are_just_the_floor_that_the_body_never_covers() {
    let mut rng = Rng(22);
    for _ in 0..300 {
        let grid = random_grid(&mut rng);
        let walls = random_mask(&mut rng, &grid);
        let (squared, _) = measured(&grid, &walls);
        let [lair, other] = [(); 2].map(|_| random_cell(&mut rng, &grid));
        let squared_radius = squared[other] / (1 + rng.below(4));

        let centers = walked(&grid, &squared, squared_radius, lair);
        let is_covered = |cell| {
            centers.iter().any(|&it| squared_distance(&grid, it, cell) <= squared_radius.into())
        };
        let expected = (0..walls.len()).map(|cell| u8::from(walls[cell] == 0 && !is_covered(cell)));
        let radius = Length::Squared(squared_radius.into());
        let safe = safe_floor(&grid, &walls, &reach(&grid, &squared, &[lair]), &radius).unwrap();
        assert!(safe.into_iter().eq(expected), "{grid:?}");
    }
}
