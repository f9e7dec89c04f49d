//! README.md's way to move a route's ends to where a body fits.

// This file isn't in the repository. It's the program that README.md gives this name, and
// test/readme.sh saves it in a copy of this package before it runs these tests.
include!("../src/bin/moved_ends.rs");

#[path = "../../rust/tests/common/mod.rs"]
mod common;

use common::*;

#[test]
fn moved_ends_show_the_doorway_that_stops_the_monster() {
    let (grid, walls) = drawn(include_str!("../../rust/maps/two_rooms.txt"));
    let (squared, _) = measured(&grid, &walls);
    let fit = nearest_fit(&grid, &squared, &Length::Units(2)).unwrap();
    let (start, goal) = (fit[3 * 13 + 1] as usize, fit[3 * 13 + 11] as usize);
    assert_eq!((start, goal), (3 * 13 + 3, 3 * 13 + 9));

    let found = route(&grid, &squared, start, goal).0.unwrap();
    assert_eq!((found.clearance, found.length, found.choke), (4, 12, 6 * 13 + 6));
}

#[test]
fn an_end_may_move_beyond_a_wall() {
    let (grid, walls) = drawn("#..#.....#");
    assert_eq!(nearest_fit(&grid, &measured(&grid, &walls).0, &Length::Units(2)).unwrap()[2], 6);
}

#[test]
fn an_end_moves_to_the_nearest_fit_and_is_never_what_stops_the_body() {
    let (mut rng, mut stopped, mut too_large) = (Rng(21), 0, 0);
    for _ in 0..1000 {
        let grid = random_grid(&mut rng);
        let (squared, _) = measured(&grid, &random_mask(&mut rng, &grid));
        let mut any_cell = || random_cell(&mut rng, &grid);
        let squared_radius = squared[any_cell()];
        let fits: Vec<_> = (0..cells(&grid)).filter(|&it| squared[it] > squared_radius).collect();
        let fit = nearest_fit(&grid, &squared, &Length::Squared(squared_radius.into()));
        if fits.is_empty() {
            assert_eq!(fit.unwrap_err().to_string(), "the mask has no marked cell to measure to");
            too_large += 1;
            continue;
        }

        let (fit, ends) = (fit.unwrap(), [any_cell(), any_cell()]);
        let moved = ends.map(|end| fit[end] as usize);
        assert_eq!(moved, ends.map(|end| search(&grid, &fits, end).unwrap().1), "{grid:?}");

        let (_, numbers) = regions(&grid, &squared, squared_radius.into());
        let Some(found) = route(&grid, &squared, moved[0], moved[1]).0 else { continue };
        assert_eq!(found.clearance > squared_radius, numbers[moved[0]] == numbers[moved[1]]);
        if found.clearance <= squared_radius {
            assert!(!fits.contains(&(found.choke as usize)), "{grid:?}");
            stopped += 1;
        }
    }
    assert!(stopped > 20 && too_large > 20, "too few maps of some kind");
}
