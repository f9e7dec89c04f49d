//! README.md's way to move a route's ends to where a body fits.

include!("../src/bin/an_end_beside_a_wall.rs");

#[path = "../../rust/tests/common/mod.rs"]
mod common;

use common::*;

#[test]
fn moved_ends_show_the_doorway_that_stops_the_monster() {
    let (grid, walls) = drawn(include_str!("../maps/two_rooms.txt"));
    let (squared, _) = measured(&grid, &walls);
    let fit = nearest_fit(&grid, &squared, &Length::Units(2)).unwrap();
    let (start, goal) = (fit[3 * 13 + 1] as usize, fit[3 * 13 + 11] as usize);
    assert_eq!((start, goal), (3 * 13 + 3, 3 * 13 + 9));

    let found = route(&grid, &squared, start, goal).0.unwrap();
    assert_eq!((found.clearance, found.length, found.choke), (4, 12, 6 * 13 + 6));
}
