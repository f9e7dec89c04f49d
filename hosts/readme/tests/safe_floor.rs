//! README.md's way to find the floor that a monster can't touch.

include!("../src/bin/where_a_body_can_go.rs");

#[path = "../../rust/tests/common/mod.rs"]
mod common;

use common::*;

/// What a monster of radius 2 can touch from (3, 3).
const TOUCHED: [&str; 10] = [
    "#############",
    "#..o..#.....#",
    "#.ooo.......#",
    "#ooooo#.....#",
    "#ooooo#.....#",
    "#oooooo.....#",
    "#ooooooo....#",
    "#.ooooo.....#",
    "#..ooo#.....#",
    "#############",
];

#[test]
fn the_cells_under_the_monster_are_not_safe() {
    let (grid, walls) = drawn(include_str!("../maps/two_rooms.txt"));
    let reach = reach(&grid, &measured(&grid, &walls).0, &[3 * 13 + 3]);
    assert_eq!(reach.iter().filter(|&&clearance| clearance > 4).count(), 7);

    let safe = safe_floor(&grid, &walls, &reach, &Length::Units(2)).unwrap();
    assert_eq!([(2, 3), (6, 6), (1, 1), (9, 3)].map(|(x, y)| safe[y * 13 + x]), [0, 0, 1, 1]);
    assert!(safe.into_iter().eq(TOUCHED.concat().bytes().map(|cell| u8::from(cell == b'.'))));
}
