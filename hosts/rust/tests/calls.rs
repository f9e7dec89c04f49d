//! What a caller in Rust sees of each export.

use stet_distances::Grid;

#[test]
fn a_grid_says_whether_it_can_be_measured() {
    assert!(Grid::with_defaults(65_536, 1).is_measurable().unwrap());
    assert!(!Grid::with_defaults(65_537, 1).is_measurable().unwrap());
}
