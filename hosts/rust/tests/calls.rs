//! What a caller in Rust sees of each export.

use stet_distances::stet::{Error, ErrorKind, Limits};
use stet_distances::{close_cracks, grow, mark_within, measure, measure_signed, trace_ridge};
use stet_distances::{find_regions, find_route, measure_reach, Grid, Length, Refusal, Route};

#[test]
fn a_grid_says_whether_it_can_be_measured() {
    assert!(Grid::with_defaults(65_536, 1).is_measurable().unwrap());
    assert!(!Grid::with_defaults(65_537, 1).is_measurable().unwrap());
}

#[test]
fn measuring_fills_the_callers_grids() {
    let grid = Grid { width: 3, height: 2, spacing_x: 2, spacing_y: 3 };
    let (mut squared, mut nearest) = ([7; 6], [7; 6]);
    measure(&grid, &[1, 0, 0, 0, 0, 255], &mut squared, &mut nearest).unwrap();
    assert_eq!(squared, [0, 4, 9, 9, 4, 0]);
    assert_eq!(nearest, [0, 0, 5, 0, 5, 5]);
}

#[test]
fn a_grid_that_could_overflow_is_refused_untouched() {
    let grid = Grid { width: 2, height: 1, spacing_x: 65_536, spacing_y: 1 };
    let (mut squared, mut nearest) = ([7; 2], [8; 2]);
    let error = measure(&grid, &[1, 0], &mut squared, &mut nearest).unwrap_err();
    assert!(matches!(error, Error::Failed(Refusal::CouldOverflow)));
    assert_eq!(error.to_string(), "the grid's squared distances could overflow 32 bits");
    assert_eq!((squared, nearest), ([7; 2], [8; 2]));
}

#[test]
fn a_spacing_of_zero_is_rejected_untouched() {
    let grid = Grid { width: 2, height: 1, spacing_x: 0, spacing_y: 1 };
    let (mut squared, mut nearest) = ([7; 2], [8; 2]);
    let error = measure(&grid, &[1, 0], &mut squared, &mut nearest).unwrap_err();
    assert!(matches!(error, Error::Call(_)));
    assert_eq!((squared, nearest), ([7; 2], [8; 2]));
}

#[test]
fn the_other_calls_reject_a_spacing_of_zero_untouched() {
    let grid = &Grid { width: 2, height: 1, spacing_x: 1, spacing_y: 0 };
    let (mask, squared, radius) = (&[1, 0], &[0, 1], &Length::Units(1));
    let (mut signed, mut numbers, mut out) = ([7; 2], [8; 2], [9; 2]);
    for error in [
        measure_signed(grid, mask, &mut signed, &mut numbers).unwrap_err(),
        grow(grid, mask, radius, &mut out).unwrap_err(),
        close_cracks(grid, mask, radius, &mut out).unwrap_err(),
        trace_ridge(grid, &[0, 0], radius, &mut out).unwrap_err(),
        find_regions(grid, squared, radius, &mut numbers).unwrap_err(),
        measure_reach(grid, squared, mask, &mut numbers).unwrap_err(),
        find_route(grid, squared, 0, 1, &mut out).unwrap_err(),
    ] {
        assert!(matches!(error, Error::Call(call) if call.kind == ErrorKind::InvalidArgument));
    }
    assert_eq!((signed, numbers, out), ([7; 2], [8; 2], [9; 2]));
}

#[test]
fn a_refusal_names_the_wrong_size_or_cell() {
    let (grid, mut out) = (Grid::with_defaults(3, 2), [7; 6]);
    let error = grow(&grid, &[1; 5], &Length::Units(1), &mut out).unwrap_err();
    assert_eq!(error.to_string(), "the grid has 6 cells, but a slice has 5 items");
    let error = find_route(&grid, &[1; 6], 0, 6, &mut out).unwrap_err();
    assert_eq!(error.to_string(), "the grid has no cell 6");
}

#[test]
fn signed_distances_are_negative_in_a_wall() {
    let (grid, mut signed, mut nearest) = (Grid::with_defaults(7, 1), [7; 7], [7; 7]);
    measure_signed(&grid, &[0, 0, 2, 128, 255, 0, 0], &mut signed, &mut nearest).unwrap();
    assert_eq!((signed, nearest), ([4, 1, -1, -4, -1, 1, 4], [2, 2, 1, 1, 5, 4, 4]));
    measure_signed(&Grid::with_defaults(0, 5), &[], &mut [], &mut []).unwrap();
}

#[test]
fn a_map_with_no_floor_is_refused_untouched() {
    let (grid, mut signed, mut nearest) = (Grid::with_defaults(2, 2), [7; 4], [8; 4]);
    let error = measure_signed(&grid, &[1; 4], &mut signed, &mut nearest).unwrap_err();
    assert!(matches!(error, Error::Failed(Refusal::EverythingMarked)));
    assert_eq!((signed, nearest), ([7; 4], [8; 4]));
}

/// README.md warns of this. There's room to measure the floor, but not the walls.
#[test]
fn a_call_that_a_memory_limit_stops_can_leave_outputs_that_look_finished() {
    const CELLS: usize = 1024 * 1024;
    let (grid, mask) = (Grid::with_defaults(1024, 1024), [1, 0].repeat(CELLS / 2));
    let (mut signed, mut nearest) = (vec![7; CELLS], vec![7; CELLS]);
    let limits = Limits::new().loop_threads(1).memory(7 * CELLS as u64);
    let error = limits.run(|| measure_signed(&grid, &mask, &mut signed, &mut nearest)).unwrap_err();
    assert!(matches!(error, Error::Call(call) if call.kind == ErrorKind::TooLarge));
    assert!(signed == [0, 1].repeat(CELLS / 2));
}

#[test]
fn measured_distances_serve_several_radii() {
    let mut out = [7; 4];
    mark_within(&[0, 1, 2, 4], &Length::Units(1), &mut out).unwrap();
    assert_eq!(out, [1, 1, 0, 0]);
    mark_within(&[0, 1, 2, 4], &Length::Squared(2), &mut out).unwrap();
    assert_eq!(out, [1, 1, 1, 0]);
}

#[test]
fn measured_distances_show_where_a_body_can_go() {
    let (grid, squared) = (Grid::with_defaults(5, 1), [9, 4, 16, 0, 7]);
    let (mut numbers, mut way) = ([7; 5], [7; 5]);
    assert_eq!(find_regions(&grid, &squared, &Length::Units(2), &mut numbers).unwrap(), 3);
    assert_eq!(numbers, [1, 0, 2, 0, 3]);
    measure_reach(&grid, &squared, &[1, 0, 0, 0, 0], &mut numbers).unwrap();
    assert_eq!(numbers, [9, 4, 4, 0, 0]);

    let route = find_route(&grid, &squared, 0, 2, &mut way).unwrap();
    assert_eq!(route, Some(Route { clearance: 4, length: 2, choke: 1 }));
    let error = find_route(&grid, &squared, 5, 6, &mut way).unwrap_err();
    assert!(matches!(error, Error::Failed(Refusal::NoSuchCell(5))));
    assert_eq!(way, [1, 1, 1, 0, 0]);
    assert_eq!(find_route(&grid, &squared, 0, 4, &mut way).unwrap(), None);
    assert_eq!(way, [0; 5]);
}
