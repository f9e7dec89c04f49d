//! README.md's table of how thick a wall must be to survive rounding off.

use stet_distances::{round_off, Grid, Length};

/// What's left of a wall of whole rows, on a map that's 9 cells wide and 14 tall.
fn rows_left(radius: f64, top: usize, thickness: usize) -> Vec<usize> {
    let (mut wall, mut out) = ([0; 9 * 14], [7; 9 * 14]);
    wall[9 * top..9 * (top + thickness)].fill(1);
    let radius = Length::Squared((radius * radius) as u64);
    round_off(&Grid::with_defaults(9, 14), &wall, &radius, &mut out).unwrap();
    assert!(out.chunks(9).all(|row| row == [0; 9] || row == [1; 9]));
    (0..14).filter(|row| out[9 * row] == 1).collect()
}

#[test]
fn a_wall_as_thick_as_the_table_says_stays_and_a_thinner_one_goes() {
    let lines = include_str!("../../../README.md").lines();
    let table: Vec<Vec<f64>> = lines
        .skip_while(|line| !line.starts_with("| Radius |"))
        .skip(2)
        .take_while(|line| line.starts_with('|'))
        .map(|line| line.split_terminator('|').skip(1).map(|n| n.trim().parse().unwrap()).collect())
        .collect();
    assert!(table.contains(&vec![1.5, 3.0, 2.0]) && table.contains(&vec![2.0, 5.0, 3.0]));

    for row in table {
        for (top, least) in [(4, row[1] as usize), (0, row[2] as usize)] {
            assert_eq!(rows_left(row[0], top, least), Vec::from_iter(top..top + least));
            assert_eq!(rows_left(row[0], top, least - 1), []);
        }
    }
}
