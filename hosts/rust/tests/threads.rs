//! The calls share the crate's helper threads, and their answers mustn't depend on those.

mod common;

use common::{terrain::Terrain, *};
use stet_distances::{close_cracks, mark_within, stet::Limits, trace_ridge, Grid, Length};

fn rebuilt(grid: &Grid, walls: &[u8]) -> ([Vec<u8>; 3], [Vec<u32>; 2]) {
    let [mut closed, mut near, mut ridge] = [(); 3].map(|_| vec![7; walls.len()]);
    close_cracks(grid, walls, &Length::Units(3), &mut closed).unwrap();
    let (squared, nearest) = measured(grid, &closed);
    mark_within(&squared, &Length::Units(9), &mut near).unwrap();
    trace_ridge(grid, &nearest, &Length::Units(3), &mut ridge).unwrap();
    ([closed, near, ridge], [squared, nearest])
}

/// Gives each input a thread that makes the call over and over, all at the same time. Every answer
/// has to be the one that the call gave by itself, on one thread.
fn assert_same_at_once<Input: Sync, Answer: PartialEq + Send>(
    inputs: &[Input],
    rounds: usize,
    call: impl Fn(&Input) -> Answer + Sync,
) {
    let on_one_thread = |input| Limits::new().loop_threads(1).run(|| call(input));
    let answers: Vec<Answer> = inputs.iter().map(on_one_thread).collect();
    let call = &call;
    std::thread::scope(|scope| {
        for (input, alone) in inputs.iter().zip(answers) {
            scope.spawn(move || (0..rounds).for_each(|_| assert!(call(input) == alone)));
        }
    });
}

#[test]
fn several_callers_at_once_get_the_answers_of_one_thread() {
    let grid = Grid::with_defaults(2000, 1500);
    let maps = Terrain::ALL.map(|terrain| terrain.generate(&mut Rng(13), &grid));
    assert_same_at_once(&maps, 20, |walls| rebuilt(&grid, walls));
}

#[test]
fn several_callers_at_once_get_the_signed_distances_of_one_thread() {
    let grid = Grid::with_defaults(1000, 700);
    let maps = Terrain::ALL.map(|terrain| terrain.generate(&mut Rng(17), &grid));
    assert_same_at_once(&maps, 5, |walls| measured_signed(&grid, walls));
}

#[test]
fn several_callers_can_search_one_map_at_once() {
    let grid = Grid::with_defaults(500, 400);
    let (squared, _) = measured(&grid, &Terrain::Rooms.generate(&mut Rng(14), &grid));
    assert_same_at_once(&[1000, 77_777, 123_456, 199_999], 5, |&start| {
        let regions = regions(&grid, &squared, (start % 7) as u64);
        (regions, reach(&grid, &squared, &[start]), route(&grid, &squared, start, 0))
    });
}
