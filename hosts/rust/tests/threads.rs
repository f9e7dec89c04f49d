//! The calls share the crate's helper threads, and their answers mustn't depend on those.

mod common;

use common::{terrain::Terrain, *};
use stet_distances::{close_cracks, mark_within, stet::Limits, trace_ridge, Grid, Length};

fn rebuilt(grid: &Grid, walls: &[u8]) -> ([Vec<u8>; 3], [Vec<u32>; 2]) {
    let [mut closed, mut near, mut ridge] = [(); 3].map(|_| vec![7; walls.len()]);
    close_cracks(grid, walls, &Length::Units(3), &mut closed).unwrap();
    let (squared, nearest) = measured(grid, &closed);
    mark_within(&squared, &Length::Units(9), &mut near).unwrap();
    trace_ridge(grid, &nearest, &Length::Units(3), &mut ridge).unwrap();
    ([closed, near, ridge], [squared, nearest])
}

#[test]
fn several_callers_at_once_get_the_answers_of_one_thread() {
    let grid = Grid::with_defaults(2000, 1500);
    std::thread::scope(|scope| {
        for terrain in Terrain::ALL {
            let walls = terrain.generate(&mut Rng(13), &grid);
            let alone = Limits::new().loop_threads(1).run(|| rebuilt(&grid, &walls));
            let grid = &grid;
            scope.spawn(move || (0..20).for_each(|_| assert!(rebuilt(grid, &walls) == alone)));
        }
    });
}

#[test]
fn several_callers_at_once_get_the_signed_distances_of_one_thread() {
    let grid = &Grid::with_defaults(1000, 700);
    std::thread::scope(|scope| {
        for terrain in Terrain::ALL {
            let walls = terrain.generate(&mut Rng(17), grid);
            let signed = move || measured_signed(grid, &walls);
            let alone = Limits::new().loop_threads(1).run(&signed);
            scope.spawn(move || (0..5).for_each(|_| assert!(signed() == alone)));
        }
    });
}

#[test]
fn several_callers_can_search_one_map_at_once() {
    let grid = Grid::with_defaults(500, 400);
    let (squared, _) = measured(&grid, &Terrain::Rooms.generate(&mut Rng(14), &grid));
    let search = |start: usize| {
        let regions = regions(&grid, &squared, (start % 7) as u64);
        (regions, reach(&grid, &squared, &[start]), route(&grid, &squared, start, 0))
    };
    let starts = [1000, 77_777, 123_456, 199_999];
    std::thread::scope(|scope| {
        for (start, alone) in starts.into_iter().zip(starts.map(search)) {
            scope.spawn(move || (0..5).for_each(|_| assert!(search(start) == alone)));
        }
    });
}
