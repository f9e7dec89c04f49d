//! The calls share the crate's helper threads, and their answers mustn't depend on those.

mod common;

use common::{terrain::Terrain, *};
use stet_distances::{close_cracks, mark_within, stet::Limits, trace_ridge, Grid, Length};

fn rebuilt(grid: &Grid, walls: &[u8]) -> ([Vec<u8>; 3], [Vec<u32>; 2]) {
    let [mut closed, mut near, mut ridge] = [(); 3].map(|_| vec![7; walls.len()]);
    close_cracks(grid, walls, &Length::Units(3), &mut closed).unwrap();
    let (squared, nearest) = measured(grid, &closed);
    mark_within(&squared, &Length::Units(9), &mut near).unwrap();
    trace_ridge(grid, &nearest, &Length::Units(3), &mut ridge).unwrap();
    ([closed, near, ridge], [squared, nearest])
}

#[test]
fn several_callers_at_once_get_the_answers_of_one_thread() {
    let grid = Grid::with_defaults(2000, 1500);
    std::thread::scope(|scope| {
        for terrain in Terrain::ALL {
            let walls = terrain.generate(&mut Rng(13), &grid);
            let alone = Limits::new().loop_threads(1).run(|| rebuilt(&grid, &walls));
            let grid = &grid;
            scope.spawn(move || (0..20).for_each(|_| assert!(rebuilt(grid, &walls) == alone)));
        }
    });
}
