//! Times regions, reach and routes on several kinds of square map: `bodies [SIDE]`.

#[path = "../tests/common/mod.rs"]
mod common;
mod support;

use common::{terrain::Terrain, *};
use stet_distances::{find_regions, find_route, measure_reach, Grid, Length};
use support::{square_grid, time};

fn time_calls(name: &str, grid: &Grid, squared: &[u32]) {
    // The ends are the widest cells near the top and the bottom.
    let cells = cells(grid);
    let widest = |from| (from..from + cells / 8).max_by_key(|&cell| squared[cell]).unwrap();
    let (start, goal) = (widest(0), widest(cells - cells / 8));
    let (mut starts, mut numbers, mut way) = (vec![0; cells], vec![0; cells], vec![0; cells]);
    starts[start] = 1;

    print!("{name:9}");
    time(cells, || _ = find_regions(grid, squared, &Length::Units(0), &mut numbers).unwrap());
    time(cells, || measure_reach(grid, squared, &starts, &mut numbers).unwrap());
    time(cells, || _ = find_route(grid, squared, start as u32, goal as u32, &mut way).unwrap());
    println!();
}

fn main() {
    let (grid, mut rng) = (square_grid(), Rng(1));

    println!("ns a cell  regions    reach    route");
    for terrain in Terrain::ALL {
        let (squared, _) = measured(&grid, &terrain.generate(&mut rng, &grid));
        time_calls(&format!("{terrain:?}"), &grid, &squared);
    }
    let post = mask_of(&grid, |x, y| x + y == 0);
    time_calls("One post", &grid, &measured(&grid, &post).0);
    time_calls("All equal", &grid, &vec![5; cells(&grid)]);
    let noise: Vec<u32> = (0..cells(&grid)).map(|_| rng.below(u32::MAX)).collect();
    time_calls("Noise", &grid, &noise);
}
