//! Compares regions, reach and routes with plain models, and with each other.

mod common;

use common::*;
use std::cmp::Reverse;
use stet_distances::{mark_within, Grid, Length, Route};

/// Each cell that's one step from this one, with that step's length.
fn steps(grid: &Grid, cell: usize) -> impl Iterator<Item = (usize, u64)> {
    let (width, height) = (i64::from(grid.width), i64::from(grid.height));
    let (x, y) = (cell as i64 % width, cell as i64 / width);
    let (across, down) = (grid.spacing_x, grid.spacing_y);
    [(x - 1, y, across), (x + 1, y, across), (x, y - 1, down), (x, y + 1, down)]
        .into_iter()
        .filter(move |(x, y, _)| (0..width).contains(x) && (0..height).contains(y))
        .map(move |(x, y, length)| ((y * width + x) as usize, length.into()))
}

/// Updates each cell from each of its neighbors, until nothing changes.
fn settle<T: Copy + Eq>(grid: &Grid, values: &mut [T], update: impl Fn(usize, T, T, u64) -> T) {
    loop {
        let before = values.to_vec();
        for cell in (0..values.len()).chain((0..values.len()).rev()) {
            for (other, length) in steps(grid, cell) {
                values[cell] = update(cell, values[cell], values[other], length);
            }
        }
        if before == values {
            return;
        }
    }
}

fn plain_regions(grid: &Grid, squared: &[u32], squared_radius: u64) -> (u32, Vec<u32>) {
    let fits = |cell: usize| u64::from(squared[cell]) > squared_radius;
    let mut first: Vec<_> = (0..squared.len()).map(|cell| fits(cell).then_some(cell)).collect();
    settle(grid, &mut first, |_, own, other, _| own.map(|own| own.min(other.unwrap_or(own))));
    let firsts: Vec<_> = (0..first.len()).filter(|&cell| first[cell] == Some(cell)).collect();
    let number = |first: usize| firsts.binary_search(&first).unwrap() as u32 + 1;
    (firsts.len() as u32, first.iter().map(|first| first.map_or(0, number)).collect())
}

fn plain_reach(grid: &Grid, squared: &[u32], starts: &[usize]) -> Vec<u32> {
    let mut reach = vec![0; squared.len()];
    starts.iter().for_each(|&start| reach[start] = squared[start]);
    settle(grid, &mut reach, |cell, own, other, _| own.max(other.min(squared[cell])));
    reach
}

/// What `find_route` should give if this is the best way.
fn answer(grid: &Grid, squared: &[u32], way: &[usize], length: u64) -> (Option<Route>, Vec<u8>) {
    let mut mask = vec![0; squared.len()];
    let clearance = way.iter().map(|&cell| squared[cell]).min().unwrap();
    if clearance == 0 {
        return (None, mask);
    }
    way.iter().for_each(|&cell| mask[cell] = 1);
    let reach = plain_reach(grid, squared, &way[..1]);
    let choke = way[way.iter().rposition(|&cell| reach[cell] > clearance).map_or(0, |at| at + 1)];
    (Some(Route { clearance, length, choke: choke as u32 }), mask)
}

/// Every way from the start that visits no cell twice, with its length.
fn all_ways(grid: &Grid, start: usize) -> Vec<(Vec<usize>, u64)> {
    let (mut pending, mut ways) = (vec![(vec![start], 0)], Vec::new());
    while let Some((way, length)) = pending.pop() {
        for (next, step) in steps(grid, way[way.len() - 1]).filter(|it| !way.contains(&it.0)) {
            pending.push(([&way[..], &[next]].concat(), length + step));
        }
        ways.push((way, length));
    }
    ways
}

fn plain_route(
    grid: &Grid,
    squared: &[u32],
    start: usize,
    goal: usize,
) -> (Option<Route>, Vec<u8>) {
    let clearance = plain_reach(grid, squared, &[start])[goal];
    let mut left = vec![1 << 60; squared.len()];
    left[goal] = 0;
    settle(grid, &mut left, |cell, own, other, step| match squared[cell] >= clearance {
        true => own.min(other + step),
        false => own,
    });
    let continues = |&cell: &usize| {
        steps(grid, cell).filter(|it| left[it.0] + it.1 == left[cell]).map(|it| it.0).min()
    };
    let way: Vec<_> = std::iter::successors(Some(start), continues).collect();
    answer(grid, squared, &way, left[start])
}

/// Numbers that weren't measured: a few that often tie, or some from all over the range.
fn random_clearances(rng: &mut Rng, grid: &Grid) -> Vec<u32> {
    let (kind, kinds) = (rng.below(4), 2 + rng.below(6));
    let mut clearance = || match kind {
        0 => rng.below(kinds),
        1 => u32::MAX - rng.below(kinds),
        2 => rng.below(u32::MAX),
        _ => u32::MAX >> rng.below(32),
    };
    (0..cells(grid)).map(|_| clearance()).collect()
}

#[test]
fn a_route_on_a_small_grid_is_the_best_of_all_the_ways() {
    let mut rng = Rng(21);
    for _ in 0..1000 {
        let [width, height, spacing_x, spacing_y] = [4, 4, 3, 3].map(|most| 1 + rng.below(most));
        let grid = Grid { width, height, spacing_x, spacing_y };
        let (squared, start) = (random_clearances(&mut rng, &grid), random_cell(&mut rng, &grid));
        let clearance = |way: &[usize]| way.iter().map(|&cell| squared[cell]).min().unwrap();
        let (ways, reach) = (all_ways(&grid, start), reach(&grid, &squared, &[start]));
        for goal in 0..cells(&grid) {
            let to_goal = ways.iter().filter(|(way, _)| way.last() == Some(&goal));
            let (way, length) =
                to_goal.min_by_key(|(way, length)| (Reverse(clearance(way)), length, way)).unwrap();
            let case = format!("{grid:?} {squared:?} from {start} to {goal}");
            assert_eq!(reach[goal], clearance(way), "{case}");
            let expected = answer(&grid, &squared, way, *length);
            assert_eq!(route(&grid, &squared, start, goal), expected, "{case}");
        }
    }
}

#[test]
fn larger_grids_match_the_plain_models() {
    let mut rng = Rng(22);
    for case in 0..400 {
        let grid = random_grid(&mut rng);
        let squared = match case % 2 {
            0 => measured(&grid, &random_mask(&mut rng, &grid)).0,
            _ => random_clearances(&mut rng, &grid),
        };
        let [a, b, c] = [(); 3].map(|_| random_cell(&mut rng, &grid));
        let radius = u64::from(squared[c].saturating_sub(rng.below(2)));
        assert!(
            regions(&grid, &squared, radius) == plain_regions(&grid, &squared, radius),
            "{case}"
        );
        assert!(
            reach(&grid, &squared, &[a, b, c]) == plain_reach(&grid, &squared, &[a, b, c]),
            "{case}"
        );
        assert!(route(&grid, &squared, a, b) == plain_route(&grid, &squared, a, b), "{case}");
    }
}

#[test]
fn the_calls_agree_on_a_map_and_a_route_keeps_clear_of_its_walls() {
    let mut rng = Rng(23);
    for case in 0..200 {
        let grid = random_grid(&mut rng);
        let mask = random_mask(&mut rng, &grid);
        let (squared, walls) = (measured(&grid, &mask).0, marked_cells(&mask));
        let [start, goal] = [(); 2].map(|_| random_cell(&mut rng, &grid));
        let (reach, (route, way)) =
            (reach(&grid, &squared, &[start]), route(&grid, &squared, start, goal));
        assert_eq!(reach[goal], route.as_ref().map_or(0, |route| route.clearance), "{case}");

        for radius in [0, reach[goal].saturating_sub(1), reach[goal]].map(u64::from) {
            let (numbers, mut barred) = (regions(&grid, &squared, radius).1, vec![7; mask.len()]);
            mark_within(&reach, &Length::Squared(radius), &mut barred).unwrap();
            let is_barred = |&number| u8::from(number == 0 || number != numbers[start]);
            assert!(numbers.iter().map(is_barred).eq(barred), "{case}");
        }

        let Some(Route { clearance, choke, .. }) = route else { continue };
        assert_eq!(squared[choke as usize], clearance, "{case}");
        assert_eq!([way[start], way[goal], way[choke as usize]], [1; 3], "{case}");
        let on_way: Vec<u32> = way.iter().map(|&mark| mark.into()).collect();
        assert_eq!(plain_regions(&grid, &on_way, 0).0, 1, "{case}");
        for cell in marked_cells(&way) {
            assert!(search(&grid, &walls, cell).unwrap().0 >= clearance.into(), "{case}");
        }
    }
}
