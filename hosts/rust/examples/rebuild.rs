//! Rebuilds a game's levels over and over, and times each call: `rebuild [ROUNDS]`.
//!
//! It ends with a checksum of all that the calls wrote, so that two builds can be compared.

#[path = "../tests/common/mod.rs"]
mod common;

use common::{cells, terrain::Terrain, Rng};
use std::time::{Duration, Instant};
use stet_distances::{self as distances, Grid, Length};

const CALLS: [&str; 7] = ["close", "round", "grow", "shrink", "measure", "within", "ridge"];
const LARGE_SIDE: u32 = 4096;

struct Level {
    grid: Grid,
    terrain: Terrain,
    walls: Vec<u8>,
    smoothing: [Length; 2],
    margin: Length,
    zones: [Length; 3],
    gap: Length,
}

impl Level {
    fn new(rng: &mut Rng, number: usize, width: u32, height: u32) -> Level {
        let (spacing_x, spacing_y) = if number % 4 == 3 { (2, 3) } else { (1, 1) };
        let grid = Grid { width, height, spacing_x, spacing_y };
        let terrain = Terrain::ALL[number % 3];
        let walls = terrain.generate(rng, &grid);
        let mut half_cells = |least: u32, most: u32| {
            let halves = least + rng.below(most - least + 1);
            Length::Squared(u64::from(halves * spacing_x).pow(2) / 4)
        };
        Level {
            grid,
            terrain,
            walls,
            smoothing: [half_cells(3, 8), half_cells(3, 8)],
            margin: half_cells(4, 80),
            zones: [half_cells(2, 8), half_cells(10, 24), half_cells(26, 80)],
            gap: half_cells(6, 6),
        }
    }
}

/// The output grids, which every level shares.
struct Outputs {
    closed: Vec<u8>,
    out: Vec<u8>,
    squared: Vec<u32>,
    nearest: Vec<u32>,
}

fn add_to<T: Copy + Into<u64>>(checksum: &mut Option<u64>, grid: &[T]) {
    if let Some(sum) = checksum {
        *sum = grid.iter().fold(*sum, |sum, &n| sum.wrapping_mul(1_000_003).wrapping_add(n.into()));
    }
}

/// Returns the time that each of `CALLS` took.
fn rebuild(level: &Level, outputs: &mut Outputs, checksum: &mut Option<u64>) -> [Duration; 7] {
    let Level { grid, walls, smoothing, margin, zones, gap, .. } = level;
    let size = cells(grid);
    let (closed, out) = (&mut outputs.closed[..size], &mut outputs.out[..size]);
    let (squared, nearest) = (&mut outputs.squared[..size], &mut outputs.nearest[..size]);
    let mut times = [Duration::ZERO; 7];
    macro_rules! time {
        ($column:expr, $call:expr, $($written:expr),+) => {
            let start = Instant::now();
            $call.unwrap();
            times[$column] += start.elapsed();
            $(add_to(checksum, $written);)+
        };
    }

    time!(0, distances::close_cracks(grid, walls, &smoothing[0], closed), closed);
    time!(1, distances::round_off(grid, closed, &smoothing[1], out), out);
    time!(2, distances::grow(grid, closed, margin, out), out);
    time!(3, distances::shrink(grid, closed, margin, out), out);
    time!(4, distances::measure(grid, closed, squared, nearest), squared, nearest);
    for radius in zones {
        time!(5, distances::mark_within(squared, radius, out), out);
    }
    time!(6, distances::trace_ridge(grid, nearest, gap, out), out);
    times
}

fn main() {
    let rounds: u32 = std::env::args().nth(1).map_or(10, |arg| arg.parse().expect("a count"));
    let mut rng = Rng(1);
    let mut levels = Vec::new();
    for number in 0..208 {
        let mut side = || if number < 8 { LARGE_SIDE } else { 200 + rng.below(501) };
        let (width, height) = (side(), side());
        levels.push(Level::new(&mut rng, number, width, height));
    }

    let size = LARGE_SIDE.pow(2) as usize;
    let (closed, out) = (vec![0; size], vec![0; size]);
    let mut outputs = Outputs { closed, out, squared: vec![0; size], nearest: vec![0; size] };
    let mut checksum = Some(0);
    for level in &levels {
        rebuild(level, &mut outputs, &mut checksum);
    }

    // Each call's best time, since other programs can only slow it down.
    let mut best = vec![[Duration::MAX; 7]; levels.len()];
    let start = Instant::now();
    for _ in 0..rounds {
        for (level, best) in levels.iter().zip(&mut best) {
            let times = rebuild(level, &mut outputs, &mut None);
            *best = std::array::from_fn(|call| best[call].min(times[call]));
        }
    }
    let mean = start.elapsed() / rounds;

    println!("ns a cell    {}", CALLS.map(|call| format!("{call:>8}")).concat());
    for (size, range) in [("large", 0..8), ("small", 8..levels.len())] {
        for terrain in Terrain::ALL {
            let group = || range.clone().filter(|&i| levels[i].terrain == terrain);
            let count: usize = group().map(|i| levels[i].walls.len()).sum();
            print!("{size} {:7}", format!("{terrain:?}"));
            for call in 0..CALLS.len() {
                let time: Duration = group().map(|i| best[i][call]).sum();
                print!("{:8.3}", time.as_secs_f64() * 1e9 / count as f64);
            }
            println!();
        }
    }
    let least: Duration = best.iter().flatten().sum();
    println!("a round takes {mean:.0?}, or {least:.0?} at best; checksum {:x}", checksum.unwrap());
}
