//! Generated maps, and distances worked out the plain way.

// Each test file uses only some of these.
#![allow(dead_code)]

pub mod terrain;

use stet_distances::{find_regions, find_route, measure, measure_reach, measure_signed};
use stet_distances::{Grid, Length, Route};

/// A xorshift generator, so that each run tries the same maps.
pub struct Rng(pub u64);

impl Rng {
    pub fn below(&mut self, limit: u32) -> u32 {
        self.0 ^= self.0 << 13;
        self.0 ^= self.0 >> 7;
        self.0 ^= self.0 << 17;
        ((self.0 >> 32) % u64::from(limit)) as u32
    }
}

pub fn cells(grid: &Grid) -> usize {
    grid.width as usize * grid.height as usize
}

pub fn random_cell(rng: &mut Rng, grid: &Grid) -> usize {
    rng.below(grid.width * grid.height) as usize
}

/// Each cell's value, row by row, from its x and y.
pub fn filled<T>(grid: &Grid, value_at: impl Fn(u32, u32) -> T) -> Vec<T> {
    (0..grid.width * grid.height)
        .map(|cell| value_at(cell % grid.width, cell / grid.width))
        .collect()
}

/// Whether the cell at (x, y) is a wall.
pub type Pattern = fn(u32, u32) -> bool;

pub fn mask_of(grid: &Grid, is_wall: impl Fn(u32, u32) -> bool) -> Vec<u8> {
    filled(grid, |x, y| u8::from(is_wall(x, y)))
}

/// Reads a picture in which # is a wall.
pub fn drawn(picture: &str) -> (Grid, Vec<u8>) {
    let walls: Vec<u8> = picture.lines().flat_map(str::bytes).map(|c| (c == b'#').into()).collect();
    let height = picture.lines().count();
    (Grid::with_defaults((walls.len() / height) as u32, height as u32), walls)
}

pub fn squared_distance(grid: &Grid, from: usize, to: usize) -> u128 {
    let width = grid.width as usize;
    let across = (from % width).abs_diff(to % width) as u128 * u128::from(grid.spacing_x);
    let down = (from / width).abs_diff(to / width) as u128 * u128::from(grid.spacing_y);
    across * across + down * down
}

pub fn marked_cells(mask: &[u8]) -> Vec<usize> {
    (0..mask.len()).filter(|&cell| mask[cell] != 0).collect()
}

/// The squared distance and the index of the nearest mark, found by trying them all.
pub fn search(grid: &Grid, marks: &[usize], cell: usize) -> Option<(u128, usize)> {
    marks.iter().map(|&mark| (squared_distance(grid, cell, mark), mark)).min()
}

pub fn measured(grid: &Grid, mask: &[u8]) -> (Vec<u32>, Vec<u32>) {
    let (mut squared, mut nearest) = (vec![7; mask.len()], vec![7; mask.len()]);
    measure(grid, mask, &mut squared, &mut nearest).unwrap();
    (squared, nearest)
}

pub fn measured_signed(grid: &Grid, mask: &[u8]) -> (Vec<i32>, Vec<u32>) {
    let (mut signed, mut nearest) = (vec![7; mask.len()], vec![7; mask.len()]);
    measure_signed(grid, mask, &mut signed, &mut nearest).unwrap();
    (signed, nearest)
}

pub fn regions(grid: &Grid, squared: &[u32], squared_radius: u64) -> (u32, Vec<u32>) {
    let mut out = vec![7; squared.len()];
    (find_regions(grid, squared, &Length::Squared(squared_radius), &mut out).unwrap(), out)
}

pub fn reach(grid: &Grid, squared: &[u32], starts: &[usize]) -> Vec<u32> {
    let (mut mask, mut out) = (vec![0; squared.len()], vec![7; squared.len()]);
    starts.iter().for_each(|&start| mask[start] = (1 + start % 255) as u8);
    measure_reach(grid, squared, &mask, &mut out).unwrap();
    out
}

pub fn route(grid: &Grid, squared: &[u32], start: usize, goal: usize) -> (Option<Route>, Vec<u8>) {
    let mut out = vec![7; squared.len()];
    (find_route(grid, squared, start as u32, goal as u32, &mut out).unwrap(), out)
}

/// Whether a cell is floor in a maze whose odd rows are wall, but for a gap at each end by turns.
pub fn is_corridor(width: u32, x: u32, y: u32) -> bool {
    y % 2 == 0 || x == if y % 4 == 1 { width - 1 } else { 0 }
}

/// A grid of up to 100 cells a side. Some have spacings that use nearly all of a u32's range.
pub fn random_grid(rng: &mut Rng) -> Grid {
    let (width, height) = (1 + rng.below(100), 1 + rng.below(100));
    let (spacing_x, spacing_y) = match rng.below(4) {
        0 => (1, 1),
        1 => (1 + rng.below(4), 1 + rng.below(4)),
        2 => (1 + rng.below(400), 1 + rng.below(400)),
        _ => (46_340 / (width - 1).max(1), 46_340 / (height - 1).max(1)),
    };
    Grid { width, height, spacing_x, spacing_y }
}

/// Noise, a lattice full of ties, a ring, a sloping line or solid blocks, with at least one mark.
pub fn random_mask(rng: &mut Rng, grid: &Grid) -> Vec<u8> {
    let (kind, a, b) = (rng.below(5), 1 + rng.below(40), 1 + rng.below(40));
    let mut mask = Vec::new();
    for y in 0..grid.height {
        for x in 0..grid.width {
            let is_marked = match kind {
                0 => rng.below(1 + a * a / 4) == 0,
                1 => x % a == 0 && y % b == 0,
                2 => (x.abs_diff(a).pow(2) + y.abs_diff(a).pow(2)).abs_diff(b * b) <= b,
                3 => (x * a).abs_diff(y * b) < 20,
                _ => (x / a + y / b) % 3 == 0,
            };
            mask.push(if is_marked { 1 + rng.below(255) as u8 } else { 0 });
        }
    }
    mask[random_cell(rng, grid)] = 1;
    mask
}
