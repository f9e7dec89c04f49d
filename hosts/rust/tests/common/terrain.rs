//! Maps like a game's.

use super::{cells, random_cell, Rng};
use stet_distances::Grid;

#[derive(Clone, Copy, Debug, PartialEq)]
pub enum Terrain {
    /// Rooms and corridors, with walls 1 to 4 cells thick.
    Rooms,
    /// Ragged walls over about a third of the map.
    Caves,
    /// Scattered rocks and slanted fences.
    Open,
}

impl Terrain {
    pub const ALL: [Terrain; 3] = [Terrain::Rooms, Terrain::Caves, Terrain::Open];

    /// A mask with at least one mark.
    pub fn generate(self, rng: &mut Rng, grid: &Grid) -> Vec<u8> {
        let mut map = Map { width: grid.width, height: grid.height, mask: vec![0; cells(grid)] };
        match self {
            Terrain::Rooms => map.divide(rng, [0, 0], [grid.width, grid.height]),
            Terrain::Caves => map.add_caves(rng),
            Terrain::Open => map.add_rocks_and_fences(rng),
        }
        map.mask[random_cell(rng, grid)] = 1;
        map.mask
    }
}

struct Map {
    width: u32,
    height: u32,
    mask: Vec<u8>,
}

impl Map {
    fn mark(&mut self, x: i64, y: i64) {
        if (0..self.width.into()).contains(&x) && (0..self.height.into()).contains(&y) {
            self.mask[y as usize * self.width as usize + x as usize] = 1;
        }
    }

    /// Splits an area by a wall with a door and a few cracks, and then splits each side.
    fn divide(&mut self, rng: &mut Rng, from: [u32; 2], to: [u32; 2]) {
        let axis = usize::from(to[1] - from[1] > to[0] - from[0]);
        let (length, span) = (to[axis] - from[axis], to[1 - axis] - from[1 - axis]);
        if length < 30 + rng.below(120) {
            return;
        }

        let (at, thickness) = (from[axis] + 6 + rng.below(length - 16), 1 + rng.below(4));
        let door = rng.below(span);
        for along in (0..span).filter(|along| along.abs_diff(door) > 4 && rng.below(60) > 0) {
            for across in at..at + thickness {
                let mut cell = [from[0] + along, from[1] + along];
                cell[axis] = across;
                self.mark(cell[0].into(), cell[1].into());
            }
        }

        let (mut first_to, mut second_from) = (to, from);
        (first_to[axis], second_from[axis]) = (at, at + thickness);
        self.divide(rng, from, first_to);
        self.divide(rng, second_from, to);
    }

    /// Marks the high ground of some noise that has features of several sizes.
    fn add_caves(&mut self, rng: &mut Rng) {
        let octaves = [(48, 0.6), (12, 0.25), (3, 0.15)].map(|(step, weight)| {
            let columns = self.width / step + 2;
            let count = columns * (self.height / step + 2);
            let heights: Vec<f32> = (0..count).map(|_| rng.below(1000) as f32 * weight).collect();
            move |x: u32, y: u32| {
                let mix = |a: f32, b: f32, n: u32| a + (b - a) * (n % step) as f32 / step as f32;
                let at = |row: u32| (row * columns + x / step) as usize;
                let along = |row| mix(heights[at(row)], heights[at(row) + 1], x);
                mix(along(y / step), along(y / step + 1), y)
            }
        });
        for y in 0..self.height {
            for x in 0..self.width {
                if octaves.iter().map(|height| height(x, y)).sum::<f32>() > 560.0 {
                    self.mark(x.into(), y.into());
                }
            }
        }
    }

    fn add_rocks_and_fences(&mut self, rng: &mut Rng) {
        for number in 0..self.mask.len() / 6000 {
            let (x, y) = (i64::from(rng.below(self.width)), i64::from(rng.below(self.height)));
            if number % 6 > 0 {
                self.add_disk(x, y, rng.below(7).into());
                continue;
            }
            let (down, across) = f64::from(rng.below(360)).to_radians().sin_cos();
            for step in (0..30 + rng.below(200)).map(f64::from) {
                self.add_disk(x + (step * across) as i64, y + (step * down) as i64, 1);
            }
        }
    }

    fn add_disk(&mut self, x: i64, y: i64, radius: i64) {
        for down in -radius..=radius {
            for across in -radius..=radius {
                if across * across + down * down <= radius * radius {
                    self.mark(x + across, y + down);
                }
            }
        }
    }
}
