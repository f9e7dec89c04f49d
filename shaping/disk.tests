// Spreading in bits is compared with the countdown, which has no limit on the radius.

import ../samples { Outline, Sample }
import ./spread

fn counted_down(grid: Grid, mask: [u8], source: Source, squared_radius: u64) -> List<u8> {
  var out = List.filled(mask.size, u8(7))
  spread.spread(grid, mask, source, squared_radius, edit out)
  out
}

fn agrees(sample: Sample, source: Source, squared_radius: u64) -> Bool {
  Sample { grid, mask } = sample
  disk = Disk.of(grid, squared_radius) else return false
  var once = List.filled(mask.size, u8(7)), twice = List.filled(mask.size, u8(7))
  disk.spread(grid, mask, source, and_back: false, edit once)
  disk.spread(grid, mask, source, and_back: true, edit twice)
  once == counted_down(grid, mask, source, squared_radius)
    and twice == counted_down(grid, once, source.opposite(), squared_radius)
}

test "generated masks" {
  (source, outline) = (each(Source.all), each(Outline.all))
  for seed in 0..30 {
    expect agrees(samples.generated(outline, u32(seed)), source, u64(seed * seed / 8))
  }
}

test "nothing spreads from one row's end to the next row's start" {
  grid = Grid { width: each(61, 64, 65, 128), height: 5 }
  var mask = List.filled(grid.width * grid.height, u8(0))
  mask[2 * grid.width - each(0, 1)] = 1
  for radius in [1, 3, 4, 63] {
    expect agrees(Sample { grid, mask }, :marked, u64(radius * radius))
  }
}

test "a disk is too large only if the grid has room for it" {
  expect Disk.of(Grid { width: 99, height: 99 }, 64 * 64 - 1) is not none
  expect Disk.of(Grid { width: 99, height: 99 }, 64 * 64) is none
  expect Disk.of(Grid { width: 64, height: 128 }, u64.max_value()) is not none
  expect Disk.of(Grid { width: 64, height: 129 }, u64.max_value()) is none
}
