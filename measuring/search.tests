// The search is compared with the envelopes, which have no limit on the distance.

import ./columns
import ../samples { Outline, Sample }

// Returns the columns in which the search gave up, having checked all the others.
fn searched(sample: Sample) -> List<(Size, Size)> {
  Sample { grid, mask } = sample
  runs = Runs.sweep(grid, mask)
  var squared = List.filled(mask.size, u32(7)), nearest = List.filled(mask.size, u32(7))
  unfinished = sweep(grid, runs, edit squared, edit nearest)
  for (from, to) in unfinished {
    columns.sweep(grid, runs, from, to, edit squared, edit nearest)
  }

  var all_squared = List.filled(mask.size, u32(7)), all_nearest = List.filled(mask.size, u32(7))
  columns.sweep(grid, runs, 0, grid.width, edit all_squared, edit all_nearest)
  if squared != all_squared or nearest != all_nearest { panic("the two sweeps differ") }
  unfinished
}

fn posts(grid: Grid, cells: [(Int, Int)]) -> Sample {
  var mask = List.filled(grid.width * grid.height, u8(0))
  for (x, y) in cells { mask[y * grid.width + x] = 1 }
  Sample { grid, mask }
}

test "generated masks" {
  outline = each(Outline.all)
  for seed in 0..40 { expect searched(samples.generated(outline, u32(seed))) == [] }
}

test "a band finds marks in the bands above and below it" {
  grid = Grid { width: 20, height: 600 }
  expect searched(posts(grid, [(19, 3), (0, each(255, 256, 300)), (7, 599)])) == []
}

test "it gives up only on the tiles that are far from every mark" {
  grid = Grid { width: 2100, height: 2 }
  expect searched(posts(grid, [(250, 0), (2099, 1)])) == [(512, 2048)]
  expect searched(posts(grid, [(800, 0), (1300, 1)])) == [(0, 512), (1536, 2100)]
  expect searched(posts(Grid { width: 2, height: 600 }, [(0, each(0, 599))])) == [(0, 2)]
}

test "it gives up if the spacings are too long for it" {
  expect searched(posts(Grid { width: 2, height: 2, spacing_y: each(30, 2000) }, [(0, 0)]))
    == [(0, 2)]
}

test "it leaves columns that are far apart to the envelopes" {
  expect searched(posts(Grid { width: 2, height: 2, spacing_x: 24 }, [(0, 0)])) == []
  expect searched(posts(Grid { width: 2, height: 2, spacing_x: 25 }, [(0, 0)])) == [(0, 2)]
}
