// The runs are compared with shaping's own row sweep, which writes out each cell's nearest column.

import ../shaping/nearest_in_row
import ../samples { Outline, Sample }

fn agrees(sample: Sample) -> Bool {
  Sample { grid, mask } = sample
  runs = Runs.sweep(grid, mask)
  var nearest = List.filled(grid.width, u32(0))
  for y in 0..Int(grid.height) {
    has_mark = nearest_in_row.sweep(mask.chunk(y, grid.width), edit nearest)
    for x, column in nearest {
      run = runs.block_at(x, y)[y % block_rows]
      (left, right) = (Int(run.to_left(u32(x % run_cells))), Int(run.to_right(u32(x % run_cells))))
      if run.row_has_mark() != has_mark { return false }
      if has_mark and column != if right < left { x + right } else { x - left } { return false }
      if not has_mark and min(left, right) <= 65_535 { return false }
    }
  }

  true
}

test "generated masks" {
  outline = each(Outline.all)
  for seed in 0..40 { expect agrees(samples.generated(outline, u32(seed))) }
}

test "the longest gap is still shorter than no mark at all" {
  grid = Grid { width: 65_536, height: 2 }
  var mask = List.filled(2 * 65_536, u8(0))
  (mask[65_535], mask[65_536]) = (1, 1)
  runs = Runs.sweep(grid, mask)
  (first, last) = (runs.block_at(0, 0)[0], runs.block_at(65_535, 1)[1])
  expect first.to_right(0) == 65_535 and first.to_left(0) > 65_535
  expect last.to_left(31) == 65_535 and last.to_right(31) > 65_535
}
