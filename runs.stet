// The row sweep for measuring. It keeps just enough to tell any cell's nearest mark within its row,
// in a few vector instructions and a quarter of a byte for each cell.

import masks
import cpu/simd512
import ./grid { Grid }

pub const run_cells = 32

// The runs of this many rows are stored together, since they're read a column at a time.
pub const block_rows = 8

// Longer than any gap on a measurable grid, whose sides have at most 65,536 cells.
const endless = u16.max_value()

// Some cells side by side.
pub data Run {
  // A bit for each, lowest first.
  marks: u32 = 0,
  // How many unmarked cells lie between the run and the next mark on each side, or `endless`.
  before: u16 = endless,
  after: u16 = endless,
}

pub type Block = [Run; block_rows]

// How many columns it is from the run's kth cell to the nearest mark at or before it. If there's
// none, that's over 65,535.
pub inline fn Run.to_left(self, k: u32) -> u32 {
  behind = @marks <<% Int((31 -% k) & 31)
  if behind == 0 { u32(@before) +% (k +% 1) } else { u32(behind.leading_zeros()) }
}

// The same for the nearest mark at or after it.
pub inline fn Run.to_right(self, k: u32) -> u32 {
  ahead = @marks >> Int(k & 31)
  if ahead == 0 { u32(@after) +% (32 -% k) } else { u32(ahead.trailing_zeros()) }
}

// Whether there's a mark anywhere in the run's row.
pub fn Run.row_has_mark(self) -> Bool { @marks != 0 or @before != endless or @after != endless }

// A whole mask. The rows that fill out its last blocks have no marks.
pub type Runs { across: Size, blocks: List<Block> }

// Each thread takes at least this many cells at once.
const cells_per_pass = 1 << 15

// The processor's own prefetching stops at the end of each page.
const prefetch_cells = 2048

pub fn Runs.sweep(grid: Grid, mask: [u8]) -> Runs {
  require mask.size == grid.width * grid.height, not mask.is_empty()

  width = Size(grid.width)
  across = width.ceil_div(run_cells)
  var blocks = List.filled(across * Int(grid.height).ceil_div(block_rows), [Run {}; block_rows])
  blocks.parallel_chunks(
    across * cells_per_pass.ceil_div(width * block_rows),
    (start, edit part) => {
      top = start / across * block_rows
      for y in 0..min(part.size / across * block_rows, Int(grid.height) - top) {
        sweep_row(
          mask[(top + y) * width..],
          width,
          y % block_rows,
          edit part.chunk(y / block_rows, across),
        )
      }
    },
  )

  Runs { across, blocks }
}

// The block that has the cell at (x, y).
pub inline fn Runs.block_at(self, x: Size, y: Size) -> read Block {
  @blocks[y / block_rows * @across + x / run_cells]
}

// Sweeps the row that `mask` starts with, into one row of the blocks.
simd fn sweep_row(mask: [u8], width: Size, row: Size, edit blocks: [Block]) {
  require row < block_rows, blocks.size == width.ceil_div(run_cells), width <= mask.size

  simd512.enable()
  var gap = Int(endless)
  for number, edit block in blocks {
    at = number * run_cells
    mask.prefetch(at + prefetch_cells)
    var marks = marks_at(mask, at)
    if width - at < run_cells { marks &= (u32(1) << (width - at)) - 1 }
    block[row].marks = marks
    block[row].before = u16(min(gap, endless))
    gap = marks.leading_zeros() +% (gap & -Int(marks == 0))
  }

  gap = endless
  for edit block in reverse blocks {
    block[row].after = u16(min(gap, endless))
    marks = block[row].marks
    gap = marks.trailing_zeros() +% (gap & -Int(marks == 0))
  }
}

inline fn marks_at(mask: [u8], at: Size) -> u32 {
  if at + run_cells <= mask.size { return masks.bitmask_x32(k => mask[at + k] != 0) }

  var marks: u32 = 0
  for k in 0..mask.size - at { marks |= u32(Int(mask[at + k] != 0)) << k }
  marks
}
