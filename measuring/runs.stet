// The row sweep for measuring. It keeps just enough to tell any cell's nearest mark within its row,
// in a few vector instructions and a quarter of a byte for each cell.

part proofs/runs

import masks
import cpu/simd512
import ../grid { Grid, cell_is_on_grid, chunk_is_rows, row_is_stored, sides_are_short }
import ./marks { Marks, max_side }

pub const run_cells = 32

// The runs of this many rows are stored together, since they're read a column at a time.
pub const block_rows = 8

// Longer than any gap on a measurable grid, whose sides have at most 65,536 cells.
const endless = u16.max_value()

// Some cells side by side.
pub data Run {
  // A bit for each, lowest first.
  marks: u32 = 0,
  // How many unmarked cells lie between the run and the next mark on each side, or `endless`.
  before: u16 = endless,
  after: u16 = endless,
}

pub type Block = [Run; block_rows]

// Whether this is the run that starts at (left, y).
spec fn Run.describes(self, marks: Marks, left: Int, y: Int) -> Bool {
  opaque
  has_cells(marks, left, y, @marks)
    and is_gap_before(marks, left, y, @before)
    and is_gap_after(marks, left + run_cells, y, @after)
}

// How many columns it is from the run's kth cell to the nearest mark at or before it. If there's
// none, that's over 65,535.
pub inline fn Run.to_left(self, k: u32) -> u32 {
  behind = @marks <<% Int((31 -% k) & 31)
  if behind == 0 { u32(@before) +% (k +% 1) } else { u32(behind.leading_zeros()) }
}

// The same for the nearest mark at or after it.
pub inline fn Run.to_right(self, k: u32) -> u32 {
  ahead = @marks >> Int(k & 31)
  if ahead == 0 { u32(@after) +% (32 -% k) } else { u32(ahead.trailing_zeros()) }
}

// Whether there's a mark anywhere in the run's row.
pub fn Run.row_has_mark(self) -> Bool { @marks != 0 or @before != endless or @after != endless }

// A whole mask. The rows that fill out its last blocks have no marks.
pub type Runs { across: Size, blocks: List<Block>, pub readonly marks: ProofOnly<Marks> }
  claim @across == Int(@marks.grid.width).ceil_div(run_cells)
  claim @blocks.size == @across * Int(@marks.grid.height).ceil_div(block_rows)
  claim are_blocks(@marks, @across, @blocks)

// Each thread takes at least this many cells at once.
const cells_per_pass = 1 << 15

// The processor's own prefetching stops at the end of each page.
const prefetch_cells = 2048

pub fn Runs.sweep(grid: Grid, mask: [u8]) -> Runs {
  require mask.size == grid.width * grid.height, not mask.is_empty()
  proved require not grid.overflows() and mask.any(mark => mark != 0)
  claim result.marks.grid == grid and result.marks.mask == mask
  claim never panics

  proof sides_are_short(grid)
  marks: ProofOnly<Marks> = proof_only(Marks { grid, mask })
  width = Size(grid.width)
  across = width.ceil_div(run_cells)
  down = Int(grid.height).ceil_div(block_rows)
  down_per_pass = cells_per_pass.ceil_div(width * block_rows)
  var blocks = List.filled(across * down, [Run {}; block_rows])
  blocks.parallel_chunks(across * down_per_pass, (start, edit part) => {
    invariant every i, block in blocks {
      if i < start { is_block(marks, across, 0, i, block) } else { block == [Run {}; block_rows] }
    }

    proof chunk_is_rows(across, down, down_per_pass, start, part.size)
    sweep_band(grid, mask, start / across * block_rows, edit part, marks)
    prove every i in start..start + part.size {
      is_block(marks, across, 0, i, part[i - start])
    } by {
      band_is_in_place(marks, across, start / across, i - start, part[i - start])
    }
  })

  Runs { across, blocks, marks }
}

// Whether the cell is on the grid, or in the runs and blocks that fill it out.
pub spec fn Runs.has_cell(self, x: Int, y: Int) -> Bool {
  0 <= x < Int(@marks.grid.width).round_up(run_cells)
    and 0 <= y < Int(@marks.grid.height).round_up(block_rows)
}

pub spec fn Runs.run_at(self, x: Int, y: Int) -> Run {
  opaque
  block = @blocks.get(y / block_rows * @across + x / run_cells) else return Run {}
  block[y.floor_mod(block_rows)]
}

// The block that has the cell at (x, y).
pub inline fn Runs.block_at(self, x: Size, y: Size) -> read Block {
  proved require @has_cell(x, y)
  claim every i, run in result { run == @run_at(x, y.round_down(block_rows) + i) }
  claim never panics

  @blocks[y / block_rows * @across + x / run_cells]
}

pub inline fn Runs.row_has_mark(self, y: Size) -> Bool {
  proved require y < @marks.grid.height
  claim result == @marks.row_has_mark(y)
  claim never panics

  proof finds_nearest(self, 0, y, 0)
  @block_at(0, y)[y % block_rows].row_has_mark()
}

// Sweeps the rows from `top` on, into whole rows of blocks.
inline fn sweep_band(
  grid: Grid,
  mask: [u8],
  top: Size,
  edit blocks: [Block],
  marks: ProofOnly<Marks>,
) {
  spec row_size = Int(marks.grid.width).ceil_div(run_cells)
  spec down = (old blocks).size / row_size
  proved require marks.grid == grid and marks.mask == mask and top < grid.height
  proved require blocks.size == down * row_size and down <= max_side
  claim if are_blank(old blocks) {
    every i, block in blocks { is_block(marks, row_size, top, i, block) }
  }

  claim never panics

  width = Size(grid.width)
  across = width.ceil_div(run_cells)
  rows = min(blocks.size / across * block_rows, Int(grid.height) - top)
  prove every i in 0..blocks.size { 0 <= i / across < down }
  for y in 0..rows {
    invariant if are_blank(old blocks) { is_swept_above(marks, across, top, y, blocks) }

    proof row_is_stored(width, grid.height, top + y)

    sweep_row(
      mask[(top + y) * width..],
      width,
      y % block_rows,
      edit blocks.chunk(y / block_rows, across),
      marks,
      proof_only(top + y),
    )
  }
}

// Sweeps the row that `mask` starts with, into one row of the blocks.
simd fn sweep_row(
  mask: [u8],
  width: Size,
  row: Size,
  edit blocks: [Block],
  all: ProofOnly<Marks>,
  y: ProofOnly<Int>,
) {
  require row < block_rows, blocks.size == width.ceil_div(run_cells), width <= mask.size
  proved require width == all.grid.width and every x in 0..width { all.has(x, y) == (mask[x] != 0) }
  claim every number, block in blocks { block[row].describes(all, number * run_cells, y) }
  claim keeps_other_rows(old blocks, blocks, row)
  claim never panics

  simd512.enable()
  var gap = Int(endless)
  for number, edit block in blocks {
    invariant 0 <= gap <= endless + number * run_cells
      and is_gap_before(all, number * run_cells, y, min(gap, endless))
    invariant every done in 0..number { has_left_half(all, done * run_cells, y, blocks[done][row]) }

    at = number * run_cells
    mask.prefetch(at + prefetch_cells)
    var marks = marks_at(mask, at)
    if width - at < run_cells { marks &= (u32(1) << (width - at)) - 1 }

    proof passes_right(all, at, y, marks, gap)
    block[row].marks = marks
    block[row].before = u16(min(gap, endless))
    gap = marks.leading_zeros() +% (gap & -Int(marks == 0))
  }

  gap = endless
  for number, edit block in reverse blocks {
    invariant 0 <= gap <= endless + (blocks.size - number) * run_cells
      and is_gap_after(all, number * run_cells, y, min(gap, endless))

    block[row].after = u16(min(gap, endless))
    marks = block[row].marks
    gap = marks.trailing_zeros() +% (gap & -Int(marks == 0))
  }
}

inline fn marks_at(mask: [u8], at: Size) -> u32 {
  proved require at <= mask.size
  claim every k in 0..run_cells {
    has_bit(result, k) == (at + k < mask.size and mask[at + k] != 0)
  }

  if at + run_cells <= mask.size { return masks.bitmask_x32(k => mask[at + k] != 0) }

  var marks: u32 = 0
  for k in 0..mask.size - at { marks |= u32(Int(mask[at + k] != 0)) << k }

  marks
}
