// Judges which cell of each pair the ridge takes, if either.
//
// Most cells have nearly the same wall as their neighbors. A quick test in 16 bits passes over
// those, and leaves a few blocks of pairs to be judged in full.

part of ridge

// How many pairs are judged in full at once.
const block = 16

// How many columns are given the quick test before any are judged in full. A u64 then has a bit for
// each of their blocks.
const stretch = 64 * block

// The quick test doubles a number of columns or rows in 16 bits, so it has to stay under 32,768.
// This is just a round number below that. Walls that are further apart are judged in full, so the
// choice changes no answer.
const max_sure_cells = 1000

type Judge {
  grid: Grid,
  squared_min_gap: u32,
  // Two marked cells are the same wall if they're at most this many columns and rows apart.
  sure_columns: u16,
  sure_rows: u16,
  goal: ProofOnly<Ridge>,
}
  claim @grid == @goal.grid and @squared_min_gap == min(@goal.squared_min_gap, u32.max_value())
  claim @sure_columns <= min(max_sure_cells, 65_536 - @grid.width)
    and @sure_rows <= min(max_sure_cells, 65_536 - @grid.height)
  claim max(@sure_columns, @sure_rows) <= 1
    or @grid.squared_offset(@sure_columns, @sure_rows) <= @squared_min_gap

fn Judge.new(grid: Grid, squared_min_gap: u32, goal: ProofOnly<Ridge>) -> Judge {
  proved require grid == goal.grid and squared_min_gap == min(goal.squared_min_gap, u32.max_value())
  claim identical(result.goal, goal)
  claim never panics

  proof sides_are_short(grid)

  // This is about the largest box that fits within the gap.
  columns = min((squared_min_gap / 2).isqrt() / grid.spacing_x, max_sure_cells)
  rows = min(grid.rows_within(u64(squared_min_gap), columns), max_sure_cells)
  (across, down) = if columns >= 1 and rows >= 1 { (columns, rows) } else { (1, 1) }

  // On the very longest sides, a larger box would wrap around to the far end in 16 bits.
  sure_columns = u16(min(across, 65_536 - grid.width))
  sure_rows = u16(min(down, 65_536 - grid.height))
  proof shorter_is_nearer(grid, sure_columns, sure_rows, across, down)
  Judge { grid, squared_min_gap, sure_columns, sure_rows, goal }
}

// The walls of the cells on one side of a row of pairs.
type Walls { columns: [u16], rows: [u16] }

// Judges each cell of row y with the one to its right, and with the one above it.
simd fn Judge.judge_row(self, y: u32, has_above: Bool, edit above: Line, edit line: Line) {
  proved require above.has_size(@grid.width) and line.has_size(@grid.width) and y < @grid.height
  proved require @goal.has_line(line, y) and (every byte in line.ridge { byte == 0 })
  proved require if has_above { y >= 1 and @goal.has_line(above, y - 1) }
  claim above.ridge.size == (old above).ridge.size and line.ridge.size == (old line).ridge.size
  claim if has_above or y == 0 { @goal.has_bits(line.ridge, y, false) }
  claim if has_above and @goal.has_bits(old above.ridge, y - 1, false) {
    @goal.has_bits(above.ridge, y - 1, true)
  }

  claim never panics

  simd512.enable()
  judge = self
  size = Size(@grid.width).round_up(32)
  own = Walls { columns: line.columns[..size], rows: line.rows[..size] }
  right = Walls { columns: line.columns[1..size + 1], rows: line.rows[1..size + 1] }
  upper = Walls { columns: above.columns[..size], rows: above.rows[..size] }
  prove if @goal.is_measured() { @goal.are_pairs(own, right, y, false) }
  prove if @goal.is_measured() and has_above { @goal.are_pairs(upper, own, y - 1, true) }

  edit ridge = line.ridge[..size / 8 + spare_bytes]
  edit upper_ridge = above.ridge[..size / 8]
  spec upper_before = upper_ridge

  var across = [u32(0); 32], down = [u32(0); 32]
  for left in 0..size by stretch {
    invariant if @goal.is_measured() {
      every x in 0..Int(@grid.width) {
        bit_at(ridge, 0, x)
          == ((x < left and @goal.takes(x, y, x + 1, y))
            or (x <= left and @goal.takes(x, y, x - 1, y))
            or (has_above and x < left and @goal.takes(x, y, x, y - 1)))
      }
    }

    invariant if @goal.is_measured() and has_above {
      every x in 0..Int(@grid.width) {
        bit_at(upper_ridge, 0, x)
          == (bit_at(upper_before, 0, x) or (x < left and @goal.takes(x, y - 1, x, y)))
      }
    }

    runs = min(32, (size - left) / 32)
    for run in 0..runs {
      invariant judge.has_tested(own, right, left, run, across)
        and judge.has_tested(upper, own, left, run, down)

      across[run] = judge.surely_same(own, right, left + run * 32)
      down[run] = judge.surely_same(upper, own, left + run * 32)
    }

    doubtful = doubtful_blocks(across, runs)
    proof skips_no_ridge(judge, own, right, y, false, left, runs, across, doubtful)
    judge.judge_across(own, right, left, y, doubtful, edit ridge)
    if not has_above { continue }

    doubtful_down = doubtful_blocks(down, runs)
    proof skips_no_ridge(judge, upper, own, y - 1, true, left, runs, down, doubtful_down)
    judge.judge_down(upper, own, left, y - 1, doubtful_down, edit upper_ridge, edit ridge)
  }
}

// Judges in full the pairs side by side in the doubtful blocks, of the 64 from column `left` on.
// Looping over bits saves a branch for each block, which would often be guessed wrong.
inline fn Judge.judge_across(
  self,
  own: Walls,
  right: Walls,
  left: Size,
  y: u32,
  blocks: u64,
  edit ridge: [u8],
) {
  spec is_right = @goal.are_pairs(own, right, y, false)
  proved require own.has_size(@grid.width)
    and right.has_size(@grid.width)
    and ridge.size == own.columns.size / 8 + spare_bytes
  proved require are_blocks(blocks, left, own.columns.size)
  claim if is_right { @goal.adds_across(old ridge, ridge, y, left, blocks, 0) }
  claim never panics

  var doubtful = blocks
  while doubtful != 0 {
    invariant every bit in 0..64 {
      if has_bit(doubtful, bit) { has_bit(blocks, bit) }
    }

    invariant if is_right {
      @goal.adds_across(old ridge, ridge, y, left, blocks, doubtful)
    }

    spec (pending, before) = (doubtful, ridge)
    x = take_block(edit doubtful, left)
    (first, second) = @verdicts(own, right, x, y, is_down: false)
    add_block(edit ridge, x, first | (second <<% 1))
    spec halfway = ridge
    add_block(edit ridge, x + block, second >> (block - 1))
    proof if is_right {
      moves_right(before, halfway, ridge, x, first, second)
      by_columns(@goal, x, y, false, first, second)
      takes_one_block(left, blocks, pending, doubtful, x)
    }
  }
}

// The same for the pairs that have one cell in row y, and the other below it.
inline fn Judge.judge_down(
  self,
  upper: Walls,
  lower: Walls,
  left: Size,
  y: u32,
  blocks: u64,
  edit upper_ridge: [u8],
  edit ridge: [u8],
) {
  spec is_right = @goal.are_pairs(upper, lower, y, true)
  proved require upper.has_size(@grid.width)
    and lower.has_size(@grid.width)
    and are_blocks(blocks, left, upper.columns.size)
  proved require min(upper_ridge.size, ridge.size) >= upper.columns.size / 8
  claim if is_right {
    @goal.adds_down(old upper_ridge, upper_ridge, y, y + 1, left, blocks, 0)
      and @goal.adds_down(old ridge, ridge, y + 1, y, left, blocks, 0)
  }

  claim never panics

  var doubtful = blocks
  while doubtful != 0 {
    invariant every bit in 0..64 {
      if has_bit(doubtful, bit) { has_bit(blocks, bit) }
    }

    invariant if is_right {
      @goal.adds_down(old upper_ridge, upper_ridge, y, y + 1, left, blocks, doubtful)
    }

    invariant if is_right {
      @goal.adds_down(old ridge, ridge, y + 1, y, left, blocks, doubtful)
    }

    spec pending = doubtful
    x = take_block(edit doubtful, left)
    (first, second) = @verdicts(upper, lower, x, y, is_down: true)
    add_block(edit upper_ridge, x, first)
    add_block(edit ridge, x, second)
    proof if is_right {
      by_columns(@goal, x, y, true, first, second)
      takes_one_block(left, blocks, pending, doubtful, x)
    }
  }
}

// A bit for each of 32 pairs whose walls are plainly the same one.
inline fn Judge.surely_same(self, firsts: Walls, seconds: Walls, at: Size) -> u32 {
  claim if firsts.has_size(@grid.width)
      and seconds.has_size(@grid.width)
      and at + 32 <= firsts.columns.size {
    every k in 0..32 {
      has_bit(result, k) == @is_surely_same(firsts, seconds, at + k)
    }
  }

  masks.bitmask_x32(k => {
    is_within(firsts.columns[at + k], seconds.columns[at + k], @sure_columns)
      & is_within(firsts.rows[at + k], seconds.rows[at + k], @sure_rows)
  })
}

// The difference wraps if it's negative, and adding `most` brings it back if it's small.
inline fn is_within(a: u16, b: u16, most: u16) -> Bool { b -% a +% most <= most +% most }

// A bit for each block that has a pair in doubt: the runs' first halves, and then their second.
inline fn doubtful_blocks(same: [u32; 32], runs: Size) -> u64 {
  claim every bit in 0..64 { has_bit(result, bit) == is_doubtful(same, runs, bit) }

  low = masks.bitmask_x32(k => same[k] & 0xffff != 0xffff)
  high = masks.bitmask_x32(k => same[k] >> 16 != 0xffff)
  in_use = first_bits(runs)
  (u64(low) & in_use) | ((u64(high) & in_use) <<% 32)
}

// Takes a block out of the doubtful ones, and returns its first column.
inline fn take_block(edit doubtful: u64, left: Size) -> Size {
  spec taken = masks.first_set_bit(old doubtful)
  claim result == block_column(left, taken) and doubtful == masks.clear_first_set_bit(old doubtful)

  bit = masks.first_set_bit(doubtful)
  doubtful = masks.clear_first_set_bit(doubtful)
  left + bit % 32 * 32 + bit / 32 * block
}

inline fn add_block(edit ridge: [u8], x: Size, cells: u16) {
  proved require x % 8 == 0 and x / 8 + 2 <= ridge.size
  claim is_added(old ridge, ridge, x, cells)

  ridge.store_le16(x / 8, ridge.load_le16(x / 8) | cells)
}

// For the block of pairs whose first cells start at (x, y), a bit for each first cell that's on the
// ridge, and likewise for the second cells.
//
// A product wraps if it's negative, but each total fits in a u32 on a measurable grid, so it comes
// out exact.
inline fn Judge.verdicts(
  self,
  firsts: Walls,
  seconds: Walls,
  x: Size,
  y: u32,
  is_down: Bool,
) -> (u16, u16) {
  claim if @goal.are_pairs(firsts, seconds, y, is_down) {
    @goal.are_verdicts(x, y, is_down, result.0, result.1)
  }

  (ax, ay) = (widened(firsts.columns, x), widened(firsts.rows, x))
  (bx, by) = (widened(seconds.columns, x), widened(seconds.rows, x))
  (column_cost, row_cost) = (@grid.spacing_x *% @grid.spacing_x, @grid.spacing_y *% @grid.spacing_y)
  var dx = [u32(0); block], dy = [u32(0); block], across = [u32(0); block], down = [u32(0); block]
  var lead = [u32(0); block]
  for k in 0..block {
    invariant every j in 0..k { dx[j] == bx[j] -% ax[j] and dy[j] == by[j] -% ay[j] }
    invariant every j in 0..k { across[j] == wrapped_step(ax[j], bx[j], @grid.spacing_x) }
    invariant every j in 0..k { down[j] == wrapped_step(ay[j], by[j], @grid.spacing_y) }
    invariant every j in 0..k {
      lead[j] == wrapped_lead(@grid, x + j, y, ax[j], ay[j], bx[j], by[j])
    }

    (dx[k], dy[k]) = (bx[k] -% ax[k], by[k] -% ay[k])
    (across[k], down[k]) = (dx[k] *% column_cost, dy[k] *% row_cost)
    lead[k] = across[k] *% (ax[k] +% bx[k] -% (u32.wrap(2 * x) +% u32(2 * k)))
      +% down[k] *% (ay[k] +% by[k] -% 2 *% y)
  }

  limit = @squared_min_gap
  different = masks.bitmask_x16(k => {
    (max(dx[k] +% 1, dy[k] +% 1) > 2) & (across[k] *% dx[k] +% down[k] *% dy[k] > limit)
  })

  step = if is_down { down } else { across }
  first_is_closer = masks.bitmask_x16(k => lead[k] <= step[k] +% step[k] -% lead[k])
  spec is_right = @goal.are_pairs(firsts, seconds, y, is_down)
  prove every k in 0..block {
    if is_right and x + k < @grid.width {
      @goal.is_verdict(x + k, y, is_down, has_bit(different, k), has_bit(first_is_closer, k))
    }
  } by {
    judges_pair(self, x + k, y, is_down, ax[k], ay[k], bx[k], by[k])
  }

  (different & first_is_closer, different & ~first_is_closer)
}

inline fn widened(numbers: [u16], at: Size) -> [u32; block] {
  claim every k in 0..block { result[k] == numbers[at + k] }

  part = numbers[at..at + block]
  var wide = [u32(0); block]
  for k in 0..block { wide[k] = u32(part[k]) }
  wide
}
