// Why the ridge's arithmetic in 16 and 32 bits judges each pair as the definition does.

part of ridge

// Judging a pair. Its first cell is at (x, y), and its second is below that or to the right.

spec fn Ridge.takes_first(self, x: Int, y: Int, is_down: Bool) -> Bool {
  if is_down { @takes(x, y, x, y + 1) } else { @takes(x, y, x + 1, y) }
}

spec fn Ridge.takes_second(self, x: Int, y: Int, is_down: Bool) -> Bool {
  if is_down { @takes(x, y + 1, x, y) } else { @takes(x + 1, y, x, y) }
}

// A row's last cell is paired with itself.
spec fn Ridge.is_pair(
  self,
  x: Int,
  y: Int,
  is_down: Bool,
  ax: Int,
  ay: Int,
  bx: Int,
  by: Int,
) -> Bool {
  @is_measured()
    and @is_on_grid(x, y)
    and (not is_down or y + 1 < @grid.height)
    and @wall(x, y) == (ax, ay)
    and (bx, by) == if is_down { @wall(x, y + 1) } else { @wall(min(x + 1, @grid.width - 1), y) }
}

spec fn Ridge.are_pairs(self, firsts: Walls, seconds: Walls, y: Int, is_down: Bool) -> Bool {
  firsts.has_size(@grid.width)
    and seconds.has_size(@grid.width)
    and every x in 0..Int(@grid.width) {
      @is_pair(
        x,
        y,
        is_down,
        firsts.columns[x],
        firsts.rows[x],
        seconds.columns[x],
        seconds.rows[x],
      )
    }
}

spec fn Walls.has_size(self, width: Int) -> Bool {
  @columns.size == width.ceil_div(32) * 32 and @rows.size == @columns.size
}

spec fn Ridge.is_verdict(
  self,
  x: Int,
  y: Int,
  is_down: Bool,
  are_different: Bool,
  first_is_closer: Bool,
) -> Bool {
  @takes_first(x, y, is_down) == (are_different and first_is_closer)
    and @takes_second(x, y, is_down) == (are_different and not first_is_closer)
}

spec fn Ridge.are_verdicts(self, x: Int, y: Int, is_down: Bool, first: u16, second: u16) -> Bool {
  every k in 0..min(block, @grid.width - x) {
    has_bit(first, k) == @takes_first(x + k, y, is_down)
      and has_bit(second, k) == @takes_second(x + k, y, is_down)
  }
}

spec fn wrapped_step(from: u32, to: u32, spacing: u32) -> u32 {
  (to -% from) *% (spacing *% spacing)
}

spec fn wrapped_lead(grid: Grid, x: Int, y: u32, ax: u32, ay: u32, bx: u32, by: u32) -> u32 {
  wrapped_step(ax, bx, grid.spacing_x) *% (ax +% bx -% wrapped(2 * x))
    +% wrapped_step(ay, by, grid.spacing_y) *% (ay +% by -% 2 *% y)
}

proof fn step_wraps(from: u32, to: u32, spacing: u32, at: Int) {
  spec (step, exact) = (wrapped_step(from, to, spacing), (to - from) * (spacing * spacing))
  claim step == wrapped(exact) and step *% (to -% from) == wrapped(exact * (to - from))
  claim step *% (from +% to -% wrapped(2 * at)) == wrapped(exact * (from + to - 2 * at))

  wrapped_product(to - from, spacing * spacing)
  wrapped_product(exact, to - from)
  wrapped_product(exact, from + to - 2 * at)
}

proof fn wrapped_sum(a: Int, b: Int) {
  claim wrapped(a) +% wrapped(b) == wrapped(a + b)
    and wrapped(a) +% wrapped(a) -% wrapped(b) == wrapped(2 * a - b)
}

proof fn judges_pair(
  judge: Judge,
  x: Int,
  y: u32,
  is_down: Bool,
  ax: u32,
  ay: u32,
  bx: u32,
  by: u32,
) {
  spec (goal, grid, dx, dy) = (judge.goal, judge.grid, bx -% ax, by -% ay)
  spec (across, down) = (wrapped_step(ax, bx, grid.spacing_x), wrapped_step(ay, by, grid.spacing_y))
  spec (lead, step) =
    (wrapped_lead(grid, x, y, ax, ay, bx, by), if is_down { down } else { across })
  spec are_different =
    max(dx +% 1, dy +% 1) > 2 and across *% dx +% down *% dy > judge.squared_min_gap

  require goal.is_pair(x, y, is_down, ax, ay, bx, by)

  claim goal.is_verdict(x, y, is_down, are_different, lead <= step +% step -% lead)

  (other_x, other_y) = if is_down { (x, y + 1) } else { (x + 1, Int(y)) }
  unfold goal.takes(x, y, other_x, other_y)
  if other_x < grid.width {
    sides_are_short(grid)
    wall_is_on_grid(goal, x, y)
    wall_is_on_grid(goal, other_x, other_y)
    step_wraps(ax, bx, grid.spacing_x, x)
    step_wraps(ay, by, grid.spacing_y, y)
    exact_x = (bx - ax) * (grid.spacing_x * grid.spacing_x)
    exact_y = (by - ay) * (grid.spacing_y * grid.spacing_y)

    offset_fits(grid, bx - ax, by - ay)
    prove across *% dx +% down *% dy == grid.squared_offset(bx - ax, by - ay)
    prove are_different == goal.passes_between(x, y, other_x, other_y)
    prove are_different == goal.passes_between(other_x, other_y, x, y)

    (first, second) = (goal.lead(x, y, other_x, other_y), goal.lead(other_x, other_y, x, y))
    lead_fits(goal, x, y, other_x, other_y)
    lead_fits(goal, other_x, other_y, x, y)
    prove first == exact_x * (ax + bx - 2 * x) + exact_y * (ay + by - 2 * y)
    prove lead == first
    wrapped_sum(if is_down { exact_y } else { exact_x }, first)
    prove second == 2 * (if is_down { exact_y } else { exact_x }) - first
    prove step +% step -% lead == second
  }
}

// The quick test.

spec fn Judge.is_surely_same(self, firsts: Walls, seconds: Walls, x: Int) -> Bool {
  0
      <= x
      < min(
        min(firsts.columns.size, firsts.rows.size),
        min(seconds.columns.size, seconds.rows.size),
      )
    and is_within(firsts.columns[x], seconds.columns[x], @sure_columns)
    and is_within(firsts.rows[x], seconds.rows[x], @sure_rows)
}

// It never passes over a pair that counts.
proof fn surely_same_has_no_ridge(
  judge: Judge,
  firsts: Walls,
  seconds: Walls,
  x: Int,
  y: Int,
  is_down: Bool,
) {
  spec (goal, grid) = (judge.goal, judge.grid)

  require goal.are_pairs(firsts, seconds, y, is_down), judge.is_surely_same(firsts, seconds, x)

  claim not goal.takes_first(x, y, is_down) and not goal.takes_second(x, y, is_down)

  (other_x, other_y) = if is_down { (x, y + 1) } else { (x + 1, y) }
  if other_x < grid.width {
    wall_is_on_grid(goal, x, y)
    wall_is_on_grid(goal, other_x, other_y)
    (across, down) =
      (Int(seconds.columns[x]) - firsts.columns[x], Int(seconds.rows[x]) - firsts.rows[x])
    prove across.abs() <= judge.sure_columns and down.abs() <= judge.sure_rows
    shorter_is_nearer(grid, across, down, judge.sure_columns, judge.sure_rows)
    shorter_is_nearer(grid, -across, -down, judge.sure_columns, judge.sure_rows)
  }
}

// Which blocks are judged in full.

spec fn Judge.has_tested(
  self,
  firsts: Walls,
  seconds: Walls,
  left: Int,
  runs: Int,
  same: [u32; 32],
) -> Bool {
  runs <= 32 and every run in 0..runs {
    every k in 0..32 {
      has_bit(same[run], k) == @is_surely_same(firsts, seconds, left + run * 32 + k)
    }
  }
}

spec fn is_doubtful(same: [u32; 32], runs: Int, bit: Int) -> Bool {
  0 <= bit < 64
    and bit % 32 < runs
    and if bit < 32 { same[bit] & 0xffff != 0xffff } else { same[bit - 32] >> 16 != 0xffff }
}

spec fn block_column(left: Int, bit: Int) -> Int { left + bit % 32 * 32 + bit / 32 * block }

// Whether column x is in one of these blocks.
spec fn is_in_blocks(blocks: u64, left: Int, x: Int) -> Bool {
  opaque

  claim if result { blocks != 0 and left <= x < left + stretch }

  left <= x < left + stretch and has_bit(blocks, (x - left) / 32 + (x - left) / block % 2 * 32)
}

spec fn are_blocks(blocks: u64, left: Int, size: Int) -> Bool {
  left % 32 == 0 and every bit in 0..64 {
    if has_bit(blocks, bit) { block_column(left, bit) + block <= size }
  }
}

proof fn full_half_has_bit(same: u32, k: Int) {
  require 0 <= k < 32, if k < block { same & 0xffff == 0xffff } else { same >> 16 == 0xffff }
  claim has_bit(same, k)
}

proof fn skips_no_ridge(
  judge: Judge,
  firsts: Walls,
  seconds: Walls,
  y: Int,
  is_down: Bool,
  left: Size,
  runs: Int,
  same: [u32; 32],
  blocks: u64,
) {
  spec goal = judge.goal

  require firsts.has_size(goal.grid.width),
    left % 32 == 0,
    runs == min(32, (firsts.columns.size - left) / 32)
  require judge.has_tested(firsts, seconds, left, runs, same),
    every bit in 0..64 { has_bit(blocks, bit) == is_doubtful(same, runs, bit) }

  claim are_blocks(blocks, left, firsts.columns.size)
  claim every x in left..min(left + stretch, goal.grid.width) {
    if goal.are_pairs(firsts, seconds, y, is_down) and not is_in_blocks(blocks, left, x) {
      not goal.takes_first(x, y, is_down) and not goal.takes_second(x, y, is_down)
    }
  } by {
    (run, k) = ((x - left) / 32, (x - left) % 32)
    full_half_has_bit(same[run], k)
    surely_same_has_no_ridge(judge, firsts, seconds, x, y, is_down)
  }
}

proof fn takes_one_block(left: Size, blocks: u64, before: u64, after: u64, from: Int) {
  spec taken = masks.first_set_bit(before)

  require before != 0,
    after == masks.clear_first_set_bit(before),
    from == block_column(left, taken),
    has_bit(blocks, taken)

  claim every x in -1..1 << 17 {
    is_judged(left, blocks, after, x)
      == (is_judged(left, blocks, before, x) or from <= x < from + block)
  } by {
    unfold is_in_blocks(blocks, left, x)
    unfold is_in_blocks(before, left, x)
  }
}

// The ridge's bits.

// Bit x of the row that starts at byte `at`.
spec fn bit_at(bytes: [u8], at: Int, x: Int) -> Bool {
  x >= 0 and 0 <= at + x / 8 < bytes.size and has_bit(bytes[at + x / 8], x % 8)
}

spec fn is_added(before: [u8], after: [u8], from: Int, cells: u16) -> Bool {
  after.size == before.size and every x in 0..after.size * 8 {
    bit_at(after, 0, x) == (bit_at(before, 0, x) or has_bit(cells, x - from))
  }
}

// The second cell of a pair side by side is one bit further on, which may be in the next block.
proof fn moves_right(
  before: [u8],
  halfway: [u8],
  after: [u8],
  from: Size,
  first: u16,
  second: u16,
) {
  require is_added(before, halfway, from, first | (second <<% 1)),
    is_added(halfway, after, from + block, second >> (block - 1))
  claim every x in 0..after.size * 8 {
    bit_at(after, 0, x)
      == (bit_at(before, 0, x) or has_bit(first, x - from) or has_bit(second, x - 1 - from))
  }
}

proof fn by_columns(goal: Ridge, from: Size, y: Int, is_down: Bool, first: u16, second: u16) {
  require goal.are_verdicts(from, y, is_down, first, second)
  claim every x in -1..Int(goal.grid.width) {
    has_bit(first, x - from) == (from <= x < from + block and goal.takes_first(x, y, is_down))
      and has_bit(second, x - from)
        == (from <= x < from + block and goal.takes_second(x, y, is_down))
  }
}

spec fn is_judged(left: Int, blocks: u64, pending: u64, x: Int) -> Bool {
  is_in_blocks(blocks, left, x) and not is_in_blocks(pending, left, x)
}

// Whether the bits have gained just the cells that the pairs in the judged blocks take.
spec fn Ridge.adds_across(
  self,
  before: [u8],
  after: [u8],
  y: Int,
  left: Int,
  blocks: u64,
  pending: u64,
) -> Bool {
  every x in 0..Int(@grid.width) {
    bit_at(after, 0, x)
      == (bit_at(before, 0, x)
        or (is_judged(left, blocks, pending, x) and @takes(x, y, x + 1, y))
        or (is_judged(left, blocks, pending, x - 1) and @takes(x, y, x - 1, y)))
  }
}

spec fn Ridge.adds_down(
  self,
  before: [u8],
  after: [u8],
  y: Int,
  other_y: Int,
  left: Int,
  blocks: u64,
  pending: u64,
) -> Bool {
  every x in 0..Int(@grid.width) {
    bit_at(after, 0, x)
      == (bit_at(before, 0, x)
        or (is_judged(left, blocks, pending, x) and @takes(x, y, x, other_y)))
  }
}
