// Why the ridge's arithmetic in 16 and 32 bits judges each pair as the definition does.

part of ridge

fn ridge_of(grid: Grid, nearest: [u32], min_gap: Length) -> ProofOnly<Ridge> {
  proved require not grid.overflows() and 0 < nearest.size == grid.width * grid.height
  claim identical(result, Ridge { grid, nearest, squared_min_gap: min_gap.square() })

  proof_only(Ridge { grid, nearest, squared_min_gap: min_gap.square() })
}

// Splitting an index.

spec fn Splitter.is_valid(self) -> Bool {
  1 << @shift <= @width < 2 << @shift
    and @reciprocal * @width < 1 << (32 + @shift) <= @reciprocal * @width + @width
}

// The reciprocal's error grows with the index, and this is how far it stays harmless.
proof fn indexes_are_small(grid: Grid, shift: Int) {
  spec (width, height) = (Int(grid.width), Int(grid.height))

  require height > 0, not grid.overflows(), 0 <= shift < 32, 1 << shift <= width < 2 << shift

  claim width * height * width <= 1 << (32 + shift)

  sides_are_short(grid)
  mul_monotonic(1, grid.spacing_x, width - 1)
  mul_monotonic(1, grid.spacing_y, height - 1)
  product_grows(
    height - 1,
    height - 1,
    (height - 1) * grid.spacing_y,
    (height - 1) * grid.spacing_y,
  )
}

proof fn multiplying_divides(index: Int, width: Int, reciprocal: Int, scale: Int) {
  require index >= 0,
    width > 0,
    reciprocal * width < scale <= reciprocal * width + width,
    (index + 1) * width <= scale
  claim index / width * scale <= (index + 1) * reciprocal < (index / width + 1) * scale
}

proof fn splits_exactly(splitter: Splitter, grid: Grid, index: u32) {
  require splitter.is_valid(),
    splitter.width == grid.width,
    not grid.overflows(),
    index < grid.width * grid.height
  claim splitter.row(index) == index / grid.width
    and splitter.column(index, splitter.row(index)) == index % grid.width

  sides_are_short(grid)
  indexes_are_small(grid, splitter.shift)
  multiplying_divides(index, grid.width, splitter.reciprocal, 1 << (32 + splitter.shift))
  shifting_divides(u64(index +% 1) * u64(splitter.reciprocal), splitter.shift, index / grid.width)
}

proof fn shifting_divides(product: u64, shift: Int, row: Int) {
  require 0 <= shift < 32, row * (1 << (32 + shift)) <= product < (row + 1) * (1 << (32 + shift))
  claim u32(product >> 32) >> shift == row
}

// Judging a pair. Its first cell is at (x, y), and its second is below that or to the right.

spec fn Ridge.takes_first(self, x: Int, y: Int, is_down: Bool) -> Bool {
  if is_down { @takes(x, y, x, y + 1) } else { @takes(x, y, x + 1, y) }
}

spec fn Ridge.takes_second(self, x: Int, y: Int, is_down: Bool) -> Bool {
  if is_down { @takes(x, y + 1, x, y) } else { @takes(x + 1, y, x, y) }
}

// A row's last cell is paired with itself.
spec fn Ridge.is_pair(
  self,
  x: Int,
  y: Int,
  is_down: Bool,
  ax: Int,
  ay: Int,
  bx: Int,
  by: Int,
) -> Bool {
  @is_measured()
    and @is_on_grid(x, y)
    and (not is_down or y + 1 < @grid.height)
    and @wall(x, y) == (ax, ay)
    and (bx, by) == if is_down { @wall(x, y + 1) } else { @wall(min(x + 1, @grid.width - 1), y) }
}

spec fn Ridge.are_pairs(self, firsts: Walls, seconds: Walls, y: Int, is_down: Bool) -> Bool {
  firsts.has_size(@grid.width)
    and seconds.has_size(@grid.width)
    and every x in 0..Int(@grid.width) {
      @is_pair(
        x,
        y,
        is_down,
        firsts.columns[x],
        firsts.rows[x],
        seconds.columns[x],
        seconds.rows[x],
      )
    }
}

spec fn Walls.has_size(self, width: Int) -> Bool {
  @columns.size == width.ceil_div(32) * 32 and @rows.size == @columns.size
}

spec fn Ridge.is_verdict(
  self,
  x: Int,
  y: Int,
  is_down: Bool,
  are_different: Bool,
  first_is_closer: Bool,
) -> Bool {
  @takes_first(x, y, is_down) == (are_different and first_is_closer)
    and @takes_second(x, y, is_down) == (are_different and not first_is_closer)
}

spec fn Ridge.are_verdicts(self, x: Int, y: Int, is_down: Bool, first: u16, second: u16) -> Bool {
  every k in 0..min(block, @grid.width - x) {
    has_bit(first, k) == @takes_first(x + k, y, is_down)
      and has_bit(second, k) == @takes_second(x + k, y, is_down)
  }
}

proof fn wall_is_on_grid(goal: Ridge, x: Int, y: Int) {
  spec (wall, cell) = (goal.wall(x, y), y * goal.grid.width + x)

  require goal.is_measured(), goal.is_on_grid(x, y)

  claim goal.is_on_grid(wall.0, wall.1)
    and 0 <= cell < goal.nearest.size
    and goal.nearest[cell] < goal.nearest.size
  claim wall == (goal.nearest[cell] % goal.grid.width, goal.nearest[cell] / goal.grid.width)
}

proof fn lead_fits(goal: Ridge, x: Int, y: Int, other_x: Int, other_y: Int) {
  require goal.is_measured(), goal.is_on_grid(x, y), goal.is_on_grid(other_x, other_y)
  claim 0 <= goal.lead(x, y, other_x, other_y) <= u32.max_value()

  (own, other, width) = (goal.wall(x, y), goal.wall(other_x, other_y), Int(goal.grid.width))
  wall_is_on_grid(goal, x, y)
  wall_is_on_grid(goal, other_x, other_y)
  offset_fits(goal.grid, own.0 - x, own.1 - y)
  offset_fits(goal.grid, other.0 - x, other.1 - y)
  index_splits(y, x, width)
  unfold are_measured(goal.grid, goal.nearest)
}

spec fn wrapped_step(from: u32, to: u32, spacing: u32) -> u32 {
  (to -% from) *% (spacing *% spacing)
}

spec fn wrapped_lead(grid: Grid, x: Int, y: u32, ax: u32, ay: u32, bx: u32, by: u32) -> u32 {
  wrapped_step(ax, bx, grid.spacing_x) *% (ax +% bx -% wrapped(2 * x))
    +% wrapped_step(ay, by, grid.spacing_y) *% (ay +% by -% 2 *% y)
}

proof fn step_wraps(from: u32, to: u32, spacing: u32, at: Int) {
  spec (step, exact) = (wrapped_step(from, to, spacing), (to - from) * (spacing * spacing))
  claim step == wrapped(exact) and step *% (to -% from) == wrapped(exact * (to - from))
  claim step *% (from +% to -% wrapped(2 * at)) == wrapped(exact * (from + to - 2 * at))

  wrapped_product(to - from, spacing * spacing)
  wrapped_product(exact, to - from)
  wrapped_product(exact, from + to - 2 * at)
}

proof fn wrapped_sum(a: Int, b: Int) {
  claim wrapped(a) +% wrapped(b) == wrapped(a + b)
    and wrapped(a) +% wrapped(a) -% wrapped(b) == wrapped(2 * a - b)
}

proof fn judges_pair(
  judge: Judge,
  x: Int,
  y: u32,
  is_down: Bool,
  ax: u32,
  ay: u32,
  bx: u32,
  by: u32,
) {
  spec (goal, grid, dx, dy) = (judge.goal, judge.grid, bx -% ax, by -% ay)
  spec (across, down) = (wrapped_step(ax, bx, grid.spacing_x), wrapped_step(ay, by, grid.spacing_y))
  spec (lead, step) =
    (wrapped_lead(grid, x, y, ax, ay, bx, by), if is_down { down } else { across })
  spec are_different =
    max(dx +% 1, dy +% 1) > 2 and across *% dx +% down *% dy > judge.squared_min_gap

  require goal.is_pair(x, y, is_down, ax, ay, bx, by)

  claim goal.is_verdict(x, y, is_down, are_different, lead <= step +% step -% lead)

  (other_x, other_y) = if is_down { (x, y + 1) } else { (x + 1, Int(y)) }
  unfold goal.takes(x, y, other_x, other_y)
  if other_x < grid.width {
    sides_are_short(grid)
    wall_is_on_grid(goal, x, y)
    wall_is_on_grid(goal, other_x, other_y)
    step_wraps(ax, bx, grid.spacing_x, x)
    step_wraps(ay, by, grid.spacing_y, y)
    exact_x = (bx - ax) * (grid.spacing_x * grid.spacing_x)
    exact_y = (by - ay) * (grid.spacing_y * grid.spacing_y)

    offset_fits(grid, bx - ax, by - ay)
    prove across *% dx +% down *% dy == grid.squared_offset(bx - ax, by - ay)
    prove are_different == goal.passes_between(x, y, other_x, other_y)
    prove are_different == goal.passes_between(other_x, other_y, x, y)

    (first, second) = (goal.lead(x, y, other_x, other_y), goal.lead(other_x, other_y, x, y))
    lead_fits(goal, x, y, other_x, other_y)
    lead_fits(goal, other_x, other_y, x, y)
    prove first == exact_x * (ax + bx - 2 * x) + exact_y * (ay + by - 2 * y)
    prove lead == first
    wrapped_sum(if is_down { exact_y } else { exact_x }, first)
    prove second == 2 * (if is_down { exact_y } else { exact_x }) - first
    prove step +% step -% lead == second
  }
}

// The quick test.

spec fn Judge.is_surely_same(self, firsts: Walls, seconds: Walls, x: Int) -> Bool {
  0
      <= x
      < min(
        min(firsts.columns.size, firsts.rows.size),
        min(seconds.columns.size, seconds.rows.size),
      )
    and is_within(firsts.columns[x], seconds.columns[x], @sure_columns)
    and is_within(firsts.rows[x], seconds.rows[x], @sure_rows)
}

// It never passes over a pair that counts.
proof fn surely_same_has_no_ridge(
  judge: Judge,
  firsts: Walls,
  seconds: Walls,
  x: Int,
  y: Int,
  is_down: Bool,
) {
  spec (goal, grid) = (judge.goal, judge.grid)

  require goal.are_pairs(firsts, seconds, y, is_down), judge.is_surely_same(firsts, seconds, x)

  claim not goal.takes_first(x, y, is_down) and not goal.takes_second(x, y, is_down)

  (other_x, other_y) = if is_down { (x, y + 1) } else { (x + 1, y) }
  if other_x < grid.width {
    wall_is_on_grid(goal, x, y)
    wall_is_on_grid(goal, other_x, other_y)
    (across, down) =
      (Int(seconds.columns[x]) - firsts.columns[x], Int(seconds.rows[x]) - firsts.rows[x])
    prove across.abs() <= judge.sure_columns and down.abs() <= judge.sure_rows
    shorter_is_nearer(grid, across, down, judge.sure_columns, judge.sure_rows)
    shorter_is_nearer(grid, -across, -down, judge.sure_columns, judge.sure_rows)
  }
}

// Which blocks are judged in full.

spec fn Judge.has_tested(
  self,
  firsts: Walls,
  seconds: Walls,
  left: Int,
  runs: Int,
  same: [u32; 32],
) -> Bool {
  runs <= 32 and every run in 0..runs {
    every k in 0..32 {
      has_bit(same[run], k) == @is_surely_same(firsts, seconds, left + run * 32 + k)
    }
  }
}

spec fn is_doubtful(same: [u32; 32], runs: Int, bit: Int) -> Bool {
  0 <= bit < 64
    and bit % 32 < runs
    and if bit < 32 { same[bit] & 0xffff != 0xffff } else { same[bit - 32] >> 16 != 0xffff }
}

spec fn block_column(left: Int, bit: Int) -> Int { left + bit % 32 * 32 + bit / 32 * block }

// Whether column x is in one of these blocks.
spec fn is_in_blocks(blocks: u64, left: Int, x: Int) -> Bool {
  opaque

  claim if result { blocks != 0 and left <= x < left + 1024 }

  left <= x < left + 1024 and has_bit(blocks, (x - left) / 32 + (x - left) / block % 2 * 32)
}

spec fn are_blocks(blocks: u64, left: Int, size: Int) -> Bool {
  left % 32 == 0 and every bit in 0..64 {
    if has_bit(blocks, bit) { block_column(left, bit) + block <= size }
  }
}

proof fn full_half_has_bit(same: u32, k: Int) {
  require 0 <= k < 32, if k < block { same & 0xffff == 0xffff } else { same >> 16 == 0xffff }
  claim has_bit(same, k)
}

proof fn skips_no_ridge(
  judge: Judge,
  firsts: Walls,
  seconds: Walls,
  y: Int,
  is_down: Bool,
  left: Size,
  runs: Int,
  same: [u32; 32],
  blocks: u64,
) {
  spec goal = judge.goal

  require firsts.has_size(goal.grid.width),
    left % 32 == 0,
    runs == min(32, (firsts.columns.size - left) / 32)
  require judge.has_tested(firsts, seconds, left, runs, same),
    every bit in 0..64 { has_bit(blocks, bit) == is_doubtful(same, runs, bit) }

  claim are_blocks(blocks, left, firsts.columns.size)
  claim every x in left..min(left + 1024, goal.grid.width) {
    if goal.are_pairs(firsts, seconds, y, is_down) and not is_in_blocks(blocks, left, x) {
      not goal.takes_first(x, y, is_down) and not goal.takes_second(x, y, is_down)
    }
  } by {
    (run, k) = ((x - left) / 32, (x - left) % 32)
    full_half_has_bit(same[run], k)
    surely_same_has_no_ridge(judge, firsts, seconds, x, y, is_down)
  }
}

proof fn takes_one_block(left: Size, blocks: u64, before: u64, after: u64, from: Int) {
  spec taken = masks.first_set_bit(before)

  require before != 0,
    after == masks.clear_first_set_bit(before),
    from == block_column(left, taken),
    has_bit(blocks, taken)

  claim every x in -1..1 << 17 {
    is_judged(left, blocks, after, x)
      == (is_judged(left, blocks, before, x) or from <= x < from + block)
  } by {
    unfold is_in_blocks(blocks, left, x)
    unfold is_in_blocks(before, left, x)
  }
}

// The ridge's bits.

// Bit x of the row that starts at byte `at`.
spec fn bit_at(bytes: [u8], at: Int, x: Int) -> Bool {
  x >= 0 and 0 <= at + x / 8 < bytes.size and has_bit(bytes[at + x / 8], x % 8)
}

spec fn is_added(before: [u8], after: [u8], from: Int, cells: u16) -> Bool {
  after.size == before.size and every x in 0..after.size * 8 {
    bit_at(after, 0, x) == (bit_at(before, 0, x) or has_bit(cells, x - from))
  }
}

proof fn loads_bits(bytes: [u8], at: Size, k: Size) {
  require at + 8 <= bytes.size, k < 64
  claim has_bit(bytes.load_le64(at), k) == has_bit(bytes[at + k / 8], k % 8)

  word = bytes.load_le64(at)
  prove has_bit(word, k) == has_bit(byte_of(word, k / 8), k % 8) by bits
}

// The second cell of a pair side by side is one bit further on, which may be in the next block.
proof fn moves_right(
  before: [u8],
  halfway: [u8],
  after: [u8],
  from: Size,
  first: u16,
  second: u16,
) {
  require is_added(before, halfway, from, first | (second <<% 1)),
    is_added(halfway, after, from + block, second >> (block - 1))
  claim every x in 0..after.size * 8 {
    bit_at(after, 0, x)
      == (bit_at(before, 0, x) or has_bit(first, x - from) or has_bit(second, x - 1 - from))
  }
}

proof fn by_columns(goal: Ridge, from: Size, y: Int, is_down: Bool, first: u16, second: u16) {
  require goal.are_verdicts(from, y, is_down, first, second)
  claim every x in -1..Int(goal.grid.width) {
    has_bit(first, x - from) == (from <= x < from + block and goal.takes_first(x, y, is_down))
      and has_bit(second, x - from)
        == (from <= x < from + block and goal.takes_second(x, y, is_down))
  }
}

spec fn is_judged(left: Int, blocks: u64, pending: u64, x: Int) -> Bool {
  is_in_blocks(blocks, left, x) and not is_in_blocks(pending, left, x)
}

// Whether the bits have gained just the cells that the pairs in the judged blocks take.
spec fn Ridge.adds_across(
  self,
  before: [u8],
  after: [u8],
  y: Int,
  left: Int,
  blocks: u64,
  pending: u64,
) -> Bool {
  every x in 0..Int(@grid.width) {
    bit_at(after, 0, x)
      == (bit_at(before, 0, x)
        or (is_judged(left, blocks, pending, x) and @takes(x, y, x + 1, y))
        or (is_judged(left, blocks, pending, x - 1) and @takes(x, y, x - 1, y)))
  }
}

spec fn Ridge.adds_down(
  self,
  before: [u8],
  after: [u8],
  y: Int,
  other_y: Int,
  left: Int,
  blocks: u64,
  pending: u64,
) -> Bool {
  every x in 0..Int(@grid.width) {
    bit_at(after, 0, x)
      == (bit_at(before, 0, x)
        or (is_judged(left, blocks, pending, x) and @takes(x, y, x, other_y)))
  }
}

// Lines and bands. Nothing is said of their numbers unless the indexes were measured.

spec fn Splitter.splits(self, index: u32, column: u16, row: u16) -> Bool {
  row == @row(index) and column == @column(index, row)
}

spec fn Line.has_size(self, width: Int) -> Bool {
  @columns.size == width.ceil_div(32) * 32 + 1
    and @rows.size == @columns.size
    and @ridge.size == width.ceil_div(64) * 8 + 2
}

spec fn Line.has_walls(self, splitter: Splitter, indexes: [u32]) -> Bool {
  width = Int(splitter.width)
  0 < width <= indexes.size and width < min(@columns.size, @rows.size) and every x in 0..width + 1 {
    splitter.splits(indexes[min(x, width - 1)], @columns[x], @rows[x])
  }
}

spec fn Ridge.has_line(self, line: Line, y: Int) -> Bool {
  line.has_size(@grid.width)
    and (not @is_measured() or every x in 0..@grid.width + 1 {
      @wall(min(x, @grid.width - 1), y) == (Int(line.columns[x]), Int(line.rows[x]))
    })
}

proof fn loads_line(goal: Ridge, splitter: Splitter, line: Line, y: Size) {
  spec width = Int(goal.grid.width)

  require y < goal.grid.height,
    0 <= y * width <= goal.nearest.size,
    splitter.is_valid(),
    splitter.width == width
  require line.has_size(width), line.has_walls(splitter, goal.nearest[y * width..])

  claim goal.has_line(line, y)

  if goal.is_measured() {
    prove every x in 0..width + 1 {
      goal.wall(min(x, width - 1), y) == (Int(line.columns[x]), Int(line.rows[x]))
    } by {
      splits_exactly(splitter, goal.grid, goal.nearest[y * width + min(x, width - 1)])
    }
  }
}

// Whether these are row y's bits, with or without those that the pairs below it add.
spec fn Ridge.has_bits(self, bytes: [u8], y: Int, has_below: Bool) -> Bool {
  not @is_measured() or every x in 0..Int(@grid.width) {
    bit_at(bytes, 0, x)
      == (@takes(x, y, x - 1, y)
        or @takes(x, y, x + 1, y)
        or @takes(x, y, x, y - 1)
        or (has_below and @takes(x, y, x, y + 1)))
  }
}

spec fn Ridge.stride(self) -> Int { Int(@grid.width).ceil_div(64) * 8 }

// Whether the bytes start with this many finished rows, from row `top` on.
spec fn Ridge.has_rows(self, bytes: [u8], top: Int, rows: Int) -> Bool {
  not @is_measured() or every i in 0..rows {
    every x in 0..Int(@grid.width) { bit_at(bytes, i * @stride(), x) == @has(x, top + i) }
  }
}

spec fn Ridge.value(self, cell: Int) -> Int { Int(@has(cell % @grid.width, cell / @grid.width)) }

proof fn adds_row(goal: Ridge, before: [u8], after: [u8], row: [u8], top: Size, rows: Size) {
  spec (at, y) = (rows * goal.stride(), top + rows)

  require 0 <= at, at + goal.stride() <= after.size == before.size, goal.stride() <= row.size
  require goal.has_rows(before, top, rows), goal.has_bits(row, y, y + 1 < goal.grid.height)
  require every i in 0..at { after[i] == before[i] },
    every i in 0..goal.stride() { after[at + i] == row[i] }

  claim goal.has_rows(after, top, rows + 1)

  if goal.is_measured() {
    prove every i in 0..rows + 1 {
      every x in 0..Int(goal.grid.width) {
        bit_at(after, i * goal.stride(), x) == goal.has(x, top + i)
      }
    } by {
      scaling_keeps_order(i, rows, goal.stride())
    }
  }
}

proof fn band_is_stored(stride: Size, height: Size, rows: Size, band: Size) {
  spec top = band * rows

  require stride > 0, rows > 0, band < height.ceil_div(rows)

  claim 0 <= top < height and band <= top * stride < stride * height
  claim (min(top + rows, height) - top) * stride
    == min(rows * stride, stride * height - top * stride)
}

proof fn adds_band(goal: Ridge, before: [u8], after: [u8], top: Size, bottom: Size) {
  spec (from, to) = (top * goal.stride(), bottom * goal.stride())

  require 0 <= from <= to <= after.size == before.size, every i in 0..from { after[i] == before[i] }
  require goal.has_rows(after[from..to], top, bottom - top)

  claim if goal.has_rows(before, 0, top) { goal.has_rows(after, 0, bottom) }

  if goal.is_measured() and goal.has_rows(before, 0, top) {
    prove every y in 0..bottom {
      every x in 0..Int(goal.grid.width) { bit_at(after, y * goal.stride(), x) == goal.has(x, y) }
    } by {
      scaling_keeps_order(y, top, goal.stride())
    }
  }
}

// What the definition means for a map.

proof fn takes_one(goal: Ridge, x: Int, y: Int, other_x: Int, other_y: Int) {
  require goal.passes_between(x, y, other_x, other_y), x != other_x or y != other_y
  claim goal.takes(x, y, other_x, other_y) or goal.takes(other_x, other_y, x, y)
}

proof fn is_within_half_a_step(goal: Ridge, x: Int, y: Int, other_x: Int, other_y: Int) {
  spec (grid, own, other) = (goal.grid, goal.wall(x, y), goal.wall(other_x, other_y))
  spec (across, down, lead) = (other.0 - own.0, other.1 - own.1, goal.lead(x, y, other_x, other_y))

  require goal.is_measured(),
    (other_x - x).abs() + (other_y - y).abs() == 1,
    goal.takes(x, y, other_x, other_y)

  claim lead * lead
    <= grid.squared_offset(other_x - x, other_y - y) * grid.squared_offset(across, down)

  lead_fits(goal, x, y, other_x, other_y)
  (spacing, along) = if y == other_y {
    (grid.spacing_x, across * (other_x - x))
  } else {
    (grid.spacing_y, down * (other_y - y))
  }

  half = along * spacing * spacing
  prove lead + goal.lead(other_x, other_y, x, y) == 2 * half
  product_grows(lead, lead, half, half)
  squares_grow(0, across, grid.spacing_x)
  squares_grow(0, down, grid.spacing_y)
  prove grid.squared_offset(other_x - x, other_y - y) == spacing * spacing

  prove (along * spacing) * (along * spacing) <= grid.squared_offset(across, down)
}

proof fn keeps_off_wall(goal: Ridge, cell: Int) {
  spec (x, y) = (cell % goal.grid.width, cell / goal.grid.width)

  require goal.is_measured(), 0 <= cell < goal.nearest.size, goal.nearest[cell] == cell

  claim not goal.has(x, y)

  wall_is_not_taken(goal, x, y, x - 1, y)
}

// A wall's own cell is half the gap from midway, and that's more than half a step.
proof fn wall_is_not_taken(goal: Ridge, x: Int, y: Int, other_x: Int, other_y: Int) {
  require goal.is_measured(),
    (other_x - x).abs() + (other_y - y).abs() == 1,
    goal.wall(x, y) == (x, y)
  claim not goal.takes(x, y, other_x, other_y)

  if goal.takes(x, y, other_x, other_y) {
    unfold goal.takes(x, y, other_x, other_y)
    (grid, other) = (goal.grid, goal.wall(other_x, other_y))
    (across, down) = (other.0 - x, other.1 - y)
    (spacing, along) = if y == other_y {
      (grid.spacing_x, across * (other_x - x))
    } else {
      (grid.spacing_y, down * (other_y - y))
    }

    lead = goal.lead(x, y, other_x, other_y)
    prove lead == grid.squared_offset(across, down)
    prove lead + goal.lead(other_x, other_y, x, y) == 2 * (along * (spacing * spacing)) by {
      cases other_x - x, other_y - y
    }

    squares_grow(0, across, grid.spacing_x)
    squares_grow(0, down, grid.spacing_y)
    mul_monotonic(along, along * along, spacing * spacing)
    if along.abs() > 1 { scaling_keeps_order(along, along * along, spacing * spacing) }
    prove lead > along * (spacing * spacing)
  }
}
