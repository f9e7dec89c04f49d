// Why the ridge's arithmetic in 16 and 32 bits judges each pair as the definition does.

part of ridge

// Splitting an index.

spec fn Splitter.is_valid(self) -> Bool {
  1 << @shift <= @width < 2 << @shift
    and @reciprocal * @width < 1 << (32 + @shift) <= @reciprocal * @width + @width
}

// The reciprocal's error grows with the index, and this is how far it stays harmless.
proof fn indexes_are_small(grid: Grid, shift: Int) {
  spec (width, height) = (Int(grid.width), Int(grid.height))

  require height > 0, not grid.overflows(), 0 <= shift < 32, 1 << shift <= width < 2 << shift

  claim width * height * width <= 1 << (32 + shift)

  sides_are_short(grid)
  mul_monotonic(1, grid.spacing_x, width - 1)
  mul_monotonic(1, grid.spacing_y, height - 1)
  product_grows(width - 1, width - 1, (width - 1) * grid.spacing_x, (width - 1) * grid.spacing_x)
  product_grows(
    height - 1,
    height - 1,
    (height - 1) * grid.spacing_y,
    (height - 1) * grid.spacing_y,
  )
  prove (width - 1) * (width - 1) + (height - 1) * (height - 1) < 1 << 32
  if 32_768 < width <= 57_344 {
    product_grows((width - height).abs(), (width - height).abs(), 65_536, 65_536)
    prove width * height <= (1 << 31) + (1 << 17)
    product_grows(width * height, width, (1 << 31) + (1 << 17), 57_344)
    prove shift == 15
  } else {
    product_grows(57_344, 57_344, width - 1, width - 1)
    product_grows(32_768, 32_768, height - 1, height - 1)
    product_grows(width, height, 32_768, 65_536)
    product_grows(width, height, 65_536, 32_768)
    prove width * height <= 1 << 31
    mul_monotonic(width * height, 1 << 31, width)
    prove (1 << 31) * width <= 1 << (32 + shift) by { cases shift }
  }
}

proof fn multiplying_divides(index: Int, width: Int, reciprocal: Int, scale: Int) {
  require index >= 0,
    width > 0,
    reciprocal * width < scale <= reciprocal * width + width,
    (index + 1) * width <= scale
  claim index / width * scale <= (index + 1) * reciprocal < (index / width + 1) * scale

  (row, error) = (index / width, scale - reciprocal * width)
  mul_monotonic(error, width, index + 1)
  mul_monotonic(1, error, index + 1)
  mul_monotonic(row * width + 1, index + 1, scale)
  mul_monotonic(index + 1, row * width + width, scale)
  prove (index + 1) * reciprocal * width == (index + 1) * scale - error * (index + 1)
  scaling_keeps_order(row * scale, (index + 1) * reciprocal, width)
  scaling_keeps_order((row + 1) * scale, (index + 1) * reciprocal, width)
}

proof fn splits_exactly(splitter: Splitter, grid: Grid, index: u32) {
  require splitter.is_valid(),
    splitter.width == grid.width,
    not grid.overflows(),
    index < grid.width * grid.height
  claim splitter.row(index) == index / grid.width
    and splitter.column(index, splitter.row(index)) == index % grid.width

  cell_is_on_grid(grid.width, grid.height, index)
  sides_are_short(grid)
  indexes_are_small(grid, splitter.shift)
  mul_monotonic(index + 1, grid.width * grid.height, grid.width)
  multiplying_divides(index, grid.width, splitter.reciprocal, 1 << (32 + splitter.shift))
  shifting_divides(u64(index +% 1) * u64(splitter.reciprocal), splitter.shift, index / grid.width)
  prove splitter.row(index) == index / grid.width
}

proof fn shifting_divides(product: u64, shift: Int, row: Int) {
  require 0 <= shift < 32, row * (1 << (32 + shift)) <= product < (row + 1) * (1 << (32 + shift))
  claim u32(product >> 32) >> shift == row by { cases shift }
}

// Judging a pair. Its first cell is at (x, y), and its second is below that or to the right.

spec fn Ridge.takes_first(self, x: Int, y: Int, is_down: Bool) -> Bool {
  if is_down { @takes(x, y, x, y + 1) } else { @takes(x, y, x + 1, y) }
}

spec fn Ridge.takes_second(self, x: Int, y: Int, is_down: Bool) -> Bool {
  if is_down { @takes(x, y + 1, x, y) } else { @takes(x + 1, y, x, y) }
}

// A row's last cell is paired with itself.
spec fn Ridge.is_pair(
  self,
  x: Int,
  y: Int,
  is_down: Bool,
  ax: Int,
  ay: Int,
  bx: Int,
  by: Int,
) -> Bool {
  @is_measured()
    and @is_on_grid(x, y)
    and (not is_down or y + 1 < @grid.height)
    and @wall(x, y) == (ax, ay)
    and (bx, by) == if is_down { @wall(x, y + 1) } else { @wall(min(x + 1, @grid.width - 1), y) }
}

spec fn Ridge.are_pairs(self, firsts: Walls, seconds: Walls, y: Int, is_down: Bool) -> Bool {
  firsts.has_size(@grid.width)
    and seconds.has_size(@grid.width)
    and every x in 0..Int(@grid.width) {
      @is_pair(
        x,
        y,
        is_down,
        firsts.columns[x],
        firsts.rows[x],
        seconds.columns[x],
        seconds.rows[x],
      )
    }
}

spec fn Walls.has_size(self, width: Int) -> Bool {
  @columns.size == width.ceil_div(32) * 32 and @rows.size == @columns.size
}

spec fn Ridge.is_verdict(
  self,
  x: Int,
  y: Int,
  is_down: Bool,
  are_different: Bool,
  first_is_closer: Bool,
) -> Bool {
  @takes_first(x, y, is_down) == (are_different and first_is_closer)
    and @takes_second(x, y, is_down) == (are_different and not first_is_closer)
}

spec fn Ridge.are_verdicts(self, x: Int, y: Int, is_down: Bool, first: u16, second: u16) -> Bool {
  every k in 0..min(block, @grid.width - x) {
    has_bit(first, k) == @takes_first(x + k, y, is_down)
      and has_bit(second, k) == @takes_second(x + k, y, is_down)
  }
}

proof fn wall_is_on_grid(goal: Ridge, x: Int, y: Int) {
  spec (wall, cell) = (goal.wall(x, y), y * goal.grid.width + x)

  require goal.is_measured(), goal.is_on_grid(x, y)

  claim goal.is_on_grid(wall.0, wall.1)
    and 0 <= cell < goal.nearest.size
    and goal.nearest[cell] < goal.nearest.size
  claim wall == (goal.nearest[cell] % goal.grid.width, goal.nearest[cell] / goal.grid.width)

  unfold goal.is_measured()
  unfold goal.wall(x, y)
  row_is_stored(goal.grid.width, goal.grid.height, y)
  cell_is_on_grid(goal.grid.width, goal.grid.height, goal.nearest[cell])
}

proof fn lead_fits(goal: Ridge, x: Int, y: Int, other_x: Int, other_y: Int) {
  require goal.is_measured(), goal.is_on_grid(x, y), goal.is_on_grid(other_x, other_y)
  claim 0 <= goal.lead(x, y, other_x, other_y) <= u32.max_value()

  (own, other, width) = (goal.wall(x, y), goal.wall(other_x, other_y), Int(goal.grid.width))
  wall_is_on_grid(goal, x, y)
  wall_is_on_grid(goal, other_x, other_y)
  offset_fits(goal.grid, own.0 - x, own.1 - y)
  offset_fits(goal.grid, other.0 - x, other.1 - y)
  index_splits(y, x, width)
  unfold goal.is_measured()
  cell = y * width + x
  prove goal.grid.squared_distance(cell, goal.nearest[cell])
    <= goal.grid.squared_distance(cell, goal.nearest[other_y * width + other_x])
}

spec fn wrapped_step(from: u32, to: u32, spacing: u32) -> u32 {
  (to -% from) *% (spacing *% spacing)
}

spec fn wrapped_lead(grid: Grid, x: Int, y: u32, ax: u32, ay: u32, bx: u32, by: u32) -> u32 {
  wrapped_step(ax, bx, grid.spacing_x) *% (ax +% bx -% wrapped(2 * x))
    +% wrapped_step(ay, by, grid.spacing_y) *% (ay +% by -% 2 *% y)
}

proof fn step_wraps(from: u32, to: u32, spacing: u32, at: Int) {
  spec (step, exact) = (wrapped_step(from, to, spacing), (to - from) * (spacing * spacing))
  claim step == wrapped(exact) and step *% (to -% from) == wrapped(exact * (to - from))
  claim step *% (from +% to -% wrapped(2 * at)) == wrapped(exact * (from + to - 2 * at))

  wrapped_product(spacing, spacing)
  wrapped_product(to - from, spacing * spacing)
  wrapped_product(exact, to - from)
  wrapped_product(exact, from + to - 2 * at)
  prove to -% from == wrapped(to - from)
    and from +% to -% wrapped(2 * at) == wrapped(from + to - 2 * at)
}

proof fn wrapped_sum(a: Int, b: Int) {
  claim wrapped(a) +% wrapped(b) == wrapped(a + b)
    and wrapped(a) +% wrapped(a) -% wrapped(b) == wrapped(2 * a - b)
}

proof fn judges_pair(
  judge: Judge,
  x: Int,
  y: u32,
  is_down: Bool,
  ax: u32,
  ay: u32,
  bx: u32,
  by: u32,
) {
  spec (goal, grid, dx, dy) = (judge.goal, judge.grid, bx -% ax, by -% ay)
  spec (across, down) = (wrapped_step(ax, bx, grid.spacing_x), wrapped_step(ay, by, grid.spacing_y))
  spec (lead, step) =
    (wrapped_lead(grid, x, y, ax, ay, bx, by), if is_down { down } else { across })
  spec are_different =
    max(dx +% 1, dy +% 1) > 2 and across *% dx +% down *% dy > judge.squared_min_gap

  require goal.is_pair(x, y, is_down, ax, ay, bx, by)

  claim goal.is_verdict(x, y, is_down, are_different, lead <= step +% step -% lead)

  (other_x, other_y) = if is_down { (x, y + 1) } else { (x + 1, Int(y)) }
  unfold goal.takes(x, y, other_x, other_y)
  unfold goal.takes(other_x, other_y, x, y)
  if other_x < grid.width {
    sides_are_short(grid)
    wall_is_on_grid(goal, x, y)
    wall_is_on_grid(goal, other_x, other_y)
    step_wraps(ax, bx, grid.spacing_x, x)
    step_wraps(ay, by, grid.spacing_y, y)
    exact_x = (bx - ax) * (grid.spacing_x * grid.spacing_x)
    exact_y = (by - ay) * (grid.spacing_y * grid.spacing_y)

    offset_fits(grid, bx - ax, by - ay)
    wrapped_sum(exact_x * (bx - ax), exact_y * (by - ay))
    prove exact_x * (bx - ax) + exact_y * (by - ay)
      == grid.squared_offset(bx - ax, by - ay)
      == grid.squared_offset(ax - bx, ay - by)
    prove across *% dx +% down *% dy == grid.squared_offset(bx - ax, by - ay)
    prove are_different == goal.passes_between(x, y, other_x, other_y)
    prove are_different == goal.passes_between(other_x, other_y, x, y)

    (first, second) = (goal.lead(x, y, other_x, other_y), goal.lead(other_x, other_y, x, y))
    lead_fits(goal, x, y, other_x, other_y)
    lead_fits(goal, other_x, other_y, x, y)
    wrapped_sum(exact_x * (ax + bx - 2 * x), exact_y * (ay + by - 2 * y))
    prove first == exact_x * (ax + bx - 2 * x) + exact_y * (ay + by - 2 * y)
    prove lead == first
    wrapped_sum(if is_down { exact_y } else { exact_x }, first)
    prove second == 2 * (if is_down { exact_y } else { exact_x }) - first
    prove step +% step -% lead == second
  }
}

// The quick test.

spec fn Judge.is_surely_same(self, firsts: Walls, seconds: Walls, x: Int) -> Bool {
  0
      <= x
      < min(
        min(firsts.columns.size, firsts.rows.size),
        min(seconds.columns.size, seconds.rows.size),
      )
    and is_within(firsts.columns[x], seconds.columns[x], @sure_columns)
    and is_within(firsts.rows[x], seconds.rows[x], @sure_rows)
}

// It never passes over a pair that counts.
proof fn surely_same_has_no_ridge(
  judge: Judge,
  firsts: Walls,
  seconds: Walls,
  x: Int,
  y: Int,
  is_down: Bool,
) {
  spec (goal, grid) = (judge.goal, judge.grid)

  require goal.are_pairs(firsts, seconds, y, is_down), judge.is_surely_same(firsts, seconds, x)

  claim not goal.takes_first(x, y, is_down) and not goal.takes_second(x, y, is_down)

  (other_x, other_y) = if is_down { (x, y + 1) } else { (x + 1, y) }
  if other_x < grid.width {
    wall_is_on_grid(goal, x, y)
    wall_is_on_grid(goal, other_x, other_y)
    (across, down) =
      (Int(seconds.columns[x]) - firsts.columns[x], Int(seconds.rows[x]) - firsts.rows[x])
    prove across.abs() <= judge.sure_columns and down.abs() <= judge.sure_rows
    shorter_is_nearer(grid, across, down, judge.sure_columns, judge.sure_rows)
    shorter_is_nearer(grid, -across, -down, judge.sure_columns, judge.sure_rows)
    unfold goal.takes(x, y, other_x, other_y)
    unfold goal.takes(other_x, other_y, x, y)
  }
}
