// Why a strip's search finds each cell's nearest mark, or gives up.
//
// It really finds the best of the shortened offers, as if every row had a mark at most
// `scale.columns` away. The limit sees to it that a winner is never one that was shortened.

part of search

spec fn block_start(row: Int) -> Int { row - row.floor_mod(block_rows) }
spec fn block_end(row: Int) -> Int { block_start(row + block_rows - 1) }

// A strip's search. Its rows are counted from `first_row`, and k is a lane.
spec data Search { plan: Plan, runs: Runs, left: Size, first_row: Size, top: Int }

spec fn Strip.goal(self, plan: Plan, runs: Runs) -> Search {
  Search { plan, runs, left: @left, first_row: @first_row, top: @top - @first_row }
}

spec fn Search.bottom(self) -> Int { block_end(@plan.height) - @first_row }

spec fn Search.is_valid(self) -> Bool {
  @plan.scale.grid == @runs.marks.grid
    and @left < @plan.width
    and @left % lanes == 0
    and @first_row % block_rows == 0
    and @top % block_rows == 0
    and 0 <= @top < @bottom()
}

// Whether there's room for every offer that could win in `rows` rows from the top.
spec fn Search.has_window(self, offers: Int, rows: Int) -> Bool {
  offers % block_rows == 0
    and rows % short_step == 1
    and @top + rows - 1 <= offers <= @bottom()
    and (@first_row == 0 or @top >= @plan.scale.rows)
    and (offers == @bottom() or offers >= @top + rows - 1 + @plan.scale.rows)
}

// The keys.

spec fn Search.gap(self, k: Int, row: Int) -> Int {
  min(@runs.marks.across(@left + k, @first_row + row).abs(), @plan.scale.columns)
}

spec fn Search.is_right(self, k: Int, row: Int) -> Bool {
  (run, cell) =
    (@runs.run_at(@left, @first_row + row), u32.wrap(@left % run_cells + k.clamp(0, lanes)))
  run.to_right(cell) < run.to_left(cell)
}

spec fn Search.cost(self, k: Int, y: Int, row: Int) -> Int {
  opaque
  @plan.scale.grid.squared_offset(@gap(k, row), row - y)
}

spec fn Search.offer(self, k: Int, row: Int) -> Int {
  opaque
  @plan.scale.across_part(@gap(k, row), @is_right(k, row))
}

spec fn Search.key(self, k: Int, y: Int, row: Int) -> Int {
  opaque
  @offer(k, row) + @plan.scale.down_part(row - y)
}

spec fn Search.has_offers(self, offers: [Keys], from: Int, to: Int) -> Bool {
  0 <= from <= to <= offers.size and every row in from..to {
    every k in 0..lanes { offers[row][k] == @offer(k, row) }
  }
}

proof fn run_gives_offer(goal: Search, k: Int, row: Int) {
  spec run = goal.runs.run_at(goal.left, goal.first_row + row)

  require goal.is_valid(), 0 <= k < lanes, 0 <= row < goal.bottom()

  claim goal.plan.scale.across(run, u32(goal.left % run_cells + k)) == goal.offer(k, row)

  finds_nearest(goal.runs, goal.left, goal.first_row + row, u32(goal.left % run_cells + k))
  unfold goal.offer(k, row)
}

proof fn key_has_parts(goal: Search, k: Int, y: Int, row: Int) {
  spec key = goal.key(k, y, row)

  require (row - y).abs() <= goal.plan.scale.rows

  claim 0 <= goal.plan.scale.down_part(row - y) <= key < u32.max_value()
    and key == goal.offer(k, row) + goal.plan.scale.down_part(row - y)
    and keys.squared_distance(u32(key)) == goal.cost(k, y, row)
    and keys.rows_down(u32(key)) == row - y

  keys.parts_stay_apart(goal.plan.scale, goal.gap(k, row), goal.is_right(k, row), row - y)
}

// The winners.

spec fn Search.beats(self, k: Int, y: Int, row: Int, other: Int) -> Bool {
  (@cost(k, y, row), row) <= (@cost(k, y, other), other)
}

spec fn Search.winner(self, k: Int, y: Int) -> Int {
  opaque

  claim -@first_row <= result < max(@bottom(), 1 - @first_row)
  claim every other in -@first_row..@bottom() { @beats(k, y, result, other) }

  @winner_above(k, y, @bottom())
}

spec fn Search.winner_above(self, k: Int, y: Int, to: Int) -> Int {
  decreases to + @first_row
  claim -@first_row <= result < max(to, 1 - @first_row)
  claim every other in -@first_row..to { @beats(k, y, result, other) }

  if to <= 1 - @first_row { return -@first_row }
  best = @winner_above(k, y, to - 1)
  if @beats(k, y, best, to - 1) { best } else { to - 1 }
}

// Going down a column, the row that wins never moves up.
proof fn winners_descend(goal: Search, k: Int, upper: Int, lower: Int) {
  spec (first, second) = (goal.winner(k, upper), goal.winner(k, lower))

  require goal.is_valid(), upper <= lower

  claim first <= second

  if second < first {
    prove goal.beats(k, upper, first, second) and goal.beats(k, lower, second, first)
    spacing = goal.plan.scale.grid.spacing_y
    mul_nonnegative((first - second) * (lower - upper), spacing * spacing)

    // The lower of two rows only gains on the upper one as the cell moves down.
    prove goal.cost(k, lower, first) - goal.cost(k, lower, second)
      == goal.cost(k, upper, first)
        - goal.cost(k, upper, second)
        - 2 * ((first - second) * (lower - upper)) * (spacing * spacing)
  }
}

proof fn keys_keep_order(goal: Search, k: Int, y: Int, row: Int, other: Int) {
  require (row - y).abs() <= goal.plan.scale.rows, (other - y).abs() <= goal.plan.scale.rows
  claim (goal.key(k, y, row) <= goal.key(k, y, other)) == goal.beats(k, y, row, other)

  key_has_parts(goal, k, y, row)
  key_has_parts(goal, k, y, other)
}

// The lowest keys.

spec fn Search.lowest(self, k: Int, y: Int, from: Int, to: Int) -> Int {
  decreases to - from
  claim result <= u32.max_value() and every row in from..to { result <= @key(k, y, row) }
  claim result == u32.max_value() or any row in from..to { result == @key(k, y, row) }

  if to <= from { u32.max_value() } else { min(@lowest(k, y, from, to - 1), @key(k, y, to - 1)) }
}

spec fn Search.are_lowest(self, y: Int, from: Int, to: Int, row: Keys) -> Bool {
  every k in 0..lanes { row[k] == @lowest(k, y, from, to) }
}

// What the vector loops work out.
spec fn lowest_sum(offers: [Keys], downs: [Key], shift: Int, k: Int, count: Int) -> Key {
  if not (0 < count <= offers.size and 0 <= count - 1 + shift < downs.size and 0 <= k < lanes) {
    return u32.max_value()
  }

  min(
    lowest_sum(offers, downs, shift, k, count - 1),
    offers[count - 1][k] +% downs[count - 1 + shift],
  )
}

spec fn are_lowest_sums(offers: [Keys], downs: [Key], shift: Int, count: Int, row: Keys) -> Bool {
  every k in 0..lanes { row[k] == lowest_sum(offers, downs, shift, k, count) }
}

proof fn sums_are_keys(
  goal: Search,
  offers: [Keys],
  k: Int,
  y: Int,
  from: Int,
  to: Int,
  at: Int,
  shift: Int,
  count: Int,
) {
  require goal.has_offers(offers, from, from + count),
    from + count <= to <= offers.size,
    0 <= k < lanes
  require 0 <= at,
    0 <= shift,
    at + shift == goal.plan.horizon + from - y,
    at + shift + count <= goal.plan.downs.size
  decreases count
  claim lowest_sum(offers[from..to], goal.plan.downs[at..], shift, k, count)
    == goal.lowest(k, y, from, from + count)

  if count > 0 {
    sums_are_keys(goal, offers, k, y, from, to, at, shift, count - 1)
    key_has_parts(goal, k, y, from + count - 1)
  }
}

// The block at `at` is just above or just below the rows that have been tried.
proof fn adds_block(
  goal: Search,
  offers: [Keys],
  y: Int,
  from: Int,
  to: Int,
  at: Int,
  before: Keys,
  after: Keys,
) {
  spec parts = goal.plan.horizon + at - y

  require from <= to,
    at == to or at + block_rows == from,
    0 <= parts,
    parts + block_rows <= goal.plan.downs.size
  require goal.has_offers(offers, at, at + block_rows), goal.are_lowest(y, from, to, before)
  require every k in 0..lanes {
    after[k] == min(before[k], lowest_sum(offers[at..], goal.plan.downs[parts..], 0, k, block_rows))
  }

  claim goal.are_lowest(y, min(from, at), max(to, at + block_rows), after)

  prove every k in 0..lanes {
    after[k] == goal.lowest(k, y, min(from, at), max(to, at + block_rows))
  } by {
    sums_are_keys(goal, offers, k, y, at, offers.size, parts, 0, block_rows)
  }
}

spec fn Search.is_best(self, k: Int, y: Int, key: Key) -> Bool {
  (@winner(k, y) - y).abs() <= @plan.scale.rows
    and key == @key(k, y, @winner(k, y))
    and keys.rows_down(key) == @winner(k, y) - y
}

proof fn lowest_is_best(goal: Search, k: Int, y: Int, from: Int, to: Int, key: Key) {
  spec winner = goal.winner(k, y)

  require -goal.first_row <= from <= winner < to <= goal.bottom(),
    key == goal.lowest(k, y, from, to)
  require y - from <= goal.plan.scale.rows, to - 1 - y <= goal.plan.scale.rows

  claim goal.is_best(k, y, key)

  key_has_parts(goal, k, y, winner)
  prove every row in from..to { goal.key(k, y, winner) <= goal.key(k, y, row) } by {
    keys_keep_order(goal, k, y, winner, row)
  }
}

// The rows that are searched in full.

spec fn Search.is_near(self, k: Int, y: Int) -> Bool {
  @cost(k, y, @winner(k, y)) < @plan.length * @plan.length
    and (@winner(k, y) - y).abs() < @plan.scale.rows - slack
}

spec fn Search.is_anchor(self, k: Int, y: Int, key: Key) -> Bool {
  @is_best(k, y, key) and @is_near(k, y)
}

// Whether row y's keys are right, and the offers are ready from its winners' blocks up to `end`.
spec fn Search.can_go_on(self, y: Int, row: Keys, offers: [Keys], end: Int) -> Bool {
  end % block_rows == 0 and every k in 0..lanes {
    @is_anchor(k, y, row[k])
      and @winner(k, y) < end
      and @has_offers(offers, block_start(@winner(k, y)), end)
  }
}

proof fn rows_cost(goal: Search, k: Int, y: Int, row: Int, rows: Int) {
  spec least = goal.plan.scale.grid.squared_offset(0, rows)

  require rows.abs() <= (row - y).abs()

  claim least <= goal.cost(k, y, row)
    and (rows.abs() == (row - y).abs() or least < goal.cost(k, y, row))

  squares_grow(rows, row - y, goal.plan.scale.grid.spacing_y)
}

// Once a key is no higher than the part for some row, neither that row nor any further one wins.
proof fn stops_at(goal: Search, k: Int, y: Int, row: Int, edge: Int) {
  spec winner = goal.winner(k, y)

  require -goal.first_row <= row < goal.bottom(),
    (row - y).abs() <= goal.plan.scale.rows,
    (edge - y).abs() <= goal.plan.scale.rows
  require goal.key(k, y, row) <= goal.plan.scale.down_part(edge - y)

  claim winner == row or (winner != edge and (winner - y).abs() <= (edge - y).abs())

  key_has_parts(goal, k, y, row)
  if (winner - y).abs() > (edge - y).abs() { rows_cost(goal, k, y, winner, edge - y) }
}

proof fn meets_limit(goal: Search, k: Int, y: Int, row: Int) {
  require -goal.first_row <= row < goal.bottom(),
    (row - y).abs() <= goal.plan.scale.rows,
    goal.key(k, y, row) < goal.plan.limit
  claim goal.is_near(k, y)

  key_has_parts(goal, k, y, row)
  rows = goal.plan.scale.rows - slack
  squares_grow(goal.plan.length, rows * goal.plan.scale.grid.spacing_y, 1)
  if (goal.winner(k, y) - y).abs() >= rows { rows_cost(goal, k, y, goal.winner(k, y), rows) }
}

proof fn finds_anchor(goal: Search, k: Int, offers: Int, y: Int, from: Int, to: Int, key: Key) {
  spec scale = goal.plan.scale

  require goal.is_valid(), goal.top <= y, goal.has_window(offers, y - goal.top + 1)
  require 0 <= from <= to <= offers, y - from <= scale.rows, to - y < scale.rows
  require key == goal.lowest(k, y, from, to), key < goal.plan.limit
  require from == 0
    or from <= goal.winner(k, y)
    or (0 <= y - from < scale.rows and key <= scale.down_part(from - 1 - y))
  require to == offers or (to >= y and key <= scale.down_part(to - y))

  claim goal.is_anchor(k, y, key) and from <= goal.winner(k, y) < to

  prove every row in from..to {
    if key == goal.key(k, y, row) { goal.is_near(k, y) and from <= goal.winner(k, y) < to }
  } by {
    meets_limit(goal, k, y, row)
    if from > 0 and goal.winner(k, y) < from { stops_at(goal, k, y, row, from - 1) }
    if to < offers { stops_at(goal, k, y, row, to) }
  }

  lowest_is_best(goal, k, y, from, to, key)
}

// The rows between them.

spec fn Search.starts_by(self, y: Int, from: Int) -> Bool {
  every k in 0..lanes { from <= @winner(k, y) }
}

spec fn Search.ends_by(self, y: Int, to: Int) -> Bool {
  every k in 0..lanes { @winner(k, y) < to }
}

spec fn Search.is_first_winner(self, y: Int, row: Int) -> Bool {
  @starts_by(y, row) and any k in 0..lanes { row == @winner(k, y) }
}

spec fn Search.has_winners(self, upper: Int, lower: Int, from: Int, to: Int) -> Bool {
  opaque
  every y in upper..lower + 1 { @starts_by(y, from) and @ends_by(y, to) }
}

spec fn Search.are_anchors(self, upper: Int, lower: Int) -> Bool {
  every k in 0..lanes { @is_near(k, upper) and @is_near(k, lower) }
}

proof fn rows_down_are_winners(goal: Search, y: Int, row: Keys) {
  require every k in 0..lanes { goal.is_best(k, y, row[k]) }
  claim goal.is_first_winner(y, y + least_rows_down(row))
    and goal.ends_by(y, y + most_rows_down(row) + 1)
  claim any k in 0..lanes { y + most_rows_down(row) == goal.winner(k, y) }
}

proof fn brackets(goal: Search, upper: Int, lower: Int, from: Int, to: Int) {
  require goal.is_valid(), upper <= lower, goal.starts_by(upper, from), goal.ends_by(lower, to)
  claim from < to and goal.has_winners(upper, lower, from, to)

  prove every y in upper..lower + 1 {
    every k in 0..lanes { from <= goal.winner(k, y) < to }
  } by {
    winners_descend(goal, k, upper, y)
    winners_descend(goal, k, y, lower)
  }

  prove from <= goal.winner(0, upper) < to
}

proof fn finds_between(
  goal: Search,
  offers: [Keys],
  upper: Int,
  lower: Int,
  y: Int,
  from: Int,
  to: Int,
  at: Int,
  shift: Int,
  row: Keys,
) {
  spec horizon = goal.plan.horizon

  require goal.is_valid(),
    goal.has_offers(offers, from, to),
    goal.are_anchors(upper, lower),
    upper <= y <= lower <= upper + long_step
  require goal.starts_by(y, from), goal.ends_by(y, to), to <= goal.bottom()
  require 0 <= at, 0 <= shift, at + shift == horizon + from - y, to - y <= horizon
  require are_lowest_sums(offers[from..to], goal.plan.downs[at..], shift, to - from, row)

  claim goal.are_found(y, row) and every k in 0..lanes { goal.is_best(k, y, row[k]) }

  prove every k in 0..lanes { goal.is_best(k, y, row[k]) } by {
    sums_are_keys(goal, offers, k, y, from, to, at, shift, to - from)
    lowest_is_best(goal, k, y, from, to, row[k])
  }

  finds_near(goal, if y - upper <= long_step / 2 { upper } else { lower }, y, row)
}

// Why those are the true answers.

// Whether the key gives the answer for the cell at (x, y), if the grid has one there.
spec fn is_key(scale: Scale, marks: Marks, x: Int, y: Int, key: Key) -> Bool {
  opaque
  if 0 <= x < marks.grid.width and 0 <= y < marks.grid.height {
    marks.is_answer(
      x,
      y,
      keys.squared_distance(key),
      scale.nearest(key, u32.wrap(y * marks.grid.width + x)),
    )
  } else {
    true
  }
}

spec fn Search.are_found(self, y: Int, row: Keys) -> Bool {
  opaque
  every k in 0..lanes {
    is_key(@plan.scale, @runs.marks, @left + k, @first_row + y, row[k])
  }
}

proof fn anchors_are_found(goal: Search, y: Int, row: Keys) {
  require goal.is_valid(), every k in 0..lanes { goal.is_anchor(k, y, row[k]) }
  claim goal.are_found(y, row)

  finds_near(goal, y, y, row)
}

proof fn finds_near(goal: Search, anchor: Int, y: Int, row: Keys) {
  require goal.is_valid(), (anchor - y).abs() <= long_step / 2
  require every k in 0..lanes { goal.is_near(k, anchor) and goal.is_best(k, y, row[k]) }
  claim goal.are_found(y, row)

  prove every k in 0..lanes {
    is_key(goal.plan.scale, goal.runs.marks, goal.left + k, goal.first_row + y, row[k])
  } by {
    winner_is_not_shortened(goal, k, anchor, y)
    best_is_key(goal, k, y, row[k])
  }
}

// Half a long step adds too little to a distance that met the limit to reach a shortened offer's.
proof fn winner_is_not_shortened(goal: Search, k: Int, anchor: Int, y: Int) {
  require goal.is_valid(), goal.is_near(k, anchor), (anchor - y).abs() <= long_step / 2
  claim goal.gap(k, goal.winner(k, y)) < goal.plan.scale.columns

  (grid, length, near, winner) =
    (goal.plan.scale.grid, goal.plan.length, goal.winner(k, anchor), goal.winner(k, y))
  stays_within(
    goal.gap(k, near) * grid.spacing_x,
    (near - anchor) * grid.spacing_y,
    (anchor - y) * grid.spacing_y,
    length,
    long_step / 2 * grid.spacing_y,
  )
  squares_grow(length + long_step / 2 * grid.spacing_y, goal.plan.scale.columns * grid.spacing_x, 1)
  prove goal.cost(k, y, near) < grid.squared_offset(goal.plan.scale.columns, 0)
  squares_grow(0, winner - y, grid.spacing_y)
}

// The triangle inequality, for a step up or down.
proof fn stays_within(across: Int, down: Int, step: Int, length: Int, most: Int) {
  require length > 0, across * across + down * down < length * length, step.abs() <= most
  claim across * across + (down + step) * (down + step) < (length + most) * (length + most)

  squares_grow(0, across, 1)
  if down.abs() > length { squares_grow(length, down, 1) }
  product_grows(down.abs(), step.abs(), length, most)
  squares_grow(step, most, 1)
  prove down * step <= length * most
}

proof fn winner_is_best_row(goal: Search, k: Int, y: Int) {
  spec (marks, x, winner) = (goal.runs.marks, goal.left + k, goal.winner(k, y))

  require goal.is_valid(), 0 <= k < lanes, goal.gap(k, winner) < goal.plan.scale.columns

  claim marks.best_row(x, goal.first_row + y) == goal.first_row + winner
  claim marks.cost(x, goal.first_row + y, goal.first_row + winner) == goal.cost(k, y, winner)

  best = marks.best_row(x, goal.first_row + y) - goal.first_row
  prove marks.has(x + marks.across(x, goal.first_row + winner), goal.first_row + winner)
  prove marks.row_has_mark(goal.first_row + winner)
  unfold goal.cost(k, y, winner)
  unfold goal.cost(k, y, best)
  squares_grow(goal.gap(k, winner), marks.across(x, goal.first_row + winner), marks.grid.spacing_x)
  squares_grow(marks.across(x, goal.first_row + winner), goal.gap(k, winner), marks.grid.spacing_x)
  squares_grow(goal.gap(k, best), marks.across(x, goal.first_row + best), marks.grid.spacing_x)
  prove goal.beats(k, y, winner, best)
  prove marks.beats(x, goal.first_row + y, goal.first_row + best, goal.first_row + winner)
}

proof fn best_is_key(goal: Search, k: Int, y: Int, key: Key) {
  spec (marks, x, row, winner) =
    (goal.runs.marks, goal.left + k, goal.first_row + y, goal.winner(k, y))

  require goal.is_valid(),
    0 <= k < lanes,
    goal.gap(k, winner) < goal.plan.scale.columns,
    goal.is_best(k, y, key)

  claim is_key(goal.plan.scale, marks, x, row, key)

  unfold is_key(goal.plan.scale, marks, x, row, key)
  if x < marks.grid.width and 0 <= row < marks.grid.height {
    winner_is_best_row(goal, k, y)
    key_has_parts(goal, k, y, winner)
    candidate_fits(marks, x, row, goal.first_row + winner)
    index_fits(marks, x, row)
    finds_nearest(goal.runs, goal.left, goal.first_row + winner, u32(goal.left % run_cells + k))
    across = marks.across(x, goal.first_row + winner)
    prove across
      == if goal.is_right(k, winner) { goal.gap(k, winner) } else { -goal.gap(k, winner) }
    cell = u32(row * marks.grid.width + x)
    keys.key_gives_mark(
      goal.plan.scale,
      goal.gap(k, winner),
      goal.is_right(k, winner),
      winner - y,
      key,
      cell,
    )
  }
}

// Bands and tiles.

proof fn band_starts_on_grid(plan: Plan, number: Int) {
  require 0 <= number < plan.height.ceil_div(plan.band_rows)
  claim 0 <= number * plan.band_rows < plan.height and number * plan.band_rows % long_step == 0
}

spec fn Band.suits(self, plan: Plan) -> Bool {
  @top < plan.height
    and @top % long_step == 0
    and @rows == min(plan.band_rows, plan.height - @top)
    and @strip_size == @rows.ceil_div(short_step) * short_step + 1
    and @first_row == block_start(max(@top - plan.horizon, 0))
    and @first_row + @offers.size
      == block_end(min(@top + plan.band_rows + plan.horizon, plan.height))
    and @found.size == min(plan.width, tile_columns).ceil_div(lanes) * @strip_size
}

spec fn Band.key(self, strip: Int, y: Int, k: Int) -> Key {
  at = strip * @strip_size + y
  if 0 <= at < @found.size and 0 <= k < lanes { @found[at][k] } else { 0 }
}

// Whether the first `strips` strips of the tile at `left` have their keys.
spec fn Band.has_keys(self, scale: Scale, marks: Marks, left: Int, strips: Int) -> Bool {
  every strip in 0..strips {
    every y in 0..@rows {
      every k in 0..lanes {
        is_key(scale, marks, left + strip * lanes + k, @top + y, @key(strip, y, k))
      }
    }
  }
}

proof fn adds_strip(goal: Search, before: Band, after: Band, left: Int, number: Size) {
  spec (scale, marks, at) = (goal.plan.scale, goal.runs.marks, number * after.strip_size)

  require after.top == before.top, after.rows == before.rows, after.strip_size == before.strip_size
  require after.rows <= after.strip_size,
    after.found.size == before.found.size,
    0 <= at,
    at + after.strip_size <= after.found.size
  require goal.left == left + number * lanes, goal.first_row + goal.top == after.top
  require before.has_keys(scale, marks, left, number),
    every i in 0..at { after.found[i] == before.found[i] }
  require every i, row in after.found[at..at + after.strip_size] {
    goal.are_found(goal.top + i, row)
  }

  claim after.has_keys(scale, marks, left, number + 1)

  prove every strip in 0..number + 1 {
    every y in 0..after.rows {
      every k in 0..lanes {
        is_key(scale, marks, left + strip * lanes + k, after.top + y, after.key(strip, y, k))
      }
    }
  } by {
    if strip < number { prove after.key(strip, y, k) == before.key(strip, y, k) }
  }
}

// Whether these are what the key says for the tile's xth cell in row y.
spec fn Band.is_stored(
  self,
  scale: Scale,
  first_cell: u32,
  x: Int,
  y: Int,
  squared: u32,
  nearest: u32,
) -> Bool {
  opaque
  key = @key(x / lanes, y, x % lanes)
  squared == keys.squared_distance(key) and nearest == scale.nearest(key, u32.wrap(first_cell + x))
}

proof fn is_lane_stored(
  band: Band,
  scale: Scale,
  first_cell: u32,
  strip: Size,
  k: Size,
  y: Int,
  squared: u32,
  nearest: u32,
) {
  spec key = band.key(strip, y, k)

  require k < lanes, strip < tile_columns, squared == keys.squared_distance(key)
  require nearest == scale.nearest(key, first_cell +% u32.wrap(strip * lanes) +% u32(k))

  claim band.is_stored(scale, first_cell, strip * lanes + k, y, squared, nearest)
}

proof fn key_is_answer(
  band: Band,
  scale: Scale,
  marks: Marks,
  left: Size,
  x: Size,
  y: Size,
  squared: u32,
  nearest: u32,
) {
  spec (width, row) = (Int(marks.grid.width), band.top + y)
  spec columns = min(width - left, tile_columns)

  require x < columns,
    y < band.rows,
    row < marks.grid.height,
    band.has_keys(scale, marks, left, columns.ceil_div(lanes))
  require band.is_stored(scale, u32.wrap(row * width + left), x, y, squared, nearest)

  claim marks.is_answer_at(row * width + left + x, squared, nearest)

  index_splits(row, left + x, width)
  index_fits(marks, left + x, row)
  unfold band.is_stored(scale, u32.wrap(row * width + left), x, y, squared, nearest)
}

// Whether the band's cells have their answers, in those of the first `count` tiles that are done.
spec fn has_tiles(
  marks: Marks,
  top: Int,
  is_done: [Bool],
  count: Int,
  squared: [u32],
  nearest: [u32],
) -> Bool {
  count <= is_done.size and nearest.size == squared.size and every cell in 0..squared.size {
    tile = cell % marks.grid.width / tile_columns
    if tile < count and is_done[tile] {
      marks.is_answer_at(top * marks.grid.width + cell, squared[cell], nearest[cell])
    } else {
      true
    }
  }
}

// Whether any of the first `bands` bands left this tile unfinished.
spec fn is_left(is_done: [Bool], tiles: Int, bands: Int, tile: Int) -> Bool {
  any band in 0..bands {
    0 <= band * tiles + tile < is_done.size and not is_done[band * tiles + tile]
  }
}

proof fn stays_left(before: [Bool], after: [Bool], tiles: Size, band: Size) {
  require after.size == before.size,
    band * tiles + tiles <= after.size,
    every i in 0..band * tiles { after[i] == before[i] }
  claim every tile in 0..tiles {
    is_left(after, tiles, band + 1, tile)
      == (is_left(before, tiles, band, tile) or not after[band * tiles + tile])
  }
}

proof fn band_is_stored(plan: Plan, number: Size) {
  spec (top, width) = (number * plan.band_rows, plan.width)
  spec size = min(plan.band_rows, plan.height - top) * width

  require top < plan.height, width > 0

  claim number <= top * width < width * plan.height
    and size == min(plan.band_rows * width, width * plan.height - top * width)
  claim every cell in top * width..top * width + size {
    (cell - top * width) % width == cell % width
  }
}
