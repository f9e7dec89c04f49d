// The column sweep for cells that have a mark fairly near, as nearly all do on a game's map.
//
// Each row offers a column one candidate: the mark that's nearest within that row. Going down a
// column, the row that wins never moves up. So once two rows have their answers, those between them
// only need to try the rows between those answers. Every 32nd row is searched in full, which
// narrows the search for every 8th, and those narrow it for the rest.
//
// A strip of columns is searched at once, with a column in each lane. No search goes further than a
// key can describe, so the time is linear. Columns that need more are left to columns.stet.

part proofs/search

import masks
import parallel
import cpu/simd512
import ../grid { Grid, row_is_stored, squares_grow }
import ./keys { Key, Scale }
import ./marks { Marks, candidate_fits, index_fits }
import ./runs { Block, Run, Runs, block_rows, finds_nearest, run_cells }

const lanes = 16

type Keys = [Key; lanes]

const long_step = 32
const short_step = 8

// Each thread takes a band of rows, and goes along it a tile at a time. A tile's keys stay in the
// cache until they're written out row by row, which is far quicker than writing down a strip.
const tile_columns = 512
const max_band_rows = 128

// A short grid has shorter bands, so that there are enough to share out.
const bands_wanted = 10

// Writes each cell's squared distance and nearest marked cell. It returns the start and end of each
// range of columns in which it gave up.
pub fn sweep(
  grid: Grid,
  runs: Runs,
  edit squared: [u32],
  edit nearest: [u32],
) -> List<(Size, Size)> {
  proved require runs.marks.grid == grid
    and squared.size == runs.marks.mask.size
    and nearest.size == squared.size
  claim every range in result { is_range(grid.width, range.0, range.1) }
  claim are_in_order(result)
  claim every cell in 0..squared.size {
    runs.marks.is_answer_at(cell, squared[cell], nearest[cell])
      or has_column(result, cell % runs.marks.grid.width)
  }

  claim never panics

  width = Size(grid.width)
  tiles = width.ceil_div(tile_columns)
  plan = Plan.of(grid) else return [(0, width)]
  band_rows = plan.band_rows
  bands = Int(grid.height).ceil_div(band_rows)
  var is_done = List.filled(bands * tiles, false)
  parallel.each_index(bands, number => {
    invariant every cell in 0..min(number * band_rows * width, squared.size) {
      runs.marks.is_answer_at(cell, squared[cell], nearest[cell])
        or is_left(is_done, tiles, number, cell % width / tile_columns)
    }

    proof {
      band_starts_on_grid(plan, number)
      band_is_stored(plan, number)
      row_is_stored(tiles, bands, number)
    }

    spec before = is_done
    edit band_squared = squared.chunk_up_to(number, band_rows * width)
    edit band_nearest = nearest.chunk_up_to(number, band_rows * width)
    edit band_is_done = is_done.chunk(number, tiles)
    sweep_band(
      plan,
      runs,
      number * band_rows,
      edit band_is_done,
      edit band_squared,
      edit band_nearest,
    )
    proof stays_left(before, is_done, tiles, number)
  })

  unfinished_columns(is_done, bands, width)
}

// The ranges of columns whose tiles weren't finished in every band.
fn unfinished_columns(is_done: [Bool], bands: Size, width: Size) -> List<(Size, Size)> {
  spec count = width.ceil_div(tile_columns)
  proved require is_done.size == bands * count
  claim every range in result { is_range(width, range.0, range.1) }
  claim are_in_order(result)
  claim every x in 0..width {
    has_column(result, x) or not is_left(is_done, count, bands, x / tile_columns)
  }

  claim never panics

  tiles = width.ceil_div(tile_columns)
  var unfinished = List<(Size, Size)>()
  for tile in 0..tiles {
    invariant unfinished.size <= tile
      and every range in unfinished { is_range(width, range.0, range.1) }
    invariant are_in_order(unfinished)
      and every range in unfinished { range.1 <= tile * tile_columns }
    invariant every x in 0..min(tile * tile_columns, width) {
      has_column(unfinished, x) or not is_left(is_done, tiles, bands, x / tile_columns)
    }

    if is_finished(is_done, tiles, bands, tile) { continue }
    (from, to) = (tile * tile_columns, min((tile + 1) * tile_columns, width))
    if edit unfinished.last() is some(last) and last.1 == from {
      last.1 = to
    } else {
      unfinished.push((from, to))
    }
  }

  unfinished
}

fn is_finished(is_done: [Bool], tiles: Size, bands: Size, tile: Size) -> Bool {
  proved require is_done.size == bands * tiles and tile < tiles
  claim result == not is_left(is_done, tiles, bands, tile)
  claim never panics

  for band in 0..bands {
    if not is_done[band * tiles + tile] { return false }
  }

  true
}

// Notes for each tile of the band whether it was finished.
inline fn sweep_band(
  plan: Plan,
  runs: Runs,
  top: Size,
  edit is_done: [Bool],
  edit squared: [u32],
  edit nearest: [u32],
) {
  proved require plan.scale.grid == runs.marks.grid and top < plan.height and top % long_step == 0
  proved require is_done.size == plan.width.ceil_div(tile_columns)
  proved require squared.size == min(plan.band_rows, plan.height - top) * plan.width
    and nearest.size == squared.size
  claim has_tiles(runs.marks, top, is_done, is_done.size, squared, nearest)
  claim never panics

  var band = Band.new(plan, top)
  for tile, edit done in is_done {
    invariant band.suits(plan)
      and band.top == top
      and has_tiles(runs.marks, top, is_done, tile, squared, nearest)

    left = tile * tile_columns
    done = band.search_tile(plan, runs, left)
    if done {
      band.store_tile(plan, left, edit squared, edit nearest, runs.marks)
    }
  }
}

// Whether these columns are whole runs, but for the grid's last.
pub spec fn is_range(width: Int, from: Int, to: Int) -> Bool {
  from <= to <= width and from % run_cells == 0 and (to % run_cells == 0 or to == width)
}

// Whether each range has some columns and starts after the one before it, so none is swept twice.
pub spec fn are_in_order(ranges: [(Size, Size)]) -> Bool {
  every i, range in ranges { range.0 < range.1 and (i == 0 or ranges[i - 1].1 <= range.0) }
}

pub spec fn has_column(ranges: [(Size, Size)], x: Int) -> Bool {
  any range in ranges { range.0 <= x < range.1 }
}

type Plan {
  width: Size,
  height: Size,
  band_rows: Size,
  scale: Scale,
  // The search gives up unless each cell in every 32nd row is nearer than this to a mark, which is
  // when its key is below the limit.
  length: ProofOnly<Int>,
  limit: Key,
  // No candidate is tried from more rows away than this.
  horizon: Size,
  // The keys' parts for each offset in rows, from `-horizon` to `horizon`.
  downs: List<Key>,
}
  claim @width == @scale.grid.width and @height == @scale.grid.height
  claim 0 < @band_rows <= max_band_rows and @band_rows % long_step == 0
  claim @length > 0 and @limit == keys.lowest_key(@length)
  claim @length + long_step / 2 * @scale.grid.spacing_y <= @scale.columns * @scale.grid.spacing_x
  claim slack < @scale.rows and @length <= (@scale.rows - slack) * @scale.grid.spacing_y
  claim @horizon == min(@scale.rows, @height + slack) and @downs.size == 2 * @horizon + 1
  claim every i, part in @downs { part == @scale.down_part(i - @horizon) }

// A cell is within a long step of the rows that narrow its search, and rows are tried a block at a
// time.
const slack = long_step + block_rows

// When the columns are more than this many times as far apart as the rows, a strip's answers have
// too few rows in common, and the envelopes are quicker.
const max_stretch = 24

// Returns none if the spacings don't suit a search.
fn Plan.of(grid: Grid) -> Plan? {
  proved require grid.height > 0
  claim if result is some(plan) { plan.scale.grid == grid }
  claim never panics

  scale = try Scale.of(grid)
  if grid.spacing_x > max_stretch * grid.spacing_y { return none }

  // A cell is within half a long step of a row that met the limit, so its own mark is nearer than
  // any whose columns were cut short.
  length = min(
    Int(scale.columns * grid.spacing_x) - long_step / 2 * Int(grid.spacing_y),
    (scale.rows - slack) * Int(grid.spacing_y),
  )

  if length <= 0 { return none }
  horizon = min(scale.rows, Int(grid.height) + slack)
  Plan {
    width: grid.width,
    height: grid.height,
    band_rows: min(Int(grid.height).ceil_div(bands_wanted).round_up(long_step), max_band_rows),
    scale,
    length: proof_only(length),
    limit: keys.lowest_at(u32(length)),
    horizon,
    downs: List.filled_by(2 * horizon + 1, i => scale.down(i - horizon)),
  }
}

type Band {
  top: Size,
  rows: Size,
  // The current strip's candidates, as the keys' parts for the columns. They're indexed from
  // `first_row`, and are worked out as the search reaches them.
  first_row: Size,
  offers: List<Keys>,
  // The answers for each of the tile's strips in turn, in `strip_size` rows.
  strip_size: Size,
  found: List<Keys>,
}

fn Band.new(plan: Plan, top: Size) -> Band {
  proved require top < plan.height and top % long_step == 0
  claim result.top == top and result.suits(plan)
  claim never panics

  rows = min(plan.band_rows, plan.height - top)
  first_row = max(top - plan.horizon, 0).round_down(block_rows)
  end_row = min(top + plan.band_rows + plan.horizon, plan.height).round_up(block_rows)
  strip_size = rows.round_up(short_step) + 1
  Band {
    top,
    rows,
    first_row,
    offers: List.filled(end_row - first_row, [u32(0); lanes]),
    strip_size,
    found: List.filled(min(plan.width, tile_columns).ceil_div(lanes) * strip_size, [u32(0); lanes]),
  }
}

// Returns false if some cell of the tile is too far from every mark.
fn Band.search_tile(edit self, plan: Plan, runs: Runs, left: Size) -> Bool {
  proved require plan.scale.grid == runs.marks.grid
    and @suits(plan)
    and left < plan.width
    and left % tile_columns == 0
  spec strips = min(plan.width - left, tile_columns).ceil_div(lanes)
  claim @suits(plan) and if result { @has_keys(plan.scale, runs.marks, left, strips) }
  claim never panics

  for number in 0..min(plan.width - left, tile_columns).ceil_div(lanes) {
    invariant @suits(plan) and @has_keys(plan.scale, runs.marks, left, number)

    strip = Strip { left: left + number * lanes, top: @top, first_row: @first_row }
    spec before = self
    proof row_is_stored(@strip_size, min(plan.width, tile_columns).ceil_div(lanes), number)
    if not strip.search(plan, runs, edit @offers, edit @found.chunk(number, @strip_size)) {
      return false
    }

    proof adds_strip(strip.goal(plan, runs), before, self, left, number)
  }

  true
}

type Strip { left: Size, top: Size, first_row: Size }

// Finds the keys for the rows from `top` on. Past the grid's edges, it goes on as if there were
// more cells with no marks.
simd fn Strip.search(
  self,
  plan: Plan,
  runs: Runs,
  edit offers: [Keys],
  edit found: [Keys],
) -> Bool {
  spec goal = @goal(plan, runs)
  proved require goal.is_valid() and goal.has_window(offers.size, found.size)
  claim if result {
    every i, row in found { goal.are_found(goal.top + i, row) }
  }

  claim never panics

  simd512.enable()

  // Rows are counted from `first_row` here. Those up to `end` have their offers, from as far up as
  // any later search looks.
  top = @top - @first_row
  var end = Size(top)
  var best = [u32.max_value(); lanes]
  if not @search_around(plan, runs, edit offers, edit end, edit best) { return false }
  found[0] = best
  proof anchors_are_found(goal, top, best)

  for done in 0..found.size - 1 by long_step {
    invariant goal.can_go_on(top + done, best, offers, end)
    invariant every i in 0..done + 1 { goal.are_found(top + i, found[i]) }

    upper = top + done
    lower = upper + min(long_step, found.size - 1 - done)
    from = upper + least_rows_down(best)
    spec above = best
    proof rows_down_are_winners(goal, upper, best)

    // The next full search starts where the last one's answers do.
    if not @search_down(
      plan,
      runs,
      from,
      lower,
      edit offers,
      edit end,
      edit best,
      proof_only(upper),
    ) {
      return false
    }

    found[lower - top] = best
    proof {
      anchors_are_found(goal, lower, best)
      rows_down_are_winners(goal, lower, best)
    }

    to = lower + most_rows_down(best) + 1
    proof brackets(goal, upper, lower, from, to)
    search_between(plan, offers, upper, from, to, edit found[done..lower - top], proof_only(goal))
  }

  true
}

// The first row's search goes up and down, until no row that's left could win.
inline fn Strip.search_around(
  self,
  plan: Plan,
  runs: Runs,
  edit offers: [Keys],
  edit end: Size,
  edit best: Keys,
) -> Bool {
  spec goal = @goal(plan, runs)
  proved require goal.is_valid() and goal.has_window(offers.size, 1)
  proved require end == goal.top and every key in best { key == u32.max_value() }
  claim if result { goal.can_go_on(goal.top, best, offers, end) }
  claim never panics

  (horizon, downs) = (plan.horizon, plan.downs[..])
  top = end
  var start = top
  loop {
    invariant 0 <= start <= top <= end <= offers.size
      and start % block_rows == 0
      and end % block_rows == 0
    invariant top - start < horizon and end - top < horizon
    invariant goal.has_offers(offers, start, end) and goal.are_lowest(top, start, end, best)
    decreases start + offers.size - end

    looks_up = start > 0 and any_above(best, downs[horizon + start - 1 - top])
    looks_down = end < offers.size and any_above(best, downs[horizon + end - top])
    if not looks_up and not looks_down { break }
    if max(top - start, end - top) + block_rows >= horizon { return false }
    if looks_up {
      start -= block_rows
      @offer_block(plan.scale, runs, start, edit offers, proof_only(goal))
      spec before = best
      best = lowest_in_block(best, offers[start..], downs[horizon + start - top..])
      proof adds_block(goal, offers, top, start + block_rows, end, start, before, best)
    }

    if looks_down {
      @offer_block(plan.scale, runs, end, edit offers, proof_only(goal))
      spec before = best
      best = lowest_in_block(best, offers[end..], downs[horizon + end - top..])
      proof adds_block(goal, offers, top, start, end, end, before, best)
      end += block_rows
    }
  }

  if any_above(best, plan.limit - 1) { return false }
  prove every k in 0..lanes {
    goal.is_anchor(k, top, best[k]) and start <= goal.winner(k, top) < end
  } by {
    finds_anchor(goal, k, offers.size, top, start, end, best[k])
  }

  true
}

// Searches in full for row `lower`, from row `from` down until no row that's left could win.
inline fn Strip.search_down(
  self,
  plan: Plan,
  runs: Runs,
  from: Int,
  lower: Size,
  edit offers: [Keys],
  edit end: Size,
  edit best: Keys,
  upper: ProofOnly<Int>,
) -> Bool {
  spec goal = @goal(plan, runs)
  proved require goal.is_valid() and goal.has_window(offers.size, lower - goal.top + 1)
  proved require goal.top <= upper < lower <= upper + long_step
    and goal.can_go_on(upper, best, offers, end)
  proved require goal.is_first_winner(upper, from)
  claim if result {
    goal.can_go_on(lower, best, offers, end) and goal.has_offers(offers, from, end)
  }

  claim never panics

  (horizon, downs) = (plan.horizon, plan.downs[..])
  spec first = block_start(from)
  prove 0 <= first < end
    and goal.has_offers(offers, first, end)
    and lower - horizon <= first < lower + horizon - block_rows
  prove every k in 0..lanes { from <= goal.winner(k, lower) } by {
    winners_descend(goal, k, upper, lower)
  }

  best = [u32.max_value(); lanes]
  var row = from.round_down(block_rows)
  while row < offers.size and (row <= lower or any_above(best, downs[horizon + row - lower])) {
    invariant first <= row <= end <= offers.size and row % block_rows == 0 and end % block_rows == 0
    invariant row - lower < horizon
    invariant goal.has_offers(offers, first, end) and goal.are_lowest(lower, first, row, best)

    if row - lower + block_rows >= horizon { return false }
    if row == end {
      @offer_block(plan.scale, runs, end, edit offers, proof_only(goal))
      end += block_rows
    }

    spec before = best
    best = lowest_in_block(best, offers[row..], downs[horizon + row - lower..])
    proof adds_block(goal, offers, lower, first, row, row, before, best)
    row += block_rows
  }

  if any_above(best, plan.limit - 1) { return false }
  prove every k in 0..lanes {
    goal.is_anchor(k, lower, best[k]) and first <= goal.winner(k, lower) < row
  } by {
    finds_anchor(goal, k, offers.size, lower, first, row, best[k])
  }

  true
}

// Finds the keys between two rows that were searched in full, whose answers are all in the rows
// from `from` up to `to`. `found` starts with row `upper`, and stops just before the other.
inline fn search_between(
  plan: Plan,
  offers: [Keys],
  upper: Size,
  from: Int,
  to: Int,
  edit found: [Keys],
  goal: ProofOnly<Search>,
) {
  spec lower = upper + (old found).size
  proved require identical(goal.plan, plan)
    and goal.is_valid()
    and goal.has_offers(offers, from, to)
  proved require 0 < found.size <= long_step
    and found.size % short_step == 0
    and goal.are_found(upper, found[0])
  proved require goal.are_anchors(upper, lower) and goal.has_winners(upper, lower, from, to)
  proved require upper + long_step - plan.horizon
    <= from
    < to
    <= min(upper + plan.horizon, goal.bottom())
  claim every i, row in found { goal.are_found(upper + i, row) }
  claim never panics

  (horizon, downs) = (plan.horizon, plan.downs[..])
  steps = found.size / short_step
  var ends = [(from, to); 5]
  middles = lowest_between<3>(
    offers[from..to],
    downs[horizon + from - upper - 3 * short_step..],
    short_step,
  )
  for i in 0..3 {
    invariant every j in 0..5 { from <= ends[j].0 and ends[j].1 <= to }
    invariant every j in 0..steps {
      goal.starts_by(upper + j * short_step, ends[j].0)
        and goal.ends_by(upper + (j + 1) * short_step, ends[j].1)
    }

    invariant every j in 0..min(i + 1, steps) {
      goal.are_found(upper + j * short_step, found[j * short_step])
    }

    y = upper + (i + 1) * short_step
    if i + 1 < steps {
      proof finds_between(
        goal,
        offers,
        upper,
        lower,
        y,
        from,
        to,
        horizon + from - upper - 3 * short_step,
        (2 - i) * short_step,
        middles[i],
      )
      proof rows_down_are_winners(goal, y, middles[i])
      found[y - upper] = middles[i]
      ends[i].1 = y + most_rows_down(middles[i]) + 1
      ends[i + 1].0 = y + least_rows_down(middles[i])
    }
  }

  for i in 0..steps {
    invariant every j in 0..steps {
      goal.are_found(upper + j * short_step, found[j * short_step])
    }

    invariant every j in 0..i * short_step { goal.are_found(upper + j, found[j]) }

    y = upper + i * short_step
    (first, last) = ends[i]
    proof brackets(goal, y, y + short_step, first, last)
    rest = lowest_between<7>(offers[first..last], downs[horizon + first - y - 7..], 1)
    prove every r in 0..7 { goal.are_found(y + 1 + r, rest[r]) } by {
      finds_between(
        goal,
        offers,
        upper,
        lower,
        y + 1 + r,
        first,
        last,
        horizon + first - y - 7,
        6 - r,
        rest[r],
      )
    }

    edit between = found[y - upper + 1..y - upper + 8]
    for r in 0..7 { between[r] = rest[r] }
  }
}

inline fn Strip.offer_block(
  self,
  scale: Scale,
  runs: Runs,
  row: Size,
  edit offers: [Keys],
  goal: ProofOnly<Search>,
) {
  proved require identical(goal, @goal(goal.plan, runs))
    and identical(goal.plan.scale, scale)
    and goal.is_valid()
  proved require row % block_rows == 0 and row + block_rows <= min(offers.size, goal.bottom())
  claim goal.has_offers(offers, row, row + block_rows)
  claim every other, keys_now in offers {
    row <= other < row + block_rows or keys_now == (old offers)[other]
  }

  claim never panics

  block = runs.block_at(@left, @first_row + row)
  first = u32(@left % run_cells)
  edit rows = offers[row..row + block_rows]
  prove every i in 0..block_rows {
    every k in 0..lanes {
      scale.across(block[i], first +% u32(k)) == goal.offer(k, row + i)
    }
  } by {
    run_gives_offer(goal, k, row + i)
  }

  // Most blocks are all floor, and their offers take half the work.
  var marks: u32 = 0
  for run in block { marks |= run.marks }
  if marks == 0 {
    for i in 0..block_rows {
      invariant every j in 0..i {
        every k in 0..lanes { rows[j][k] == goal.offer(k, row + j) }
      }

      run = Run { ..block[i], marks: 0 }
      prove run == block[i]
      for k in 0..lanes { rows[i][k] = scale.across(run, first +% u32(k)) }
    }

    return
  }

  for i in 0..block_rows {
    invariant every j in 0..i {
      every k in 0..lanes { rows[j][k] == goal.offer(k, row + j) }
    }

    run = block[i]
    for k in 0..lanes { rows[i][k] = scale.across(run, first +% u32(k)) }
  }
}

inline fn any_above(row: Keys, bound: Key) -> Bool {
  claim result == any key in row { key > bound }

  masks.bitmask_x16(k => row[k] > bound) != 0
}

inline fn least_rows_down(row: Keys) -> Int {
  claim (every key in row { result <= keys.rows_down(key) })
    and any key in row { result == keys.rows_down(key) }

  var least = i32.max_value()
  for k in 0..lanes { least = min(least, keys.rows_down(row[k])) }
  least
}

inline fn most_rows_down(row: Keys) -> Int {
  claim (every key in row { result >= keys.rows_down(key) })
    and any key in row { result == keys.rows_down(key) }

  var most = i32.min_value()
  for k in 0..lanes { most = max(most, keys.rows_down(row[k])) }
  most
}

// The lowest of `best` and the keys from a block of rows.
inline fn lowest_in_block(best: Keys, offers: [Keys], downs: [Key]) -> Keys {
  claim every k in 0..lanes {
    result[k] == min(best[k], lowest_sum(offers, downs, 0, k, block_rows))
  }

  (rows, parts) = (offers[..block_rows], downs[..block_rows])
  var lowest = best
  for i in 0..block_rows {
    for k in 0..lanes { lowest[k] = min(lowest[k], rows[i][k] +% parts[i]) }
  }

  lowest
}

// The lowest keys for n rows that are `step` apart. `downs` starts with the part for the first
// offer as the last of those rows sees it.
inline fn lowest_between<n>(offers: [Keys], downs: [Key], step: Size) -> [Keys; n] {
  claim every r in 0..n {
    are_lowest_sums(offers, downs, (n - 1 - r) * step, offers.size, result[r])
  }

  parts = downs[..offers.size + (n - 1) * step]
  var lowest = [[u32.max_value(); lanes]; n]
  for i, offer in offers {
    invariant every r in 0..n {
      are_lowest_sums(offers, downs, (n - 1 - r) * step, i, lowest[r])
    }

    for r in 0..n {
      invariant every j in 0..n {
        are_lowest_sums(offers, downs, (n - 1 - j) * step, if j < r { i + 1 } else { i }, lowest[j])
      }

      part = parts[i + (n - 1 - r) * step]
      for k in 0..lanes { lowest[r][k] = min(lowest[r][k], offer[k] +% part) }
    }
  }

  lowest
}

simd fn Band.store_tile(
  self,
  plan: Plan,
  left: Size,
  edit squared: [u32],
  edit nearest: [u32],
  marks: ProofOnly<Marks>,
) {
  require squared.size == nearest.size
  proved require plan.scale.grid == marks.grid
    and @suits(plan)
    and left < plan.width
    and squared.size == @rows * plan.width
  proved require @has_keys(
    plan.scale,
    marks,
    left,
    min(plan.width - left, tile_columns).ceil_div(lanes),
  )
  claim every cell in 0..squared.size {
    if left <= cell % marks.grid.width < left + tile_columns {
      marks.is_answer_at(@top * plan.width + cell, squared[cell], nearest[cell])
    }
  }

  claim marks.keeps_others(left, left + tile_columns, old squared, squared)
  claim marks.keeps_others(left, left + tile_columns, old nearest, nearest)
  claim never panics

  simd512.enable()
  width = plan.width
  columns = min(width - left, tile_columns)
  for y in 0..@rows {
    invariant every cell in 0..y * width {
      if left <= cell % width < left + tile_columns {
        marks.is_answer_at(@top * width + cell, squared[cell], nearest[cell])
      }
    }

    proof {
      row_is_stored(width, @rows, y)
      index_fits(marks, left, @top + y)
    }

    at = y * width + left
    @store_row(
      plan,
      y,
      u32(@top * width + at),
      edit squared[at..at + columns],
      edit nearest[at..at + columns],
    )
    prove every cell in at..at + columns {
      marks.is_answer_at(@top * width + cell, squared[cell], nearest[cell])
    } by {
      key_is_answer(self, plan.scale, marks, left, cell - at, y, squared[cell], nearest[cell])
    }
  }
}

inline fn Band.store_row(
  self,
  plan: Plan,
  y: Size,
  first_cell: u32,
  edit squared: [u32],
  edit nearest: [u32],
) {
  proved require @suits(plan)
    and y < @rows
    and nearest.size == squared.size
    and squared.size <= min(plan.width, tile_columns)
  claim every x in 0..squared.size {
    @is_stored(plan.scale, first_cell, x, y, squared[x], nearest[x])
  }

  claim never panics

  (scale, width, strip_size, columns) = (plan.scale, plan.width, @strip_size, squared.size)
  for strip in 0..columns / lanes {
    invariant every x in 0..strip * lanes {
      @is_stored(scale, first_cell, x, y, squared[x], nearest[x])
    }

    x = strip * lanes
    squared.prefetch(x + width)
    nearest.prefetch(x + width)
    row = @found[strip * strip_size + y]
    for k in 0..lanes { squared[x + k] = keys.squared_distance(row[k]) }
    for k in 0..lanes {
      nearest[x + k] = scale.nearest(row[k], first_cell +% u32.wrap(x) +% u32(k))
    }
  }

  x = columns / lanes * lanes
  if x == columns { return }
  row = @found[x / lanes * strip_size + y]
  var distances = [u32(0); lanes], cells = [u32(0); lanes]
  for k in 0..lanes { distances[k] = keys.squared_distance(row[k]) }
  for k in 0..lanes {
    cells[k] = scale.nearest(row[k], first_cell +% u32.wrap(x) +% u32(k))
  }

  squared[x..].copy_from(distances[..columns - x])
  nearest[x..].copy_from(cells[..columns - x])
  prove every each in x..columns {
    @is_stored(scale, first_cell, each, y, squared[each], nearest[each])
  } by {
    is_lane_stored(self, scale, first_cell, x / lanes, each - x, y, squared[each], nearest[each])
  }
}
