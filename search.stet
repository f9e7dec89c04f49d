// The column sweep for cells that have a mark fairly near, as nearly all do on a game's map.
//
// Each row offers a column one candidate: the mark that's nearest within that row. Going down a
// column, the row that wins never moves up. So once two rows have their answers, those between them
// only need to try the rows between those answers. Every 32nd row is searched in full, which
// narrows the search for every 8th, and those narrow it for the rest.
//
// A strip of columns is searched at once, with a column in each lane. No search goes further than a
// key can describe, so the time is linear. Columns that need more are left to columns.stet.

import masks
import parallel
import cpu/simd512
import ./grid { Grid }
import ./keys { Key, Scale }
import ./runs { Block, Run, Runs, block_rows, run_cells }

const lanes = 16

type Keys = [Key; lanes]

const long_step = 32
const short_step = 8

// Each thread takes a band of rows, and goes along it a tile at a time. A tile's keys stay in the
// cache until they're written out row by row, which is far quicker than writing down a strip.
const tile_columns = 512
const max_band_rows = 128

// A short grid has shorter bands, so that there are enough to share out.
const bands_wanted = 10

// Writes each cell's squared distance and nearest marked cell. It returns the start and end of each
// range of columns in which it gave up.
pub fn sweep(
  grid: Grid,
  runs: Runs,
  edit squared: [u32],
  edit nearest: [u32],
) -> List<(Size, Size)> {
  claim every range in result { is_range(grid.width, range.0, range.1) }

  width = Size(grid.width)
  tiles = width.ceil_div(tile_columns)
  plan = Plan.of(grid) else return [(0, width)]
  band_rows = plan.band_rows
  bands = Int(grid.height).ceil_div(band_rows)
  var is_done = List.filled(bands * tiles, false)
  parallel.each_index(bands, number => {
    edit band_squared = squared.chunk_up_to(number, band_rows * width)
    edit band_nearest = nearest.chunk_up_to(number, band_rows * width)
    var band = Band.new(plan, number * band_rows)
    for tile, edit done in is_done.chunk(number, tiles) {
      left = tile * tile_columns
      done = band.search_tile(plan, runs, left)
      if done {
        band.store_tile(plan, left, edit band_squared, edit band_nearest)
      }
    }
  })

  var unfinished = List<(Size, Size)>()
  for tile in 0..tiles {
    invariant every range in unfinished { is_range(width, range.0, range.1) }

    if is_done.chunks(tiles).all(band => band[tile]) { continue }
    (from, to) = (tile * tile_columns, min((tile + 1) * tile_columns, width))
    if edit unfinished.last() is some(last) and last.1 == from {
      last.1 = to
    } else {
      unfinished.push((from, to))
    }
  }

  unfinished
}

// Whether these columns are whole runs, but for the grid's last.
pub spec fn is_range(width: Int, from: Int, to: Int) -> Bool {
  from <= to <= width and from % run_cells == 0 and (to % run_cells == 0 or to == width)
}

type Plan {
  width: Size,
  height: Size,
  band_rows: Size,
  scale: Scale,
  // The search gives up unless each key in every 32nd row is below this.
  limit: Key,
  // No candidate is tried from more rows away than this.
  reach: Size,
  // The keys' parts for each offset in rows, from `-reach` to `reach`.
  downs: List<Key>,
}

// When the columns are more than this many times as far apart as the rows, a strip's answers have
// too few rows in common, and the envelopes are quicker.
const max_stretch = 24

// Returns none if the spacings don't suit a search.
fn Plan.of(grid: Grid) -> Plan? {
  scale = try Scale.of(grid)
  if grid.spacing_x > max_stretch * grid.spacing_y { return none }

  // A cell is within half a long step of a row that met the limit, so its own mark is nearer than
  // any whose columns were cut short. It's within a whole one of the rows that narrow its search,
  // and rows are tried a block at a time.
  slack = long_step + block_rows
  length = min(
    Int(scale.columns * grid.spacing_x) - long_step / 2 * Int(grid.spacing_y),
    (scale.rows - slack) * Int(grid.spacing_y),
  )

  if length <= 0 { return none }
  reach = min(scale.rows, Int(grid.height) + slack)
  Plan {
    width: grid.width,
    height: grid.height,
    band_rows: min(Int(grid.height).ceil_div(bands_wanted).round_up(long_step), max_band_rows),
    scale,
    limit: keys.lowest_at(u32(length)),
    reach,
    downs: List.filled_by(2 * reach + 1, i => scale.down(i - reach)),
  }
}

type Band {
  top: Size,
  rows: Size,
  // The current strip's candidates, as the keys' parts for the columns. They're indexed from
  // `first_row`, and are worked out as the search reaches them.
  first_row: Size,
  offers: List<Keys>,
  // The answers for each of the tile's strips in turn, in `strip_size` rows.
  strip_size: Size,
  found: List<Keys>,
}

fn Band.new(plan: Plan, top: Size) -> Band {
  rows = min(plan.band_rows, plan.height - top)
  first_row = max(top - plan.reach, 0).round_down(block_rows)
  end_row = min(top + plan.band_rows + plan.reach, plan.height).round_up(block_rows)
  strip_size = rows.round_up(short_step) + 1
  Band {
    top,
    rows,
    first_row,
    offers: List.filled(end_row - first_row, [u32(0); lanes]),
    strip_size,
    found: List.filled(min(plan.width, tile_columns).ceil_div(lanes) * strip_size, [u32(0); lanes]),
  }
}

// Returns false if some cell of the tile is too far from every mark.
fn Band.search_tile(edit self, plan: Plan, runs: Runs, left: Size) -> Bool {
  for number in 0..min(plan.width - left, tile_columns).ceil_div(lanes) {
    strip = Strip { left: left + number * lanes, top: @top, first_row: @first_row }
    if not strip.search(plan, runs, edit @offers, edit @found.chunk(number, @strip_size)) {
      return false
    }
  }

  true
}

type Strip { left: Size, top: Size, first_row: Size }

// Finds the keys for the rows from `top` on. Past the grid's edges, it goes on as if there were
// more cells with no marks.
simd fn Strip.search(
  self,
  plan: Plan,
  runs: Runs,
  edit offers: [Keys],
  edit found: [Keys],
) -> Bool {
  simd512.enable()
  (scale, reach, limit) = (plan.scale, plan.reach, plan.limit)
  downs = plan.downs[..]

  // Rows are counted from `first_row` here. Those from `start` up to `end` have their offers.
  top = @top - @first_row
  var start = top, end = top

  // The first row's search spreads both ways, until no row that's left could win.
  var best = [u32.max_value(); lanes]
  loop {
    looks_up = start > 0 and any_above(best, downs[reach + start - 1 - top])
    looks_down = end < offers.size and any_above(best, downs[reach + end - top])
    if not looks_up and not looks_down { break }
    if max(top - start, end - top) + block_rows >= reach { return false }
    if looks_up {
      start -= block_rows
      @offer_block(scale, runs, start, edit offers)
      best = lowest_in_block(best, offers[start..], downs[reach + start - top..])
    }

    if looks_down {
      @offer_block(scale, runs, end, edit offers)
      best = lowest_in_block(best, offers[end..], downs[reach + end - top..])
      end += block_rows
    }
  }

  if any_above(best, limit - 1) { return false }
  found[0] = best

  for done in 0..found.size - 1 by long_step {
    upper = top + done
    lower = upper + min(long_step, found.size - 1 - done)
    from = upper + least_rows_down(best)

    // The next full search starts where the last one's answers do.
    best = [u32.max_value(); lanes]
    var row = from.round_down(block_rows)
    while row < offers.size and (row <= lower or any_above(best, downs[reach + row - lower])) {
      if row - lower + block_rows >= reach { return false }
      if row == end {
        @offer_block(scale, runs, end, edit offers)
        end += block_rows
      }

      best = lowest_in_block(best, offers[row..], downs[reach + row - lower..])
      row += block_rows
    }

    if any_above(best, limit - 1) { return false }
    found[lower - top] = best
    to = lower + most_rows_down(best) + 1

    steps = (lower - upper) / short_step
    var ends = [(from, to); 5]
    middles = lowest_between<3>(
      offers[from..to],
      downs[reach + from - upper - 3 * short_step..],
      short_step,
    )
    for i in 0..3 {
      y = upper + (i + 1) * short_step
      if i + 1 < steps {
        found[y - top] = middles[i]
        ends[i].1 = y + most_rows_down(middles[i]) + 1
        ends[i + 1].0 = y + least_rows_down(middles[i])
      }
    }

    for i in 0..steps {
      y = upper + i * short_step
      (first, last) = ends[i]
      rest = lowest_between<7>(offers[first..last], downs[reach + first - y - 7..], 1)
      edit between = found[y - top + 1..y - top + 8]
      for r in 0..7 { between[r] = rest[r] }
    }
  }

  true
}

inline fn Strip.offer_block(self, scale: Scale, runs: Runs, row: Size, edit offers: [Keys]) {
  block = runs.block_at(@left, @first_row + row)
  first = u32(@left % run_cells)
  edit rows = offers[row..row + block_rows]

  // Most blocks are all floor, and their offers take half the work.
  var marks: u32 = 0
  for run in block { marks |= run.marks }
  if marks == 0 {
    for i in 0..block_rows {
      run = Run { ..block[i], marks: 0 }
      for k in 0..lanes { rows[i][k] = scale.across(run, first +% u32(k)) }
    }

    return
  }

  for i in 0..block_rows {
    run = block[i]
    for k in 0..lanes { rows[i][k] = scale.across(run, first +% u32(k)) }
  }
}

inline fn any_above(row: Keys, bound: Key) -> Bool { masks.bitmask_x16(k => row[k] > bound) != 0 }

inline fn least_rows_down(row: Keys) -> Int {
  var least = i32.max_value()
  for k in 0..lanes { least = min(least, keys.rows_down(row[k])) }
  least
}

inline fn most_rows_down(row: Keys) -> Int {
  var most = i32.min_value()
  for k in 0..lanes { most = max(most, keys.rows_down(row[k])) }
  most
}

// The lowest of `best` and the keys from a block of rows.
inline fn lowest_in_block(best: Keys, offers: [Keys], downs: [Key]) -> Keys {
  (rows, parts) = (offers[..block_rows], downs[..block_rows])
  var lowest = best
  for i in 0..block_rows {
    for k in 0..lanes { lowest[k] = min(lowest[k], rows[i][k] +% parts[i]) }
  }

  lowest
}

// The lowest keys for n rows that are `step` apart. `downs` starts with the part for the first
// offer as the last of those rows sees it.
inline fn lowest_between<n>(offers: [Keys], downs: [Key], step: Size) -> [Keys; n] {
  parts = downs[..offers.size + (n - 1) * step]
  var lowest = [[u32.max_value(); lanes]; n]
  for i, offer in offers {
    for r in 0..n {
      part = parts[i + (n - 1 - r) * step]
      for k in 0..lanes { lowest[r][k] = min(lowest[r][k], offer[k] +% part) }
    }
  }

  lowest
}

simd fn Band.store_tile(self, plan: Plan, left: Size, edit squared: [u32], edit nearest: [u32]) {
  require squared.size == nearest.size

  simd512.enable()
  (scale, width, strip_size) = (plan.scale, plan.width, @strip_size)
  columns = min(width - left, tile_columns)
  for y in 0..@rows {
    at = y * width + left
    first_cell = u32(@top * width + at)
    edit squared_row = squared[at..at + columns]
    edit nearest_row = nearest[at..at + columns]
    for strip in 0..columns / lanes {
      x = strip * lanes
      squared_row.prefetch(x + width)
      nearest_row.prefetch(x + width)
      row = @found[strip * strip_size + y]
      for k in 0..lanes { squared_row[x + k] = keys.squared_distance(row[k]) }
      for k in 0..lanes {
        nearest_row[x + k] = scale.nearest(row[k], first_cell +% u32.wrap(x) +% u32(k))
      }
    }

    x = columns / lanes * lanes
    if x == columns { continue }
    row = @found[x / lanes * strip_size + y]
    var distances = [u32(0); lanes], cells = [u32(0); lanes]
    for k in 0..lanes { distances[k] = keys.squared_distance(row[k]) }
    for k in 0..lanes {
      cells[k] = scale.nearest(row[k], first_cell +% u32.wrap(x) +% u32(k))
    }

    squared_row[x..].copy_from(distances[..columns - x])
    nearest_row[x..].copy_from(cells[..columns - x])
  }
}
