// Traces the ridge that runs midway between walls.
//
// Most cells have nearly the same wall as their neighbors. A quick test in 16 bits passes over
// those, and leaves a few blocks of pairs to be judged in full.

part proofs/ridge

import masks
import parallel
import cpu/simd512
import ../bits { first_bits, store_word }
import ../grid {
  Grid, Length, Refusal, cell_is_on_grid, chunk_is_rows, is_wrong_size, offset_fits, row_is_stored,
  shorter_is_nearer, sides_are_short, squares_grow,
}
import ../packed { wrapped, wrapped_product }

// What the ridge is, given each cell's nearest wall.
pub spec data Ridge { grid: Grid, nearest: List<u32>, squared_min_gap: u64 }
  where grid.width > 0,
    grid.height > 0,
    not grid.overflows(),
    nearest.size == grid.width * grid.height

// Whether some cell is its own nearest, as a wall is.
pub spec fn has_wall(nearest: [u32]) -> Bool {
  any cell, found in nearest { found == cell }
}

// Whether no cell is nearer to another cell's wall than to its own. `measure` claims this.
pub spec fn are_measured(grid: Grid, nearest: [u32]) -> Bool {
  opaque
  every cell, own in nearest {
    own < nearest.size and every other in nearest {
      grid.squared_distance(cell, own) <= grid.squared_distance(cell, other)
    }
  }
}

spec fn Ridge.is_measured(self) -> Bool { are_measured(@grid, @nearest) }

spec fn Ridge.is_on_grid(self, x: Int, y: Int) -> Bool {
  0 <= x < @grid.width and 0 <= y < @grid.height
}

// The column and row of the wall that's nearest to (x, y).
spec fn Ridge.wall(self, x: Int, y: Int) -> (Int, Int) {
  opaque
  index = Int(@nearest.get(y * @grid.width + x) else 0)
  (index % @grid.width, index / @grid.width)
}

spec fn Ridge.passes_between(self, x: Int, y: Int, other_x: Int, other_y: Int) -> Bool {
  (own, other) = (@wall(x, y), @wall(other_x, other_y))
  (across, down) = (other.0 - own.0, other.1 - own.1)
  @is_on_grid(x, y)
    and @is_on_grid(other_x, other_y)
    and max(across.abs(), down.abs()) > 1
    and @grid.squared_offset(across, down) > @squared_min_gap
}

// How much nearer (x, y) is to its own wall than to the other cell's, in squared distance. That's
// in proportion to how far it is from the line midway between them.
spec fn Ridge.lead(self, x: Int, y: Int, other_x: Int, other_y: Int) -> Int {
  (own, other) = (@wall(x, y), @wall(other_x, other_y))
  @grid.squared_offset(other.0 - x, other.1 - y) - @grid.squared_offset(own.0 - x, own.1 - y)
}

// Whether the ridge passes between the two cells, and takes the first.
spec fn Ridge.takes(self, x: Int, y: Int, other_x: Int, other_y: Int) -> Bool {
  opaque

  claim if result { @is_on_grid(x, y) and @is_on_grid(other_x, other_y) }

  @passes_between(x, y, other_x, other_y)
    and (@lead(x, y, other_x, other_y), y, x) < (@lead(other_x, other_y, x, y), other_y, other_x)
}

spec fn Ridge.has(self, x: Int, y: Int) -> Bool {
  @takes(x, y, x - 1, y)
    or @takes(x, y, x + 1, y)
    or @takes(x, y, x, y - 1)
    or @takes(x, y, x, y + 1)
}

// No step gets from one wall's cells to a different wall's without touching the ridge, and each of
// its cells is within half a step of the line midway between two such walls. A cell's distance from
// that line is its lead over twice the walls' distance. The ridge may still be in several pieces.
pub proof fn runs_midway(goal: Ridge, x: Int, y: Int, other_x: Int, other_y: Int) {
  spec (own, other) = (goal.wall(x, y), goal.wall(other_x, other_y))
  spec squared_gap = goal.grid.squared_offset(other.0 - own.0, other.1 - own.1)
  spec squared_step = goal.grid.squared_offset(other_x - x, other_y - y)
  spec lead = goal.lead(x, y, other_x, other_y)

  require goal.is_measured(), (other_x - x).abs() + (other_y - y).abs() == 1

  claim if goal.passes_between(x, y, other_x, other_y) {
    goal.has(x, y) or goal.has(other_x, other_y)
  } by {
    takes_one(goal, x, y, other_x, other_y)
  }

  claim if goal.takes(x, y, other_x, other_y) { lead * lead <= squared_step * squared_gap } by {
    is_within_half_a_step(goal, x, y, other_x, other_y)
  }
}

// Writes 1 to `out` for each cell on the ridge, and 0 for the rest, given the nearest cells that
// `measure` wrote. It refuses them if no cell names itself, which catches those of
// `measure_signed`, but not every wrong input.
//
// The ridge passes between two cells that share a side if their nearest marked cells belong to
// different walls: they don't touch, even at a corner, and are more than `min_gap` apart. It takes
// whichever of the two is closer to midway, or the upper or left one of a tie. A larger `min_gap`
// prunes the branches that lead into corners, bumps and the steps of a slanted wall, and then
// narrow passages too.
export fn trace_ridge(grid: Grid, nearest: [u32], min_gap: Length, edit out: [u8]) fails Refusal {
  spec cells = grid.width * grid.height
  spec are_on_grid = nearest.all(cell => cell < cells)
  claim succeeds
    == (not grid.overflows()
      and nearest.size == cells
      and out.size == cells
      and are_on_grid
      and (cells == 0 or has_wall(nearest)))
  claim if fails { out == old out }
  claim if fails reason {
    if grid.overflows() {
      reason is :could_overflow
    } else if nearest.size != cells or out.size != cells {
      is_wrong_size(reason, cells, [nearest.size, out.size])
    } else if not are_on_grid {
      reason is :no_such_cell(index) and index >= cells and nearest.has(index)
    } else {
      reason is :no_cell_names_itself
    }
  }

  claim if succeeds and cells > 0 and are_measured(grid, nearest) {
    goal = Ridge { grid, nearest, squared_min_gap: min_gap.square() }
    every cell, mark in out { mark == Int(goal.has(cell % grid.width, cell / grid.width)) }
  }

  // Even indexes that weren't measured give a mask.
  claim if succeeds {
    every mark in out { mark <= 1 }
  }

  // It never runs through a wall, which is a cell that's its own nearest.
  claim if succeeds and are_measured(grid, nearest) {
    every cell, found in nearest { found != cell or out[cell] == 0 }
  }

  claim never panics
  claim terminates

  if not grid.is_measurable() { fail :could_overflow }
  grid.check_size(nearest.size)
  grid.check_size(out.size)
  if nearest.is_empty() { return }

  // The ridge is kept in bits until every index has been checked, so that `nearest` is read once.
  (width, height) = (Size(grid.width), Size(grid.height))
  stride = bytes_per_row(width)
  goal = ridge_of(grid, nearest, min_gap)
  judge = Judge.new(grid, min_gap.square_in_u32(), goal)
  band_rows = max(cells_per_band.ceil_div(width), min_band_rows)
  var ridge = List.filled(stride * height, u8(0))
  var highests = List.filled(height.ceil_div(band_rows), u32(0))
  var saw_wall = List.filled(highests.size, false)
  parallel.each_index(highests.size, band => {
    invariant every cell in 0..min(band * band_rows, height) * width {
      any other in 0..band { nearest[cell] <= highests[other] }
    }

    invariant every other in 0..band { highests[other] == 0 or nearest.has(highests[other]) }
    invariant every other in 0..band { not saw_wall[other] or has_wall(nearest) }
    invariant every cell in 0..min(band * band_rows, height) * width {
      nearest[cell] != cell or any other in 0..band { saw_wall[other] }
    }

    invariant goal.has_rows(ridge, 0, min(band * band_rows, height))

    proof band_is_stored(stride, height, band_rows, band)
    spec before = ridge
    edit rows = ridge.chunk_up_to(band, band_rows * stride)
    top = band * band_rows
    bottom = min(top + band_rows, height)
    (highests[band], saw_wall[band]) = judge.trace_band(nearest, top, bottom, edit rows)
    proof adds_band(goal, before, ridge, top, bottom)
  })

  highest = highests.max() else panic("a grid with cells has a band")
  if highest >= nearest.size { fail :no_such_cell(highest) }
  if not saw_wall.has(true) { fail :no_cell_names_itself }

  out.parallel_chunks(band_rows * width, (start, edit chunk) => {
    invariant every cell in 0..min(start, out.size) { out[cell] <= 1 }
    invariant if goal.is_measured() {
      every cell in 0..min(start, out.size) { out[cell] == goal.value(cell) }
    }

    proof chunk_is_rows(width, height, band_rows, start, chunk.size)

    // Without this, the proof takes a long search.
    prove chunk.size == chunk.size / width * width
    store_rows(ridge, width, start / width, chunk.size / width, edit chunk, goal)
  })

  prove every cell, found in nearest {
    if goal.is_measured() and found == cell { goal.value(cell) == 0 }
  } by {
    keeps_off_wall(goal, cell)
  }
}

// Each thread takes bands of at least this size, and also reads the row on each side of one.
const cells_per_band = 1 << 13
const min_band_rows = 24

// The processor's own prefetching stops at the end of each page.
const prefetch_cells = 1024

// How many pairs are judged in full at once.
const block = 16

fn bytes_per_row(width: Size) -> Size { width.ceil_div(64) * 8 }

// Whether some cell from `from` up to `to` names itself.
simd fn finds_wall(nearest: [u32], from: Size, to: Size) -> Bool {
  require from < to <= nearest.size <= 1 << 32
  claim result == any cell in from..to { nearest[cell] == cell }
  claim never panics

  simd512.enable()
  for cell in from..to {
    if nearest[cell] == u32(cell) { return true }
  }

  false
}

// A row's last word runs on into the next row, which is then written over it.
simd fn store_rows(
  ridge: [u8],
  width: Size,
  top: Size,
  rows: Size,
  edit out: [u8],
  goal: ProofOnly<Ridge>,
) {
  proved require width == goal.grid.width
    and top + rows <= goal.grid.height
    and out.size == rows * width
  proved require ridge.size == bytes_per_row(width) * goal.grid.height
  spec is_right = goal.is_measured() and goal.has_rows(ridge, 0, goal.grid.height)
  claim every mark in out { mark <= 1 }
  claim if is_right {
    every cell, mark in out { mark == goal.value(top * width + cell) }
  }

  claim never panics

  simd512.enable()
  for y in 0..rows {
    invariant every cell in 0..y * width { out[cell] <= 1 }
    invariant if is_right {
      every cell in 0..y * width { out[cell] == goal.value(top * width + cell) }
    }

    proof {
      row_is_stored(bytes_per_row(width), goal.grid.height, top + y)
      row_is_stored(width, goal.grid.height, top + y)
    }

    row = ridge.chunk(top + y, bytes_per_row(width))
    for i in 0..row.size / 8 {
      invariant every cell in 0..y * width + min(i * 64, width) { out[cell] <= 1 }
      invariant if is_right {
        every cell in 0..y * width + min(i * 64, width) {
          out[cell] == goal.value(top * width + cell)
        }
      }

      word = row.load_le64(i * 8)
      prove every k in 0..min(64, width - i * 64) {
        if is_right {
          Int(has_bit(word, k)) == goal.value((top + y) * width + i * 64 + k)
        }
      } by {
        loads_bits(row, i * 8, k)
        prove has_bit(word, k) == bit_at(ridge, (top + y) * bytes_per_row(width), i * 64 + k)
      }

      store_word(word, edit out, y * width + i * 64)
    }
  }
}

// Splits an index into its column and row. Multiplying is quicker than dividing, and is exact for
// any cell of a measurable grid. No side of one has over 65,536 cells.
type Splitter { width: u32, reciprocal: u32, shift: Int where 0 <= it < 32 }

fn Splitter.new(width: u32) -> Splitter {
  require width > 0
  claim result.width == width and result.is_valid()

  shift = width.bit_width() - 1
  Splitter { width, reciprocal: u32(((u64(1) << (32 + shift)) - 1) / u64(width)), shift }
}

inline fn Splitter.row(self, index: u32) -> u16 {
  u16.wrap(u32((u64(index +% 1) * u64(@reciprocal)) >> 32) >> @shift)
}

inline fn Splitter.column(self, index: u32, row: u16) -> u16 {
  u16.wrap(index) -% row *% u16.wrap(@width)
}

// A row of cells. Its lists run on past the grid's edge, with numbers that mean nothing.
type Line {
  // Where each cell's nearest wall is.
  columns: List<u16>,
  rows: List<u16>,
  // A bit for each cell that's on the ridge.
  ridge: List<u8>,
}

fn Line.new(width: Size) -> Line {
  claim result.has_size(width)

  Line {
    columns: List.filled(width.round_up(32) + 1, u16(0)),
    rows: List.filled(width.round_up(32) + 1, u16(0)),
    ridge: List.filled(bytes_per_row(width) + 2, u8(0)),
  }
}

// Loads the row that `indexes` starts with, and returns the highest of those that it read.
simd fn Line.load(edit self, splitter: Splitter, indexes: [u32]) -> u32 {
  require splitter.width <= indexes.size
  proved require splitter.width > 0 and @has_size(splitter.width)
  claim every x in 0..Int(splitter.width) { indexes[x] <= result }
  claim result == 0 or indexes.has(result)
  claim @has_size(splitter.width)
    and @has_walls(splitter, indexes)
    and every byte in @ridge { byte == 0 }
  claim never panics

  simd512.enable()
  size = min(Size(splitter.width).round_up(32), indexes.size)
  edit columns = @columns[..size]
  edit rows = @rows[..size]
  var highest = [u32(0); 32]
  for number in 0..size / 32 {
    invariant every x in 0..number * 32 { indexes[x] <= highest[x % 32] }
    invariant every x in 0..number * 32 { splitter.splits(indexes[x], columns[x], rows[x]) }

    at = number * 32
    indexes.prefetch(at + prefetch_cells)
    indexes.prefetch(at + prefetch_cells + 16)
    var row = [u16(0); 32]
    for k in 0..32 { highest[k] = max(highest[k], indexes[at + k]) }
    for k in 0..32 { row[k] = splitter.row(indexes[at + k]) }
    for k in 0..32 { rows[at + k] = row[k] }
    for k in 0..32 { columns[at + k] = splitter.column(indexes[at + k], row[k]) }
  }

  var result: u32 = 0
  for k in 0..32 {
    invariant every lane in 0..k { highest[lane] <= result }

    result = max(result, highest[k])
  }

  for x in size / 32 * 32..size {
    invariant every other in 0..x { indexes[other] <= result }

    result = max(result, indexes[x])
    rows[x] = splitter.row(indexes[x])
    columns[x] = splitter.column(indexes[x], rows[x])
  }

  // The last cell has no neighbor to its right, so it's given one with the same wall.
  width = Size(splitter.width)
  (@columns[width], @rows[width]) = (@columns[width - 1], @rows[width - 1])
  @ridge.fill(0)
  result
}

type Judge {
  grid: Grid,
  squared_min_gap: u32,
  // Two marked cells are the same wall if they're at most this many columns and rows apart.
  sure_columns: u16,
  sure_rows: u16,
  goal: ProofOnly<Ridge>,
}
  claim @grid == @goal.grid and @squared_min_gap == min(@goal.squared_min_gap, u32.max_value())
  claim @sure_columns <= min(1000, 65_536 - @grid.width)
    and @sure_rows <= min(1000, 65_536 - @grid.height)
  claim max(@sure_columns, @sure_rows) <= 1
    or @grid.squared_offset(@sure_columns, @sure_rows) <= @squared_min_gap

fn Judge.new(grid: Grid, squared_min_gap: u32, goal: ProofOnly<Ridge>) -> Judge {
  proved require grid == goal.grid and squared_min_gap == min(goal.squared_min_gap, u32.max_value())
  claim identical(result.goal, goal)
  claim never panics

  proof sides_are_short(grid)

  // This is about the largest box that fits within the gap.
  columns = min((squared_min_gap / 2).isqrt() / grid.spacing_x, 1000)
  rows = min(grid.rows_within(u64(squared_min_gap), columns), 1000)
  (across, down) = if columns >= 1 and rows >= 1 { (columns, rows) } else { (1, 1) }

  // On the very longest sides, a larger box would wrap around to the far end in 16 bits.
  sure_columns = u16(min(across, 65_536 - grid.width))
  sure_rows = u16(min(down, 65_536 - grid.height))
  proof shorter_is_nearer(grid, sure_columns, sure_rows, across, down)
  Judge { grid, squared_min_gap, sure_columns, sure_rows, goal }
}

// Writes the bits of the rows from `top` up to `bottom`, and returns the highest index that it
// read, and whether it came across a cell that names itself.
fn Judge.trace_band(
  self,
  nearest: [u32],
  top: Size,
  bottom: Size,
  edit ridge: [u8],
) -> (u32, Bool) {
  require nearest.size == @grid.width * @grid.height, top < bottom <= @grid.height
  proved require nearest == @goal.nearest
    and ridge.size == (bottom - top) * bytes_per_row(@grid.width)
  claim @goal.has_rows(ridge, top, bottom - top)
  claim never panics
  claim every cell in top * @grid.width..bottom * @grid.width { nearest[cell] <= result.0 }
  claim result.0 == 0 or nearest.has(result.0)
  claim if result.1 {
    has_wall(nearest)
  } else {
    every cell in top * @grid.width..bottom * @grid.width { nearest[cell] != cell }
  }

  width = Size(@grid.width)
  stride = bytes_per_row(width)
  splitter = Splitter.new(@grid.width)
  var above = Line.new(width), line = Line.new(width)
  var highest: u32 = 0
  prove nearest.size <= 1 << 32 by { sides_are_short(@grid) }

  // A measured cell always names a wall, so only other input has to be searched for one.
  first = nearest[top * width]
  var saw_wall = first < nearest.size and nearest[first] == first
  for y in max(top - 1, 0)..bottom + 1 {
    invariant every cell in top * width..min(y, bottom) * width { nearest[cell] <= highest }
    invariant if saw_wall {
      has_wall(nearest)
    } else {
      every cell in top * width..min(y, bottom) * width { nearest[cell] != cell }
    }

    invariant above.has_size(width)
      and line.has_size(width)
      and @goal.has_rows(ridge, top, y - 1 - top)
    invariant if max(top, 1) <= y <= @grid.height { @goal.has_line(above, y - 1) }
    invariant if top < y <= @grid.height { @goal.has_bits(above.ridge, y - 1, false) }

    if y < @grid.height {
      highest = max(highest, line.load(splitter, nearest[y * width..]))
      saw_wall = saw_wall or finds_wall(nearest, y * width, y * width + width)
      proof loads_line(@goal, splitter, line, y)
      @judge_row(u32(y), has_above: y >= max(top, 1), edit above, edit line)
    }

    if y > top {
      spec before = ridge
      ridge.chunk(y - 1 - top, stride).copy_from(above.ridge[..stride])
      proof adds_row(@goal, before, ridge, above.ridge, top, y - 1 - top)
    }

    swap(edit above, edit line)
  }

  (highest, saw_wall)
}

// The walls of the cells on one side of a row of pairs.
type Walls { columns: [u16], rows: [u16] }

// Judges each cell of row y with the one to its right, and with the one above it.
simd fn Judge.judge_row(self, y: u32, has_above: Bool, edit above: Line, edit line: Line) {
  proved require above.has_size(@grid.width) and line.has_size(@grid.width) and y < @grid.height
  proved require @goal.has_line(line, y) and (every byte in line.ridge { byte == 0 })
  proved require if has_above { y >= 1 and @goal.has_line(above, y - 1) }
  claim above.ridge.size == (old above).ridge.size and line.ridge.size == (old line).ridge.size
  claim if has_above or y == 0 { @goal.has_bits(line.ridge, y, false) }
  claim if has_above and @goal.has_bits(old above.ridge, y - 1, false) {
    @goal.has_bits(above.ridge, y - 1, true)
  }

  claim never panics

  simd512.enable()
  judge = self
  size = Size(@grid.width).round_up(32)
  own = Walls { columns: line.columns[..size], rows: line.rows[..size] }
  right = Walls { columns: line.columns[1..size + 1], rows: line.rows[1..size + 1] }
  upper = Walls { columns: above.columns[..size], rows: above.rows[..size] }
  prove if @goal.is_measured() { @goal.are_pairs(own, right, y, false) }
  prove if @goal.is_measured() and has_above { @goal.are_pairs(upper, own, y - 1, true) }

  edit ridge = line.ridge[..size / 8 + 2]
  edit upper_ridge = above.ridge[..size / 8]
  spec upper_before = upper_ridge

  var across = [u32(0); 32], down = [u32(0); 32]
  for left in 0..size by 1024 {
    invariant if @goal.is_measured() {
      every x in 0..Int(@grid.width) {
        bit_at(ridge, 0, x)
          == ((x < left and @goal.takes(x, y, x + 1, y))
            or (x <= left and @goal.takes(x, y, x - 1, y))
            or (has_above and x < left and @goal.takes(x, y, x, y - 1)))
      }
    }

    invariant if @goal.is_measured() and has_above {
      every x in 0..Int(@grid.width) {
        bit_at(upper_ridge, 0, x)
          == (bit_at(upper_before, 0, x) or (x < left and @goal.takes(x, y - 1, x, y)))
      }
    }

    runs = min(32, (size - left) / 32)
    for run in 0..runs {
      invariant judge.has_tested(own, right, left, run, across)
        and judge.has_tested(upper, own, left, run, down)

      across[run] = judge.surely_same(own, right, left + run * 32)
      down[run] = judge.surely_same(upper, own, left + run * 32)
    }

    doubtful = doubtful_blocks(across, runs)
    proof skips_no_ridge(judge, own, right, y, false, left, runs, across, doubtful)
    judge.judge_across(own, right, left, y, doubtful, edit ridge)
    if not has_above { continue }

    doubtful_down = doubtful_blocks(down, runs)
    proof skips_no_ridge(judge, upper, own, y - 1, true, left, runs, down, doubtful_down)
    judge.judge_down(upper, own, left, y - 1, doubtful_down, edit upper_ridge, edit ridge)
  }
}

// Judges in full the pairs side by side in the doubtful blocks, of the 64 from column `left` on.
// Looping over bits saves a branch for each block, which would often be guessed wrong.
inline fn Judge.judge_across(
  self,
  own: Walls,
  right: Walls,
  left: Size,
  y: u32,
  blocks: u64,
  edit ridge: [u8],
) {
  spec is_right = @goal.are_pairs(own, right, y, false)
  proved require own.has_size(@grid.width)
    and right.has_size(@grid.width)
    and ridge.size == own.columns.size / 8 + 2
  proved require are_blocks(blocks, left, own.columns.size)
  claim if is_right { @goal.adds_across(old ridge, ridge, y, left, blocks, 0) }
  claim never panics

  var doubtful = blocks
  while doubtful != 0 {
    invariant every bit in 0..64 {
      if has_bit(doubtful, bit) { has_bit(blocks, bit) }
    }

    invariant if is_right {
      @goal.adds_across(old ridge, ridge, y, left, blocks, doubtful)
    }

    spec (pending, before) = (doubtful, ridge)
    x = take_block(edit doubtful, left)
    (first, second) = @verdicts(own, right, x, y, is_down: false)
    add_block(edit ridge, x, first | (second <<% 1))
    spec halfway = ridge
    add_block(edit ridge, x + block, second >> (block - 1))
    proof if is_right {
      moves_right(before, halfway, ridge, x, first, second)
      by_columns(@goal, x, y, false, first, second)
      takes_one_block(left, blocks, pending, doubtful, x)
    }
  }
}

// The same for the pairs that have one cell in row y, and the other below it.
inline fn Judge.judge_down(
  self,
  upper: Walls,
  lower: Walls,
  left: Size,
  y: u32,
  blocks: u64,
  edit upper_ridge: [u8],
  edit ridge: [u8],
) {
  spec is_right = @goal.are_pairs(upper, lower, y, true)
  proved require upper.has_size(@grid.width)
    and lower.has_size(@grid.width)
    and are_blocks(blocks, left, upper.columns.size)
  proved require min(upper_ridge.size, ridge.size) >= upper.columns.size / 8
  claim if is_right {
    @goal.adds_down(old upper_ridge, upper_ridge, y, y + 1, left, blocks, 0)
      and @goal.adds_down(old ridge, ridge, y + 1, y, left, blocks, 0)
  }

  claim never panics

  var doubtful = blocks
  while doubtful != 0 {
    invariant every bit in 0..64 {
      if has_bit(doubtful, bit) { has_bit(blocks, bit) }
    }

    invariant if is_right {
      @goal.adds_down(old upper_ridge, upper_ridge, y, y + 1, left, blocks, doubtful)
    }

    invariant if is_right {
      @goal.adds_down(old ridge, ridge, y + 1, y, left, blocks, doubtful)
    }

    spec pending = doubtful
    x = take_block(edit doubtful, left)
    (first, second) = @verdicts(upper, lower, x, y, is_down: true)
    add_block(edit upper_ridge, x, first)
    add_block(edit ridge, x, second)
    proof if is_right {
      by_columns(@goal, x, y, true, first, second)
      takes_one_block(left, blocks, pending, doubtful, x)
    }
  }
}

// A bit for each of 32 pairs whose walls are plainly the same one.
inline fn Judge.surely_same(self, firsts: Walls, seconds: Walls, at: Size) -> u32 {
  claim if firsts.has_size(@grid.width)
      and seconds.has_size(@grid.width)
      and at + 32 <= firsts.columns.size {
    every k in 0..32 {
      has_bit(result, k) == @is_surely_same(firsts, seconds, at + k)
    }
  }

  masks.bitmask_x32(k => {
    is_within(firsts.columns[at + k], seconds.columns[at + k], @sure_columns)
      & is_within(firsts.rows[at + k], seconds.rows[at + k], @sure_rows)
  })
}

// The difference wraps if it's negative, and adding `most` brings it back if it's small.
inline fn is_within(a: u16, b: u16, most: u16) -> Bool { b -% a +% most <= most +% most }

// A bit for each block that has a pair in doubt: the runs' first halves, and then their second.
inline fn doubtful_blocks(same: [u32; 32], runs: Size) -> u64 {
  claim every bit in 0..64 { has_bit(result, bit) == is_doubtful(same, runs, bit) }

  low = masks.bitmask_x32(k => same[k] & 0xffff != 0xffff)
  high = masks.bitmask_x32(k => same[k] >> 16 != 0xffff)
  in_use = first_bits(runs)
  (u64(low) & in_use) | ((u64(high) & in_use) <<% 32)
}

// Takes a block out of the doubtful ones, and returns its first column.
inline fn take_block(edit doubtful: u64, left: Size) -> Size {
  spec taken = masks.first_set_bit(old doubtful)
  claim result == block_column(left, taken) and doubtful == masks.clear_first_set_bit(old doubtful)

  bit = masks.first_set_bit(doubtful)
  doubtful = masks.clear_first_set_bit(doubtful)
  left + bit % 32 * 32 + bit / 32 * block
}

inline fn add_block(edit ridge: [u8], x: Size, cells: u16) {
  proved require x % 8 == 0 and x / 8 + 2 <= ridge.size
  claim is_added(old ridge, ridge, x, cells)

  ridge.store_le16(x / 8, ridge.load_le16(x / 8) | cells)
}

// For the block of pairs whose first cells start at (x, y), a bit for each first cell that's on the
// ridge, and likewise for the second cells.
//
// A product wraps if it's negative, but each total fits in a u32 on a measurable grid, so it comes
// out exact.
inline fn Judge.verdicts(
  self,
  firsts: Walls,
  seconds: Walls,
  x: Size,
  y: u32,
  is_down: Bool,
) -> (u16, u16) {
  claim if @goal.are_pairs(firsts, seconds, y, is_down) {
    @goal.are_verdicts(x, y, is_down, result.0, result.1)
  }

  (ax, ay) = (widened(firsts.columns, x), widened(firsts.rows, x))
  (bx, by) = (widened(seconds.columns, x), widened(seconds.rows, x))
  (column_cost, row_cost) = (@grid.spacing_x *% @grid.spacing_x, @grid.spacing_y *% @grid.spacing_y)
  var dx = [u32(0); block], dy = [u32(0); block], across = [u32(0); block], down = [u32(0); block]
  var lead = [u32(0); block]
  for k in 0..block {
    invariant every j in 0..k { dx[j] == bx[j] -% ax[j] and dy[j] == by[j] -% ay[j] }
    invariant every j in 0..k { across[j] == wrapped_step(ax[j], bx[j], @grid.spacing_x) }
    invariant every j in 0..k { down[j] == wrapped_step(ay[j], by[j], @grid.spacing_y) }
    invariant every j in 0..k {
      lead[j] == wrapped_lead(@grid, x + j, y, ax[j], ay[j], bx[j], by[j])
    }

    (dx[k], dy[k]) = (bx[k] -% ax[k], by[k] -% ay[k])
    (across[k], down[k]) = (dx[k] *% column_cost, dy[k] *% row_cost)
    lead[k] = across[k] *% (ax[k] +% bx[k] -% (u32.wrap(2 * x) +% u32(2 * k)))
      +% down[k] *% (ay[k] +% by[k] -% 2 *% y)
  }

  limit = @squared_min_gap
  different = masks.bitmask_x16(k => {
    (max(dx[k] +% 1, dy[k] +% 1) > 2) & (across[k] *% dx[k] +% down[k] *% dy[k] > limit)
  })

  step = if is_down { down } else { across }
  first_is_closer = masks.bitmask_x16(k => lead[k] <= step[k] +% step[k] -% lead[k])
  spec is_right = @goal.are_pairs(firsts, seconds, y, is_down)
  prove every k in 0..block {
    if is_right and x + k < @grid.width {
      @goal.is_verdict(x + k, y, is_down, has_bit(different, k), has_bit(first_is_closer, k))
    }
  } by {
    judges_pair(self, x + k, y, is_down, ax[k], ay[k], bx[k], by[k])
  }

  (different & first_is_closer, different & ~first_is_closer)
}

inline fn widened(numbers: [u16], at: Size) -> [u32; block] {
  claim every k in 0..block { result[k] == numbers[at + k] }

  part = numbers[at..at + block]
  var wide = [u32(0); block]
  for k in 0..block { wide[k] = u32(part[k]) }
  wide
}
