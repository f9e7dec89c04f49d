// Why the shifts and merges cover just the cells within the radius.

part of disk

spec fn is_tapered(heights: [u8]) -> Bool {
  1 <= heights.size <= max_columns + 1 and every far in 0..heights.size {
    every near in 0..far { heights[far] <= heights[near] }
  }
}

spec fn are_heights(grid: Grid, squared_radius: u64, heights: [u8]) -> Bool {
  is_tapered(heights) and heights[0] <= max_rows and every across in 0..Int(grid.width) {
    every down in 0..Int(grid.height) {
      (across < heights.size and down <= heights[across])
        == (grid.squared_offset(across, down) <= squared_radius)
    }
  }
}

proof fn narrows(grid: Grid, squared_radius: u64, near: Size, far: Size) {
  require grid.height > 0, near <= far
  require grid.squared_offset(near, 0) <= squared_radius,
    grid.squared_offset(far, 0) <= squared_radius
  claim grid.rows_within(squared_radius, far) <= grid.rows_within(squared_radius, near)

  rows = grid.rows_within(squared_radius, far)
  shorter_is_nearer(grid, near, rows, far, rows)
}

proof fn is_whole_disk(grid: Grid, squared_radius: u64, heights: [u8]) {
  require grid.height > 0,
    1 <= heights.size <= max_columns + 1,
    heights.size <= grid.width,
    heights[0] <= max_rows
  require every x in 0..Int(grid.width) {
    (x < heights.size) == (grid.squared_offset(x, 0) <= squared_radius)
  }

  require every x, height in heights { height == grid.rows_within(squared_radius, x) }
  claim are_heights(grid, squared_radius, heights)

  prove every far in 0..heights.size {
    every near in 0..far { heights[far] <= heights[near] }
  } by {
    narrows(grid, squared_radius, near, far)
  }
}

// What a band holds.

spec fn Band.is_valid(self) -> Bool {
  0 < @grid.width <= @stride * 64
    and @start + @rows * @stride + lanes <= @words.size
    and -(1 << 34) < @top
    and @top + @rows < 1 << 34
}

// Whether the spare bits catch all that the disk spreads, and there are words to move up into.
spec fn Band.has_room(self, disk: Disk) -> Bool {
  @grid.width + disk.columns() <= @stride * 64 and @rows * @stride + 2 * lanes <= @words.size
}

// Whether only the words' bits differ.
spec fn Band.is_like(self, other: Band) -> Bool {
  @grid == other.grid
    and @top == other.top
    and @rows == other.rows
    and @stride == other.stride
    and @start == other.start
    and @words.size == other.words.size
}

spec fn word_or_0(words: [u64], at: Int) -> u64 {
  if 0 <= at < words.size { words[at] } else { 0 }
}

spec fn Band.word(self, i: Int, y: Int) -> u64 {
  word_or_0(@words, @start + (y - @top) * @stride + i)
}

spec fn is_word(goal: Spread, i: Int, y: Int, word: u64) -> Bool {
  every k in 0..64 { has_bit(word, k) == goal.has_source(i * 64 + k, y) }
}

spec fn Band.has_sources(self, goal: Spread) -> Bool {
  goal.grid == @grid and every y in @top..@top + @rows {
    every i in 0..@stride { is_word(goal, i, y, @word(i, y)) }
  }
}

// Whether the word is right for the cells that are on the grid.
spec fn is_covered_word(goal: Spread, i: Int, y: Int, word: u64) -> Bool {
  every k in 0..64 {
    if 0 <= y < goal.grid.height and i * 64 + k < goal.grid.width {
      has_bit(word, k) == goal.covers(i * 64 + k, y)
    }
  }
}

spec fn Band.has_covered(self, goal: Spread) -> Bool {
  goal.grid == @grid and every y in @top..@top + @rows {
    every i in 0..@stride { is_covered_word(goal, i, y, @word(i, y)) }
  }
}

proof fn rows_are_apart(band: Band, y: Int) {
  require band.top <= y < band.top + band.rows

  spec at = (y - band.top) * band.stride
  claim 0 <= at and at + band.stride <= band.rows * band.stride
  claim every other in band.top..band.top + band.rows {
    spec other_at = (other - band.top) * band.stride
    0 <= other_at
      and other_at + band.stride <= band.rows * band.stride
      and (other >= y or other_at + band.stride <= at)
      and (other <= y or other_at >= at + band.stride)
  }
}

proof fn uncovered_are_sources(goal: Spread, y: Int) {
  require goal.mask.size == goal.grid.width * goal.grid.height
  claim every x in 0..Int(goal.grid.width) {
    goal.back().has_source(x, y) == (0 <= y < goal.grid.height and not goal.covers(x, y))
  }
}

// What `Band.spread` works out, a word at a time. Word i of the result lines up with word
// `i + heights[0] * stride` of the input.

spec data Plane { words: List<u64>, stride: Int, heights: List<u8> }
  where 1 <= heights.size <= max_columns + 1

spec fn Band.plane(self, disk: Disk) -> Plane {
  Plane { words: @words[min(@start, @words.size)..], stride: @stride, heights: disk.heights }
}

spec fn Plane.word(self, i: Int, down: Int) -> u64 {
  if i < 0 { 0 } else { word_or_0(@words, i + (@heights[0] + down) * @stride) }
}

// The words up to `height` rows above and below, merged.
spec fn Plane.column(self, i: Int, height: Int) -> u64 {
  claim if i < 0 { result == 0 }

  if height <= 0 { return @word(i, 0) }
  @column(i, height - 1) | (@word(i, -height) | @word(i, height))
}

// What word i spreads into itself, by shifts of `from` columns or more.
spec fn Plane.own(self, i: Int, from: Int) -> u64 {
  decreases @heights.size - from

  if not 1 <= from < @heights.size { return 0 }
  column = @column(i, @heights[from])
  @own(i, from + 1) | ((column <<% from) | (column >> from))
}

spec fn Plane.under(self, i: Int, from: Int) -> u64 {
  decreases @heights.size - from

  if not 1 <= from < @heights.size { return 0 }
  @under(i, from + 1) | (@column(i, @heights[from]) <<% (64 - from))
}

spec fn Plane.over(self, i: Int, from: Int) -> u64 {
  decreases @heights.size - from
  claim if i < 0 { result == 0 }

  if not 1 <= from < @heights.size { return 0 }
  @over(i, from + 1) | (@column(i, @heights[from]) >> (64 - from))
}

spec fn Plane.unfinished(self, i: Int) -> u64 {
  @own(i, 1) | (@column(i, @heights[0]) | @over(i - 1, 1))
}

spec fn Plane.result(self, i: Int) -> u64 { @unfinished(i) | @under(i + 1, 1) }

// The same, a bit at a time.

proof fn column_bits(plane: Plane, i: Int, height: Int, k: Int) {
  require height >= 0
  decreases height
  claim has_bit(plane.column(i, height), k)
    == any down in -height..height + 1 { has_bit(plane.word(i, down), k) }

  if height > 0 { column_bits(plane, i, height - 1, k) }
}

// Bit k of word i's column, where k may run on into the word on either side.
spec fn Plane.column_has(self, i: Int, k: Int, height: Int) -> Bool {
  has_bit(@column(i, height), k)
    or has_bit(@column(i - 1, height), k + 64)
    or has_bit(@column(i + 1, height), k - 64)
}

spec fn Plane.shift_has(self, i: Int, k: Int, columns: Int) -> Bool {
  0 <= columns < @heights.size
    and (@column_has(i, k - columns, @heights[columns])
      or @column_has(i, k + columns, @heights[columns]))
}

proof fn shifted_bits(word: u64, shift: Int, k: Int) {
  require 0 <= shift < 64, 0 <= k < 64
  claim has_bit(word <<% shift, k) == has_bit(word, k - shift)
  claim has_bit(word >> shift, k) == has_bit(word, k + shift)
}

spec fn Plane.shifts_have(self, i: Int, k: Int, from: Int) -> Bool {
  has_bit(@own(i, from), k) or has_bit(@over(i - 1, from), k) or has_bit(@under(i + 1, from), k)
}

proof fn one_more_shift(plane: Plane, i: Int, k: Int, from: Int) {
  require 0 <= k < 64, 1 <= from < plane.heights.size
  claim plane.shifts_have(i, k, from)
    == (plane.shifts_have(i, k, from + 1) or plane.shift_has(i, k, from))

  height = plane.heights[from]
  shifted_bits(plane.column(i, height), from, k)
  shifted_bits(plane.column(i - 1, height), 64 - from, k)
  shifted_bits(plane.column(i + 1, height), 64 - from, k)
  prove has_bit(plane.own(i, from), k)
    == (has_bit(plane.own(i, from + 1), k)
      or has_bit(plane.column(i, height), k - from)
      or has_bit(plane.column(i, height), k + from))
  prove has_bit(plane.over(i - 1, from), k)
    == (has_bit(plane.over(i - 1, from + 1), k)
      or has_bit(plane.column(i - 1, height), k - from + 64))
  prove has_bit(plane.under(i + 1, from), k)
    == (has_bit(plane.under(i + 1, from + 1), k)
      or has_bit(plane.column(i + 1, height), k + from - 64))
}

proof fn all_shifts(plane: Plane, i: Int, k: Int, from: Int) {
  require 0 <= k < 64, 1 <= from <= plane.heights.size
  decreases plane.heights.size - from
  claim plane.shifts_have(i, k, from)
    == any columns in from..plane.heights.size { plane.shift_has(i, k, columns) }

  if from < plane.heights.size {
    one_more_shift(plane, i, k, from)
    all_shifts(plane, i, k, from + 1)
  }
}

proof fn result_bits(plane: Plane, i: Int, k: Int) {
  require 0 <= k < 64
  claim has_bit(plane.result(i), k)
    == any columns in 0..plane.heights.size { plane.shift_has(i, k, columns) }

  all_shifts(plane, i, k, 1)
  prove has_bit(plane.result(i), k) == (plane.shifts_have(i, k, 1) or plane.shift_has(i, k, 0))
}

// The same, a cell at a time.

spec fn can_spread(band: Band, disk: Disk, goal: Spread, y: Int) -> Bool {
  band.is_valid()
    and band.has_room(disk)
    and band.has_sources(goal)
    and disk.suits(band.grid, goal.squared_radius)
    and band.top + disk.rows() <= y < band.top + band.rows - disk.rows()
}

spec fn Band.result_row(self, disk: Disk, y: Int) -> Int { (y - @top - disk.rows()) * @stride }

spec fn column_has_source(goal: Spread, x: Int, y: Int, height: Int) -> Bool {
  any down in -height..height + 1 { goal.has_source(x, y + down) }
}

// Left of a row's first word are the spare bits of the row above, which has no sources there.
proof fn word_has_sources(band: Band, disk: Disk, goal: Spread, y: Int, i: Int, k: Int, down: Int) {
  require can_spread(band, disk, goal, y), down.abs() <= disk.rows(), 0 <= k < 64
  require -disk.columns() <= i * 64 + k < band.stride * 64
  claim has_bit(band.plane(disk).word(band.result_row(disk, y) + i, down), k)
    == goal.has_source(i * 64 + k, y + down)

  word = band.plane(disk).word(band.result_row(disk, y) + i, down)
  rows_are_apart(band, y + down)
  mul_nonnegative(y - band.top - disk.rows(), band.stride)
  if i < 0 and y > band.top + disk.rows() {
    prove is_word(goal, band.stride - 1, y + down - 1, word)
  }
}

proof fn column_has_sources(
  band: Band,
  disk: Disk,
  goal: Spread,
  y: Int,
  i: Int,
  k: Int,
  height: Int,
) {
  require can_spread(band, disk, goal, y), 0 <= height <= disk.rows(), -64 <= k < 128
  require -disk.columns() <= i * 64 + k < band.stride * 64
  claim band.plane(disk).column_has(band.result_row(disk, y) + i, k, height)
    == column_has_source(goal, i * 64 + k, y, height)

  word = if k < 0 { i - 1 } else if k < 64 { i } else { i + 1 }
  bit = k - (word - i) * 64
  at = band.result_row(disk, y) + word
  column_bits(band.plane(disk), at, height, bit)
  prove every down in -height..height + 1 {
    has_bit(band.plane(disk).word(at, down), bit) == goal.has_source(i * 64 + k, y + down)
  } by {
    word_has_sources(band, disk, goal, y, word, bit, down)
  }
}

spec fn sides_have_source(goal: Spread, heights: [u8], x: Int, y: Int, columns: Int) -> Bool {
  0 <= columns < heights.size
    and (column_has_source(goal, x - columns, y, heights[columns])
      or column_has_source(goal, x + columns, y, heights[columns]))
}

proof fn disk_covers(goal: Spread, heights: [u8], x: Int, y: Int) {
  require are_heights(goal.grid, goal.squared_radius, heights),
    0 <= x < goal.grid.width,
    0 <= y < goal.grid.height
  claim goal.covers(x, y)
    == any columns in 0..heights.size { sides_have_source(goal, heights, x, y, columns) }
}

proof fn bit_is_covered(band: Band, disk: Disk, goal: Spread, y: Int, i: Int, k: Int) {
  require can_spread(band, disk, goal, y),
    0 <= k < 64,
    0 <= i * 64 + k < band.grid.width,
    0 <= y < band.grid.height

  spec at = band.result_row(disk, y) + i
  claim has_bit(band.plane(disk).result(at), k) == goal.covers(i * 64 + k, y)

  result_bits(band.plane(disk), at, k)
  disk_covers(goal, disk.heights, i * 64 + k, y)
  prove every columns in 0..disk.heights.size {
    band.plane(disk).shift_has(at, k, columns)
      == sides_have_source(goal, disk.heights, i * 64 + k, y, columns)
  } by {
    column_has_sources(band, disk, goal, y, i, k - columns, disk.heights[columns])
    column_has_sources(band, disk, goal, y, i, k + columns, disk.heights[columns])
  }
}

proof fn spreads_sources(before: Band, after: Band, disk: Disk, goal: Spread) {
  require before.is_valid(), before.has_room(disk), before.has_sources(goal)
  require disk.suits(before.grid, goal.squared_radius)
  require after.grid == before.grid, after.stride == before.stride
  require after.top == before.top + disk.rows(), after.rows == before.rows - 2 * disk.rows()
  require every i in 0..after.rows * after.stride {
    word_or_0(after.words, after.start + i) == before.plane(disk).result(i)
  }

  claim after.has_covered(goal)

  prove every y in after.top..after.top + after.rows {
    every i in 0..after.stride { is_covered_word(goal, i, y, after.word(i, y)) }
  } by {
    prove every k in 0..64 {
      if 0 <= y < goal.grid.height and i * 64 + k < goal.grid.width {
        has_bit(after.word(i, y), k) == goal.covers(i * 64 + k, y)
      }
    } by {
      bit_is_covered(before, disk, goal, y, i, k)
    }
  }
}
