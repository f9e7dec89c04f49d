// Spreads a mask's marked cells, or its unmarked ones, over everything within a radius of any size.
//
// This has the same two sweeps as measuring, but only asks whether a distance is within the radius.
// The row sweep's distance fixes how many rows a candidate covers, so a column needs just a
// countdown. No squared distance is stored, so none can overflow.

part proofs/spread

import cpu/simd
import ../grid { Grid, fits_within, row_is_stored, shorter_is_nearer }
import ./nearest_in_row

const lanes = 8

// Which of a mask's cells spread. The others are the ones that may change.
pub type Source = marked | unmarked

pub fn Source.opposite(self) -> Source {
  if self is :marked { :unmarked } else { :marked }
}

// What it means to spread a mask's sources over a radius. disk.stet is held to this too.
pub spec data Spread { grid: Grid, mask: List<u8>, source: Source, squared_radius: u64 }

pub spec fn Spread.has_source(self, x: Int, y: Int) -> Bool {
  0 <= x < @grid.width
    and 0 <= y < @grid.height
    and 0 <= y * @grid.width + x < @mask.size
    and (@mask[y * @grid.width + x] != 0) == (@source is :marked)
}

pub spec fn Spread.is_within(self, across: Int, down: Int) -> Bool {
  opaque
  @grid.squared_offset(across, down) <= @squared_radius
}

// Whether a source in row y covers the cells of column x that are `down` rows from it.
pub spec fn Spread.row_covers(self, y: Int, x: Int, down: Int) -> Bool {
  any other in 0..Int(@grid.width) {
    @has_source(other, y) and @is_within((other - x).abs(), down)
  }
}

pub spec fn Spread.covers(self, x: Int, y: Int) -> Bool {
  any other in 0..Int(@grid.height) { @row_covers(other, x, (other - y).abs()) }
}

// What the cell with this index holds after the spread.
pub spec fn Spread.value(self, cell: Int) -> u8 {
  if @grid.width == 0 { return 0 }
  if @covers(cell % @grid.width, cell / @grid.width) == (@source is :marked) { 1 } else { 0 }
}

pub spec fn Spread.values(self) -> [u8] {
  opaque

  claim result.size == @mask.size and every cell, mark in result { mark == @value(cell) }

  range_list(0, @mask.size).map(cell => @value(cell))
}

// The spread of the other kind of cell, over the mask that this one leaves.
pub spec fn Spread.back(self) -> Spread {
  Spread { ..self, mask: @values(), source: @source.opposite() }
}

pub spec fn Spread.last(self, and_back: Bool) -> Spread {
  if and_back { @back() } else { self }
}

// Writes the mask as it is after the spread, in ones and zeros.
pub fn spread(grid: Grid, mask: [u8], source: Source, squared_radius: u64, edit out: [u8]) {
  require mask.size == grid.width * grid.height, out.size == mask.size
  spec goal = Spread { grid, mask, source, squared_radius }
  claim every cell, mark in out { mark == goal.value(cell) }
  claim never panics

  if mask.is_empty() { return }
  width = Size(grid.width)
  var wave = Wave {
    source,
    spans: spans(grid, squared_radius),
    rows_left: List.filled(width, u32(0)),
    nearest: List.filled(width, u32(0)),
    inverted: List.filled(width, u8(0)),
  }

  for y in 0..Int(grid.height) {
    invariant every cell in 0..y * width { out[cell] == goal.value_from_above(cell) }

    proof row_is_stored(grid.width, grid.height, y)
    spec before = wave.rows_left
    wave.advance(mask.chunk(y, width), proof_only(goal), proof_only(y))
    proof advances_down(goal, before, wave.rows_left, y)
    wave.start_row(edit out.chunk(y, width))
  }

  wave.rows_left.fill(0)
  for y in reverse 0..Int(grid.height) {
    invariant every cell, mark in out {
      mark == if cell < y * width { goal.value_from_above(cell) } else { goal.value(cell) }
    }

    spec before = wave.rows_left
    wave.advance(mask.chunk(y, width), proof_only(goal), proof_only(y))
    proof advances_up(goal, before, wave.rows_left, y)
    wave.finish_row(edit out.chunk(y, width))
  }
}

// A source's span at each number of columns from it, which is how many rows it covers there in one
// direction, counting its own.
fn spans(grid: Grid, squared_radius: u64) -> List<u32> {
  require grid.height > 0
  claim are_spans(grid, squared_radius, result)

  var counts = List.filled(grid.width, u32(0))
  radius = squared_radius.isqrt()
  for columns, edit count in counts {
    if u64(columns) * u64(grid.spacing_x) > radius {
      prove every other in columns..grid.width { is_span(grid, squared_radius, other, 0) } by {
        beyond_radius(grid, squared_radius, columns, other)
      }

      break
    }

    count = grid.rows_within(squared_radius, columns) + 1
  }

  counts
}

// The spread as it moves down or up the grid, a row at a time.
type Wave {
  source: Source,
  spans: List<u32>,
  // For each column, how many more rows are covered, counting the current one.
  rows_left: List<u32>,
  // Scratch space for the current row.
  nearest: List<u32>,
  inverted: List<u8>,
}

simd fn Wave.advance(edit self, row: [u8], goal: ProofOnly<Spread>, y: ProofOnly<Int>) {
  proved require @suits(goal) and goal.has_row(y, row)
  claim @suits(goal) and goal.is_advanced(old @rows_left, @rows_left, y)
  claim never panics

  for edit count in @rows_left { count = count.saturating_sub(1) }

  has_source = match @source {
    :marked => nearest_in_row.sweep(row, edit @nearest)
    :unmarked => {
      invert(row, edit @inverted)
      nearest_in_row.sweep(@inverted, edit @nearest)
    }
  }

  prove every x in 0..row.size {
    goal.row_covers_just(y, x, if has_source { @spans[(x - @nearest[x]).abs()] } else { 0 })
  } by {
    if has_source { nearest_covers_most(goal, @spans, y, x, @nearest[x]) }
  }

  if has_source { renew(@spans, @nearest, edit @rows_left) }
}

simd fn invert(row: [u8], edit inverted: [u8]) {
  require inverted.size == row.size
  claim every x, mark in row { inverted[x] == Int(mark == 0) }

  for x, mark in row { inverted[x] = u8(Int(mark == 0)) }
}

// Raises each column's countdown to the span of its nearest source in this row.
simd fn renew(spans: [u32], nearest: [u32], edit rows_left: [u32]) {
  require nearest.size == rows_left.size, spans.size == rows_left.size
  proved require rows_left.size <= u32.max_value()
    and every column in nearest { column < nearest.size }
  claim every x, column in nearest {
    rows_left[x] == max((old rows_left)[x], spans[(x - column).abs()])
  }

  claim never panics

  simd.enable_gathers()
  blocks = rows_left.size / lanes
  var gaps = [u32(0); lanes], span = [u32(0); lanes]
  for block in 0..blocks {
    at = block * lanes
    for k in 0..lanes { gaps[k] = gap(u32.wrap(at + k), nearest[at + k]) }
    for k in 0..lanes { span[k] = spans[gaps[k]] }
    for k in 0..lanes { rows_left[at + k] = max(rows_left[at + k], span[k]) }
  }

  for x in blocks * lanes..rows_left.size {
    rows_left[x] = max(rows_left[x], spans[gap(u32(x), nearest[x])])
  }
}

inline fn gap(a: u32, b: u32) -> u32 { max(a, b) - min(a, b) }

// On the way down, notes which cells are covered from above.
simd fn Wave.start_row(self, edit out: [u8]) {
  require out.size == @rows_left.size
  claim every x, count in @rows_left { out[x] == Int(count > 0) }

  for x, count in @rows_left { out[x] = u8(Int(count > 0)) }
}

// On the way up, adds those that are covered from below, and gives them all the source's value.
simd fn Wave.finish_row(self, edit out: [u8]) {
  require out.size == @rows_left.size
  proved require every mark in out { mark <= 1 }
  claim every x, count in @rows_left {
    out[x] == Int(((old out)[x] == 1 or count > 0) == (@source is :marked))
  }

  flip = u8(Int(@source is :unmarked))
  for x, count in @rows_left { out[x] = (out[x] | u8(Int(count > 0))) ^ flip }
}
