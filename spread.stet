// Spreads a mask's marked cells, or its unmarked ones, over everything within a radius of any size.
//
// This has the same two sweeps as measuring, but only asks whether a distance is within the radius.
// The row sweep's distance fixes how many rows a candidate reaches, so a column needs just a
// countdown. No squared distance is stored, so none can overflow.

import cpu/simd
import ./grid { Grid }
import ./rows

const lanes = 8

// Which of a mask's cells spread. The others are the ones that may change.
pub type Source = marked | unmarked

pub fn Source.opposite(self) -> Source {
  if self is :marked { :unmarked } else { :marked }
}

// Writes the mask as it is after the spread, in ones and zeros.
pub fn spread(grid: Grid, mask: [u8], source: Source, squared_radius: u64, edit out: [u8]) {
  require mask.size == grid.width * grid.height, out.size == mask.size

  if mask.is_empty() { return }
  width = Size(grid.width)
  var wave = Wave {
    source,
    reaches: reaches(grid, squared_radius),
    rows_left: List.filled(width, u32(0)),
    nearest: List.filled(width, u32(0)),
    inverted: List.filled(width, u8(0)),
  }

  for y in 0..Int(grid.height) {
    wave.advance(mask.chunk(y, width))
    wave.start_row(edit out.chunk(y, width))
  }

  wave.rows_left.fill(0)
  for y in reverse 0..Int(grid.height) {
    wave.advance(mask.chunk(y, width))
    wave.finish_row(edit out.chunk(y, width))
  }
}

// For each number of columns from a source, how many rows it reaches in one direction, counting
// its own.
fn reaches(grid: Grid, squared_radius: u64) -> List<u32> {
  var counts = List.filled(grid.width, u32(0))
  radius = squared_radius.isqrt()
  for columns, edit count in counts {
    if u64(columns) * u64(grid.spacing_x) > radius { break }
    count = grid.rows_within(squared_radius, columns) + 1
  }

  counts
}

// The spread as it moves down or up the grid, a row at a time.
type Wave {
  source: Source,
  reaches: List<u32>,
  // For each column, how many more rows are reached, counting the current one.
  rows_left: List<u32>,
  // Scratch space for the current row.
  nearest: List<u32>,
  inverted: List<u8>,
}

simd fn Wave.advance(edit self, row: [u8]) {
  for edit count in @rows_left { count = count.saturating_sub(1) }

  has_source = match @source {
    :marked => rows.sweep(row, edit @nearest)
    :unmarked => {
      invert(row, edit @inverted)
      rows.sweep(@inverted, edit @nearest)
    }
  }

  if has_source { renew(@reaches, @nearest, edit @rows_left) }
}

simd fn invert(row: [u8], edit inverted: [u8]) {
  require inverted.size == row.size

  for x, mark in row { inverted[x] = u8(Int(mark == 0)) }
}

// Raises each column's countdown to the reach of its nearest source in this row.
simd fn renew(reaches: [u32], nearest: [u32], edit rows_left: [u32]) {
  require nearest.size == rows_left.size, reaches.size == rows_left.size

  simd.enable_gathers()
  blocks = rows_left.size / lanes
  var gaps = [u32(0); lanes], reach = [u32(0); lanes]
  for block in 0..blocks {
    at = block * lanes
    for k in 0..lanes { gaps[k] = gap(u32.wrap(at + k), nearest[at + k]) }
    for k in 0..lanes { reach[k] = reaches[gaps[k]] }
    for k in 0..lanes { rows_left[at + k] = max(rows_left[at + k], reach[k]) }
  }

  for x in blocks * lanes..rows_left.size {
    rows_left[x] = max(rows_left[x], reaches[gap(u32(x), nearest[x])])
  }
}

inline fn gap(a: u32, b: u32) -> u32 { max(a, b) - min(a, b) }

// On the way down, notes which cells are reached from above.
simd fn Wave.start_row(self, edit out: [u8]) {
  require out.size == @rows_left.size

  for x, count in @rows_left { out[x] = u8(Int(count > 0)) }
}

// On the way up, adds those that are reached from below, and gives them all the source's value.
simd fn Wave.finish_row(self, edit out: [u8]) {
  require out.size == @rows_left.size

  flip = u8(Int(@source is :unmarked))
  for x, count in @rows_left { out[x] = (out[x] | u8(Int(count > 0))) ^ flip }
}
