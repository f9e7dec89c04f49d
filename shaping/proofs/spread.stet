// Why the countdowns cover just the cells within the radius.

part of spread

// Whether a source this many columns to the side covers just `count` rows, counting its own.
spec fn is_span(grid: Grid, squared_radius: u64, columns: Int, count: Int) -> Bool {
  every down in 0..Int(grid.height) {
    (down < count) == (grid.squared_offset(columns, down) <= squared_radius)
  }
}

spec fn are_spans(grid: Grid, squared_radius: u64, counts: [u32]) -> Bool {
  counts.size == grid.width
    and every columns, count in counts { is_span(grid, squared_radius, columns, count) }
}

proof fn beyond_radius(grid: Grid, squared_radius: u64, near: Size, far: Size) {
  require near <= far, grid.squared_offset(near, 0) > squared_radius
  claim every down in 0..Int(grid.height) { grid.squared_offset(far, down) > squared_radius }
}

spec fn Wave.suits(self, goal: Spread) -> Bool {
  @source == goal.source
    and are_spans(goal.grid, goal.squared_radius, @spans)
    and @rows_left.size == goal.grid.width
    and @nearest.size == goal.grid.width
    and @inverted.size == goal.grid.width
}

spec fn Spread.has_row(self, y: Int, row: [u8]) -> Bool {
  row.size == @grid.width
    and every x, mark in row { @has_source(x, y) == ((mark != 0) == (@source is :marked)) }
}

spec fn Spread.is_nearest_source(self, y: Int, x: Int, found: Int) -> Bool {
  @has_source(found, y) and every other in 0..Int(@grid.width) {
    if @has_source(other, y) { (found - x).abs() <= (other - x).abs() }
  }
}

// Whether row y's sources cover just `count` rows of column x.
spec fn Spread.row_covers_just(self, y: Int, x: Int, count: Int) -> Bool {
  every down in 0..Int(@grid.height) { (down < count) == @row_covers(y, x, down) }
}

proof fn nearest_covers_most(goal: Spread, counts: [u32], y: Int, x: Int, found: Int) {
  require 0 <= x < goal.grid.width, goal.is_nearest_source(y, x, found)
  require are_spans(goal.grid, goal.squared_radius, counts)
  claim goal.row_covers_just(y, x, counts[(x - found).abs()])

  prove every down in 0..Int(goal.grid.height) {
    goal.row_covers(y, x, down) == goal.is_within((found - x).abs(), down)
  }
}

// Whether the countdowns have moved on by a row, and taken in row y's sources.
spec fn Spread.is_advanced(self, before: [u32], after: [u32], y: Int) -> Bool {
  before.size == @grid.width and after.size == @grid.width and every x, count in after {
    every down in 0..Int(@grid.height) {
      (down < count) == (down + 1 < before[x] or @row_covers(y, x, down))
    }
  }
}

// Whether a source in the rows from `top` up to `bottom` covers the cell at (x, y).
spec fn Spread.rows_cover(self, top: Int, bottom: Int, x: Int, y: Int) -> Bool {
  any other in top..bottom { @row_covers(other, x, (other - y).abs()) }
}

// Whether the countdowns at row y say which rows below are covered from that row or above.
spec fn Spread.counts_down(self, counts: [u32], y: Int) -> Bool {
  every x, count in counts {
    every to in max(y, 0)..Int(@grid.height) { (to - y < count) == @rows_cover(0, y + 1, x, to) }
  }
}

spec fn Spread.counts_up(self, counts: [u32], y: Int) -> Bool {
  every x, count in counts {
    every to in 0..min(y + 1, @grid.height) {
      (y - to < count) == @rows_cover(y, @grid.height, x, to)
    }
  }
}

spec fn Spread.value_from_above(self, cell: Int) -> Int {
  if @grid.width == 0 { return 0 }
  Int(@rows_cover(0, cell / @grid.width + 1, cell % @grid.width, cell / @grid.width))
}

proof fn advances_down(goal: Spread, before: [u32], after: [u32], y: Int) {
  require 0 <= y < goal.grid.height,
    goal.counts_down(before, y - 1),
    goal.is_advanced(before, after, y)
  claim goal.counts_down(after, y)
  claim every x, count in after { (count > 0) == goal.rows_cover(0, y + 1, x, y) }
}

proof fn advances_up(goal: Spread, before: [u32], after: [u32], y: Int) {
  require 0 <= y < goal.grid.height,
    goal.counts_up(before, y + 1),
    goal.is_advanced(before, after, y)
  claim goal.counts_up(after, y)
  claim every x, count in after {
    goal.covers(x, y) == (count > 0 or goal.rows_cover(0, y + 1, x, y))
  }
}
