// What a line holds. Nothing is said of its numbers unless the indexes were measured.

part of ridge

spec fn Line.has_size(self, width: Int) -> Bool {
  @columns.size == width.ceil_div(32) * 32 + 1
    and @rows.size == @columns.size
    and @ridge.size == width.ceil_div(64) * 8 + spare_bytes
}

spec fn Line.has_walls(self, splitter: Splitter, indexes: [u32]) -> Bool {
  width = Int(splitter.width)
  0 < width <= indexes.size and width < min(@columns.size, @rows.size) and every x in 0..width + 1 {
    splitter.splits(indexes[min(x, width - 1)], @columns[x], @rows[x])
  }
}

spec fn Ridge.has_line(self, line: Line, y: Int) -> Bool {
  line.has_size(@grid.width)
    and (not @is_measured() or every x in 0..@grid.width + 1 {
      @wall(min(x, @grid.width - 1), y) == (Int(line.columns[x]), Int(line.rows[x]))
    })
}

proof fn loads_line(goal: Ridge, splitter: Splitter, line: Line, y: Size) {
  spec width = Int(goal.grid.width)

  require y < goal.grid.height,
    0 <= y * width <= goal.nearest.size,
    splitter.is_valid(),
    splitter.width == width
  require line.has_size(width), line.has_walls(splitter, goal.nearest[y * width..])

  claim goal.has_line(line, y)

  if goal.is_measured() {
    prove every x in 0..width + 1 {
      goal.wall(min(x, width - 1), y) == (Int(line.columns[x]), Int(line.rows[x]))
    } by {
      splits_exactly(splitter, goal.grid, goal.nearest[y * width + min(x, width - 1)])
    }
  }
}

// Whether these are row y's bits, with or without those that the pairs below it add.
spec fn Ridge.has_bits(self, bytes: [u8], y: Int, has_below: Bool) -> Bool {
  not @is_measured() or every x in 0..Int(@grid.width) {
    bit_at(bytes, 0, x)
      == (@takes(x, y, x - 1, y)
        or @takes(x, y, x + 1, y)
        or @takes(x, y, x, y - 1)
        or (has_below and @takes(x, y, x, y + 1)))
  }
}
