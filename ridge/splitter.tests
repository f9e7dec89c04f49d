fn splits(width: u32, x: u32, y: u32) -> Bool {
  splitter = Splitter.new(width)
  splitter.row(y * width + x) == y and splitter.column(y * width + x, u16(y)) == x
}

// The reciprocal's error grows with the index, so it's worst in the last row.
test "an index is split into its column and row, on the tallest grid of every width" {
  for width in 1..=65_536 {
    y = u32((u32.max_value() - (width - 1).pow(2)).isqrt())
    expect splits(u32(width), 0, y) and splits(u32(width), u32(width - 1), y)
  }
}

test "an index is split into its column and row" (width: u16, x: u16, y: u16) {
  grid = Grid { width: u32(width) + 1, height: u32(y) + 1 }
  row = if grid.is_measurable() { u32(y) } else { u32(y) % 363 }
  expect splits(grid.width, u32(x) % grid.width, row)
}
