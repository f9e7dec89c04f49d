// Why multiplying by the reciprocal divides exactly.

part of splitter

pub spec fn Splitter.is_valid(self) -> Bool {
  1 << @shift <= @width < 2 << @shift
    and @reciprocal * @width < 1 << (32 + @shift) <= @reciprocal * @width + @width
}

pub spec fn Splitter.splits(self, index: u32, column: u16, row: u16) -> Bool {
  row == @row(index) and column == @column(index, row)
}

// The reciprocal's error grows with the index, and this is how far it stays harmless.
proof fn indexes_are_small(grid: Grid, shift: Int) {
  spec (width, height) = (Int(grid.width), Int(grid.height))

  require height > 0, not grid.overflows(), 0 <= shift < 32, 1 << shift <= width < 2 << shift

  claim width * height * width <= 1 << (32 + shift)

  sides_are_short(grid)
  mul_monotonic(1, grid.spacing_x, width - 1)
  mul_monotonic(1, grid.spacing_y, height - 1)
  product_grows(
    height - 1,
    height - 1,
    (height - 1) * grid.spacing_y,
    (height - 1) * grid.spacing_y,
  )
}

proof fn multiplying_divides(index: Int, width: Int, reciprocal: Int, scale: Int) {
  require index >= 0,
    width > 0,
    reciprocal * width < scale <= reciprocal * width + width,
    (index + 1) * width <= scale
  claim index / width * scale <= (index + 1) * reciprocal < (index / width + 1) * scale
}

pub proof fn splits_exactly(splitter: Splitter, grid: Grid, index: u32) {
  require splitter.is_valid(),
    splitter.width == grid.width,
    not grid.overflows(),
    index < grid.width * grid.height
  claim splitter.row(index) == index / grid.width
    and splitter.column(index, splitter.row(index)) == index % grid.width

  sides_are_short(grid)
  indexes_are_small(grid, splitter.shift)
  multiplying_divides(index, grid.width, splitter.reciprocal, 1 << (32 + splitter.shift))
  shifting_divides(u64(index +% 1) * u64(splitter.reciprocal), splitter.shift, index / grid.width)
}

proof fn shifting_divides(product: u64, shift: Int, row: Int) {
  require 0 <= shift < 32, row * (1 << (32 + shift)) <= product < (row + 1) * (1 << (32 + shift))
  claim u32(product >> 32) >> shift == row
}
