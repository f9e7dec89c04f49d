// Facts about lengths and indexes that the other proofs share.

part of grid

// A number of steps is within a radius just if it's at most the radius's root over the spacing.
pub proof fn fits_within(squared_radius: u64, spacing: Spacing, count: Int) {
  claim every steps in 0..count {
    (steps <= squared_radius.isqrt() / spacing)
      == ((steps * spacing) * (steps * spacing) <= squared_radius)
  } by {
    root = squared_radius.isqrt()
    quotient_bound(root, spacing, steps)
    product_grows(steps * spacing, steps * spacing, root, root)
    product_grows(root + 1, root + 1, steps * spacing, steps * spacing)
  }
}

pub proof fn squares_grow(near: Int, far: Int, spacing: Spacing) {
  require near.abs() <= far.abs()
  claim 0 <= (near * spacing) * (near * spacing) <= (far * spacing) * (far * spacing)
  claim if near.abs() < far.abs() {
    (near * spacing) * (near * spacing) < (far * spacing) * (far * spacing)
  }
}

// An offset is no longer than one that goes at least as far both ways.
pub proof fn shorter_is_nearer(grid: Grid, across: Int, down: Int, far_across: Int, far_down: Int) {
  require across.abs() <= far_across.abs(), down.abs() <= far_down.abs()
  claim grid.squared_offset(across, down) <= grid.squared_offset(far_across, far_down)

  squares_grow(across, far_across, grid.spacing_x)
  squares_grow(down, far_down, grid.spacing_y)
}

// Where row y's cells are stored.
pub proof fn row_is_stored(width: Int, height: Int, y: Int) {
  require 0 <= width, 0 <= y < height

  claim 0 <= y * width and (y + 1) * width <= width * height
  claim every cell in y * width..(y + 1) * width {
    cell / width == y and cell % width == cell - y * width
  }
}

// A grid that's cut into chunks of whole rows has whole rows in its last chunk too.
pub proof fn chunk_is_rows(width: Int, height: Int, rows: Int, start: Int, size: Int) {
  require width > 0, rows > 0, 0 <= start < width * height, start % (rows * width) == 0
  require size == min(rows * width, width * height - start)

  claim start / width * width == start and size / width * width == size
  claim 0 < size / width <= rows and start / width + size / width <= height
}

// Where the cell with this index is.
pub proof fn cell_is_on_grid(width: Int, height: Int, cell: Int) {
  require 0 <= width, 0 <= cell < width * height

  claim width > 0 and 0 <= cell % width < width and 0 <= cell / width < height
  claim cell == cell / width * width + cell % width
}

pub proof fn sides_are_short(grid: Grid) {
  require grid.width > 0, grid.height > 0, not grid.overflows()
  claim (grid.width - 1) * grid.spacing_x < 65_536 and (grid.height - 1) * grid.spacing_y < 65_536
  claim grid.width <= 65_536 and grid.height <= 65_536 and grid.width * grid.height < 1 << 32
}

// Every offset between two cells of a measurable grid has a squared length that fits in a u32.
pub proof fn offset_fits(grid: Grid, across: Int, down: Int) {
  require not grid.overflows(), across.abs() < grid.width, down.abs() < grid.height
  claim 0 <= grid.squared_offset(across, down) <= u32.max_value()

  shorter_is_nearer(grid, across, down, grid.width - 1, grid.height - 1)
}

pub proof fn only_itself_is_at_0(grid: Grid, cell: Size, other: Size) {
  spec width = Int(grid.width)

  require width > 0

  claim grid.squared_distance(cell, cell) == 0
    and (other == cell or grid.squared_distance(cell, other) > 0)

  squares_grow(0, other % width - cell % width, grid.spacing_x)
  squares_grow(0, other / width - cell / width, grid.spacing_y)
}
