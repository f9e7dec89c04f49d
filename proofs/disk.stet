// Why the shifts and merges reach just the cells within the radius.

part of disk

spec fn is_tapered(heights: [u8]) -> Bool {
  1 <= heights.size <= max_columns + 1 and every far in 0..heights.size {
    every near in 0..far { heights[far] <= heights[near] }
  }
}

spec fn are_heights(grid: Grid, squared_radius: u64, heights: [u8]) -> Bool {
  is_tapered(heights) and heights[0] <= max_rows and every across in 0..Int(grid.width) {
    every down in 0..Int(grid.height) {
      (across < heights.size and down <= heights[across])
        == (grid.squared_offset(across, down) <= squared_radius)
    }
  }
}

proof fn narrows(grid: Grid, squared_radius: u64, near: Size, far: Size) {
  require grid.height > 0, near <= far
  require grid.squared_offset(near, 0) <= squared_radius,
    grid.squared_offset(far, 0) <= squared_radius
  claim grid.rows_within(squared_radius, far) <= grid.rows_within(squared_radius, near)

  rows = grid.rows_within(squared_radius, far)
  shorter_is_nearer(grid, near, rows, far, rows)
}

proof fn is_whole_disk(grid: Grid, squared_radius: u64, heights: [u8]) {
  require grid.height > 0,
    1 <= heights.size <= max_columns + 1,
    heights.size <= grid.width,
    heights[0] <= max_rows
  require every x in 0..Int(grid.width) {
    (x < heights.size) == (grid.squared_offset(x, 0) <= squared_radius)
  }

  require every x, height in heights { height == grid.rows_within(squared_radius, x) }
  claim are_heights(grid, squared_radius, heights)

  prove every far in 0..heights.size {
    every near in 0..far { heights[far] <= heights[near] }
  } by {
    narrows(grid, squared_radius, near, far)
  }

  prove every across in heights.size..Int(grid.width) {
    every down in 0..Int(grid.height) { grid.squared_offset(across, down) > squared_radius }
  } by {
    shorter_is_nearer(grid, across, 0, across, down)
  }
}
