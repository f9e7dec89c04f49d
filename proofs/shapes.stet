// Why the spreads, which go by columns and rows, give what the claims say by indexes.

part of shapes

spec fn reshaped(
  grid: Grid,
  mask: [u8],
  cell: Int,
  radius: Length,
  is_marked: Bool,
  and_back: Bool,
) -> Int {
  if and_back {
    Int(is_in_disk_without(grid, mask, cell, radius, is_marked) != is_marked)
  } else {
    Int(is_near(grid, mask, cell, radius, is_marked) == is_marked)
  }
}

proof fn covers_is_within(goal: Spread, cell: Int, other: Int) {
  spec width = Int(goal.grid.width)

  require width > 0

  claim goal.covers((other % width - cell % width).abs(), (other / width - cell / width).abs())
    == (goal.grid.squared_distance(cell, other) <= goal.squared_radius)

  (across, down) = (other % width - cell % width, other / width - cell / width)
  shorter_is_nearer(goal.grid, across, down, across.abs(), down.abs())
  shorter_is_nearer(goal.grid, across.abs(), down.abs(), across, down)
}

proof fn reaches_is_near(goal: Spread, radius: Length, cell: Int) {
  spec (grid, width) = (goal.grid, Int(goal.grid.width))

  require goal.squared_radius == radius.square(), 0 <= cell < goal.mask.size == width * grid.height

  claim width > 0
    and goal.reaches(cell % width, cell / width)
      == is_near(grid, goal.mask, cell, radius, goal.source is :marked)

  (x, y) = (cell % width, cell / width)
  prove every other, mark in goal.mask {
    if (mark != 0) == (goal.source is :marked)
        and grid.squared_distance(cell, other) <= goal.squared_radius {
      goal.reaches(x, y)
    }
  } by {
    cell_is_on_grid(grid.width, grid.height, other)
    covers_is_within(goal, cell, other)
    prove goal.has_source(other % width, other / width)
    prove goal.row_reaches(other / width, x, (other / width - y).abs())
  }

  prove every row in 0..Int(grid.height) {
    every column in 0..width {
      if goal.has_source(column, row) and goal.covers((column - x).abs(), (row - y).abs()) {
        is_near(grid, goal.mask, cell, radius, goal.source is :marked)
      }
    }
  } by {
    index_splits(row, column, width)
    covers_is_within(goal, cell, row * width + column)
  }
}

proof fn spreads_reshape(goal: Spread, radius: Length, and_back: Bool, cell: Int) {
  spec (grid, is_marked) = (goal.grid, goal.source is :marked)

  require goal.squared_radius == radius.square(),
    0 <= cell < goal.mask.size == grid.width * grid.height

  claim goal.last(and_back).value(cell)
    == reshaped(grid, goal.mask, cell, radius, is_marked, and_back)

  reaches_is_near(goal, radius, cell)
  reaches_is_near(goal.back(), radius, cell)
  prove every center, mark in goal.values() {
    ((mark != 0) == is_marked) == is_near(grid, goal.mask, center, radius, is_marked)
  } by {
    reaches_is_near(goal, radius, center)
  }

  prove is_near(grid, goal.values(), cell, radius, not is_marked)
    == is_in_disk_without(grid, goal.mask, cell, radius, is_marked)
}

// A disk that has a cell in it isn't free of that kind of cell.
proof fn keeps_sources(grid: Grid, mask: [u8], radius: Length, is_marked: Bool) {
  claim every cell, mark in mask {
    (mark != 0) != is_marked or not is_in_disk_without(grid, mask, cell, radius, is_marked)
  } by {
    prove every center in 0..mask.size {
      grid.squared_distance(cell, center) == grid.squared_distance(center, cell)
    }
  }
}
