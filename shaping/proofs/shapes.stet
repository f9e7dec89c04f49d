// Why the spreads, which go by columns and rows, give what the claims say by indexes.

part of shapes

spec fn reshaped(
  grid: Grid,
  mask: [u8],
  cell: Int,
  radius: Length,
  is_marked: Bool,
  and_back: Bool,
) -> Int {
  if and_back {
    Int(is_in_disk_without(grid, mask, cell, radius, is_marked) != is_marked)
  } else {
    Int(is_near(grid, mask, cell, radius, is_marked) == is_marked)
  }
}

proof fn is_within_by_index(goal: Spread, cell: Int, other: Int) {
  spec width = Int(goal.grid.width)

  require width > 0

  claim goal.is_within((other % width - cell % width).abs(), (other / width - cell / width).abs())
    == (goal.grid.squared_distance(cell, other) <= goal.squared_radius)
}

proof fn covers_is_near(goal: Spread, radius: Length, cell: Int) {
  spec (grid, width) = (goal.grid, Int(goal.grid.width))

  require goal.squared_radius == radius.square(), 0 <= cell < goal.mask.size == width * grid.height

  claim width > 0
    and goal.covers(cell % width, cell / width)
      == is_near(grid, goal.mask, cell, radius, goal.source is :marked)

  (x, y) = (cell % width, cell / width)
  prove every other, mark in goal.mask {
    if (mark != 0) == (goal.source is :marked)
        and grid.squared_distance(cell, other) <= goal.squared_radius {
      goal.covers(x, y)
    }
  } by {
    is_within_by_index(goal, cell, other)
  }
}

proof fn spreads_reshape(goal: Spread, radius: Length, and_back: Bool, cell: Int) {
  spec (grid, is_marked) = (goal.grid, goal.source is :marked)

  require goal.squared_radius == radius.square(),
    0 <= cell < goal.mask.size == grid.width * grid.height

  claim goal.last(and_back).value(cell)
    == reshaped(grid, goal.mask, cell, radius, is_marked, and_back)

  covers_is_near(goal.back(), radius, cell)
  prove every center, mark in goal.values() {
    ((mark != 0) == is_marked) == is_near(grid, goal.mask, center, radius, is_marked)
  } by {
    covers_is_near(goal, radius, center)
  }
}
