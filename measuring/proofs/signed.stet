// Why a measured distance can be given a sign.

part of signed

// Whether `measure` accepts the mask, and its distances fit in an i32.
spec fn can_measure(grid: Grid, mask: [u8]) -> Bool {
  grid.fits_signed() and mask.size == grid.width * grid.height and mask.any(mark => mark != 0)
}

// Whether this is what `measure` gives a cell that isn't marked.
spec fn is_answer(grid: Grid, mask: [u8], cell: Int, squared: Int, found: Int) -> Bool {
  is_nearest(grid, mask, cell, found) and 0 < squared == grid.squared_distance(cell, found)
}

// Measured distances fit in an i32 if the grid does, and are 0 just on the marks.
proof fn suits_signs(grid: Grid, mask: [u8], squared: [u32], nearest: [u32]) {
  require grid.fits_signed(),
    squared.size == nearest.size == mask.size == grid.width * grid.height,
    every cell, found in nearest {
      is_nearest(grid, mask, cell, found) and squared[cell] == grid.squared_distance(cell, found)
    }

  claim every cell, distance in squared { distance <= i32.max_value() } by {
    no_signed_distance_overflows(grid, cell, nearest[cell])
  }

  claim every cell, distance in squared { (distance == 0) == (mask[cell] != 0) } by {
    only_itself_is_at_0(grid, cell, nearest[cell])
  }
}
