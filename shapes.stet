// Changes the shape that a mask's marked cells make. Each function writes 1 to `out` for a cell of
// the new shape, and 0 for any other. There are no cells beyond the grid's edge, so the edge
// neither grows into a shape nor wears it away.

import ./grid { Grid, Length, Refusal }
import ./spread { spread }

spec fn sizes_match(grid: Grid, mask: [u8], out: [u8]) -> Bool {
  mask.size == grid.width * grid.height and out.size == mask.size
}

// Whether some cell within the radius of `cell` is marked, or is unmarked if `is_marked` is false.
spec fn is_near(grid: Grid, mask: [u8], cell: Int, radius: Length, is_marked: Bool) -> Bool {
  any other, mark in mask {
    (mark != 0) == is_marked and grid.squared_distance(cell, other) <= radius.square()
  }
}

// Marks precisely the cells that are at most `radius` from a marked cell.
export fn grow(grid: Grid, mask: [u8], radius: Length, edit out: [u8]) fails Refusal {
  claim succeeds == sizes_match(grid, mask, old out)
  claim if fails { out == old out }
  tested claim if succeeds {
    every cell, mark in out { mark == Int(is_near(grid, mask, cell, radius, true)) }
  }

  grid.check_size(mask.size)
  grid.check_size(out.size)
  spread(grid, mask, :marked, radius.square(), edit out)
}

// Keeps precisely the cells that are more than `radius` from every unmarked cell.
export fn shrink(grid: Grid, mask: [u8], radius: Length, edit out: [u8]) fails Refusal {
  claim succeeds == sizes_match(grid, mask, old out)
  claim if fails { out == old out }
  tested claim if succeeds {
    every cell, mark in out { mark == Int(not is_near(grid, mask, cell, radius, false)) }
  }

  grid.check_size(mask.size)
  grid.check_size(out.size)
  spread(grid, mask, :unmarked, radius.square(), edit out)
}

// Fills each gap that a disk of this radius can't get into, by growing the shape and then shrinking
// it. No marked cell is lost.
export fn close_cracks(grid: Grid, mask: [u8], radius: Length, edit out: [u8]) fails Refusal {
  claim succeeds == sizes_match(grid, mask, old out)
  claim if fails { out == old out }
  tested claim if succeeds {
    every cell, mark in mask { mark == 0 or out[cell] == 1 }
  }

  var grown = List.filled(mask.size, u8(0))
  grow(grid, mask, radius, edit grown)
  shrink(grid, grown, radius, edit out)
}

// Removes the corners, spikes and specks that a disk of this radius doesn't fit in, by shrinking
// the shape and then growing it. No cell is newly marked.
export fn round_off(grid: Grid, mask: [u8], radius: Length, edit out: [u8]) fails Refusal {
  claim succeeds == sizes_match(grid, mask, old out)
  claim if fails { out == old out }
  tested claim if succeeds {
    every cell, mark in mask { mark != 0 or out[cell] == 0 }
  }

  var shrunk = List.filled(mask.size, u8(0))
  shrink(grid, mask, radius, edit shrunk)
  grow(grid, shrunk, radius, edit out)
}
