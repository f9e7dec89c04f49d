// Changes the shape that a mask's marked cells make. Each function writes 1 to `out` for a cell of
// the new shape, and 0 for any other. There are no cells beyond the grid's edge, so the edge
// neither grows into a shape nor wears it away.

part proofs/shapes

import ./disk { Disk }
import ../grid {
  Grid, Length, Refusal, cell_is_on_grid, is_wrong_size, row_is_stored, shorter_is_nearer,
}
import ./spread { Source, Spread, spread }

spec fn sizes_match(grid: Grid, mask: [u8], out: [u8]) -> Bool {
  mask.size == grid.width * grid.height and out.size == mask.size
}

spec fn explains(reason: Refusal, grid: Grid, mask: [u8], out: [u8]) -> Bool {
  is_wrong_size(reason, grid.width * grid.height, [mask.size, out.size])
}

// Whether some cell within the radius of `cell` is marked, or is unmarked if `is_marked` is false.
spec fn is_near(grid: Grid, mask: [u8], cell: Int, radius: Length, is_marked: Bool) -> Bool {
  any other, mark in mask {
    (mark != 0) == is_marked and grid.squared_distance(cell, other) <= radius.square()
  }
}

// Whether `cell` is in a disk that's centered on some cell and has no marked cell in it, or no
// unmarked one if `is_marked` is false.
spec fn is_in_disk_without(
  grid: Grid,
  mask: [u8],
  cell: Int,
  radius: Length,
  is_marked: Bool,
) -> Bool {
  any center in 0..mask.size {
    grid.squared_distance(cell, center) <= radius.square()
      and not is_near(grid, mask, center, radius, is_marked)
  }
}

// Marks precisely the cells that are at most `radius` from a marked cell.
export fn grow(grid: Grid, mask: [u8], radius: Length, edit out: [u8]) fails Refusal {
  claim succeeds == sizes_match(grid, mask, old out)
  claim if fails reason { out == old out and explains(reason, grid, mask, out) }
  claim if succeeds {
    every cell, mark in out { mark == Int(is_near(grid, mask, cell, radius, true)) }
  }

  claim never panics
  claim terminates

  reshape(grid, mask, radius, :marked, and_back: false, edit out)
}

// Keeps precisely the cells that are more than `radius` from every unmarked cell.
export fn shrink(grid: Grid, mask: [u8], radius: Length, edit out: [u8]) fails Refusal {
  claim succeeds == sizes_match(grid, mask, old out)
  claim if fails reason { out == old out and explains(reason, grid, mask, out) }
  claim if succeeds {
    every cell, mark in out { mark == Int(not is_near(grid, mask, cell, radius, false)) }
  }

  claim never panics
  claim terminates

  reshape(grid, mask, radius, :unmarked, and_back: false, edit out)
}

// Fills each gap that a disk of this radius can't get into, by growing the shape and then shrinking
// it. That rounds a room's inner corners too. No marked cell is lost.
export fn close_cracks(grid: Grid, mask: [u8], radius: Length, edit out: [u8]) fails Refusal {
  claim succeeds == sizes_match(grid, mask, old out)
  claim if fails reason { out == old out and explains(reason, grid, mask, out) }
  claim if succeeds {
    every cell, mark in out {
      mark == Int(not is_in_disk_without(grid, mask, cell, radius, true))
    }
  }

  claim if succeeds {
    every cell, mark in mask { mark == 0 or out[cell] == 1 }
  }

  claim never panics
  claim terminates

  reshape(grid, mask, radius, :marked, and_back: true, edit out)
}

// Removes the corners, spikes and specks that a disk of this radius doesn't fit in, by shrinking
// the shape and then growing it. That takes the whole of any wall that's too thin for the disk. No
// cell is newly marked.
export fn round_off(grid: Grid, mask: [u8], radius: Length, edit out: [u8]) fails Refusal {
  claim succeeds == sizes_match(grid, mask, old out)
  claim if fails reason { out == old out and explains(reason, grid, mask, out) }
  claim if succeeds {
    every cell, mark in out {
      mark == Int(is_in_disk_without(grid, mask, cell, radius, false))
    }
  }

  claim if succeeds {
    every cell, mark in mask { mark != 0 or out[cell] == 0 }
  }

  claim never panics
  claim terminates

  reshape(grid, mask, radius, :unmarked, and_back: true, edit out)
}

// Spreads the `source` cells over the radius, and then the other kind if `and_back`.
fn reshape(grid: Grid, mask: [u8], radius: Length, source: Source, and_back: Bool, edit out: [u8])
    fails Refusal {
  claim succeeds == sizes_match(grid, mask, old out)
  claim if fails reason { out == old out and explains(reason, grid, mask, out) }
  claim if succeeds {
    every cell, mark in out {
      mark == reshaped(grid, mask, cell, radius, source is :marked, and_back)
    }
  }

  claim never panics

  grid.check_size(mask.size)
  grid.check_size(out.size)
  if mask.is_empty() { return }

  spec first = Spread { grid, mask, source, squared_radius: radius.square() }
  prove every cell in 0..mask.size {
    first.last(and_back).value(cell)
      == reshaped(grid, mask, cell, radius, source is :marked, and_back)
  } by {
    spreads_reshape(first, radius, and_back, cell)
  }

  if Disk.of(grid, radius.square()) is some(disk) {
    disk.spread(grid, mask, source, and_back, edit out)
  } else if and_back {
    var halfway = List.filled(mask.size, u8(0))
    spread(grid, mask, source, radius.square(), edit halfway)
    prove halfway == first.values()
    spread(grid, halfway, source.opposite(), radius.square(), edit out)
  } else {
    spread(grid, mask, source, radius.square(), edit out)
  }
}
