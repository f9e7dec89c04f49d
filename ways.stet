// The steps that a body can take over a grid. A cell's clearance is its squared distance.

import ./grid { Grid }

// A grid that was accepted, and each cell's clearance.
pub data Floor { grid: Grid, squared: [u32] }

// The cells above, left of, right of and below this one, which is the order of their indexes. Where
// the grid ends, the cell itself stands in, since every search has already been there.
pub inline fn Floor.neighbors(self, cell: Int) -> (Int, Int, Int, Int) {
  width = Int(@grid.width)
  x = Int(u32(cell) % @grid.width)
  (
    if cell >= width { cell - width } else { cell },
    if x > 0 { cell - 1 } else { cell },
    if x < width - 1 { cell + 1 } else { cell },
    if cell + width < @squared.size { cell + width } else { cell },
  )
}

// The length of the step between two neighbors.
pub fn Floor.step_length(self, from: Int, to: Int) -> Int {
  if (to - from).abs() == @grid.width { @grid.spacing_y } else { @grid.spacing_x }
}
