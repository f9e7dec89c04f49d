// The ways that a body can take over a grid. A cell's clearance is its squared distance.

part proofs/ways

import ../grid { Grid, sides_are_short }

// A grid that was accepted, and the clearance of each of its cells, walls included.
pub data DistanceField { grid: Grid, squared: [u32] }

pub spec fn DistanceField.is_accepted(self) -> Bool {
  opaque

  claim if result { @squared.size < 1 << 32 } by {
    if @squared.size > 0 { sides_are_short(@grid) }
  }

  not @grid.overflows() and @squared.size == @grid.width * @grid.height
}

pub spec fn DistanceField.has(self, cell: Int) -> Bool { 0 <= cell < @squared.size }

// Whether the cell is on the grid, and has at least this clearance.
pub spec fn DistanceField.fits(self, cell: Int, least: Int) -> Bool {
  @has(cell) and @squared[cell] >= least
}

// Whether one cell is just above, below, left of or right of the other.
pub spec fn DistanceField.is_step(self, from: Int, to: Int) -> Bool {
  opaque

  claim if result { @has(from) and @has(to) and from != to }

  width = Int(@grid.width)
  @has(from)
    and @has(to)
    and width > 0
    and (to % width - from % width).abs() + (to / width - from / width).abs() == 1
}

pub spec fn DistanceField.is_same_row(self, from: Int, to: Int) -> Bool {
  opaque
  @grid.width > 0 and from / @grid.width == to / @grid.width
}

pub spec fn DistanceField.step_length(self, from: Int, to: Int) -> Int {
  if @is_same_row(from, to) { @grid.spacing_x } else { @grid.spacing_y }
}

// The length of a way's steps, from the cell in this position on.
pub spec fn DistanceField.way_length(self, way: [Int], from: Int) -> Int {
  decreases way.size - from

  if from < 0 or from >= way.size - 1 { return 0 }
  @step_length(way[from], way[from + 1]) + @way_length(way, from + 1)
}

// Any series of cells, however long.
pub spec data Cells { list: List<Int> }

// Whether these cells lead from one to the other by steps, and all have at least this clearance.
pub spec fn DistanceField.is_way(self, way: [Int], from: Int, to: Int, least: Int) -> Bool {
  way.size > 0
    and way[0] == from
    and way[way.size - 1] == to
    and every cell in way { @fits(cell, least) }
    and every i in 1..way.size { @is_step(way[i - 1], way[i]) }
}

// Whether some way between the two cells has at least this clearance. Regions, reach and routes are
// all stated in terms of this, which is why they agree.
pub spec fn DistanceField.joins(self, from: Int, to: Int, least: Int) -> Bool {
  opaque

  claim if result { @fits(from, least) and @fits(to, least) }

  any way: Cells { @is_way(way.list, from, to, least) }
}

// The cells above, left of, right of and below this one, which is the order of their indexes. Where
// the grid ends, the cell itself stands in, since every search has already been there.
pub inline fn DistanceField.neighbors(self, cell: Int) -> (Int, Int, Int, Int) {
  proved require @is_accepted() and @has(cell)
  claim @are_neighbors(cell, result.0, result.1, result.2, result.3)
  claim never panics

  proof neighbors_are_steps(self, cell)
  width = Int(@grid.width)
  x = Int(u32(cell) % @grid.width)
  (
    if cell >= width { cell - width } else { cell },
    if x > 0 { cell - 1 } else { cell },
    if x < width - 1 { cell + 1 } else { cell },
    if cell + width < @squared.size { cell + width } else { cell },
  )
}

// Whether these are all the cells that are a step away, in the order of their indexes.
pub spec fn DistanceField.are_neighbors(
  self,
  cell: Int,
  above: Int,
  left: Int,
  right: Int,
  below: Int,
) -> Bool {
  (above == cell or (@is_step(cell, above) and not @is_same_row(cell, above) and above < left))
    and (left == cell or (@is_step(cell, left) and @is_same_row(cell, left) and left < cell))
    and (right == cell or (@is_step(cell, right) and @is_same_row(cell, right) and right > cell))
    and (below == cell
      or (@is_step(cell, below) and not @is_same_row(cell, below) and below > right))
    and every other in 0..@squared.size {
      if @is_step(cell, other) {
        if @is_same_row(cell, other) {
          other == left or other == right
        } else {
          other == above or other == below
        }
      }
    }
}
