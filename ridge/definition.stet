// What the ridge is, and why that's midway between walls. None of this is compiled.

part of ridge

// The ridge, given each cell's nearest wall.
pub spec data Ridge { grid: Grid, nearest: List<u32>, squared_min_gap: u64 }
  where grid.width > 0,
    grid.height > 0,
    not grid.overflows(),
    nearest.size == grid.width * grid.height

// Whether no cell is nearer to another cell's wall than to its own. `measure` claims this.
pub spec fn are_measured(grid: Grid, nearest: [u32]) -> Bool {
  opaque
  every cell, own in nearest {
    own < nearest.size and every other in nearest {
      grid.squared_distance(cell, own) <= grid.squared_distance(cell, other)
    }
  }
}

spec fn Ridge.is_measured(self) -> Bool { are_measured(@grid, @nearest) }

spec fn Ridge.is_on_grid(self, x: Int, y: Int) -> Bool {
  0 <= x < @grid.width and 0 <= y < @grid.height
}

// The column and row of the wall that's nearest to (x, y).
spec fn Ridge.wall(self, x: Int, y: Int) -> (Int, Int) {
  opaque
  index = Int(@nearest.get(y * @grid.width + x) else 0)
  (index % @grid.width, index / @grid.width)
}

spec fn Ridge.passes_between(self, x: Int, y: Int, other_x: Int, other_y: Int) -> Bool {
  (own, other) = (@wall(x, y), @wall(other_x, other_y))
  (across, down) = (other.0 - own.0, other.1 - own.1)
  @is_on_grid(x, y)
    and @is_on_grid(other_x, other_y)
    and max(across.abs(), down.abs()) > 1
    and @grid.squared_offset(across, down) > @squared_min_gap
}

// How much nearer (x, y) is to its own wall than to the other cell's, in squared distance. That's
// in proportion to how far it is from the line midway between them.
spec fn Ridge.lead(self, x: Int, y: Int, other_x: Int, other_y: Int) -> Int {
  (own, other) = (@wall(x, y), @wall(other_x, other_y))
  @grid.squared_offset(other.0 - x, other.1 - y) - @grid.squared_offset(own.0 - x, own.1 - y)
}

// Whether the ridge passes between the two cells, and takes the first.
spec fn Ridge.takes(self, x: Int, y: Int, other_x: Int, other_y: Int) -> Bool {
  opaque

  claim if result { @is_on_grid(x, y) and @is_on_grid(other_x, other_y) }

  @passes_between(x, y, other_x, other_y)
    and (@lead(x, y, other_x, other_y), y, x) < (@lead(other_x, other_y, x, y), other_y, other_x)
}

spec fn Ridge.has(self, x: Int, y: Int) -> Bool {
  @takes(x, y, x - 1, y)
    or @takes(x, y, x + 1, y)
    or @takes(x, y, x, y - 1)
    or @takes(x, y, x, y + 1)
}

// No step gets from one wall's cells to a different wall's without touching the ridge, and each of
// its cells is within half a step of the line midway between two such walls. A cell's distance from
// that line is its lead over twice the walls' distance. The ridge may still be in several pieces.
pub proof fn runs_midway(goal: Ridge, x: Int, y: Int, other_x: Int, other_y: Int) {
  spec (own, other) = (goal.wall(x, y), goal.wall(other_x, other_y))
  spec squared_gap = goal.grid.squared_offset(other.0 - own.0, other.1 - own.1)
  spec squared_step = goal.grid.squared_offset(other_x - x, other_y - y)
  spec lead = goal.lead(x, y, other_x, other_y)

  require goal.is_measured(), (other_x - x).abs() + (other_y - y).abs() == 1

  claim if goal.passes_between(x, y, other_x, other_y) {
    goal.has(x, y) or goal.has(other_x, other_y)
  } by {
    takes_one(goal, x, y, other_x, other_y)
  }

  claim if goal.takes(x, y, other_x, other_y) { lead * lead <= squared_step * squared_gap } by {
    is_within_half_a_step(goal, x, y, other_x, other_y)
  }
}
