// What follows from the definition, on measured cells.

part of ridge

fn ridge_of(grid: Grid, nearest: [u32], min_gap: Length) -> ProofOnly<Ridge> {
  proved require not grid.overflows() and 0 < nearest.size == grid.width * grid.height
  claim identical(result, Ridge { grid, nearest, squared_min_gap: min_gap.square() })

  proof_only(Ridge { grid, nearest, squared_min_gap: min_gap.square() })
}

proof fn wall_is_on_grid(goal: Ridge, x: Int, y: Int) {
  spec (wall, cell) = (goal.wall(x, y), y * goal.grid.width + x)

  require goal.is_measured(), goal.is_on_grid(x, y)

  claim goal.is_on_grid(wall.0, wall.1)
    and 0 <= cell < goal.nearest.size
    and goal.nearest[cell] < goal.nearest.size
  claim wall == (goal.nearest[cell] % goal.grid.width, goal.nearest[cell] / goal.grid.width)
}

proof fn lead_fits(goal: Ridge, x: Int, y: Int, other_x: Int, other_y: Int) {
  require goal.is_measured(), goal.is_on_grid(x, y), goal.is_on_grid(other_x, other_y)
  claim 0 <= goal.lead(x, y, other_x, other_y) <= u32.max_value()

  (own, other, width) = (goal.wall(x, y), goal.wall(other_x, other_y), Int(goal.grid.width))
  wall_is_on_grid(goal, x, y)
  wall_is_on_grid(goal, other_x, other_y)
  offset_fits(goal.grid, own.0 - x, own.1 - y)
  offset_fits(goal.grid, other.0 - x, other.1 - y)
  index_splits(y, x, width)
  unfold are_measured(goal.grid, goal.nearest)
}

proof fn takes_one(goal: Ridge, x: Int, y: Int, other_x: Int, other_y: Int) {
  require goal.passes_between(x, y, other_x, other_y), x != other_x or y != other_y
  claim goal.takes(x, y, other_x, other_y) or goal.takes(other_x, other_y, x, y)
}

proof fn is_within_half_a_step(goal: Ridge, x: Int, y: Int, other_x: Int, other_y: Int) {
  spec (grid, own, other) = (goal.grid, goal.wall(x, y), goal.wall(other_x, other_y))
  spec (across, down, lead) = (other.0 - own.0, other.1 - own.1, goal.lead(x, y, other_x, other_y))

  require goal.is_measured(),
    (other_x - x).abs() + (other_y - y).abs() == 1,
    goal.takes(x, y, other_x, other_y)

  claim lead * lead
    <= grid.squared_offset(other_x - x, other_y - y) * grid.squared_offset(across, down)

  lead_fits(goal, x, y, other_x, other_y)
  (spacing, along) = if y == other_y {
    (grid.spacing_x, across * (other_x - x))
  } else {
    (grid.spacing_y, down * (other_y - y))
  }

  half = along * spacing * spacing
  prove lead + goal.lead(other_x, other_y, x, y) == 2 * half
  product_grows(lead, lead, half, half)
  squares_grow(0, across, grid.spacing_x)
  squares_grow(0, down, grid.spacing_y)
  prove grid.squared_offset(other_x - x, other_y - y) == spacing * spacing

  prove (along * spacing) * (along * spacing) <= grid.squared_offset(across, down)
}

proof fn keeps_off_wall(goal: Ridge, cell: Int) {
  spec (x, y) = (cell % goal.grid.width, cell / goal.grid.width)

  require goal.is_measured(), 0 <= cell < goal.nearest.size, goal.nearest[cell] == cell

  claim not goal.has(x, y)

  wall_is_not_taken(goal, x, y, x - 1, y)
}

// A wall's own cell is half the gap from midway, and that's more than half a step.
proof fn wall_is_not_taken(goal: Ridge, x: Int, y: Int, other_x: Int, other_y: Int) {
  require goal.is_measured(),
    (other_x - x).abs() + (other_y - y).abs() == 1,
    goal.wall(x, y) == (x, y)
  claim not goal.takes(x, y, other_x, other_y)

  if goal.takes(x, y, other_x, other_y) {
    unfold goal.takes(x, y, other_x, other_y)
    (grid, other) = (goal.grid, goal.wall(other_x, other_y))
    (across, down) = (other.0 - x, other.1 - y)
    (spacing, along) = if y == other_y {
      (grid.spacing_x, across * (other_x - x))
    } else {
      (grid.spacing_y, down * (other_y - y))
    }

    lead = goal.lead(x, y, other_x, other_y)
    prove lead == grid.squared_offset(across, down)
    prove lead + goal.lead(other_x, other_y, x, y) == 2 * (along * (spacing * spacing)) by {
      cases other_x - x, other_y - y
    }

    squares_grow(0, across, grid.spacing_x)
    squares_grow(0, down, grid.spacing_y)
    mul_monotonic(along, along * along, spacing * spacing)
    if along.abs() > 1 { scaling_keeps_order(along, along * along, spacing * spacing) }
    prove lead > along * (spacing * spacing)
  }
}
