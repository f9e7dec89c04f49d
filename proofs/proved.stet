// Why a route keeps clear partway through a step.

part of proved

// A wall's center is never level with the inside of a step, so one of the step's ends is nearest.
proof fn an_end_is_nearest(
  grid: Grid,
  x: Int,
  y: Int,
  step_x: Int,
  step_y: Int,
  part: Int,
  parts: Int,
  least: Int,
) {
  spec (across, down) = (x * parts - step_x * part, y * parts - step_y * part)

  require step_x.abs() + step_y.abs() <= 1, 0 <= part <= parts
  require grid.squared_offset(x, y) >= least, grid.squared_offset(x - step_x, y - step_y) >= least

  claim grid.squared_offset(across, down) >= least * (parts * parts)

  (end_x, end_y) = (nearer_end(x, step_x), nearer_end(y, step_y))
  shorter_is_nearer(grid, end_x * parts, end_y * parts, across, down)
  offset_scales(grid, end_x, end_y, parts, least)
}

spec fn nearer_end(offset: Int, step: Int) -> Int {
  if (offset - step).abs() < offset.abs() { offset - step } else { offset }
}

proof fn offset_scales(grid: Grid, x: Int, y: Int, scale: Int, least: Int) {
  require grid.squared_offset(x, y) >= least
  claim grid.squared_offset(x * scale, y * scale) >= least * (scale * scale)
}
