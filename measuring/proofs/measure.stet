// Why the best of a column's candidates is the nearest of all the marks.

part of measure

proof fn answer_is_nearest(marks: Marks, cell: Int, squared: Int, found: Int) {
  spec (grid, width) = (marks.grid, Int(marks.grid.width))

  require 0 <= cell < marks.mask.size, marks.is_answer_at(cell, squared, found)

  claim is_nearest(grid, marks.mask, cell, found) and squared == grid.squared_distance(cell, found)

  cell_is_on_grid(width, grid.height, cell)
  (x, y) = (cell % width, cell / width)
  row = marks.best_row(x, y)
  index_splits(row, x + marks.across(x, row), width)
  prove every other, mark in marks.mask {
    if mark != 0 {
      (squared, found) <= (grid.squared_distance(cell, other), other)
    }
  } by {
    beats_mark(marks, x, y, other % width, other / width)
  }
}

proof fn beats_mark(marks: Marks, x: Int, y: Int, column: Int, row: Int) {
  spec (width, best) = (Int(marks.grid.width), marks.best_row(x, y))

  require 0 <= x < width, 0 <= y < marks.grid.height, marks.has(column, row)

  claim (marks.cost(x, y, best), best * width + x + marks.across(x, best))
    <= (marks.grid.squared_offset(column - x, row - y), row * width + column)

  candidate_fits(marks, x, y, best)
  squares_grow(marks.across(x, row), column - x, marks.grid.spacing_x)
}

proof fn suits_ridge(grid: Grid, mask: [u8], nearest: [u32]) {
  require nearest.size == mask.size == grid.width * grid.height,
    every cell, found in nearest { is_nearest(grid, mask, cell, found) }
  claim ridge.are_measured(grid, nearest)
  claim every cell, mark in mask { (nearest[cell] == cell) == (mark != 0) } by {
    only_itself_is_at_0(grid, cell, nearest[cell])
  }
}
