// What measuring has to find, in the terms that its sweeps work in. None of this is compiled.
//
// Each row that has a mark offers a column one candidate, and a cell's answer is the best of its
// column's. measure.stet proves that this is the nearest of all the marks.

import ../grid { Grid, cell_is_on_grid, offset_fits, sides_are_short }

// No side of a measurable grid has more cells than this.
pub const max_side = 65_536

// A mask that can be measured.
pub spec data Marks { grid: Grid, mask: List<u8> }
  where 1 <= grid.width <= max_side and 1 <= grid.height <= max_side and not grid.overflows(),
    mask.size == grid.width * grid.height and mask.any(mark => mark != 0)

pub spec fn Marks.has(self, x: Int, y: Int) -> Bool {
  0 <= x < @grid.width
    and 0 <= y < @grid.height
    and 0 <= y * @grid.width + x < @mask.size
    and @mask[y * @grid.width + x] != 0
}

pub spec fn Marks.row_has_mark(self, y: Int) -> Bool {
  any x in 0..Int(@grid.width) { @has(x, y) }
}

// How many columns to the right of x the nearest mark in row y is. A tie goes to the left, and a
// row with no marks gives `max_side`.
pub spec fn Marks.across(self, x: Int, y: Int) -> Int {
  opaque

  claim @is_nearest_across(x, y, 0, result)

  @search_across(x, y, 0)
}

spec fn Marks.search_across(self, x: Int, y: Int, from: Int) -> Int {
  require 0 <= from <= max_side
  decreases max_side - from
  claim @is_nearest_across(x, y, from, result)

  if from == max_side { return max_side }
  if @has(x - from, y) { return -from }
  if @has(x + from, y) { return from }
  @search_across(x, y, from + 1)
}

// Whether no mark that's at least `from` columns away beats the one that's `across` away.
pub spec fn Marks.is_nearest_across(self, x: Int, y: Int, from: Int, across: Int) -> Bool {
  (across == max_side or (from <= across.abs() < max_side and @has(x + across, y)))
    and every other in 0..Int(@grid.width) {
      if @has(other, y) and from <= (other - x).abs() < max_side {
        (across.abs(), x + across) <= ((other - x).abs(), other)
      }
    }
}

// The squared distance from (x, y) to the candidate that `row` offers.
pub spec fn Marks.cost(self, x: Int, y: Int, row: Int) -> Int {
  @grid.squared_offset(@across(x, row), row - y)
}

// Whether the candidate in `row` is at least as good for (x, y) as the one in `other`.
pub spec fn Marks.beats(self, x: Int, y: Int, row: Int, other: Int) -> Bool {
  (@cost(x, y, row), row) <= (@cost(x, y, other), other)
}

// The row of the nearest mark to (x, y).
pub spec fn Marks.best_row(self, x: Int, y: Int) -> Int {
  opaque

  claim 0 <= result < @grid.height and @row_has_mark(result) by { has_some_row(self) }
  claim every other in 0..Int(@grid.height) {
    if @row_has_mark(other) { @beats(x, y, result, other) }
  }

  @best_row_above(x, y, @grid.height)
}

// This is -1 if none of those rows has a mark.
spec fn Marks.best_row_above(self, x: Int, y: Int, bottom: Int) -> Int {
  claim result == -1 or (0 <= result < bottom and @row_has_mark(result))
  claim every other in 0..bottom {
    if @row_has_mark(other) { result >= 0 and @beats(x, y, result, other) }
  }

  if bottom <= 0 { return -1 }
  (best, row) = (@best_row_above(x, y, bottom - 1), bottom - 1)
  if @row_has_mark(row) and (best == -1 or @beats(x, y, row, best)) { row } else { best }
}

// Whether these are the squared distance and the index of the nearest mark to (x, y).
pub spec fn Marks.is_answer(self, x: Int, y: Int, squared: Int, nearest: Int) -> Bool {
  opaque
  row = @best_row(x, y)
  squared == @cost(x, y, row) and nearest == row * @grid.width + x + @across(x, row)
}

// The same for the cell with this index.
pub spec fn Marks.is_answer_at(self, cell: Int, squared: Int, nearest: Int) -> Bool {
  @is_answer(cell % @grid.width, cell / @grid.width, squared, nearest)
}

pub proof fn has_some_row(marks: Marks) {
  claim any y in 0..Int(marks.grid.height) { marks.row_has_mark(y) }

  if marks.mask.find_where(mark => mark != 0) is some(cell) {
    prove marks.has(cell % marks.grid.width, cell / marks.grid.width)
  }
}

pub proof fn index_fits(marks: Marks, x: Int, y: Int) {
  require 0 <= x < marks.grid.width, 0 <= y < marks.grid.height
  claim 0 <= y * marks.grid.width and y * marks.grid.width + x < marks.mask.size <= u32.max_value()
}

// An answer's two numbers fit in their u32s.
pub proof fn candidate_fits(marks: Marks, x: Int, y: Int, row: Int) {
  require 0 <= x < marks.grid.width, 0 <= y < marks.grid.height, marks.row_has_mark(row)
  claim 0 <= x + marks.across(x, row) < marks.grid.width and 0 <= row < marks.grid.height
  claim 0 <= marks.cost(x, y, row) <= u32.max_value()
  claim 0 <= row * marks.grid.width
    and row * marks.grid.width + x + marks.across(x, row) < u32.max_value()

  offset_fits(marks.grid, marks.across(x, row), row - y)
  sides_are_short(marks.grid)
}

// Whether the cells in the columns from `from` up to `to` have their answers.
pub spec fn Marks.has_answers(self, from: Int, to: Int, squared: [u32], nearest: [u32]) -> Bool {
  squared.size == @mask.size and nearest.size == @mask.size and every cell in 0..@mask.size {
    if from <= cell % @grid.width < to { @is_answer_at(cell, squared[cell], nearest[cell]) }
  }
}

// Whether the cells in all the other columns are as they were.
pub spec fn Marks.keeps_others(self, from: Int, to: Int, before: [u32], after: [u32]) -> Bool {
  before.size == after.size and every cell in 0..after.size {
    from <= cell % @grid.width < to or after[cell] == before[cell]
  }
}
