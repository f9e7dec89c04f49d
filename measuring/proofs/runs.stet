// Why the runs tell each cell's nearest mark within its row.

part of runs

spec fn has_cells(marks: Marks, left: Int, y: Int, bits: u32) -> Bool {
  every k in 0..run_cells { has_bit(bits, k) == marks.has(left + k, y) }
}

// Whether there are just `gap` unmarked cells before column x and then a mark, or else no marks.
spec fn is_gap_before(marks: Marks, x: Int, y: Int, gap: Int) -> Bool {
  (gap == endless or (0 <= gap < endless and marks.has(x - 1 - gap, y))) and every other in 0..x {
    if marks.has(other, y) { other <= x - 1 - gap }
  }
}

// The same from column x on.
spec fn is_gap_after(marks: Marks, x: Int, y: Int, gap: Int) -> Bool {
  (gap == endless or (0 <= gap < endless and marks.has(x + gap, y)))
    and every other in x..max_side {
      if marks.has(other, y) { other >= x + gap }
    }
}

spec fn has_left_half(marks: Marks, left: Int, y: Int, run: Run) -> Bool {
  has_cells(marks, left, y, run.marks) and is_gap_before(marks, left, y, run.before)
}

spec fn keeps_other_rows(before: [Block], after: [Block], row: Int) -> Bool {
  after.size == before.size and every number, block in after {
    every i, run in block { i == row or run == before[number][i] }
  }
}

spec fn are_blank(blocks: [Block]) -> Bool {
  every block in blocks { block == [Run {}; block_rows] }
}

// Whether this is block i of the band that starts at row `top`.
spec fn is_block(marks: Marks, across: Int, top: Int, i: Int, block: Block) -> Bool {
  across > 0 and every row, run in block {
    run.describes(marks, i % across * run_cells, top + i / across * block_rows + row)
  }
}

spec fn are_blocks(marks: Marks, across: Int, blocks: [Block]) -> Bool {
  opaque
  every i, block in blocks { is_block(marks, across, 0, i, block) }
}

// Whether the band's first `rows` rows have been swept, and the others are as they began.
spec fn is_swept_above(marks: Marks, across: Int, top: Int, rows: Int, blocks: [Block]) -> Bool {
  across > 0 and every i, block in blocks {
    every row, run in block {
      y = i / across * block_rows + row
      if y < rows { run.describes(marks, i % across * run_cells, top + y) } else { run == Run {} }
    }
  }
}

proof fn band_is_in_place(marks: Marks, across: Int, above: Size, i: Size, block: Block) {
  require is_block(marks, across, above * block_rows, i, block)
  claim is_block(marks, across, 0, above * across + i, block)
}

proof fn run_is_right(runs: Runs, x: Size, y: Size) {
  require runs.has_cell(x, y)
  claim runs.run_at(x, y).describes(runs.marks, x.round_down(run_cells), y)

  unfold are_blocks(runs.marks, runs.across, runs.blocks)
}

proof fn counts_zeros(bits: u32) {
  spec (highest, lowest) = (31 - bits.leading_zeros(), bits.trailing_zeros())
  claim if bits == 0 {
    highest == -1 and lowest == 32
  } else {
    has_bit(bits, highest) and has_bit(bits, lowest) and 0 <= lowest <= highest < 32
  }

  claim every k in 0..run_cells {
    if has_bit(bits, k) { lowest <= k <= highest }
  }
}

// The same bits, by the cells' columns.
proof fn has_columns(marks: Marks, left: Int, y: Int, bits: u32) {
  require has_cells(marks, left, y, bits)
  claim every x in left..left + run_cells { marks.has(x, y) == has_bit(bits, x - left) }
}

proof fn passes_right(marks: Marks, left: Size, y: Int, bits: u32, gap: Size) {
  require left < max_side,
    left % run_cells == 0,
    has_cells(marks, left, y, bits),
    is_gap_before(marks, left, y, min(gap, endless))

  spec next = bits.leading_zeros() + if bits == 0 { gap } else { 0 }
  claim bits.leading_zeros() <= run_cells
  claim left + run_cells == max_side
    or is_gap_before(marks, left + run_cells, y, min(next, endless))
}

proof fn looks_left(run: Run, k: u32) {
  require k < run_cells

  spec left = run.to_left(k)
  claim if left <= k { has_bit(run.marks, k - left) } else { left == run.before + k + 1 }
  claim every j in 0..run_cells {
    if j <= k and has_bit(run.marks, j) { j <= k - left }
  }

  behind = run.marks <<% Int((31 -% k) & 31)

  counts_zeros(behind)
}

proof fn looks_right(run: Run, k: u32) {
  require k < run_cells

  spec right = run.to_right(k)
  claim if k + right < run_cells {
    has_bit(run.marks, k + right)
  } else {
    right == run.after + run_cells - k
  }

  claim every j in 0..run_cells {
    if j >= k and has_bit(run.marks, j) { j >= k + right }
  }
}

// What a run says about its kth cell is the truth about the whole row.
pub proof fn finds_nearest(runs: Runs, within: Size, y: Size, k: u32) {
  spec (run, marks, left) = (runs.run_at(within, y), runs.marks, within.round_down(run_cells))

  require runs.has_cell(within, y), k < run_cells

  spec (to_left, to_right) = (Int(run.to_left(k)), Int(run.to_right(k)))
  claim run.row_has_mark() == marks.row_has_mark(y)
  claim if marks.row_has_mark(y) {
    marks.across(left + k, y) == (if to_right < to_left { to_right } else { -to_left })
      and min(to_left, to_right) < max_side
  } else {
    marks.across(left + k, y) == max_side and min(to_left, to_right) >= max_side
  }

  run_is_right(runs, within, y)
  unfold run.describes(marks, left, y)
  looks_left(run, k)
  looks_right(run, k)
  counts_zeros(run.marks)
  has_columns(marks, left, y, run.marks)
  x = left + k
  prove to_left >= max_side or marks.has(x - to_left, y)
  prove to_right >= max_side or marks.has(x + to_right, y)
  prove every other in 0..max_side {
    if marks.has(other, y) {
      (other > x or other <= x - to_left) and (other < x or other >= x + to_right)
    }
  }
}
