// Finds each cell's nearest mark within its row, for spread.stet. Unlike measuring's row sweep, it
// takes a row of any length, and writes an answer for each cell.

part proofs/nearest_in_row

// Whether `found` is the marked column that's nearest to column x, and the left one of a tie.
pub spec fn is_nearest_in_row(marks: [u8], x: Int, found: Int) -> Bool {
  0 <= found < marks.size and marks[found] != 0 and every other in 0..marks.size {
    if marks[other] != 0 {
      (found - x).abs() < (other - x).abs()
        or ((found - x).abs() == (other - x).abs() and found <= other)
    }
  }
}

// Writes the nearest marked column for each cell of a row. If the row has no marks, it writes
// nothing and returns false.
pub simd fn sweep(marks: [u8], edit nearest: [u32]) -> Bool {
  require nearest.size == marks.size, marks.size <= u32.max_value()
  claim result == marks.any(mark => mark != 0)
  claim if result {
    every x in 0..marks.size { is_nearest_in_row(marks, x, nearest[x]) }
  }

  claim never panics

  first = marks.find_where(mark => mark != 0) else return false
  last = sweep_right(marks, u32(first), edit nearest)
  sweep_left(marks, last, edit nearest)
  true
}

// A row is swept a block at a time, by looking up the block's marks in a table. The cells after the
// last whole block are swept one by one.
const block = 8
const no_mark = u32.max_value()

// For each block's bits and each of its cells, the offset of the closest mark at or before that
// cell, and at or after it.
const marks_before: [[u32; block]; 256] = offsets_table(:before)
const marks_after: [[u32; block]; 256] = offsets_table(:after)

type Side = before | after

fn offsets_table(side: Side) -> [[u32; block]; 256] {
  var offsets = [[no_mark; block]; 256]
  for bits, edit row in offsets {
    set = List.filled_by(block, k => u32(k)).filter(k => (bits >> k) & 1 == 1)
    for k, edit offset in row {
      closest = match side {
        :before => set.last_where(other => other <= k)
        :after => set.first_where(other => other >= k)
      }

      offset = closest else no_mark
    }
  }

  offsets
}

inline fn bits_at(marks: [u8], at: Size) -> u8 {
  require at + block <= marks.size
  claim every k in 0..block { has_bit(result, k) == (marks[at + k] != 0) }

  var bits: u8 = 0
  for k in 0..block {
    bits |= if marks[at + k] != 0 { u8(1) << k } else { 0 }
  }

  bits
}

// Writes the closest mark at or before each cell, or `first` if there's none, and returns the last.
inline fn sweep_right(marks: [u8], first: u32, edit nearest: [u32]) -> u32 {
  require nearest.size == marks.size, marks.size <= u32.max_value()
  proved require is_mark_before(marks, -1, first)
  claim every x in 0..marks.size { is_mark_before(marks, x, nearest[x]) }
  claim is_mark_after(marks, marks.size, result)

  blocks = marks.size / block
  var left = first
  for number in 0..blocks {
    invariant is_mark_before(marks, number * block - 1, left)

    at = number * block
    offsets = marks_before[bits_at(marks, at)]
    prove every k in 0..block {
      is_mark_before(marks, at + k, if offsets[k] == no_mark { left } else { at + offsets[k] })
    } by {
      offsets_are_closest(bits_at(marks, at), k)
    }

    for k in 0..block {
      nearest[at + k] = if offsets[k] == no_mark { left } else { u32(at) +% offsets[k] }
    }

    left = if offsets[block - 1] == no_mark { left } else { u32(at) +% offsets[block - 1] }
  }

  for x in blocks * block..marks.size {
    invariant is_mark_before(marks, x - 1, left)
    invariant every done in 0..x { is_mark_before(marks, done, nearest[done]) }

    if marks[x] != 0 { left = u32(x) }
    nearest[x] = left
  }

  left
}

// Replaces each of those with the closest mark after the cell, where that's nearer.
inline fn sweep_left(marks: [u8], last: u32, edit nearest: [u32]) {
  require nearest.size == marks.size, marks.size <= u32.max_value()
  proved require is_mark_after(marks, marks.size, last)
  proved require every x in 0..marks.size { is_mark_before(marks, x, nearest[x]) }
  claim every x in 0..marks.size { is_nearest_in_row(marks, x, nearest[x]) }

  blocks = marks.size / block
  var right = last
  for x in reverse blocks * block..marks.size {
    invariant is_mark_after(marks, x, right) and is_swept_from(marks, nearest, x)

    if marks[x] != 0 { right = u32(x) }
    nearest[x] = nearer(u32(x), nearest[x], right)
  }

  for number in reverse 0..blocks {
    invariant is_mark_after(marks, number * block, right)

    at = number * block
    offsets = marks_after[bits_at(marks, at)]
    prove every k in 0..block {
      is_mark_after(marks, at + k, if offsets[k] == no_mark { right } else { at + offsets[k] })
    } by {
      offsets_are_closest(bits_at(marks, at), k)
    }

    for k in 0..block {
      invariant every x in 0..marks.size {
        if at <= x < at + k or x >= at + block {
          is_nearest_in_row(marks, x, nearest[x])
        } else {
          is_mark_before(marks, x, nearest[x])
        }
      }

      after = if offsets[k] == no_mark { right } else { u32(at) +% offsets[k] }
      nearest[at + k] = nearer(u32(at + k), nearest[at + k], after)
    }

    right = if offsets[0] == no_mark { right } else { u32(at) +% offsets[0] }
  }
}

// Outside the row's first and last marks, a difference wraps, but `left` and `right` are the same.
inline fn nearer(x: u32, left: u32, right: u32) -> u32 {
  if right -% x < x -% left { right } else { left }
}
