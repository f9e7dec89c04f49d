// The first sweep, which looks at each row of a mask by itself.

// Whether `found` is the marked column that's nearest to column x, and the left one of a tie.
spec fn is_nearest_in_row(marks: [u8], x: Int, found: Int) -> Bool {
  0 <= found < marks.size and marks[found] != 0 and every other in 0..marks.size {
    if marks[other] != 0 {
      (found - x).abs() < (other - x).abs()
        or ((found - x).abs() == (other - x).abs() and found <= other)
    }
  }
}

// Writes the nearest marked column for each cell of a row. If the row has no marks, it writes
// nothing and returns false.
pub simd fn sweep(marks: [u8], edit nearest: [u32]) -> Bool {
  require nearest.size == marks.size, marks.size <= u32.max_value()
  claim result == marks.any(mark => mark != 0)
  tested claim if result {
    every x in 0..marks.size { is_nearest_in_row(marks, x, nearest[x]) }
  }

  first = marks.find_where(mark => mark != 0) else return false
  last = marks.find_last_where(mark => mark != 0) else return false
  nearest[..first].fill(u32(first))
  nearest[last..].fill(u32(last))

  var left = u32(first)
  for x in first..last {
    left = if marks[x] != 0 { u32(x) } else { left }
    nearest[x] = left
  }

  var right = u32(last)
  for x in reverse first..last {
    right = if marks[x] != 0 { u32(x) } else { right }
    nearest[x] = if Int(nearest[x]) + Int(right) < 2 * x { right } else { nearest[x] }
  }

  true
}
