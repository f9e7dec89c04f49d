// Why the row sweep finds each cell's nearest mark.

part of nearest_in_row

// Whether `found` is the closest mark at or before column x, or else the row's first.
spec fn is_mark_before(marks: [u8], x: Int, found: Int) -> Bool {
  0 <= found < marks.size and marks[found] != 0 and every other in 0..marks.size {
    if marks[other] != 0 {
      if other <= x { other <= found <= x } else { found <= other }
    }
  }
}

// Whether it's the closest at or after column x, or else the row's last.
spec fn is_mark_after(marks: [u8], x: Int, found: Int) -> Bool {
  0 <= found < marks.size and marks[found] != 0 and every other in 0..marks.size {
    if marks[other] != 0 {
      if other >= x { x <= found <= other } else { other <= found }
    }
  }
}

spec fn is_swept_from(marks: [u8], nearest: [u32], from: Int) -> Bool {
  nearest.size == marks.size and every x, found in nearest {
    if x >= from { is_nearest_in_row(marks, x, found) } else { is_mark_before(marks, x, found) }
  }
}

proof fn nearer_is_nearest(marks: [u8], x: u32, left: u32, right: u32) {
  about is_mark_before(marks, x, left), is_mark_after(marks, x, right)
  claim if is_mark_before(marks, x, left) and is_mark_after(marks, x, right) {
    is_nearest_in_row(marks, x, nearer(x, left, right))
  }
}

proof fn offsets_are_closest(bits: u8, k: Int) {
  require 0 <= k < block

  spec before = marks_before[bits][k]
  spec after = marks_after[bits][k]
  claim before == no_mark or (before <= k and has_bit(bits, before))
  claim after == no_mark or (k <= after < block and has_bit(bits, after))
  claim every j in 0..block {
    if has_bit(bits, j) and j <= k { j <= before <= k }
  }

  claim every j in 0..block {
    if has_bit(bits, j) and j >= k { after <= j }
  }
}
