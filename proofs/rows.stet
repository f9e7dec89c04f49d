// Why the row sweep finds each cell's nearest mark.

part of rows

// Whether `found` is the closest mark at or before column x, or else the row's first.
spec fn is_mark_before(marks: [u8], x: Int, found: Int) -> Bool {
  0 <= found < marks.size and marks[found] != 0 and every other in 0..marks.size {
    if marks[other] != 0 {
      if other <= x { other <= found <= x } else { found <= other }
    }
  }
}

// Whether it's the closest at or after column x, or else the row's last.
spec fn is_mark_after(marks: [u8], x: Int, found: Int) -> Bool {
  0 <= found < marks.size and marks[found] != 0 and every other in 0..marks.size {
    if marks[other] != 0 {
      if other >= x { x <= found <= other } else { other <= found }
    }
  }
}

spec fn is_swept_from(marks: [u8], nearest: [u32], from: Int) -> Bool {
  nearest.size == marks.size and every x, found in nearest {
    if x >= from { is_nearest_in_row(marks, x, found) } else { is_mark_before(marks, x, found) }
  }
}

proof fn nearer_is_nearest(marks: [u8], x: u32, left: u32, right: u32) {
  about is_mark_before(marks, x, left), is_mark_after(marks, x, right)
  claim if is_mark_before(marks, x, left) and is_mark_after(marks, x, right) {
    is_nearest_in_row(marks, x, nearer(x, left, right))
  }
}

// Whether the tables' entries for the kth cell of a block are right. The build tries them all.
fn has_offsets(bits: u8, k: Int) -> Bool {
  require 0 <= k < block

  (before, after) = (marks_before[bits][k], marks_after[bits][k])
  (behind, ahead) = (bits <<% (block - 1 - k), bits >> k)
  Int(before) == (if behind == 0 { Int(no_mark) } else { k - behind.leading_zeros() })
    and Int(after) == (if ahead == 0 { Int(no_mark) } else { k + ahead.trailing_zeros() })
}

fn has_all_offsets() -> Bool {
  claim if result {
    every bits in 0..256 {
      every k in 0..block { has_offsets(u8(bits), k) }
    }
  }

  for bits in 0..256 {
    for k in 0..block {
      if not has_offsets(u8(bits), k) { return false }
    }
  }

  true
}

const tables_are_right: Bool = has_all_offsets()

proof fn offsets_are_closest(bits: u8, k: Int) {
  require 0 <= k < block

  spec before = marks_before[bits][k]
  spec after = marks_after[bits][k]
  claim before == no_mark or (before <= k and has_bit(bits, before))
  claim after == no_mark or (k <= after < block and has_bit(bits, after))
  claim every j in 0..block {
    if has_bit(bits, j) and j <= k { j <= before <= k }
  }

  claim every j in 0..block {
    if has_bit(bits, j) and j >= k { after <= j }
  }

  prove tables_are_right
  prove has_offsets(bits, k)
}
