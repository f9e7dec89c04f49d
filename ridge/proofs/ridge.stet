// Why the bands' bits make up the whole ridge. Nothing is said of them unless the indexes were
// measured.

part of ridge

spec fn Ridge.stride(self) -> Int { Int(@grid.width).ceil_div(64) * 8 }

// Whether the bytes start with this many finished rows, from row `top` on.
spec fn Ridge.has_rows(self, bytes: [u8], top: Int, rows: Int) -> Bool {
  not @is_measured() or every i in 0..rows {
    every x in 0..Int(@grid.width) { bit_at(bytes, i * @stride(), x) == @has(x, top + i) }
  }
}

spec fn Ridge.value(self, cell: Int) -> Int { Int(@has(cell % @grid.width, cell / @grid.width)) }

proof fn adds_row(goal: Ridge, before: [u8], after: [u8], row: [u8], top: Size, rows: Size) {
  spec (at, y) = (rows * goal.stride(), top + rows)

  require 0 <= at, at + goal.stride() <= after.size == before.size, goal.stride() <= row.size
  require goal.has_rows(before, top, rows), goal.has_bits(row, y, y + 1 < goal.grid.height)
  require every i in 0..at { after[i] == before[i] },
    every i in 0..goal.stride() { after[at + i] == row[i] }

  claim goal.has_rows(after, top, rows + 1)

  if goal.is_measured() {
    prove every i in 0..rows + 1 {
      every x in 0..Int(goal.grid.width) {
        bit_at(after, i * goal.stride(), x) == goal.has(x, top + i)
      }
    } by {
      scaling_keeps_order(i, rows, goal.stride())
    }
  }
}

proof fn band_is_stored(stride: Size, height: Size, rows: Size, band: Size) {
  spec top = band * rows

  require stride > 0, rows > 0, band < height.ceil_div(rows)

  claim 0 <= top < height and band <= top * stride < stride * height
  claim (min(top + rows, height) - top) * stride
    == min(rows * stride, stride * height - top * stride)
}

proof fn adds_band(goal: Ridge, before: [u8], after: [u8], top: Size, bottom: Size) {
  spec (from, to) = (top * goal.stride(), bottom * goal.stride())

  require 0 <= from <= to <= after.size == before.size, every i in 0..from { after[i] == before[i] }
  require goal.has_rows(after[from..to], top, bottom - top)

  claim if goal.has_rows(before, 0, top) { goal.has_rows(after, 0, bottom) }

  if goal.is_measured() and goal.has_rows(before, 0, top) {
    prove every y in 0..bottom {
      every x in 0..Int(goal.grid.width) { bit_at(after, y * goal.stride(), x) == goal.has(x, y) }
    } by {
      scaling_keeps_order(y, top, goal.stride())
    }
  }
}

proof fn loads_bits(bytes: [u8], at: Size, k: Size) {
  require at + 8 <= bytes.size, k < 64
  claim has_bit(bytes.load_le64(at), k) == has_bit(bytes[at + k / 8], k % 8)

  word = bytes.load_le64(at)
  prove has_bit(word, k) == has_bit(byte_of(word, k / 8), k % 8) by bits
}
