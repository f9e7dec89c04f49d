// Splits an index into its column and row. Multiplying is quicker than dividing, and is exact for
// any cell of a measurable grid. No side of one has over 65,536 cells.

part proofs/splitter

import ../grid { Grid, sides_are_short }

pub type Splitter { pub readonly width: u32, reciprocal: u32, shift: Int where 0 <= it < 32 }

pub fn Splitter.new(width: u32) -> Splitter {
  require width > 0
  claim result.width == width and result.is_valid()

  shift = width.bit_width() - 1
  Splitter { width, reciprocal: u32(((u64(1) << (32 + shift)) - 1) / u64(width)), shift }
}

pub inline fn Splitter.row(self, index: u32) -> u16 {
  u16.wrap(u32((u64(index +% 1) * u64(@reciprocal)) >> 32) >> @shift)
}

pub inline fn Splitter.column(self, index: u32, row: u16) -> u16 {
  u16.wrap(index) -% row *% u16.wrap(@width)
}
