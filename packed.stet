// Arithmetic on the cells of a measurable grid. It all stays in 32 bits, to fill a vector's lanes.

import ./grid { Grid }

// A cell as `y << 16 | x`, since no side has over 65,536 cells.
pub type Packed = u32

pub inline fn pack(x: u32, y: u32) -> Packed {
  claim if x < 1 << 16 and y < 1 << 16 { column_of(result) == x and row_of(result) == y }

  (y <<% 16) | x
}

pub inline fn column_of(cell: Packed) -> u32 { cell & 0xffff }
pub inline fn row_of(cell: Packed) -> u32 { cell >> 16 }

// The square of the distance between two columns or two rows. The difference wraps if it's
// negative, but the square fits in a u32 on a measurable grid, so it comes out exact.
pub inline fn squared_gap(from: u32, to: u32, spacing: u32) -> u32 {
  spec square = ((to - from) * spacing) * ((to - from) * spacing)
  claim if square <= u32.max_value() { result == square }

  proof wrapped_product(to - from, spacing)
  proof wrapped_product((to - from) * spacing, (to - from) * spacing)
  length = (to -% from) *% spacing
  length *% length
}

pub inline fn squared_between(grid: Grid, from: Packed, to: Packed) -> u32 {
  spec square = grid.squared_offset(column_of(to) - column_of(from), row_of(to) - row_of(from))
  claim if square <= u32.max_value() { result == square }

  squared_gap(column_of(from), column_of(to), grid.spacing_x)
    +% squared_gap(row_of(from), row_of(to), grid.spacing_y)
}

// A number's low 32 bits.
pub spec fn wrapped(n: Int) -> u32 { u32(n.floor_mod(1 << 32)) }

// A product that wraps depends only on its factors' low bits.
pub proof fn wrapped_product(a: Int, b: Int) { claim wrapped(a) *% wrapped(b) == wrapped(a * b) }
