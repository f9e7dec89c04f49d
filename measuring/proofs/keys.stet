// Why a key's parts never overflow or mix, and give back their mark.

part of keys

spec fn Scale.has_factors(self) -> Bool {
  @width == @grid.width
    and @column_cost == @grid.spacing_x * @grid.spacing_x * (1 << distance_shift)
    and @row_cost == @grid.spacing_y * @grid.spacing_y * (1 << distance_shift)
    and @squared_spacing_y == @grid.spacing_y * @grid.spacing_y
    and are_roots_exact(@grid.spacing_x, @root_factor, min(@columns + 1, @width))
}

spec fn are_roots_exact(spacing: u32, factor: F32, count: Int) -> Bool {
  opaque
  count <= max_columns + 1 and every columns in 0..count { has_root(spacing, factor, u32(columns)) }
}

proof fn parts_are_short(scale: Scale, columns: Int, rows: Int) {
  require 0 <= columns <= scale.columns, rows.abs() <= scale.rows
  claim 0 <= scale.grid.squared_offset(columns, 0) <= max_length * max_length
  claim 0 <= scale.grid.squared_offset(0, rows) <= max_length * max_length
}

proof fn across_is_exact(scale: Scale, columns: u32) {
  spec key = columns *% columns *% scale.column_cost

  require columns <= scale.columns

  claim key == scale.across_part(columns, false) and key | 1 == key + 1
}

// The sum of two parts fits, and each of its fields reads back as it was written.
pub proof fn parts_stay_apart(scale: Scale, columns: Int, is_right: Bool, rows: Int) {
  spec key = scale.across_part(columns, is_right) + scale.down_part(rows)

  require 0 <= columns <= scale.columns, rows.abs() <= scale.rows

  claim 0 <= key < u32.max_value()
    and squared_distance(u32(key)) == scale.grid.squared_offset(columns, rows)
    and rows_down(u32(key)) == rows
    and u32(key) & 1 == Int(is_right)

  parts_are_short(scale, columns, rows)
}

pub proof fn key_gives_mark(
  scale: Scale,
  columns: Int,
  is_right: Bool,
  rows: Int,
  key: Key,
  cell: u32,
) {
  spec mark = cell + rows * scale.grid.width + if is_right { columns } else { -columns }

  require 0 <= columns <= scale.columns, rows.abs() <= scale.rows
  require key == scale.across_part(columns, is_right) + scale.down_part(rows),
    0 <= mark <= u32.max_value(),
    columns < scale.grid.width

  claim scale.nearest(key, cell) == mark

  parts_stay_apart(scale, columns, is_right, rows)
  parts_are_short(scale, columns, rows)
  wrapped_product(rows * rows, scale.squared_spacing_y)
  wrapped_product(rows, scale.width)
  prove u32.wrap(rows_down(key)) == wrapped(rows)
  prove wrapped(rows) *% wrapped(rows) *% scale.squared_spacing_y
    == scale.grid.squared_offset(0, rows)
  prove has_root(scale.grid.spacing_x, scale.root_factor, u32(columns))
}
