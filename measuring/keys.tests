fn scale_of(spacing_x: Int, spacing_y: Int) -> Scale? {
  Scale.of(Grid { width: 2000, height: 2000, spacing_x: u32(spacing_x), spacing_y: u32(spacing_y) })
}

// A run whose first cell is this many columns from a mark on one side.
fn run_with_mark(columns: Int) -> Run {
  if columns < 0 { return Run { before: u16(-columns - 1) } }
  if columns < 32 { Run { marks: u32(1) << columns } } else { Run { after: u16(columns - 32) } }
}

// The root is only close enough, so this tries every one that a key can call for.
test "a key gives back its mark, for every spacing and offset in columns" {
  cell = 1000 * 2000 + 1000
  spacing_y = each(1, 3, max_length)
  for spacing_x in 1..=max_length {
    scale = scale_of(spacing_x, spacing_y) else panic("these spacings have keys")
    for columns in -Int(scale.columns)..=Int(scale.columns) {
      for rows in [-scale.rows, 0, scale.rows] {
        key = scale.across(run_with_mark(columns), 0) + scale.down(rows)
        expect squared_distance(key) == (columns * spacing_x).pow(2) + (rows * spacing_y).pow(2)
        expect scale.nearest(key, u32(cell)) == cell + rows * 2000 + columns
      }
    }
  }
}

test "longer steps have no keys" {
  expect scale_of(max_length + 1, 1) is none and scale_of(1, max_length + 1) is none
}
