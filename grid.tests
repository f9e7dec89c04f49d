const most = u32.max_value()

fn is_measurable(width: u32, height: u32, spacing_x: Spacing, spacing_y: Spacing) -> Bool {
  Grid { width, height, spacing_x, spacing_y }.is_measurable()
}

test is_measurable {
  46_341, 46_341, 1, 1   => true
  46_342, 46_342, 1, 1   => false
  65_536, 363, 1, 1      => true
  65_536, 364, 1, 1      => false
  1, 65_537, 1, 1        => false
  2, 1, 65_535, most     => true
  2, 1, 65_536, 1        => false
  1, 1, most, most       => true
  0, most, most, most    => true
  most, most, most, most => false
}

fn fits_signed(width: u32, height: u32, spacing_x: Spacing, spacing_y: Spacing) -> Bool {
  Grid { width, height, spacing_x, spacing_y }.fits_signed()
}

test fits_signed {
  32_768, 32_768, 1, 1   => true
  32_769, 32_769, 1, 1   => false
  46_341, 297, 1, 1      => true
  46_341, 298, 1, 1      => false
  1, 46_342, 1, 1        => false
  2, 1, 46_340, most     => true
  2, 1, 46_341, 1        => false
  1, 1, most, most       => true
  0, most, most, most    => true
  most, most, most, most => false
}

test "a slice needs one item for each cell" {
  grid = Grid { width: 3, height: 2 }
  expect grid.check_size(6) succeeds
  expect grid.check_size(5) fails :wrong_size(6, 5)
  expect grid.check_size(7) fails :wrong_size(6, 7)
  expect Grid { width: 1 << 16, height: 1 << 16 }.check_size(0) fails :wrong_size(_, _)
}
