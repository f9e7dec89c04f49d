import ../samples { Outline, Sample, drawn }

data Signed { signed: List<i32>, nearest: List<u32> }

fn measured_signed(sample: Sample) -> Signed {
  var signed = List.filled(sample.mask.size, i32(7))
  var nearest = List.filled(sample.mask.size, u32(7))
  measure_signed(sample.grid, sample.mask, edit signed, edit nearest)
  Signed { signed, nearest }
}

test "floor is measured to a wall, and a wall to the floor, whatever its byte" {
  row = drawn("..###..")
  expected = Signed { signed: [4, 1, -1, -4, -1, 1, 4], nearest: [2, 2, 1, 1, 5, 4, 4] }
  expect measured_signed(row) == expected
  expect measured_signed(Sample { ..row, mask: [0, 0, 2, 128, 255, 0, 0] }) == expected
}

test "signed distances follow the spacings, and a tie goes to the topmost and then the leftmost" {
  picture = "##.\n###\n.##"
  expect measured_signed(drawn(picture))
    == Signed { signed: [-4, -1, 1, -1, -2, -1, 1, -1, -4], nearest: [2, 2, 1, 6, 2, 2, 3, 6, 2] }
  expect measured_signed(drawn(picture, 2, 3)) == Signed {
    signed: [-16, -4, 4, -9, -13, -9, 4, -4, -16],
    nearest: [2, 2, 1, 6, 2, 2, 7, 6, 6],
  }
}

test "the edge isn't floor" {
  Signed { signed, nearest } = measured_signed(drawn("###########."))
  expect signed[0] == -121 and nearest[0] == 11
}

test "signed distances at both ends of the range are exact" {
  expect measured_signed(drawn("#.\n..", 46_340, 296)).signed
    == [-87_616, 2_147_395_600, 87_616, 2_147_483_216]
  expect measured_signed(drawn(".#\n##", 46_340, 296)).signed
    == [87_616, -2_147_395_600, -87_616, -2_147_483_216]
}

test "a map needs both wall and floor, and the sizes are checked first" {
  var signed = [i32(7); 4], nearest = [u32(8); 4]
  grid = Grid { width: 2, height: 2 }
  expect measure_signed(grid, [0, 0, 0, 0], edit signed, edit nearest) fails :nothing_marked
  expect measure_signed(grid, [1, 2, 128, 255], edit signed, edit nearest) fails :everything_marked

  mask = [u8(each(0, 1)); 4]
  expect measure_signed(grid, mask, edit signed[..3], edit nearest) fails :wrong_size(4, 3)
  expect measure_signed(grid, mask, edit signed, edit nearest[..3]) fails :wrong_size(4, 3)
  expect measure_signed(grid, mask[..2], edit signed[..3], edit nearest) fails :wrong_size(4, 2)
  expect signed == [7, 7, 7, 7] and nearest == [8, 8, 8, 8]
}

// The far corners' squared distance is 2^31, which an i32 holds only as a negative.
test "a grid that can be measured may still overflow a signed distance" {
  var signed = [i32(7); 4], nearest = [u32(8); 4]
  grid = Grid { width: 2, height: 2, spacing_x: 32_768, spacing_y: 32_768 }
  expect grid.is_measurable()
  expect measure_signed(grid, [1, 0, 0, 0], edit signed, edit nearest) fails :could_overflow
  expect measure_signed(grid, [0, 1, 1, 1], edit signed, edit nearest) fails :could_overflow
  expect measure_signed(grid, [], edit signed, edit nearest) fails :could_overflow
  expect signed == [7, 7, 7, 7] and nearest == [8, 8, 8, 8]
}

test "a grid with no cells has no signed distances to write" {
  grid = Grid { width: 0, height: each(0, 5, u32.max_value()) }
  expect measured_signed(Sample { grid, mask: [] }).signed.is_empty()
}

// Whether the answers are those of a search of all the cells of the other kind.
fn agrees_signed(sample: Sample) -> Bool {
  Sample { grid, mask } = sample
  cells = List.filled_by(mask.size, cell => cell)
  (walls, floor) = (cells.filter(cell => mask[cell] != 0), cells.filter(cell => mask[cell] == 0))
  Signed { signed, nearest } = measured_signed(sample)
  cells.all(cell => {
    (others, sign) = if mask[cell] == 0 { (walls[..], 1) } else { (floor[..], -1) }
    others.min_by(other => samples.squared_distance(grid, cell, other)) == Int(nearest[cell])
      and signed[cell] == sign * samples.squared_distance(grid, cell, nearest[cell])
  })
}

test "signed distances of every mask of a small grid" {
  grid = Grid { width: 2, height: 4, spacing_x: each(1, 2) }
  for bits in 1..255 { expect agrees_signed(samples.from_bits(grid, bits)) }
}

test "signed distances of generated masks" {
  outline = each(Outline.all)
  for seed in 0..20 {
    sample = samples.generated(outline, u32(seed))
    if sample.mask.has(0) {
      expect agrees_signed(sample)
    } else {
      expect measured_signed(sample) fails :everything_marked
    }
  }
}
