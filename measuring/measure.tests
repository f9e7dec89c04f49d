import ../samples { Outline, Sample, drawn }

data Measured { squared: List<u32>, nearest: List<u32> }

fn measured(sample: Sample) -> Measured {
  var squared = List.filled(sample.mask.size, u32(7))
  var nearest = List.filled(sample.mask.size, u32(7))
  measure(sample.grid, sample.mask, edit squared, edit nearest)
  Measured { squared, nearest }
}

test "distances are squared, and in the units of the spacings" {
  expect measured(drawn("#..\n...")).squared == [0, 1, 4, 1, 2, 5]
  expect measured(drawn("#..\n...", 2, 3)).squared == [0, 4, 16, 9, 13, 25]
}

test "the spacings decide which cell is nearest" {
  expect measured(drawn("..#\n#..", 1, 1)).nearest[0] == 3
  expect measured(drawn("..#\n#..", 1, 3)).nearest[0] == 2
}

test "a tie goes to the topmost cell, and then the leftmost" {
  expect measured(drawn(".#.\n#.#\n.#.")).nearest == [1, 1, 1, 3, 1, 5, 3, 7, 5]
  expect measured(drawn("...\n#.#\n.#.")).nearest[4] == 3
  expect measured(drawn("..#\n...\n#..")).nearest == [2, 2, 2, 6, 2, 2, 6, 6, 2]
}

test "distances at the top of the range are exact" {
  expect measured(drawn("#.\n..", 65_535, 362)).squared
    == [0, 4_294_836_225, 131_044, 4_294_967_269]
  expect measured(drawn(".#\n#.", 362, 65_535)).squared == [131_044, 0, 0, 131_044]
  expect measured(drawn("#.", 1, u32.max_value())).squared == [0, 1]
  expect measured(drawn(".\n#", u32.max_value(), 1)).squared == [1, 0]
}

test "a refused call leaves the outputs as they were" {
  var squared = [u32(7); 2], nearest = [u32(8); 2]
  grid = Grid { width: 2, height: 1 }
  too_wide = Grid { ..grid, spacing_x: 65_536 }
  expect measure(too_wide, [1, 1], edit squared, edit nearest) fails :could_overflow
  expect measure(grid, [0, 0], edit squared, edit nearest) fails :nothing_marked
  expect measure(grid, [1], edit squared, edit nearest) fails :wrong_size(2, 1)
  expect measure(grid, [1, 0], edit squared[..1], edit nearest) fails :wrong_size(2, 1)
  expect measure(grid, [1, 0], edit squared, edit nearest[..0]) fails :wrong_size(2, 0)
  expect squared == [7, 7] and nearest == [8, 8]
}

test "a grid with no cells has nothing to write" {
  grid = Grid { width: each(0, 5), height: 0 }
  expect measured(Sample { grid, mask: [] }).squared.is_empty()
}

// Whether the answers are those of a search of all the marks, in which the first of a tie wins.
fn agrees(sample: Sample) -> Bool {
  Sample { grid, mask } = sample
  marked = List.filled_by(mask.size, cell => cell).filter(cell => mask[cell] != 0)
  Measured { squared, nearest } = measured(sample)
  for cell, found in nearest {
    if marked.min_by(other => samples.squared_distance(grid, cell, other)) != Int(found) {
      return false
    }

    if squared[cell] != samples.squared_distance(grid, cell, found) { return false }
  }

  true
}

test "every mask of a small grid" {
  grid = Grid { width: 2, height: 4, spacing_x: each(1, 2) }
  for bits in 1..256 { expect agrees(samples.from_bits(grid, bits)) }
}

test "generated masks" {
  outline = each(Outline.all)
  for seed in 0..40 { expect agrees(samples.generated(outline, u32(seed))) }
}
