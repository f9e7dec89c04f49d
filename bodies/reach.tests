import ../samples { drawn, two_rooms }

fn reach(grid: Grid, squared: [u32], starts: [u8]) -> List<u32> {
  var out = List.filled(squared.size, u32(7))
  measure_reach(grid, squared, starts, edit out)
  out
}

fn reach_on(picture: Str, start: Int) -> List<u32> {
  sample = drawn(picture)
  starts = List.filled_by(sample.mask.size, cell => u8(Int(cell == start)))
  reach(sample.grid, sample.clearances(), starts)
}

test "the reach beyond a doorway is no wider than the doorway" {
  expect reach_on(two_rooms, 3 * 13 + 3)[6 * 13..7 * 13] == [0, 1, 4, 9, 8, 5, 4, 4, 4, 4, 4, 1, 0]
}

test "nothing slips between walls that touch at a corner" {
  expect reach_on("..#\n.#.\n#..", 0) == [2, 1, 0, 1, 0, 0, 0, 0, 0]
}

test "a start on a wall reaches nothing" { expect reach_on(".#.", 1) == [0, 0, 0] }

test "any distances and several starts are accepted" {
  grid = Grid { width: 9, height: 1 }
  found = reach(grid, [9, 4, 16, 2, 25, 7, 0, 8, 3], [1, 0, 0, 0, 0, 200, 1, 0, 0])
  expect found == [9, 4, 4, 2, 7, 7, 0, 0, 0]
}

test "a reach at the top of the range is exact" {
  squared: [u32] = [u32.max_value(), u32.max_value(), u32.max_value() - 1]
  expect reach(Grid { width: 1, height: 3 }, squared, [1, 0, 0]) == squared
}

test "a grid with no cells has an empty reach" {
  expect reach(Grid { width: each(0, 5), height: 0 }, [], []).is_empty()
}

test "a refused reach leaves the output as it was" {
  var out = [u32(7); 9]
  too_wide = Grid { width: 2, height: 1, spacing_x: 65_536 }
  expect measure_reach(too_wide, [1, 1], [1, 1], edit out[..each(1, 2)]) fails :could_overflow

  (grid, squared, no_starts) = (Grid { width: 3, height: 3 }, [u32(5); 9], [u8(0); 9])
  expect measure_reach(grid, squared, no_starts, edit out) fails :nothing_marked
  expect measure_reach(grid, squared, no_starts, edit out[..8]) fails :wrong_size(9, 8)
  expect measure_reach(grid, squared, no_starts[..7], edit out[..8]) fails :wrong_size(9, 7)
  expect measure_reach(grid, squared[..6], no_starts[..7], edit out) fails :wrong_size(9, 6)
  expect out == [7; 9]
}
