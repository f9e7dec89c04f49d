import ../samples { drawn, two_rooms }

fn regions(grid: Grid, squared: [u32], radius: Length) -> (u32, List<u32>) {
  var out = List.filled(squared.size, u32(7))
  count = find_regions(grid, squared, radius, edit out)
  (count, out)
}

test "a body doesn't fit through a doorway whose clearance is its radius squared" {
  rooms = drawn(two_rooms)
  (count, numbers) = regions(rooms.grid, rooms.clearances(), :units(2))
  expect count == 2 and numbers[6 * 13..7 * 13] == [0, 0, 0, 1, 1, 1, 0, 2, 2, 2, 0, 0, 0]
  expect regions(rooms.grid, rooms.clearances(), :squared(3)).0 == 1
  expect regions(rooms.grid, rooms.clearances(), :units(3)) == (0, List.filled(130, u32(0)))
}

test "nothing slips between walls that touch at a corner" {
  slant = drawn("..#\n.#.\n#..")
  expect regions(slant.grid, slant.clearances(), :units(0)) == (2, [1, 1, 0, 1, 0, 2, 0, 2, 2])
}

test "regions are numbered by their first cells, even if their arms only meet later" {
  cup = drawn(".#.#.\n.###.\n.....")
  expect regions(cup.grid, cup.clearances(), :units(0))
    == (2, [1, 0, 2, 0, 1, 1, 0, 0, 0, 1, 1, 1, 1, 1, 1])
}

test "a radius at the top of the range is exact" {
  grid = Grid { width: 2, height: 1 }
  squared = [u32.max_value(); 2]
  expect regions(grid, squared, :squared(4_294_967_294)) == (1, [1, 1])
  expect regions(grid, squared, :units(65_536)) == (0, [0, 0])
  expect regions(grid, squared, :squared(u64.max_value())) == (0, [0, 0])
}

test "a grid with no cells has no regions" {
  expect regions(Grid { width: each(0, 5), height: 0 }, [], :units(0)).0 == 0
}

test "refused regions leave the output as it was" {
  var out = [u32(7); 2]
  grid = Grid { width: 2, height: 1 }
  too_wide = Grid { ..grid, spacing_x: 65_536 }
  expect find_regions(too_wide, [1, 1], :units(0), edit out) fails :could_overflow
  expect find_regions(too_wide, [1], :units(0), edit out) fails :could_overflow
  expect find_regions(grid, [1, 1, 1], :units(0), edit out[..1]) fails :wrong_size(2, 3)
  expect find_regions(grid, [1, 1], :units(0), edit out[..1]) fails :wrong_size(2, 1)
  expect out == [7, 7]
}
