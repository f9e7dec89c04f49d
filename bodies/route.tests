import ../samples { Sample, drawn, two_rooms }

// The route as the level-building tool draws it, with slashes between the rows.
fn routed(sample: Sample, squared: [u32], from: (Int, Int), to: (Int, Int)) -> Text {
  grid = sample.grid
  (start, goal) = (u32(from.1 * grid.width + from.0), u32(to.1 * grid.width + to.0))
  var out = List.filled(squared.size, u8(7))
  route = find_route(grid, squared, start, goal, edit out)
  var symbols = List.filled_by(out.size, cell => ".o#"[out[cell] + 2 * sample.mask[cell]])
  if route is some(found) { symbols[found.choke] = 'X' }

  picture = symbols.chunks(grid.width).map(row => row.utf8_lossy()).join(" / ")
  found = route else return "{picture}: no route"
  "{picture}: clearance {found.clearance} length {found.length}"
}

fn measured_route(sample: Sample, from: (Int, Int), to: (Int, Int)) -> Text {
  routed(sample, sample.clearances(), from, to)
}

test "the route takes the wide doorway, which chokes it though an earlier cell is as narrow" {
  expect measured_route(drawn(two_rooms), (3, 3), (9, 3))
    == "############# / #.....#.....# / #...........# / #..oo.#.oo..# / #...o.#.o...# / "
      + "#...o...o...# / #...ooXoo...# / #...........# / #.....#.....# / #############: "
      + "clearance 4 length 12"
}

test "zeroing a doorway's distances locks it" {
  rooms = drawn(two_rooms)
  var squared = rooms.clearances()
  for y in 5..=7 { squared[y * 13 + 6] = 0 }
  expect routed(rooms, squared, (3, 3), (9, 3))
    == "############# / #.....#.....# / #..oooXooo..# / #..o..#..o..# / #.....#.....# / "
      + "#...........# / #...........# / #...........# / #.....#.....# / #############: "
      + "clearance 1 length 8"
}

test "there's no route to a wall, from one, or between walls that touch at a corner" {
  (from, to) = each(((0, 0), (2, 2)), ((0, 0), (1, 1)), ((1, 1), (0, 0)), ((1, 1), (1, 1)))
  expect measured_route(drawn("..#\n.#.\n#.."), from, to) == "..# / .#. / #..: no route"
}

test "the spacings decide which way is shortest" {
  hook = ".....\n...#.\n.###.\n....."
  expect measured_route(drawn(hook), (2, 1), (4, 3))
    == "..ooo / ..X#o / .###o / ....o: clearance 1 length 6"
  expect measured_route(drawn(hook, 1, 3), (2, 1), (4, 3))
    == "..... / ooX#. / o###. / ooooo: clearance 1 length 12"
}

test "each step of a tie goes to the topmost cell, and then the leftmost" {
  (open, squared) = (drawn("...\n...\n..."), [u32(5); 9])
  expect routed(open, squared, (0, 0), (2, 2)) == "Xoo / ..o / ..o: clearance 5 length 4"
  expect routed(open, squared, (2, 2), (0, 0)) == "ooo / ..o / ..X: clearance 5 length 4"
  expect routed(open, squared, (1, 1), (1, 1)) == "... / .X. / ...: clearance 5 length 0"
  expect routed(drawn("...\n.#.\n..."), [5, 5, 5, 5, 0, 5, 5, 5, 5], (1, 0), (1, 2))
    == "oX. / o#. / oo.: clearance 5 length 4"
}

test "a single row or column may have any spacing the other way" {
  widest = [u32.max_value(); 2]
  expect routed(drawn("..", 65_535, u32.max_value()), widest, (1, 0), (0, 0))
    == "oX: clearance 4294967295 length 65535"
  expect routed(drawn(".\n.", u32.max_value(), 65_535), widest, (0, 0), (0, 1))
    == "X / o: clearance 4294967295 length 65535"
}

test "a refused route leaves the output as it was" {
  var out = [u8(7); 9]
  too_wide = Grid { width: 2, height: 1, spacing_x: 65_536 }
  expect find_route(too_wide, [1, 1], 0, 1, edit out[..each(1, 2)]) fails :could_overflow

  (grid, squared) = (Grid { width: 3, height: 3 }, [u32(5); 9])
  expect find_route(grid, squared, 9, 12, edit out) fails :no_such_cell(9)
  expect find_route(grid, squared, 8, 12, edit out) fails :no_such_cell(12)
  expect find_route(grid, squared, 9, 12, edit out[..8]) fails :wrong_size(9, 8)
  expect find_route(grid, squared[..7], 9, 12, edit out[..8]) fails :wrong_size(9, 7)
  expect find_route(Grid { width: 5, height: 0 }, [], 0, 1, edit out[..0]) fails :no_such_cell(0)
  expect out == [7; 9]
}
