import ../bodies/reach
import ../grid { Grid }

fn within(radius: Length) -> [u8; 5] {
  var out = [u8(7); 5]
  mark_within([0, 2, 4, 5, u32.max_value()], radius, edit out) catch e { panic("{e}") }
  out
}

test within {
  :units(0)      => [1, 0, 0, 0, 0]
  :units(2)      => [1, 1, 1, 0, 0]
  :squared(3)    => [1, 1, 0, 0, 0]
  :units(65_536) => [1, 1, 1, 1, 1]
}

test "distances are marked in whole blocks and after them" {
  squared = List.filled_by(each(63, 64, 65, 200), cell => u32(cell * 7 % 11))
  var out = List.filled(squared.size, u8(7))
  mark_within(squared, :units(2), edit out)
  expect out == squared.map(distance => u8(Int(distance <= 4)))
}

test "distances can only be marked on a mask of their own size" {
  var out = [u8(7); 2]
  expect mark_within([0], :units(1), edit out) fails :wrong_size(1, 2)
  expect out == [7, 7]
}

test "marking a reach shows where a body's center can't get" {
  var reached = [u32(7); 9], out = [u8(7); 9]
  squared: [u32] = [9, 4, 16, 2, 25, 7, 0, 8, 3]
  starts: [u8] = [1, 0, 0, 0, 0, 200, 1, 0, 0]
  reach.measure_reach(Grid { width: 9, height: 1 }, squared, starts, edit reached)
  mark_within(reached, :units(2), edit out)
  expect out == [0, 1, 1, 1, 0, 0, 1, 1, 1]
}
