import ../measuring/measure { measure }
import ../measuring/signed { measure_signed }
import ../samples { Outline, Sample, drawn }

fn nearest_cells(sample: Sample) -> List<u32> {
  var squared = List.filled(sample.mask.size, u32(0))
  var nearest = List.filled(sample.mask.size, u32(0))
  measure(sample.grid, sample.mask, edit squared, edit nearest)
  nearest
}

fn signed_nearest_cells(sample: Sample) -> List<u32> {
  var signed = List.filled(sample.mask.size, i32(0))
  var nearest = List.filled(sample.mask.size, u32(0))
  measure_signed(sample.grid, sample.mask, edit signed, edit nearest)
  nearest
}

fn traced(sample: Sample, min_gap: Length) -> List<u8> {
  var out = List.filled(sample.mask.size, u8(7))
  trace_ridge(sample.grid, nearest_cells(sample), min_gap, edit out)
  out
}

fn ridge_picture(walls: Str, min_gap: u32 = 0) -> Text {
  samples.picture(drawn(walls).grid, traced(drawn(walls), :units(min_gap)))
}

test "a corridor's ridge is its middle cell, or the upper or left of two" {
  expect ridge_picture("#.#...#....#") == ".#..#...#..."
  expect ridge_picture("##\n..\n##") == "..\n##\n.."
  expect ridge_picture("##\n..\n..\n##") == "..\n##\n..\n.."
}

test "one wall has no ridge" {
  expect ridge_picture(each("####\n....\n....", "#...\n.#..\n..#.")) == "....\n....\n...."
}

test "a step in a slanted wall has a branch, until the gap prunes it" {
  slope = "########\n....####\n........\n........"
  expect ridge_picture(slope, 0) == "........\n........\n..#.....\n..#....."
  expect ridge_picture(slope, 4).count("#") == 0
}

test "walls have to be more than the gap apart" {
  expect ridge_picture("#.#...#", 3) == "....#.."
  expect ridge_picture("#.#...#", 4) == "......."
}

test "a gap prunes the branches into a room's corners" {
  room = "#########\n" + "#.......#\n".repeat(5) + "#########"
  expect ridge_picture(room, 0).count("#") > ridge_picture(room, 5).count("#")
  expect ridge_picture(room, 5)
    == ".........\n".repeat(3) + "...###...\n" + ".........\n".repeat(2) + "........."
}

test "the spacings decide where the ridge runs" {
  corners = "#...\n....\n...#"
  expect ridge_picture(corners) == "..#.\n.#..\n.#.."

  tall = drawn(corners, spacing_y: 3)
  expect samples.picture(tall.grid, traced(tall, :units(0))) == "....\n####\n...."
}

test "the ridge is never on a wall" {
  outline = each(Outline.all)
  for seed in 0..30 {
    sample = samples.generated(outline, u32(seed))
    for cell, mark in traced(sample, :units(0)) { expect mark == 0 or sample.mask[cell] == 0 }
  }
}

test "a refused call leaves the output as it was" {
  var out = [u8(7); 2]
  grid = Grid { width: 2, height: 1 }
  too_wide = Grid { ..grid, spacing_x: 65_536 }
  expect trace_ridge(too_wide, [0, 0], :units(0), edit out) fails :could_overflow
  expect trace_ridge(grid, [0], :units(0), edit out) fails :wrong_size(2, 1)
  expect trace_ridge(grid, [0, 0], :units(0), edit out[..1]) fails :wrong_size(2, 1)
  expect trace_ridge(grid, [0, 2], :units(0), edit out) fails :no_such_cell(2)
  expect out == [7, 7]
}

test "of several indexes that are off the grid, the highest is named" {
  var out = [u8(7); 3]
  (grid, first) = (Grid { width: 3, height: 1 }, u32(each(5, 9)))
  expect trace_ridge(grid, [first, 1, 14 - first], :units(0), edit out) fails :no_such_cell(9)
  expect out == [7; 3]
}

test "the nearest cells of signed distances are refused, whatever the gap" {
  (row, gap) = (drawn(each("..###..", "#.....#")), Length.units(each(0, 3, u32.max_value())))
  var out = [u8(7); 7]
  expect trace_ridge(row.grid, signed_nearest_cells(row), gap, edit out) fails :no_cell_names_itself
  expect out == [7; 7]
}

test "the same rows have a ridge from plain measuring" {
  (rock, hall) = (drawn("..###.."), drawn("#.....#"))
  expect signed_nearest_cells(rock) == [2, 2, 1, 1, 5, 4, 4]
  expect nearest_cells(rock) == [2, 2, 2, 3, 4, 4, 4] and traced(rock, :units(0)) == [0; 7]
  expect signed_nearest_cells(hall) == [1, 0, 0, 0, 6, 6, 5]
  expect nearest_cells(hall) == [0, 0, 0, 0, 6, 6, 6]
  expect traced(hall, :units(0)) == [0, 0, 0, 1, 0, 0, 0]
}

test "that no cell names itself is the last reason, and any one that does is enough" {
  var out = [u8(7); 3]
  (grid, gap) = (Grid { width: 3, height: 1 }, Length.units(0))
  too_wide = Grid { ..grid, spacing_x: 65_536 }
  expect trace_ridge(grid, [1, 0, 0], gap, edit out) fails :no_cell_names_itself
  expect trace_ridge(too_wide, [1, 0, 0], gap, edit out) fails :could_overflow
  expect trace_ridge(grid, [1, 0, 0], gap, edit out[..2]) fails :wrong_size(3, 2)
  expect trace_ridge(grid, [1, 0, 7], gap, edit out) fails :no_such_cell(7)
  expect trace_ridge(grid, [7, 0, 0], gap, edit out) fails :no_such_cell(7)
  expect out == [7; 3]

  trace_ridge(grid, [1, 0, 2], gap, edit out)
  expect out == [0, 1, 0]
  expect traced(drawn("#"), gap) == [0]
}

test "a grid with no cells has no ridge" {
  grid = Grid { width: 0, height: each(3, 5) }
  expect traced(Sample { grid, mask: [] }, :units(0)) == []
}

test "nearest cells that weren't measured cause no panic" (cells: [u8; 12], gap: u8) {
  var out = [u8(7); 12]
  (grid, nearest) = (Grid { width: 4, height: 3 }, cells.map(cell => u32(cell % 12)))
  if List.filled_by(12, cell => nearest[cell] == cell).has(true) {
    trace_ridge(grid, nearest, :squared(gap), edit out)
    expect out.all(mark => mark <= 1)
  } else {
    expect trace_ridge(grid, nearest, :squared(gap), edit out) fails :no_cell_names_itself
    expect out == [7; 12]
  }
}
