import ../samples { Outline, Sample, drawn }

type Operation = grow | shrink | close_cracks | round_off

fn applied(operation: Operation, sample: Sample, radius: Length) -> List<u8> {
  var out = List.filled(sample.mask.size, u8(7))
  apply(operation, sample, radius, edit out)
  out
}

fn apply(operation: Operation, sample: Sample, radius: Length, edit out: [u8]) {
  match operation {
    :grow => grow(sample.grid, sample.mask, radius, edit out)
    :shrink => shrink(sample.grid, sample.mask, radius, edit out)
    :close_cracks => close_cracks(sample.grid, sample.mask, radius, edit out)
    :round_off => round_off(sample.grid, sample.mask, radius, edit out)
  }
}

fn redrawn(operation: Operation, sample: Sample, radius: Length) -> Text {
  samples.picture(sample.grid, applied(operation, sample, radius))
}

test "growing takes in the cells at exactly the radius, and none beyond" {
  dot = drawn("....\n.#..\n....")
  expect redrawn(:grow, dot, :units(0)) == "....\n.#..\n...."
  expect redrawn(:grow, dot, :units(1)) == ".#..\n###.\n.#.."
  expect redrawn(:grow, dot, :squared(3)) == "###.\n###.\n###."
  expect redrawn(:grow, dot, :units(2)) == "###.\n####\n###."
}

test "a radius is in the units of the spacings" {
  expect redrawn(:grow, drawn("....\n#...", 2, 5), :units(5)) == "#...\n###."
}

test "shrinking wears a shape away from unmarked cells, and not from the edge" {
  expect redrawn(:shrink, drawn("####\n####\n###."), :units(1)) == "####\n###.\n##.."
}

test "closing fills a crack of up to twice the radius, and leaves a doorway" {
  expect redrawn(:close_cracks, drawn("#.#..#...#"), :units(1)) == "######...#"
  expect redrawn(:close_cracks, drawn(".#...#.."), :units(1)) == "##...#.."
}

test "a crack in a thin wall is sealed by a disk with flat sides, and not by one with a tip" {
  floor = "........\n".repeat(3)
  cracked = "{floor}##.##..#\n{floor}".trim()
  expect redrawn(:close_cracks, drawn(cracked), :squared(2)) == "{floor}########\n{floor}".trim()
  expect redrawn(:close_cracks, drawn(cracked), :units(1)) == cracked
}

test "rounding off takes a block's corners, and a speck" {
  block = drawn("""
    ........
    .####...
    .####.#.
    .####...
    ........
    """)

  expect redrawn(:round_off, block, :units(1)) == """
    ........
    ..##....
    .####...
    ..##....
    ........
    """
}

// A wall of whole rows, or of whole columns if it's upright, on a map that's 20 cells across it.
fn straight_wall(is_upright: Bool, spacing: u32, from: Int, thickness: Int) -> Sample {
  grid = if is_upright {
    Grid { width: 20, height: 3, spacing_x: spacing, spacing_y: 2 }
  } else {
    Grid { width: 3, height: 20, spacing_x: 2, spacing_y: spacing }
  }

  mask = List.filled_by(60, cell => {
    across = if is_upright { cell % 20 } else { cell / 3 }
    u8(Int(from <= across < from + thickness))
  })

  Sample { grid, mask }
}

test "rounding off keeps all of a straight wall that's thick enough, and none of a thinner one" {
  (is_upright, spacing, from) = (each(false, true), u32(each(1, 2, 3)), each(0, 1, 4))
  for squared_radius in 0..26 {
    cells = squared_radius.isqrt() / spacing
    least = if from == 0 { cells + 1 } else { 2 * cells + 1 }
    for thickness in 1..=12 {
      wall = straight_wall(is_upright, spacing, from, thickness)
      expect applied(:round_off, wall, :squared(u64(squared_radius)))
        == if thickness >= least { wall.mask } else { List.filled(60, u8(0)) }
    }
  }
}

test "closing or rounding off a second time changes nothing" {
  operation = each(Operation.close_cracks, Operation.round_off)
  for seed in 0..30 {
    sample = samples.generated(:square, u32(seed))
    radius = Length.squared(u64(seed % 10))
    once = applied(operation, sample, radius)
    expect applied(operation, Sample { ..sample, mask: once }, radius) == once
  }
}

test "an empty mask stays empty and a full one stays full" {
  operation = each(Operation.all)
  expect redrawn(operation, drawn("..\n.."), :units(9)) == "..\n.."
  expect redrawn(operation, drawn("##\n##"), :units(9)) == "##\n##"
  expect applied(operation, Sample { grid: Grid { width: 0, height: 3 }, mask: [] }, :units(9))
    == []
}

test "the largest spacings and radii don't overflow" {
  most = u32.max_value()
  corner = drawn("#..\n...", most, most)
  expect redrawn(:grow, corner, :units(most - 1)) == "#..\n..."
  expect redrawn(:grow, corner, :units(most)) == "##.\n#.."
  expect redrawn(:grow, corner, :squared(u64.max_value())) == "##.\n#.."
  expect redrawn(:grow, drawn("#.\n.."), :squared(u64.max_value())) == "##\n##"
}

test "a row that's too long to measure can still be shaped" {
  row = drawn("#.#..", 65_536)
  expect not row.grid.is_measurable()
  for operation in Operation.all { expect redrawn(operation, row, :units(65_535)) == "#.#.." }

  expect redrawn(:grow, row, :units(65_536)) == "####."
  expect redrawn(:close_cracks, row, :units(65_536)) == "###.."
  expect redrawn(:shrink, row, :units(65_536)) == "....."
  expect redrawn(:round_off, row, :units(65_536)) == "....."
}

test "a refused call leaves the output as it was" {
  operation = each(Operation.all)
  grid = Grid { width: 2, height: 1 }
  var out = [u8(7); 2]
  expect apply(operation, Sample { grid, mask: [1] }, :units(1), edit out) fails :wrong_size(2, 1)
  expect apply(operation, drawn("#.."), :units(1), edit out) fails :wrong_size(3, 2)
  expect out == [7, 7]
}

// The mask after the cells that are `value` have spread, found by trying every pair of cells.
fn plain_spread(grid: Grid, mask: [u8], value: u8, squared_radius: Int) -> List<u8> {
  sources = List.filled_by(mask.size, cell => cell).filter(cell => min(mask[cell], 1) == value)
  List.filled_by(mask.size, cell => {
    is_covered = sources.any(other => samples.squared_distance(grid, cell, other) <= squared_radius)
    if is_covered { value } else { 1 - value }
  })
}

fn searched(operation: Operation, sample: Sample, squared_radius: Int) -> List<u8> {
  value = u8(Int(operation is :grow | :close_cracks))
  once = plain_spread(sample.grid, sample.mask, value, squared_radius)
  if operation is :grow | :shrink { return once }
  plain_spread(sample.grid, once, 1 - value, squared_radius)
}

test "generated masks" {
  (operation, outline) = (each(Operation.all), each(Outline.all))
  for seed in 0..30 {
    sample = samples.generated(outline, u32(seed))
    squared_radius = seed * seed / 8
    expect applied(operation, sample, :squared(u64(squared_radius)))
      == searched(operation, sample, squared_radius)
  }
}

test "a radius of more than 63 columns" {
  floor = ".".repeat(66)
  expect redrawn(:grow, drawn("#{floor}"), :units(64)) == "#".repeat(65) + ".."
  expect redrawn(:shrink, drawn("#".repeat(66) + "."), :units(64)) == "##" + ".".repeat(65)
  expect redrawn(:close_cracks, drawn("#.#{floor}"), :units(64)) == "###{floor}"
  expect redrawn(:round_off, drawn("#.#{floor}"), :units(64)) == "...{floor}"
}
