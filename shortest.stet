// Finds the shortest way over the cells that have enough clearance.

import ./ways { Floor }

pub data Shortest { cells: List<Int>, length: u64 }

// The shortest way whose cells all have `least` clearance or more, given that there's one. Of
// several, each step goes to the cell with the lowest index.
pub fn find(floor: Floor, least: Int, start: Int, goal: Int) -> Shortest {
  lengths = lengths_to(floor, least, goal)
  var cells: List<Int> = [start], cell = start
  while cell != goal {
    cell = next_cell(floor, lengths, cell)
    cells.push(cell)
  }

  Shortest { cells, length: u64(lengths[start]) }
}

fn next_cell(floor: Floor, lengths: [Int], cell: Int) -> Int {
  (above, left, right, below) = floor.neighbors(cell)
  for next in [above, left, right, below] {
    if lengths[next] == lengths[cell] - floor.step_length(cell, next) { return next }
  }

  panic("a cell's length came from one of its neighbors")
}

const unreached = Int.max_value()

// The length of the shortest way from each cell to the goal.
//
// This is Dijkstra's search, but steps only have two lengths, so it needs no heap. Cells are found
// in order of length, and a cursor for each direction says which of them is the next to step that
// way. The cursor whose step would end nearer to the goal goes first.
fn lengths_to(floor: Floor, least: Int, goal: Int) -> List<Int> {
  var lengths = List.filled(floor.squared.size, unreached), found: List<u32> = [u32(goal)]
  var across = 0, down = 0
  lengths[goal] = 0
  while across < found.size or down < found.size {
    after_across = length_after(lengths, found, across, floor.grid.spacing_x)
    after_down = length_after(lengths, found, down, floor.grid.spacing_y)
    if after_across <= after_down {
      (_, left, right, _) = floor.neighbors(found[across])
      arrive(floor, least, left, after_across, edit lengths, edit found)
      arrive(floor, least, right, after_across, edit lengths, edit found)
      across += 1
    } else {
      (above, _, _, below) = floor.neighbors(found[down])
      arrive(floor, least, above, after_down, edit lengths, edit found)
      arrive(floor, least, below, after_down, edit lengths, edit found)
      down += 1
    }
  }

  lengths
}

inline fn length_after(lengths: [Int], found: [u32], cursor: Int, spacing: u32) -> Int {
  if cursor < found.size { lengths[found[cursor]] + spacing } else { unreached }
}

inline fn arrive(
  floor: Floor,
  least: Int,
  cell: Int,
  length: Int,
  edit lengths: [Int],
  edit found: List<u32>,
) {
  if lengths[cell] == unreached and floor.squared[cell] >= least {
    lengths[cell] = length
    found.push(u32(cell))
  }
}
