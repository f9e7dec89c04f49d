// Finds the shortest way over the cells that have enough clearance.

part proofs/shortest

import ./ways { Cells, DistanceField, stays_inside, step_is_short }

pub data Shortest { cells: List<Int>, length: u64 }

// Whether no other way that has enough clearance is shorter, and any that's as short goes to a
// higher index where they first part.
pub spec fn is_shortest(
  field: DistanceField,
  way: [Int],
  least: Int,
  start: Int,
  goal: Int,
) -> Bool {
  opaque
  every other: Cells {
    if field.is_way(other.list, start, goal, least) { beats(field, way, other.list) }
  }
}

spec fn beats(field: DistanceField, way: [Int], other: [Int]) -> Bool {
  (length, other_length) = (field.way_length(way, 0), field.way_length(other, 0))
  length <= other_length and every i in 1..min(way.size, other.size) {
    if length == other_length and way[..i] == other[..i] { way[i] <= other[i] }
  }
}

// The shortest way whose cells all have `least` clearance or more, given that there's one. Of
// several, each step goes to the cell with the lowest index.
pub fn find(field: DistanceField, least: Int, start: Int, goal: Int) -> Shortest {
  proved require field.is_accepted() and field.joins(start, goal, least)
  claim field.is_way(result.cells, start, goal, least)
    and is_shortest(field, result.cells, least, start, goal)
  claim result.length == field.way_length(result.cells, 0)
  claim never panics
  claim terminates

  lengths = lengths_to(field, least, goal)
  proof start_is_reached(field, least, start, goal, lengths)
  var cells: List<Int> = [start], cell = start
  while cell != goal {
    invariant field.is_way(cells, start, cell, least) and descends(field, lengths, cells)
    invariant lengths[cell] + cells.size <= lengths[start] + 1
    decreases lengths[cell]

    cell = next_cell(field, lengths, cell)
    cells.push(cell)
  }

  proof descent_is_shortest(field, least, start, goal, lengths, cells)
  Shortest { cells, length: u64(lengths[start]) }
}

fn next_cell(field: DistanceField, lengths: [Int], cell: Int) -> Int {
  proved require field.is_accepted() and field.has(cell) and lengths.size == field.squared.size
  proved require lengths[cell] >= 0
    and any next in 0..lengths.size { continues(field, lengths, cell, next) }
  claim is_next(field, lengths, cell, result)
  claim never panics

  (above, left, right, below) = field.neighbors(cell)
  after_across = lengths[cell] - field.grid.spacing_x
  after_down = lengths[cell] - field.grid.spacing_y
  if lengths[above] == after_down { return above }
  if lengths[left] == after_across { return left }
  if lengths[right] == after_across { return right }
  if lengths[below] == after_down { return below }
  panic("a cell's length came from one of its neighbors")
}

const unreached = Int.max_value()

// The length of the shortest way from each cell to the goal.
//
// This is Dijkstra's search, but steps only have two lengths, so it needs no heap. Cells are found
// in order of length, and a cursor for each direction says which of them is the next to step that
// way. The cursor whose step would end nearer to the goal goes first.
fn lengths_to(field: DistanceField, least: Int, goal: Int) -> List<Int> {
  proved require field.is_accepted() and field.fits(goal, least)
  claim are_lengths(field, least, goal, result)
  claim never panics
  claim terminates

  var lengths = List.filled(field.squared.size, unreached), found: List<u32> = [u32(goal)]
  var across = 0, down = 0
  lengths[goal] = 0
  while across < found.size or down < found.size {
    invariant are_found(field, least, goal, lengths, found)
      and 0 <= across <= found.size
      and 0 <= down <= found.size
    invariant is_cursor(field, least, lengths, found, across, true)
    invariant is_cursor(field, least, lengths, found, down, false)
    decreases 2 * lengths.size - across - down

    after_across = length_after(lengths, found, across, field.grid.spacing_x)
    after_down = length_after(lengths, found, down, field.grid.spacing_y)
    if after_across <= after_down {
      proof steps_are_short(field, found[across])
      (_, left, right, _) = field.neighbors(found[across])
      arrive(field, least, left, after_across, edit lengths, edit found)
      arrive(field, least, right, after_across, edit lengths, edit found)
      across += 1
    } else {
      proof steps_are_short(field, found[down])
      (above, _, _, below) = field.neighbors(found[down])
      arrive(field, least, above, after_down, edit lengths, edit found)
      arrive(field, least, below, after_down, edit lengths, edit found)
      down += 1
    }
  }

  lengths
}

inline fn length_after(lengths: [Int], found: [u32], cursor: Int, spacing: u32) -> Int {
  if cursor < found.size { lengths[found[cursor]] + spacing } else { unreached }
}

inline fn arrive(
  field: DistanceField,
  least: Int,
  cell: Int,
  length: Int,
  edit lengths: [Int],
  edit found: List<u32>,
) {
  if lengths[cell] == unreached and field.squared[cell] >= least {
    lengths[cell] = length
    found.push(u32(cell))
  }
}
