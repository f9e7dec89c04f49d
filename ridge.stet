// Traces the ridge that runs midway between walls.

import ./grid { Grid, Length, Refusal }
import ./packed { Packed, column_of, pack, row_of, squared_between }

// Writes 1 to `out` for each cell on the ridge, and 0 for the rest, given the nearest cells that
// `measure` wrote.
//
// The ridge passes between two cells that share a side if their nearest marked cells belong to
// different walls: they don't touch, even at a corner, and are more than `min_gap` apart. It takes
// whichever of the two is closer to midway, or the upper or left one of a tie. A larger `min_gap`
// prunes the branches that lead into corners and bumps, and then narrow passages too.
export fn trace_ridge(grid: Grid, nearest: [u32], min_gap: Length, edit out: [u8]) fails Refusal {
  spec cells = grid.width * grid.height
  claim succeeds
    == (not grid.overflows()
      and nearest.size == cells
      and out.size == cells
      and nearest.all(cell => cell < cells))
  claim if fails { out == old out }

  if not grid.is_measurable() { fail :could_overflow }
  grid.check_size(nearest.size)
  grid.check_size(out.size)
  highest = nearest.max() else return
  if highest >= nearest.size { fail :no_such_cell(highest) }

  sweep(grid, nearest, min_gap.square_in_u32(), edit out)
}

fn sweep(grid: Grid, nearest: [u32], squared_min_gap: u32, edit out: [u8]) {
  width = Size(grid.width)
  judge = Judge { grid, squared_min_gap }
  var above = List.filled(width, u32(0)), walls = List.filled(width, u32(0))
  var verdicts = List.filled(width, neither)
  out.fill(0)
  for y in 0..Int(grid.height) {
    pack_cells(grid.width, nearest.chunk(y, width), edit walls)

    judge.compare(pack(0, u32(y)), pack(1, 0), walls[..width - 1], walls[1..], edit verdicts[1..])
    mark(verdicts[1..], first, edit out.chunk(y, width)[..width - 1])
    mark(verdicts[1..], second, edit out.chunk(y, width)[1..])

    if y > 0 {
      judge.compare(pack(0, u32(y - 1)), pack(0, 1), above, walls, edit verdicts)
      mark(verdicts, first, edit out.chunk(y - 1, width))
      mark(verdicts, second, edit out.chunk(y, width))
    }

    swap(edit above, edit walls)
  }
}

fn pack_cells(width: u32, indexes: [u32], edit cells: [Packed]) {
  require width > 0, cells.size == indexes.size

  // Multiplying by this is quicker than dividing, and exact for any 32-bit index.
  reciprocal = u64.max_value() / u64(width)
  for i, index in indexes {
    y = u32((u64(index) + 1).mul_high(reciprocal))
    cells[i] = pack(index - y * width, y)
  }
}

// Which cell of a pair is on the ridge. These are bytes so that they're worked out in vectors.
const neither: u8 = 0
const first: u8 = 1
const second: u8 = 2

type Judge { grid: Grid, squared_min_gap: u32 }

// Judges a row of pairs, given each cell's nearest wall. The first cells run to the right from
// `start`, and each second cell is `step` further on.
simd fn Judge.compare(
  self,
  start: Packed,
  step: Packed,
  first_walls: [Packed],
  second_walls: [Packed],
  edit verdicts: [u8],
) {
  require first_walls.size == verdicts.size, second_walls.size == verdicts.size

  for x, edit verdict in verdicts {
    cell = start +% u32.wrap(x)
    (wall, other) = (first_walls[x], second_walls[x])
    closer = if @lead(cell, wall, other) <= @lead(cell +% step, other, wall) {
      first
    } else {
      second
    }

    verdict = if @are_different_walls(wall, other) { closer } else { neither }
  }
}

inline fn Judge.are_different_walls(self, a: Packed, b: Packed) -> Bool {
  touch = (max(column_of(a), column_of(b)) -% min(column_of(a), column_of(b)) <= 1)
    & (max(row_of(a), row_of(b)) -% min(row_of(a), row_of(b)) <= 1)
  (not touch) & (squared_between(@grid, a, b) > @squared_min_gap)
}

// How much nearer a cell is to its own wall than to the other, in squared distance. That's in
// proportion to how far it is from the line midway between them.
inline fn Judge.lead(self, cell: Packed, own: Packed, other: Packed) -> u32 {
  squared_between(@grid, cell, other) -% squared_between(@grid, cell, own)
}

simd fn mark(verdicts: [u8], chosen: u8, edit out: [u8]) {
  require out.size == verdicts.size

  for x, verdict in verdicts { out[x] |= u8(Int(verdict == chosen)) }
}
