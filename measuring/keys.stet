// A key describes a marked cell as some other cell sees it, so that the lowest key is the answer.
// From its top bit down, it has the squared distance, the offset in rows, and 1 if the mark is to
// the right. So a tie goes to the topmost mark. A key is the sum of a part for the columns between
// the two cells and a part for the rows, and only suits marks that are fairly near.

part proofs/keys

import ../grid { Grid, squares_grow }
import ../packed { squared_gap, wrapped, wrapped_product }
import ./runs { Run }

pub type Key = u32

// Each part's length is at most this many units, so that the squared distance fits in 21 bits.
const max_length = 1023

const max_rows = 511
const distance_shift = 11

// `whole_root` is exact up to this.
const max_columns = 700

// What keys mean on one grid.
pub type Scale {
  // A mark that's more columns away than this gets the key of one that's this far.
  pub readonly columns: u32,
  // A mark that's more rows away than this has no key.
  pub readonly rows: Size,
  width: u32,
  column_cost: u32,
  row_cost: u32,
  squared_spacing_y: u32,
  root_factor: F32,
  pub readonly grid: ProofOnly<Grid>,
}
  claim 1 <= @columns <= max_columns and @columns * @grid.spacing_x <= max_length
  claim 1 <= @rows <= max_rows and @rows * @grid.spacing_y <= max_length
  claim @has_factors()

// Returns none if a single step is too long for a key, or if a root would come out wrong.
pub fn Scale.of(grid: Grid) -> Scale? {
  claim if result is some(scale) { scale.grid == grid }
  claim never panics

  if max(grid.spacing_x, grid.spacing_y) > max_length { return none }
  columns = min(max_length / grid.spacing_x, max_columns)
  root_factor = 0.703952253 / F32(grid.spacing_x)
  if not has_roots(grid.spacing_x, root_factor, min(columns + 1, grid.width)) { return none }
  Scale {
    columns,
    rows: min(max_length / Int(grid.spacing_y), max_rows),
    width: grid.width,
    column_cost: lowest_at(grid.spacing_x),
    row_cost: lowest_at(grid.spacing_y),
    squared_spacing_y: grid.spacing_y * grid.spacing_y,
    root_factor,
    grid: proof_only(grid),
  }
}

// A key is below this just if its mark is nearer than `length`.
pub fn lowest_at(length: u32) -> Key {
  proved require length <= max_length
  claim result == lowest_key(length)
  claim never panics

  (length * length) << distance_shift
}

pub spec fn lowest_key(length: Int) -> Int { length * length * (1 << distance_shift) }

// The two parts of a key, in exact arithmetic.
pub spec fn Scale.across_part(self, columns: Int, is_right: Bool) -> Int {
  @grid.squared_offset(columns, 0) * (1 << distance_shift) + Int(is_right)
}

pub spec fn Scale.down_part(self, rows: Int) -> Int {
  @grid.squared_offset(0, rows) * (1 << distance_shift) + (rows + max_rows) * 2
}

// The part for the way from a run's kth cell to the nearest mark in its row.
pub inline fn Scale.across(self, run: Run, k: u32) -> Key {
  claim result == @across_part(
    min(min(run.to_left(k), run.to_right(k)), @columns),
    run.to_right(k) < run.to_left(k),
  )

  (left, right) = (run.to_left(k), run.to_right(k))
  columns = min(min(left, right), @columns)
  proof across_is_exact(self, columns)
  key = columns *% columns *% @column_cost
  if right < left { key | 1 } else { key }
}

// The part for a mark that's this many rows below.
pub inline fn Scale.down(self, rows: Int) -> Key {
  require rows.abs() <= @rows
  claim result == @down_part(rows)
  claim never panics

  proof parts_are_short(self, 0, rows)
  u32(rows * rows) * @row_cost + u32(rows + max_rows) * 2
}

pub inline fn squared_distance(key: Key) -> u32 { key >> distance_shift }

// How many rows below the cell its mark is.
pub inline fn rows_down(key: Key) -> i32 { i32((key >> 1) & 1023) - max_rows }

// The index of the mark, given the cell's. The columns between them follow from the rest.
pub inline fn Scale.nearest(self, key: Key, cell: u32) -> u32 {
  rows = u32.wrap(rows_down(key))
  squared_across = squared_distance(key) -% rows *% rows *% @squared_spacing_y
  columns = whole_root(squared_across, @root_factor)
  in_column = cell +% rows *% @width
  if key & 1 == 0 { in_column -% columns } else { in_column +% columns }
}

// The number of columns that has this squared length. The processor's square root is slow, so this
// guesses the reciprocal root from the float's bits, and takes one Newton step with Jan Kadlec's
// constants. That's within 0.066%, which rounds to the right number.
inline fn whole_root(squared_length: u32, factor: F32) -> u32 {
  square = F32(i32.wrap(squared_length))
  guess = F32.from_bits(0x5f1f_fff9 -% (square.bits() >> 1))
  rough = square * guess
  root = rough * rough.mul_add(-guess, 2.38924456)
  u32(root.mul_add(factor, 0.5).to_int_clamped(0, max_columns))
}

// The prover can't follow `whole_root`, so a scale tries each root that it could be asked for. That
// takes under a microsecond, and keys.tests shows that none is ever wrong.
simd fn has_roots(spacing: u32, factor: F32, count: u32) -> Bool {
  require count <= max_columns + 1
  claim if result { are_roots_exact(spacing, factor, count) }

  var wrong: u32 = 0
  for columns in 0..count {
    invariant if wrong == 0 {
      every done in 0..columns { has_root(spacing, factor, done) }
    }

    wrong |= u32(Int(not has_root(spacing, factor, columns)))
  }

  wrong == 0
}

inline fn has_root(spacing: u32, factor: F32, columns: u32) -> Bool {
  whole_root(squared_gap(0, columns, spacing), factor) == columns
}
