// Traces the ridge that runs midway between walls.
//
// definition.stet says what the ridge is. This file goes through the grid in bands, loads each row
// into a Line, and has a Judge decide each pair of cells that share a side. A Survey of the
// nearest cells then says whether the answer may be written.

part definition, judge, line
part proofs/definition, proofs/judge, proofs/line, proofs/ridge

import masks
import parallel
import cpu/simd512
import ../bits { first_bits, store_word }
import ../grid {
  Grid, Length, Refusal, cell_is_on_grid, chunk_is_rows, is_wrong_size, offset_fits, row_is_stored,
  shorter_is_nearer, sides_are_short, squares_grow,
}
import ../packed { wrapped, wrapped_product }
import ./splitter { Splitter, splits_exactly }
import ./survey { Survey, some_cell_names_itself }

// Writes 1 to `out` for each cell on the ridge, and 0 for the rest, given the nearest cells that
// `measure` wrote. It refuses them if no cell names itself, which catches those of
// `measure_signed`, but not every wrong input.
//
// The ridge passes between two cells that share a side if their nearest marked cells belong to
// different walls: they don't touch, even at a corner, and are more than `min_gap` apart. It takes
// whichever of the two is closer to midway, or the upper or left one of a tie. A larger `min_gap`
// prunes the branches that lead into corners, bumps and the steps of a slanted wall, and then
// narrow passages too.
export fn trace_ridge(grid: Grid, nearest: [u32], min_gap: Length, edit out: [u8]) fails Refusal {
  spec cells = grid.width * grid.height
  spec are_on_grid = nearest.all(cell => cell < cells)
  claim succeeds
    == (not grid.overflows()
      and nearest.size == cells
      and out.size == cells
      and are_on_grid
      and (cells == 0 or some_cell_names_itself(nearest)))
  claim if fails { out == old out }
  claim if fails reason {
    if grid.overflows() {
      reason is :could_overflow
    } else if nearest.size != cells or out.size != cells {
      is_wrong_size(reason, cells, [nearest.size, out.size])
    } else if not are_on_grid {
      reason is :no_such_cell(index) and index >= cells and nearest.has(index)
    } else {
      reason is :no_cell_names_itself
    }
  }

  claim if succeeds and cells > 0 and are_measured(grid, nearest) {
    goal = Ridge { grid, nearest, squared_min_gap: min_gap.square() }
    every cell, mark in out { mark == Int(goal.has(cell % grid.width, cell / grid.width)) }
  }

  // Even indexes that weren't measured give a mask.
  claim if succeeds {
    every mark in out { mark <= 1 }
  }

  // It never runs through a wall, which is a cell that's its own nearest.
  claim if succeeds and are_measured(grid, nearest) {
    every cell, found in nearest { found != cell or out[cell] == 0 }
  }

  claim never panics
  claim terminates

  if not grid.is_measurable() { fail :could_overflow }
  grid.check_size(nearest.size)
  grid.check_size(out.size)
  if nearest.is_empty() { return }

  // The ridge is kept in bits until every index has been checked, so that `nearest` is read once.
  goal = ridge_of(grid, nearest, min_gap)
  judge = Judge.new(grid, min_gap.square_in_u32(), goal)
  var ridge = List.filled(bytes_per_row(grid.width) * grid.height, u8(0))
  survey = trace_bands(judge, nearest, edit ridge)
  survey.check(nearest)
  store_bands(grid, ridge, edit out, goal)

  prove every cell, found in nearest {
    if goal.is_measured() and found == cell { goal.value(cell) == 0 }
  } by {
    keeps_off_wall(goal, cell)
  }
}

// Each thread takes bands of at least this size, and also reads the row on each side of one.
const cells_per_band = 1 << 13
const min_band_rows = 24

fn rows_per_band(width: Size) -> Size {
  require width > 0

  max(cells_per_band.ceil_div(width), min_band_rows)
}

fn bytes_per_row(width: Size) -> Size { width.ceil_div(64) * 8 }

// Writes a bit for each cell, and returns the survey of them all.
fn trace_bands(judge: Judge, nearest: [u32], edit ridge: [u8]) -> Survey {
  spec goal = judge.goal
  proved require nearest == goal.nearest
    and ridge.size == bytes_per_row(goal.grid.width) * goal.grid.height
  claim goal.has_rows(ridge, 0, goal.grid.height)
  claim result.describes(nearest, 0, nearest.size)
  claim never panics

  (width, height) = (Size(judge.grid.width), Size(judge.grid.height))
  (stride, band_rows) = (bytes_per_row(width), rows_per_band(width))
  var surveys = List.filled(height.ceil_div(band_rows), Survey {})
  parallel.each_index(surveys.size, band => {
    invariant every cell in 0..min(band * band_rows, height) * width {
      any other in 0..band { surveys[other].includes(nearest, cell) }
    }

    invariant goal.has_rows(ridge, 0, min(band * band_rows, height))

    proof band_is_stored(stride, height, band_rows, band)
    spec before = ridge
    edit rows = ridge.chunk_up_to(band, band_rows * stride)
    top = band * band_rows
    bottom = min(top + band_rows, height)
    surveys[band] = trace_band(judge, nearest, top, bottom, edit rows)
    proof adds_band(goal, before, ridge, top, bottom)
  })

  Survey.merged(surveys)
}

// The same for the rows from `top` up to `bottom`.
fn trace_band(judge: Judge, nearest: [u32], top: Size, bottom: Size, edit ridge: [u8]) -> Survey {
  spec goal = judge.goal
  spec grid = judge.grid
  require nearest.size == judge.grid.width * judge.grid.height, top < bottom <= judge.grid.height
  proved require nearest == goal.nearest
    and ridge.size == (bottom - top) * bytes_per_row(grid.width)
  claim goal.has_rows(ridge, top, bottom - top)
  claim result.describes(nearest, top * grid.width, bottom * grid.width)
  claim never panics

  width = Size(judge.grid.width)
  stride = bytes_per_row(width)
  splitter = Splitter.new(judge.grid.width)
  var above = Line.new(width), line = Line.new(width)
  var survey = Survey.start(nearest, top * width)
  prove nearest.size <= 1 << 32 by { sides_are_short(grid) }

  for y in max(top - 1, 0)..bottom + 1 {
    invariant survey.describes(nearest, top * width, min(y, bottom) * width)
    invariant above.has_size(width)
      and line.has_size(width)
      and goal.has_rows(ridge, top, y - 1 - top)
    invariant if max(top, 1) <= y <= grid.height { goal.has_line(above, y - 1) }
    invariant if top < y <= grid.height { goal.has_bits(above.ridge, y - 1, false) }

    if y < judge.grid.height {
      highest = line.load(splitter, nearest[y * width..])
      survey.add(nearest, y * width, y * width + width, highest)
      proof loads_line(goal, splitter, line, y)
      judge.judge_row(u32(y), has_above: y >= max(top, 1), edit above, edit line)
    }

    if y > top {
      spec before = ridge
      ridge.chunk(y - 1 - top, stride).copy_from(above.ridge[..stride])
      proof adds_row(goal, before, ridge, above.ridge, top, y - 1 - top)
    }

    swap(edit above, edit line)
  }

  survey
}

// Writes a byte for each of the ridge's bits.
fn store_bands(grid: Grid, ridge: [u8], edit out: [u8], goal: ProofOnly<Ridge>) {
  proved require grid == goal.grid and out.size == grid.width * grid.height
  proved require ridge.size == bytes_per_row(grid.width) * grid.height
    and goal.has_rows(ridge, 0, grid.height)
  claim every mark in out { mark <= 1 }
  claim if goal.is_measured() {
    every cell, mark in out { mark == goal.value(cell) }
  }

  claim never panics

  width = Size(grid.width)
  band_rows = rows_per_band(width)
  out.parallel_chunks(band_rows * width, (start, edit chunk) => {
    proof chunk_is_rows(width, grid.height, band_rows, start, chunk.size)

    // Without this, the proof takes a long search.
    prove chunk.size == chunk.size / width * width
    store_rows(ridge, width, start / width, chunk.size / width, edit chunk, goal)
  })
}

// A row's last word runs on into the next row, which is then written over it.
simd fn store_rows(
  ridge: [u8],
  width: Size,
  top: Size,
  rows: Size,
  edit out: [u8],
  goal: ProofOnly<Ridge>,
) {
  proved require width == goal.grid.width
    and top + rows <= goal.grid.height
    and out.size == rows * width
  proved require ridge.size == bytes_per_row(width) * goal.grid.height
  spec is_right = goal.is_measured() and goal.has_rows(ridge, 0, goal.grid.height)
  claim every mark in out { mark <= 1 }
  claim if is_right {
    every cell, mark in out { mark == goal.value(top * width + cell) }
  }

  claim never panics

  simd512.enable()
  for y in 0..rows {
    invariant every cell in 0..y * width { out[cell] <= 1 }
    invariant if is_right {
      every cell in 0..y * width { out[cell] == goal.value(top * width + cell) }
    }

    proof {
      row_is_stored(bytes_per_row(width), goal.grid.height, top + y)
      row_is_stored(width, goal.grid.height, top + y)
    }

    row = ridge.chunk(top + y, bytes_per_row(width))
    for i in 0..row.size / 8 {
      invariant every cell in 0..y * width + min(i * 64, width) { out[cell] <= 1 }
      invariant if is_right {
        every cell in 0..y * width + min(i * 64, width) {
          out[cell] == goal.value(top * width + cell)
        }
      }

      word = row.load_le64(i * 8)
      prove every k in 0..min(64, width - i * 64) {
        if is_right {
          Int(has_bit(word, k)) == goal.value((top + y) * width + i * 64 + k)
        }
      } by {
        loads_bits(row, i * 8, k)
        prove has_bit(word, k) == bit_at(ridge, (top + y) * bytes_per_row(width), i * 64 + k)
      }

      store_word(word, edit out, y * width + i * 64)
    }
  }
}
