// Finds each cell's nearest marked cell.
//
// runs.stet sweeps the rows. search.stet then sweeps the columns wherever a mark is fairly near,
// and columns.stet sweeps those that are left.

part proofs/measure

import ../grid { Grid, Refusal, cell_is_on_grid, is_wrong_size, only_itself_is_at_0, squares_grow }
import ../ridge/ridge
import ./columns
import ./marks { Marks, candidate_fits }
import ./runs { Runs }
import ./search

// Whether `found` is the marked cell that's nearest to `cell`, and has the lowest index of a tie.
pub spec fn is_nearest(grid: Grid, mask: [u8], cell: Int, found: Int) -> Bool {
  least = grid.squared_distance(cell, found)
  0 <= found < mask.size and mask[found] != 0 and every other, mark in mask {
    if mark != 0 {
      (least, found) <= (grid.squared_distance(cell, other), other)
    }
  }
}

// For each cell, writes the index of the nearest marked cell to `nearest`, and the exact squared
// distance between their centers to `squared`. Of several that are equally near, it takes the
// topmost, and then the leftmost.
export fn measure(grid: Grid, mask: [u8], edit squared: [u32], edit nearest: [u32]) fails Refusal {
  spec cells = grid.width * grid.height
  claim succeeds
    == (not grid.overflows()
      and mask.size == cells
      and squared.size == cells
      and nearest.size == cells
      and (cells == 0 or mask.any(mark => mark != 0)))
  claim if fails { squared == old squared and nearest == old nearest }
  claim if fails reason {
    if grid.overflows() {
      reason is :could_overflow
    } else if mask.size == cells and squared.size == cells and nearest.size == cells {
      reason is :nothing_marked
    } else {
      is_wrong_size(reason, cells, [mask.size, squared.size, nearest.size])
    }
  }

  claim if succeeds {
    every cell, found in nearest {
      is_nearest(grid, mask, cell, found) and squared[cell] == grid.squared_distance(cell, found)
    }
  }

  // This is what `trace_ridge` counts on.
  claim if succeeds {
    ridge.are_measured(grid, nearest)
      and every cell, mark in mask { (nearest[cell] == cell) == (mark != 0) }
  }

  claim never panics
  claim terminates

  if not grid.is_measurable() { fail :could_overflow }
  grid.check_size(mask.size)
  grid.check_size(squared.size)
  grid.check_size(nearest.size)
  if mask.is_empty() { return }
  if not mask.any(mark => mark != 0) { fail :nothing_marked }

  runs = Runs.sweep(grid, mask)
  unfinished = search.sweep(grid, runs, edit squared, edit nearest)
  for i, (from, to) in unfinished {
    invariant every cell in 0..mask.size {
      runs.marks.is_answer_at(cell, squared[cell], nearest[cell])
        or any later in i..unfinished.size {
          unfinished[later].0 <= cell % grid.width < unfinished[later].1
        }
    }

    columns.sweep(grid, runs, from, to, edit squared, edit nearest)
  }

  prove every cell, found in nearest {
    is_nearest(grid, mask, cell, found) and squared[cell] == grid.squared_distance(cell, found)
  } by {
    answer_is_nearest(runs.marks, cell, squared[cell], found)
  }

  proof suits_ridge(grid, mask, nearest)
}
