// Finds how wide a body can get to each cell.

part proofs/reach

import ../grid { Grid, Refusal, is_wrong_size }
import ./queue { Entry, Queue }
import ./ways { DistanceField, joins_itself, joins_next, stays_inside }

// Whether some way from a start to each cell is as wide as its reach, and none is wider.
pub spec fn is_reach(field: DistanceField, starts: [u8], reach: [u32]) -> Bool {
  every cell, widest in reach {
    every least in 1..=1 << 32 {
      (least <= widest)
        == any start, mark in starts { mark != 0 and field.joins(start, cell, least) }
    }
  }
}

// Writes to `out`, for each cell, the clearance of the widest way to it from any cell that `starts`
// marks. A way's clearance is the least of its cells' squared distances, both ends included, so
// walls and sealed floor get 0. `mark_within` on the output shows where a body's center can't
// get. The body itself also covers the cells within its radius of the others, which `grow` marks.
export fn measure_reach(grid: Grid, squared: [u32], starts: [u8], edit out: [u32]) fails Refusal {
  spec cells = grid.width * grid.height
  spec has_sizes = squared.size == cells and starts.size == cells and out.size == cells
  claim succeeds
    == (not grid.overflows() and has_sizes and (cells == 0 or starts.any(mark => mark != 0)))
  claim if fails { out == old out }
  claim if fails reason {
    if grid.overflows() {
      reason is :could_overflow
    } else if has_sizes {
      reason is :nothing_marked
    } else {
      is_wrong_size(reason, cells, [squared.size, starts.size, out.size])
    }
  }

  claim if succeeds { is_reach(DistanceField { grid, squared }, starts, out) }
  claim never panics
  claim terminates

  if not grid.is_measurable() { fail :could_overflow }
  grid.check_size(squared.size)
  grid.check_size(starts.size)
  grid.check_size(out.size)
  if starts.is_empty() { return }
  if not starts.any(mark => mark != 0) { fail :nothing_marked }

  expand(DistanceField { grid, squared }, starts, edit out)
}

// The widest cell is always the next to be expanded, so the first way to a cell is its widest.
pub fn expand(field: DistanceField, starts: [u8], edit out: [u32]) {
  proved require field.is_accepted() and starts.size == out.size == field.squared.size
  claim is_reach(field, starts, out)
  claim never panics
  claim terminates

  var queue = Queue.new()
  out.fill(0)
  for cell, mark in starts {
    invariant queue.level == u32.max_value() and is_expanding(field, starts, queue, out, -1)
    invariant has_starts(field, starts, cell, out)

    proof joins_itself(field, cell, field.squared[cell])
    if mark != 0 { arrive(field, cell, u32.max_value(), edit queue, edit out) }
  }

  while queue.pop() is some(Entry { clearance, cell }) {
    invariant is_expanding(field, starts, queue, out, -1)
      and has_starts(field, starts, starts.size, out)
    decreases queue.size() + out.count(reach => reach == 0)

    prove is_expanding(field, starts, queue, out, cell)
    proof leads_on(field, starts, cell, clearance)

    // The last to be pushed is the next to be visited, and following a row is kinder to the cache.
    (up, left, right, down) = field.neighbors(cell)
    arrive(field, up, clearance, edit queue, edit out)
    arrive(field, down, clearance, edit queue, edit out)
    arrive(field, left, clearance, edit queue, edit out)
    arrive(field, right, clearance, edit queue, edit out)
  }

  proof is_widest(field, starts, queue, out)
}

// Steps onto the cell from a way that's this wide, unless it's a wall or has been reached already.
inline fn arrive(field: DistanceField, cell: Int, so_far: u32, edit queue: Queue, edit out: [u32]) {
  if out[cell] == 0 and field.squared[cell] > 0 {
    clearance = min(so_far, field.squared[cell])
    out[cell] = clearance
    queue.push(Entry { clearance, cell: u32(cell) })
  }
}
