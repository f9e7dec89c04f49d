// Finds how wide a body can get to each cell.

import ./grid { Grid, Refusal }
import ./queue { Entry, Queue }
import ./ways { Floor }

// Writes to `out`, for each cell, the clearance of the widest way to it from any cell that `starts`
// marks. A way's clearance is the least of its cells' squared distances, both ends included, so
// walls and sealed floor get 0. `mark_within` on the output shows where a body can't get.
export fn measure_reach(grid: Grid, squared: [u32], starts: [u8], edit out: [u32]) fails Refusal {
  if not grid.is_measurable() { fail :could_overflow }
  grid.check_size(squared.size)
  grid.check_size(starts.size)
  grid.check_size(out.size)
  if starts.is_empty() { return }
  if not starts.any(mark => mark != 0) { fail :nothing_marked }

  spread(Floor { grid, squared }, starts, edit out)
}

// The widest cell is always the next to spread, so the first way to get to a cell is its widest.
pub fn spread(floor: Floor, starts: [u8], edit out: [u32]) {
  var queue = Queue.new()
  out.fill(0)
  for cell, mark in starts {
    if mark != 0 { arrive(floor, cell, u32.max_value(), edit queue, edit out) }
  }

  while queue.pop() is some(Entry { clearance, cell }) {
    // The last to be pushed is the next to be visited, and following a row is kinder to the cache.
    (up, left, right, down) = floor.neighbors(cell)
    arrive(floor, up, clearance, edit queue, edit out)
    arrive(floor, down, clearance, edit queue, edit out)
    arrive(floor, left, clearance, edit queue, edit out)
    arrive(floor, right, clearance, edit queue, edit out)
  }
}

// Steps onto the cell from a way that's this wide, unless it's a wall or has been reached already.
inline fn arrive(floor: Floor, cell: Int, so_far: u32, edit queue: Queue, edit out: [u32]) {
  if out[cell] == 0 and floor.squared[cell] > 0 {
    clearance = min(so_far, floor.squared[cell])
    out[cell] = clearance
    queue.push(Entry { clearance, cell: u32(cell) })
  }
}
