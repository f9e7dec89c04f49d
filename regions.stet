// Numbers the regions that a body can move about in.

import ./grid { Grid, Length, Refusal }
import ./ways { Floor }

// Writes 0 to `out` where a body of this radius doesn't fit, and elsewhere its region's number, and
// returns how many regions there are.
//
// The body fits on a cell whose squared distance is more than its radius squared. Two cells share a
// region if it can get from one to the other by steps up, down, left and right. The numbers run
// from 1, in the order of each region's first cell.
export fn find_regions(grid: Grid, squared: [u32], radius: Length, edit out: [u32]) -> u32
    fails Refusal {
  if not grid.is_measurable() { fail :could_overflow }
  grid.check_size(squared.size)
  grid.check_size(out.size)

  floor = Floor { grid, squared }
  least = Int(radius.square_in_u32()) + 1
  var count = u32(0), pending = List<u32>()
  out.fill(0)
  for cell, clearance in squared {
    if clearance >= least and out[cell] == 0 {
      count += 1
      flood(floor, least, cell, count, edit pending, edit out)
    }
  }

  count
}

// Gives the number to every cell that's joined to `first`. The caller keeps `pending`, so that each
// small region needn't allocate one.
fn flood(
  floor: Floor,
  least: Int,
  first: Int,
  number: u32,
  edit pending: List<u32>,
  edit out: [u32],
) {
  out[first] = number
  pending.push(u32(first))
  while pending.pop() is some(cell) {
    // The last to be pushed is the next to be visited, and following a row is kinder to the cache.
    (up, left, right, down) = floor.neighbors(cell)
    arrive(floor, least, up, number, edit pending, edit out)
    arrive(floor, least, down, number, edit pending, edit out)
    arrive(floor, least, left, number, edit pending, edit out)
    arrive(floor, least, right, number, edit pending, edit out)
  }
}

inline fn arrive(
  floor: Floor,
  least: Int,
  cell: Int,
  number: u32,
  edit pending: List<u32>,
  edit out: [u32],
) {
  if out[cell] == 0 and floor.squared[cell] >= least {
    out[cell] = number
    pending.push(u32(cell))
  }
}
