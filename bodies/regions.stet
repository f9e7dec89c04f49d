// Numbers the regions that a body can move about in.

part proofs/regions

import ../grid { Grid, Length, Refusal, is_wrong_size }
import ./ways { DistanceField, joins_itself, joins_next, joins_through, stays_inside }

// Whether the numbers from 1 to `count` first appear in order, before `end`, and there are no
// others.
spec fn is_numbered(numbers: [u32], count: Int, end: Int) -> Bool {
  end <= numbers.size
    and (count == 0 or any cell in 0..end { numbers[cell] == count })
    and every cell, number in numbers {
      number <= count and (number <= 1 or any earlier in 0..cell { numbers[earlier] == number - 1 })
    }
}

// Writes 0 to `out` where a body of this radius doesn't fit, and elsewhere its region's number, and
// returns how many regions there are.
//
// The body fits on a cell whose squared distance is more than its radius squared. Two cells share a
// region if it can get from one to the other by steps up, down, left and right. The numbers run
// from 1, in the order of each region's first cell.
export fn find_regions(grid: Grid, squared: [u32], radius: Length, edit out: [u32]) -> u32
    fails Refusal {
  spec cells = grid.width * grid.height
  claim succeeds == (not grid.overflows() and squared.size == cells and out.size == cells)
  claim if fails { out == old out }
  claim if fails reason {
    if grid.overflows() {
      reason is :could_overflow
    } else {
      is_wrong_size(reason, cells, [squared.size, out.size])
    }
  }

  claim if succeeds {
    every cell, number in out { (number > 0) == (squared[cell] > radius.square()) }
  }

  claim if succeeds {
    every cell, number in out {
      every other in 0..out.size {
        (number > 0 and out[other] == number)
          == DistanceField { grid, squared }.joins(cell, other, radius.square() + 1)
      }
    }
  }

  claim if succeeds { is_numbered(out, result, out.size) }
  claim never panics
  claim terminates

  if not grid.is_measurable() { fail :could_overflow }
  grid.check_size(squared.size)
  grid.check_size(out.size)

  field = DistanceField { grid, squared }
  least = Int(radius.square_in_u32()) + 1
  var count = u32(0), pending = List<u32>()
  out.fill(0)
  for cell, clearance in squared {
    invariant count <= cell and pending.is_empty() and is_numbered(out, count, cell)
    invariant every other in 0..cell { out[other] > 0 or squared[other] < least }
    invariant are_whole_regions(field, least, out)

    if clearance >= least and out[cell] == 0 {
      spec before = out
      count += 1
      flood(field, least, cell, count, edit pending, edit out)
      proof adds_region(field, least, cell, count, before, out)
    }
  }

  count
}

// Gives the number to every cell that's joined to `first`. The caller keeps `pending`, so that each
// small region needn't allocate one.
fn flood(
  field: DistanceField,
  least: Int,
  first: Int,
  number: u32,
  edit pending: List<u32>,
  edit out: [u32],
) {
  proved require field.is_accepted() and out.size == field.squared.size and pending.is_empty()
  proved require field.fits(first, least) and out[first] == 0
  proved require every other in out { other < number }
  claim pending.is_empty() and is_flooding(field, least, first, number, old out, out, [])
  claim never panics
  claim terminates

  proof joins_itself(field, first, least)
  out[first] = number
  pending.push(u32(first))
  while pending.pop() is some(cell) {
    invariant is_flooding(field, least, first, number, old out, out, pending)
    decreases pending.size + out.count(other => other == 0)

    prove every next in 0..out.size {
      if field.is_step(cell, next) and field.fits(next, least) { field.joins(first, next, least) }
    } by {
      joins_next(field, first, cell, least, next, least)
    }

    // The last to be pushed is the next to be visited, and following a row is kinder to the cache.
    (up, left, right, down) = field.neighbors(cell)
    arrive(field, least, up, number, edit pending, edit out)
    arrive(field, least, down, number, edit pending, edit out)
    arrive(field, least, left, number, edit pending, edit out)
    arrive(field, least, right, number, edit pending, edit out)
  }
}

inline fn arrive(
  field: DistanceField,
  least: Int,
  cell: Int,
  number: u32,
  edit pending: List<u32>,
  edit out: [u32],
) {
  if out[cell] == 0 and field.squared[cell] >= least {
    out[cell] = number
    pending.push(u32(cell))
  }
}
