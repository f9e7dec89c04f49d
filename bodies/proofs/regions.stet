// Why each flood numbers one whole region.

part of regions

// Whether the cells that have a number are joined just to the others that have it.
spec fn are_whole_regions(floor: Floor, least: Int, numbers: [u32]) -> Bool {
  numbers.size == floor.squared.size and every cell, number in numbers {
    every other in 0..numbers.size {
      if number > 0 {
        (numbers[other] == number) == floor.joins(cell, other, least)
      }
    }
  }
}

// Whether the flood has only numbered cells that are joined to the first, and only the pending ones
// could have a neighbor that it still has to number.
spec fn is_flooding(
  floor: Floor,
  least: Int,
  first: Int,
  number: Int,
  before: [u32],
  after: [u32],
  pending: [u32],
) -> Bool {
  before.size == after.size == floor.squared.size
    and floor.has(first)
    and after[first] == number
    and every cell in pending { floor.has(cell) and after[cell] == number }
    and every cell, now in after {
      if now == number {
        before[cell] == 0 and floor.joins(first, cell, least)
      } else {
        now == before[cell]
      }
    }
    and every cell, now in after {
      every next in 0..after.size {
        if now == number and floor.is_step(cell, next) and floor.fits(next, least) {
          after[next] > 0 or any waiting in pending { waiting == cell }
        }
      }
    }
}

proof fn adds_region(
  floor: Floor,
  least: Int,
  first: Int,
  number: Int,
  before: [u32],
  after: [u32],
) {
  require are_whole_regions(floor, least, before),
    is_flooding(floor, least, first, number, before, after, [])
  require every other in before { other < number }
  claim are_whole_regions(floor, least, after)

  prove every cell in 0..after.size {
    if floor.joins(first, cell, least) { before[cell] == 0 }
  } by {
    joins_through(floor, first, cell, first, least)
  }

  prove every cell in 0..after.size {
    every next in 0..after.size {
      if after[cell] == number and floor.is_step(cell, next) and floor.fits(next, least) {
        after[next] == number
      }
    }
  } by {
    joins_next(floor, first, cell, least, next, least)
  }

  prove every cell in 0..after.size {
    every other in 0..after.size {
      if after[cell] == number { (after[other] == number) == floor.joins(cell, other, least) }
    }
  } by {
    if floor.joins(cell, other, least) {
      stays_inside(floor, cell, other, least, inner => after.get(inner) is some(n) and n == number)
    }
  }
}
