// Why each flood numbers one whole region.

part of regions

// Whether the cells that have a number are joined just to the others that have it.
spec fn are_whole_regions(field: DistanceField, least: Int, numbers: [u32]) -> Bool {
  numbers.size == field.squared.size and every cell, number in numbers {
    every other in 0..numbers.size {
      if number > 0 {
        (numbers[other] == number) == field.joins(cell, other, least)
      }
    }
  }
}

// Whether the flood has only numbered cells that are joined to the first, and only the pending ones
// could have a neighbor that it still has to number.
spec fn is_flooding(
  field: DistanceField,
  least: Int,
  first: Int,
  number: Int,
  before: [u32],
  after: [u32],
  pending: [u32],
) -> Bool {
  before.size == after.size == field.squared.size
    and field.has(first)
    and after[first] == number
    and every cell in pending { field.has(cell) and after[cell] == number }
    and every cell, now in after {
      if now == number {
        before[cell] == 0 and field.joins(first, cell, least)
      } else {
        now == before[cell]
      }
    }
    and every cell, now in after {
      every next in 0..after.size {
        if now == number and field.is_step(cell, next) and field.fits(next, least) {
          after[next] > 0 or any waiting in pending { waiting == cell }
        }
      }
    }
}

proof fn adds_region(
  field: DistanceField,
  least: Int,
  first: Int,
  number: Int,
  before: [u32],
  after: [u32],
) {
  require are_whole_regions(field, least, before),
    is_flooding(field, least, first, number, before, after, [])
  require every other in before { other < number }
  claim are_whole_regions(field, least, after)

  prove every cell in 0..after.size {
    if field.joins(first, cell, least) { before[cell] == 0 }
  } by {
    joins_through(field, first, cell, first, least)
  }

  prove every cell in 0..after.size {
    every next in 0..after.size {
      if after[cell] == number and field.is_step(cell, next) and field.fits(next, least) {
        after[next] == number
      }
    }
  } by {
    joins_next(field, first, cell, least, next, least)
  }

  prove every cell in 0..after.size {
    every other in 0..after.size {
      if after[cell] == number { (after[other] == number) == field.joins(cell, other, least) }
    }
  } by {
    if field.joins(cell, other, least) {
      stays_inside(field, cell, other, least, inner => after.get(inner) is some(n) and n == number)
    }
  }
}
