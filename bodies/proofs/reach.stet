// Why the first way to get to a cell is its widest.

part of reach

spec fn is_reached(field: DistanceField, starts: [u8], cell: Int, least: Int) -> Bool {
  any start, mark in starts { mark != 0 and field.joins(start, cell, least) }
}

spec fn has_starts(field: DistanceField, starts: [u8], end: Int, reach: [u32]) -> Bool {
  end <= starts.size
    and starts.size == reach.size == field.squared.size
    and every cell in 0..end { starts[cell] == 0 or reach[cell] == field.squared[cell] }
}

// Whether each reach so far is that of some way, and no way that's still to come could widen it.
// A cell has been expanded to its neighbors unless it's in the queue, or is the current one.
spec fn is_expanding(
  field: DistanceField,
  starts: [u8],
  queue: Queue,
  reach: [u32],
  current: Int,
) -> Bool {
  reach.size == field.squared.size < 1 << 32
    and every entry: Entry {
      if queue.has(entry) {
        field.has(entry.cell) and reach[entry.cell] == entry.clearance > 0
      }
    }
    and every cell, widest in reach {
      if widest > 0 {
        min(queue.level, field.squared[cell]) <= widest <= field.squared[cell]
          and is_reached(field, starts, cell, widest)
      }
    }
    and every cell, widest in reach {
      every next in 0..reach.size {
        if field.is_step(cell, next) and reach[next] < min(widest, field.squared[next]) {
          cell == current or queue.has(Entry { clearance: widest, cell: u32(cell) })
        }
      }
    }
}

proof fn leads_on(field: DistanceField, starts: [u8], cell: Int, clearance: Int) {
  require is_reached(field, starts, cell, clearance)
  claim every next, own in field.squared {
    if field.is_step(cell, next) { is_reached(field, starts, next, min(clearance, own)) }
  } by {
    if range_list(0, starts.size)
          .first_where(start => starts[start] != 0 and field.joins(start, cell, clearance))
        is some(start) {
      joins_next(field, start, cell, clearance, next, min(clearance, own))
    }
  }
}

proof fn is_widest(field: DistanceField, starts: [u8], queue: Queue, reach: [u32]) {
  require is_expanding(field, starts, queue, reach, -1),
    has_starts(field, starts, starts.size, reach)
  require every entry: Entry { not queue.has(entry) }
  claim is_reach(field, starts, reach)

  prove every cell, widest in reach {
    every least in 1..=1 << 32 {
      every start, mark in starts {
        if mark != 0 and field.joins(start, cell, least) { least <= widest }
      }
    }
  } by {
    stays_inside(
      field,
      start,
      cell,
      least,
      inner => reach.get(inner) is some(wide) and wide >= least,
    )
  }

  prove every cell, widest in reach {
    every least in 1..=1 << 32 {
      every start in 0..starts.size {
        if least <= widest and field.joins(start, cell, widest) { field.joins(start, cell, least) }
      }
    }
  }
}
