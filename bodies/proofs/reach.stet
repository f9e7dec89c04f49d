// Why the first way to get to a cell is its widest.

part of reach

spec fn is_reached(floor: Floor, starts: [u8], cell: Int, least: Int) -> Bool {
  any start, mark in starts { mark != 0 and floor.joins(start, cell, least) }
}

spec fn has_starts(floor: Floor, starts: [u8], end: Int, reach: [u32]) -> Bool {
  end <= starts.size
    and starts.size == reach.size == floor.squared.size
    and every cell in 0..end { starts[cell] == 0 or reach[cell] == floor.squared[cell] }
}

// Whether each reach so far is that of some way, and no way that's still to come could widen it.
// A cell has been expanded to its neighbors unless it's in the queue, or is the current one.
spec fn is_expanding(floor: Floor, starts: [u8], queue: Queue, reach: [u32], current: Int) -> Bool {
  reach.size == floor.squared.size < 1 << 32
    and every entry: Entry {
      if queue.has(entry) {
        floor.has(entry.cell) and reach[entry.cell] == entry.clearance > 0
      }
    }
    and every cell, widest in reach {
      if widest > 0 {
        min(queue.level, floor.squared[cell]) <= widest <= floor.squared[cell]
          and is_reached(floor, starts, cell, widest)
      }
    }
    and every cell, widest in reach {
      every next in 0..reach.size {
        if floor.is_step(cell, next) and reach[next] < min(widest, floor.squared[next]) {
          cell == current or queue.has(Entry { clearance: widest, cell: u32(cell) })
        }
      }
    }
}

proof fn leads_on(floor: Floor, starts: [u8], cell: Int, clearance: Int) {
  require is_reached(floor, starts, cell, clearance)
  claim every next, own in floor.squared {
    if floor.is_step(cell, next) { is_reached(floor, starts, next, min(clearance, own)) }
  } by {
    if range_list(0, starts.size)
          .first_where(start => starts[start] != 0 and floor.joins(start, cell, clearance))
        is some(start) {
      joins_next(floor, start, cell, clearance, next, min(clearance, own))
    }
  }
}

proof fn is_widest(floor: Floor, starts: [u8], queue: Queue, reach: [u32]) {
  require is_expanding(floor, starts, queue, reach, -1),
    has_starts(floor, starts, starts.size, reach)
  require every entry: Entry { not queue.has(entry) }
  claim is_reach(floor, starts, reach)

  prove every cell, widest in reach {
    every least in 1..=1 << 32 {
      every start, mark in starts {
        if mark != 0 and floor.joins(start, cell, least) { least <= widest }
      }
    }
  } by {
    stays_inside(
      floor,
      start,
      cell,
      least,
      inner => reach.get(inner) is some(wide) and wide >= least,
    )
  }

  prove every cell, widest in reach {
    every least in 1..=1 << 32 {
      every start in 0..starts.size {
        if least <= widest and floor.joins(start, cell, widest) { floor.joins(start, cell, least) }
      }
    }
  }
}
