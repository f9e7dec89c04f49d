// How steps make up ways.

part of ways

proof fn neighbors_are_steps(floor: Floor, cell: Int) {
  spec (width, size) = (Int(floor.grid.width), floor.squared.size)

  require floor.is_accepted(), floor.has(cell)

  claim width > 0
  claim floor.are_neighbors(
    cell,
    if cell >= width { cell - width } else { cell },
    if cell % width > 0 { cell - 1 } else { cell },
    if cell % width < width - 1 { cell + 1 } else { cell },
    if cell + width < size { cell + width } else { cell },
  )
}

pub proof fn steps_back(floor: Floor, from: Int, to: Int) {
  about floor.is_step(from, to)
  claim floor.is_step(from, to) == floor.is_step(to, from)
  claim floor.is_same_row(from, to) == floor.is_same_row(to, from)
}

// A spacing may be any size in a direction that has no steps.
pub proof fn step_is_short(floor: Floor, from: Int, to: Int) {
  require floor.is_accepted(), floor.is_step(from, to)
  claim floor.step_length(from, to) < 65_536

  sides_are_short(floor.grid)
}

pub proof fn way_joins(floor: Floor, way: [Int], from: Int, to: Int, least: Int) {
  require floor.is_way(way, from, to, least)
  claim floor.joins(from, to, least)
}

pub proof fn joins_itself(floor: Floor, cell: Int, least: Int) {
  claim floor.joins(cell, cell, least) == floor.fits(cell, least)

  if floor.fits(cell, least) { way_joins(floor, [cell], cell, cell, least) }
}

// A way can go a step further, and serves any body that's no larger.
pub proof fn joins_next(floor: Floor, from: Int, to: Int, wide: Int, next: Int, least: Int) {
  require floor.joins(from, to, wide),
    floor.is_step(to, next),
    floor.fits(next, least),
    least <= wide
  claim floor.joins(from, next, least)

  prove every way: Cells {
    if floor.is_way(way.list, from, to, wide) { floor.joins(from, next, least) }
  } by {
    way_joins(floor, way.list + [next], from, next, least)
  }
}

// If no step leads out of some cells, no way does.
pub proof fn stays_inside(
  floor: Floor,
  from: Int,
  to: Int,
  least: Int,
  is_inside: fn(Int) -> Bool,
) {
  require floor.joins(from, to, least), is_inside(from)
  require every cell in 0..floor.squared.size {
    every next in 0..floor.squared.size {
      if is_inside(cell)
          and floor.is_step(cell, next)
          and floor.fits(cell, least)
          and floor.fits(next, least) {
        is_inside(next)
      }
    }
  }

  claim is_inside(to)

  prove every way: Cells {
    if floor.is_way(way.list, from, to, least) { is_inside(to) }
  } by {
    prove every i in 0..way.list.size { is_inside(way.list[i]) }
  }
}

// Two cells that are joined to a third are joined to each other.
pub proof fn joins_through(floor: Floor, hub: Int, from: Int, to: Int, least: Int) {
  require floor.joins(hub, from, least), floor.joins(hub, to, least)
  claim floor.joins(from, to, least)

  joins_itself(floor, hub, least)
  prove every cell in 0..floor.squared.size {
    every next in 0..floor.squared.size {
      if floor.is_step(cell, next) and floor.fits(next, least) and floor.joins(from, cell, least) {
        floor.joins(from, next, least)
      }
    }
  } by {
    joins_next(floor, from, cell, least, next, least)
  }

  if not floor.joins(from, hub, least) {
    stays_inside(floor, hub, from, least, cell => not floor.joins(from, cell, least))
  }

  stays_inside(floor, hub, to, least, cell => floor.joins(from, cell, least))
}
