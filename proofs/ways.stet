// How steps make up ways.

part of ways

proof fn neighbors_are_steps(floor: Floor, cell: Int) {
  spec (width, size) = (Int(floor.grid.width), floor.squared.size)

  require floor.is_accepted(), floor.has(cell)

  claim width > 0
  claim floor.are_neighbors(
    cell,
    if cell >= width { cell - width } else { cell },
    if cell % width > 0 { cell - 1 } else { cell },
    if cell % width < width - 1 { cell + 1 } else { cell },
    if cell + width < size { cell + width } else { cell },
  )

  cell_is_on_grid(width, floor.grid.height, cell)
  prove every other in -width..size + width {
    floor.is_step(cell, other) == is_beside(floor, cell, other)
      and if floor.is_step(cell, other) {
        floor.is_same_row(cell, other) == ((other - cell).abs() < width)
      }
  } by {
    step_is_beside(floor, cell, other)
  }
}

spec fn is_beside(floor: Floor, cell: Int, other: Int) -> Bool {
  width = Int(floor.grid.width)
  width > 0
    and ((other == cell - width and other >= 0)
      or (other == cell - 1 and cell % width > 0)
      or (other == cell + 1 and cell % width < width - 1)
      or (other == cell + width and other < floor.squared.size))
}

proof fn step_is_beside(floor: Floor, cell: Int, other: Int) {
  spec width = Int(floor.grid.width)

  require floor.is_accepted(), floor.has(cell)

  claim floor.is_step(cell, other) == is_beside(floor, cell, other)
  claim if floor.is_step(cell, other) {
    floor.is_same_row(cell, other) == ((other - cell).abs() < width)
  }

  cell_is_on_grid(width, floor.grid.height, cell)
  (x, y) = (cell % width, cell / width)
  if other == cell - width and other >= 0 { index_splits(y - 1, x, width) }
  if other == cell - 1 and x > 0 { index_splits(y, x - 1, width) }
  if other == cell + 1 and x < width - 1 { index_splits(y, x + 1, width) }
  if other == cell + width { index_splits(y + 1, x, width) }
  if floor.has(other) { cell_is_on_grid(width, floor.grid.height, other) }
}

pub proof fn steps_back(floor: Floor, from: Int, to: Int) {
  about floor.is_step(from, to)
  claim floor.is_step(from, to) == floor.is_step(to, from)
  claim floor.is_same_row(from, to) == floor.is_same_row(to, from)
}

// A spacing may be any size in a direction that has no steps.
pub proof fn step_is_short(floor: Floor, from: Int, to: Int) {
  require floor.is_accepted(), floor.is_step(from, to)
  claim floor.step_length(from, to) < 65_536

  cell_is_on_grid(floor.grid.width, floor.grid.height, from)
  cell_is_on_grid(floor.grid.width, floor.grid.height, to)
  sides_are_short(floor.grid)
}

pub proof fn way_joins(floor: Floor, way: [Int], from: Int, to: Int, least: Int) {
  require floor.is_way(way, from, to, least)
  claim floor.joins(from, to, least)

  prove floor.is_way(Cells { list: way }.list, from, to, least)
}

pub proof fn joins_itself(floor: Floor, cell: Int, least: Int) {
  claim floor.joins(cell, cell, least) == floor.fits(cell, least)

  if floor.fits(cell, least) { way_joins(floor, [cell], cell, cell, least) }
}

// A way can go a step further, and serves any body that's no larger.
pub proof fn joins_next(floor: Floor, from: Int, to: Int, wide: Int, next: Int, least: Int) {
  require floor.joins(from, to, wide),
    floor.is_step(to, next),
    floor.fits(next, least),
    least <= wide
  claim floor.joins(from, next, least)

  prove every way: Cells {
    if floor.is_way(way.list, from, to, wide) { floor.joins(from, next, least) }
  } by {
    way_joins(floor, way.list + [next], from, next, least)
  }
}

pub proof fn joins_narrower(floor: Floor, from: Int, to: Int, wide: Int, least: Int) {
  require floor.joins(from, to, wide), least <= wide
  claim floor.joins(from, to, least)

  prove every way: Cells {
    if floor.is_way(way.list, from, to, wide) { floor.joins(from, to, least) }
  } by {
    way_joins(floor, way.list, from, to, least)
  }
}

// If no step leads out of some cells, no way does.
pub proof fn stays_inside(
  floor: Floor,
  from: Int,
  to: Int,
  least: Int,
  is_inside: fn(Int) -> Bool,
) {
  require floor.joins(from, to, least), is_inside(from)
  require every cell in 0..floor.squared.size {
    every next in 0..floor.squared.size {
      if is_inside(cell)
          and floor.is_step(cell, next)
          and floor.fits(cell, least)
          and floor.fits(next, least) {
        is_inside(next)
      }
    }
  }

  claim is_inside(to)

  prove every way: Cells {
    if floor.is_way(way.list, from, to, least) { is_inside(to) }
  } by {
    prove every i in 0..way.list.size { is_inside(way.list[i]) }
  }
}

// Two cells that are joined to a third are joined to each other.
pub proof fn joins_through(floor: Floor, hub: Int, from: Int, to: Int, least: Int) {
  require floor.joins(hub, from, least), floor.joins(hub, to, least)
  claim floor.joins(from, to, least)

  joins_itself(floor, hub, least)
  joins_itself(floor, from, least)
  prove every cell in 0..floor.squared.size {
    every next in 0..floor.squared.size {
      if floor.is_step(cell, next) and floor.fits(next, least) and floor.joins(from, cell, least) {
        floor.joins(from, next, least)
      }
    }
  } by {
    joins_next(floor, from, cell, least, next, least)
  }

  if not floor.joins(from, hub, least) {
    stays_inside(floor, hub, from, least, cell => not floor.joins(from, cell, least))
  }

  stays_inside(floor, hub, to, least, cell => floor.joins(from, cell, least))
}
