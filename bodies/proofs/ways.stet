// How steps make up ways.

part of ways

proof fn neighbors_are_steps(field: DistanceField, cell: Int) {
  spec (width, size) = (Int(field.grid.width), field.squared.size)

  require field.is_accepted(), field.has(cell)

  claim width > 0
  claim field.are_neighbors(
    cell,
    if cell >= width { cell - width } else { cell },
    if cell % width > 0 { cell - 1 } else { cell },
    if cell % width < width - 1 { cell + 1 } else { cell },
    if cell + width < size { cell + width } else { cell },
  )
}

pub proof fn steps_back(field: DistanceField, from: Int, to: Int) {
  about field.is_step(from, to)
  claim field.is_step(from, to) == field.is_step(to, from)
  claim field.is_same_row(from, to) == field.is_same_row(to, from)
}

// A spacing may be any size in a direction that has no steps.
pub proof fn step_is_short(field: DistanceField, from: Int, to: Int) {
  require field.is_accepted(), field.is_step(from, to)
  claim field.step_length(from, to) < 65_536

  sides_are_short(field.grid)
}

pub proof fn way_joins(field: DistanceField, way: [Int], from: Int, to: Int, least: Int) {
  require field.is_way(way, from, to, least)
  claim field.joins(from, to, least)
}

pub proof fn joins_itself(field: DistanceField, cell: Int, least: Int) {
  claim field.joins(cell, cell, least) == field.fits(cell, least)

  if field.fits(cell, least) { way_joins(field, [cell], cell, cell, least) }
}

// A way can go a step further, and serves any body that's no larger.
pub proof fn joins_next(
  field: DistanceField,
  from: Int,
  to: Int,
  wide: Int,
  next: Int,
  least: Int,
) {
  require field.joins(from, to, wide),
    field.is_step(to, next),
    field.fits(next, least),
    least <= wide
  claim field.joins(from, next, least)

  prove every way: Cells {
    if field.is_way(way.list, from, to, wide) { field.joins(from, next, least) }
  } by {
    way_joins(field, way.list + [next], from, next, least)
  }
}

// If no step leads out of some cells, no way does.
pub proof fn stays_inside(
  field: DistanceField,
  from: Int,
  to: Int,
  least: Int,
  is_inside: fn(Int) -> Bool,
) {
  require field.joins(from, to, least), is_inside(from)
  require every cell in 0..field.squared.size {
    every next in 0..field.squared.size {
      if is_inside(cell)
          and field.is_step(cell, next)
          and field.fits(cell, least)
          and field.fits(next, least) {
        is_inside(next)
      }
    }
  }

  claim is_inside(to)

  prove every way: Cells {
    if field.is_way(way.list, from, to, least) { is_inside(to) }
  } by {
    prove every i in 0..way.list.size { is_inside(way.list[i]) }
  }
}

// Two cells that are joined to a third are joined to each other.
pub proof fn joins_through(field: DistanceField, hub: Int, from: Int, to: Int, least: Int) {
  require field.joins(hub, from, least), field.joins(hub, to, least)
  claim field.joins(from, to, least)

  joins_itself(field, hub, least)
  prove every cell in 0..field.squared.size {
    every next in 0..field.squared.size {
      if field.is_step(cell, next) and field.fits(next, least) and field.joins(from, cell, least) {
        field.joins(from, next, least)
      }
    }
  } by {
    joins_next(field, from, cell, least, next, least)
  }

  if not field.joins(from, hub, least) {
    stays_inside(field, hub, from, least, cell => not field.joins(from, cell, least))
  }

  stays_inside(field, hub, to, least, cell => field.joins(from, cell, least))
}
