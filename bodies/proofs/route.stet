// Why the reach from the start tells where the choke is.

part of route

spec fn is_reach_from(field: DistanceField, start: Int, reached: [u32]) -> Bool {
  reached.size == field.squared.size and every cell, widest in reached {
    every least in 1..=1 << 32 { (least <= widest) == field.joins(start, cell, least) }
  }
}

proof fn is_choked(
  field: DistanceField,
  way: [Int],
  start: Int,
  goal: Int,
  route: Route,
  reached: [u32],
  at: Int,
  mask: [u8],
) {
  spec wider = route.clearance + 1

  require is_reach_from(field, start, reached), is_drawn(way, mask)
  require field.is_way(way, start, goal, route.clearance), route.length == field.way_length(way, 0)
  require shortest.is_shortest(field, way, route.clearance, start, goal)
  require 0 <= at < way.size, route.choke == way[at], at == 0 or reached[way[at - 1]] >= wider
  require every later in at..way.size { reached[way[later]] < wider }

  claim any found: Cells {
    is_route(field, found.list, start, goal, route) and is_drawn(found.list, mask)
  }

  claim field.squared[route.choke] == route.clearance

  joins_itself(field, start, wider)
  if at > 0 and field.fits(way[at], wider) {
    joins_next(field, start, way[at - 1], wider, way[at], wider)
  }
}
