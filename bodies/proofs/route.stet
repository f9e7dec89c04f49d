// Why the reach from the start tells where the choke is.

part of route

spec fn is_reach_from(floor: Floor, start: Int, reached: [u32]) -> Bool {
  reached.size == floor.squared.size and every cell, widest in reached {
    every least in 1..=1 << 32 { (least <= widest) == floor.joins(start, cell, least) }
  }
}

proof fn is_choked(
  floor: Floor,
  way: [Int],
  start: Int,
  goal: Int,
  route: Route,
  reached: [u32],
  at: Int,
  mask: [u8],
) {
  spec wider = route.clearance + 1

  require is_reach_from(floor, start, reached), is_drawn(way, mask)
  require floor.is_way(way, start, goal, route.clearance), route.length == floor.way_length(way, 0)
  require shortest.is_shortest(floor, way, route.clearance, start, goal)
  require 0 <= at < way.size, route.choke == way[at], at == 0 or reached[way[at - 1]] >= wider
  require every later in at..way.size { reached[way[later]] < wider }

  claim any found: Cells {
    is_route(floor, found.list, start, goal, route) and is_drawn(found.list, mask)
  }

  claim floor.squared[route.choke] == route.clearance

  joins_itself(floor, start, wider)
  if at > 0 and floor.fits(way[at], wider) {
    joins_next(floor, start, way[at - 1], wider, way[at], wider)
  }
}
