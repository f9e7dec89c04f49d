// Finds the widest way between two cells, and where a larger body is stopped on it.

part proofs/route

import ../grid { Grid, Refusal, is_wrong_size }
import ./reach
import ./shortest
import ./ways { Cells, DistanceField, joins_itself, joins_next }

pub data Route {
  // The least of its cells' squared distances.
  clearance: u32,
  // In the unit of the grid's spacings.
  length: u64,
  // The index of its cell just after the last one that a wider way from the start reaches, or of
  // the start if there's none. A larger body is stopped there.
  choke: u32,
}

// Whether the way is the shortest that's as wide as the route, and has its length and its choke.
spec fn is_route(field: DistanceField, way: [Int], start: Int, goal: Int, route: Route) -> Bool {
  wider = route.clearance + 1
  field.is_way(way, start, goal, route.clearance)
    and shortest.is_shortest(field, way, route.clearance, start, goal)
    and route.length == field.way_length(way, 0)
    and any at, cell in way {
      cell == route.choke
        and (at == 0 or field.joins(start, way[at - 1], wider))
        and every later in at..way.size { not field.joins(start, way[later], wider) }
    }
}

spec fn is_drawn(way: [Int], mask: [u8]) -> Bool {
  every cell, mark in mask { mark == Int(way.has(cell)) }
}

// Writes 1 to `out` for each cell on the widest way between the cells with these indexes, ends
// included, and 0 for the rest. If every way crosses a cell whose squared distance is 0, it writes
// all zeros and returns none.
//
// Of equally wide ways, it takes the shortest. If several remain, each step from the start goes to
// the topmost, and then the leftmost, cell that continues one of them.
//
// No way is wider than its ends. To find what stops a body, first move each end to where it fits.
export fn find_route(grid: Grid, squared: [u32], start: u32, goal: u32, edit out: [u8]) -> Route?
    fails Refusal {
  spec cells = grid.width * grid.height
  spec given = DistanceField { grid, squared }
  spec has_sizes = squared.size == cells and out.size == cells
  claim succeeds == (not grid.overflows() and has_sizes and start < cells and goal < cells)
  claim if fails { out == old out }
  claim if fails reason {
    if grid.overflows() {
      reason is :could_overflow
    } else if has_sizes {
      reason == :no_such_cell(if start >= cells { start } else { goal })
    } else {
      is_wrong_size(reason, cells, [squared.size, out.size])
    }
  }

  // Some way is as wide as the route, and none is wider.
  claim if succeeds {
    every least in 1..=1 << 32 {
      given.joins(start, goal, least) == (result is some(route) and least <= route.clearance)
    }
  }

  claim if succeeds {
    if result is some(route) {
      any way: Cells {
        is_route(given, way.list, start, goal, route) and is_drawn(way.list, out)
      }
    } else {
      is_drawn([], out)
    }
  }

  // The choke is itself too narrow for a larger body, and a route never enters a wall.
  claim if succeeds and result is some(route) {
    route.choke < cells and squared[route.choke] == route.clearance > 0
  }

  claim never panics
  claim terminates

  if not grid.is_measurable() { fail :could_overflow }
  grid.check_size(squared.size)
  grid.check_size(out.size)
  if start >= squared.size { fail :no_such_cell(start) }
  if goal >= squared.size { fail :no_such_cell(goal) }

  field = DistanceField { grid, squared }
  reached = reach_from(field, start)
  clearance = reached[goal]
  if clearance == 0 {
    out.fill(0)
    return none
  }

  way = shortest.find(field, clearance, start, goal)
  out.fill(0)
  for cell in way.cells { out[cell] = 1 }

  last_wider = way.cells.find_last_where(cell => reached[cell] > clearance)
  choke = if last_wider is some(at) { u32(way.cells[at + 1]) } else { start }
  route = Route { clearance, length: way.length, choke }
  proof is_choked(
    field,
    way.cells,
    start,
    goal,
    route,
    reached,
    last_wider.map(at => at + 1) else 0,
    out,
  )
  route
}

fn reach_from(field: DistanceField, start: Int) -> List<u32> {
  proved require field.is_accepted() and field.has(start)
  claim is_reach_from(field, start, result)
  claim never panics

  var starts = List.filled(field.squared.size, u8(0))
  var reached = List.filled(field.squared.size, u32(0))
  starts[start] = 1
  reach.expand(field, starts, edit reached)
  reached
}
