// Finds the widest way between two cells, and where a larger body is stopped on it.

import ./grid { Grid, Refusal }
import ./reach
import ./shortest
import ./ways { Floor }

pub data Route {
  // The least of its cells' squared distances.
  clearance: u32,
  // In the unit of the grid's spacings.
  length: u64,
  // The index of its cell just after the last one that a wider way from the start reaches, or of
  // the start if there's none. A larger body is stopped there.
  choke: u32,
}

// Writes 1 to `out` for each cell on the widest way between the cells with these indexes, ends
// included, and 0 for the rest. If every way crosses a cell whose squared distance is 0, it writes
// all zeros and returns none.
//
// Of equally wide ways, it takes the shortest. If several remain, each step from the start goes to
// the topmost, and then the leftmost, cell that continues one of them.
export fn find_route(grid: Grid, squared: [u32], start: u32, goal: u32, edit out: [u8]) -> Route?
    fails Refusal {
  if not grid.is_measurable() { fail :could_overflow }
  grid.check_size(squared.size)
  grid.check_size(out.size)
  if start >= squared.size { fail :no_such_cell(start) }
  if goal >= squared.size { fail :no_such_cell(goal) }

  floor = Floor { grid, squared }
  reached = reach_from(floor, start)
  clearance = reached[goal]
  if clearance == 0 {
    out.fill(0)
    return none
  }

  way = shortest.find(floor, clearance, start, goal)
  out.fill(0)
  for cell in way.cells { out[cell] = 1 }

  last_wider = way.cells.find_last_where(cell => reached[cell] > clearance)
  choke = if last_wider is some(at) { u32(way.cells[at + 1]) } else { start }
  Route { clearance, length: way.length, choke }
}

fn reach_from(floor: Floor, start: Int) -> List<u32> {
  var starts = List.filled(floor.squared.size, u8(0))
  var reached = List.filled(floor.squared.size, u32(0))
  starts[start] = 1
  reach.spread(floor, starts, edit reached)
  reached
}
