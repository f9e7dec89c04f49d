// Rules about two calls in a row. A function makes the calls, and says whether its rule held. A
// lemma starts from what the calls claim.

part proofs/proved

import ./bodies/ways { DistanceField }
import ./grid { Grid, Length, shorter_is_nearer }
import ./measuring/measure { is_nearest, measure }
import ./measuring/signed { measure_signed }
import ./ridge/ridge { trace_ridge }

// The ridge never refuses the nearest cells that `measure` wrote, and keeps off that mask's walls.
pub fn ridge_takes_measured(grid: Grid, mask: [u8], min_gap: Length) -> Bool {
  claim result

  var squared = List.filled(mask.size, u32(0)), nearest = List.filled(mask.size, u32(0))
  measure(grid, mask, edit squared, edit nearest) catch _ { return true }

  var out = List.filled(mask.size, u8(0))
  trace_ridge(grid, nearest, min_gap, edit out) catch _ { return false }
  for cell, mark in mask {
    if mark != 0 and out[cell] != 0 { return false }
  }

  true
}

// On a grid with cells, it always refuses those that `measure_signed` wrote, and writes nothing.
pub fn ridge_refuses_signed(grid: Grid, mask: [u8], min_gap: Length, before: [u8]) -> Bool {
  claim result

  var signed = List.filled(mask.size, i32(0)), nearest = List.filled(mask.size, u32(0))
  measure_signed(grid, mask, edit signed, edit nearest) catch _ { return true }

  var out = copy before
  trace_ridge(grid, nearest, min_gap, edit out) catch _ { return out == before }
  mask.is_empty()
}

// On the distances that `measure` wrote, no point of a way, such as a route, is nearer to a wall's
// center than the way's clearance says. The point is `part / parts` of a step on from the cell in
// position `at`, and every coordinate is multiplied by `parts` to keep it whole.
pub proof fn keeps_clear(
  field: DistanceField,
  mask: [u8],
  nearest: [u32],
  way: [Int],
  clearance: Int,
  at: Int,
  part: Int,
  parts: Int,
  wall: Int,
) {
  spec (grid, width) = (field.grid, Int(field.grid.width))

  require width > 0,
    mask.size == nearest.size == field.squared.size,
    every cell, found in nearest {
      is_nearest(grid, mask, cell, found)
        and field.squared[cell] == grid.squared_distance(cell, found)
    }

  require 0 <= at < way.size, field.is_way(way, way[0], way[way.size - 1], clearance)
  require 0 <= part <= parts, 0 <= wall < mask.size, mask[wall] != 0

  spec (from, to) = (way[at], way[min(at + 1, way.size - 1)])
  spec across = (wall % width - from % width) * parts - (to % width - from % width) * part
  spec down = (wall / width - from / width) * parts - (to / width - from / width) * part
  claim grid.squared_offset(across, down) >= clearance * (parts * parts)

  prove grid.squared_distance(from, wall) >= clearance
    and grid.squared_distance(to, wall) >= clearance
  an_end_is_nearest(
    grid,
    wall % width - from % width,
    wall / width - from / width,
    to % width - from % width,
    to / width - from / width,
    part,
    parts,
    clearance,
  )
}
