// Rules about two calls in a row. Each function makes the calls, and says whether its rule held.

import ./distances { measure, measure_signed }
import ./grid { Grid, Length }
import ./ridge/ridge { trace_ridge }

// The ridge never refuses the nearest cells that `measure` wrote, and keeps off that mask's walls.
pub fn ridge_takes_measured(grid: Grid, mask: [u8], min_gap: Length) -> Bool {
  claim result

  var squared = List.filled(mask.size, u32(0)), nearest = List.filled(mask.size, u32(0))
  measure(grid, mask, edit squared, edit nearest) catch _ { return true }

  var out = List.filled(mask.size, u8(0))
  trace_ridge(grid, nearest, min_gap, edit out) catch _ { return false }
  for cell, mark in mask {
    if mark != 0 and out[cell] != 0 { return false }
  }

  true
}

// On a grid with cells, it always refuses those that `measure_signed` wrote, and writes nothing.
pub fn ridge_refuses_signed(grid: Grid, mask: [u8], min_gap: Length, before: [u8]) -> Bool {
  claim result

  var signed = List.filled(mask.size, i32(0)), nearest = List.filled(mask.size, u32(0))
  measure_signed(grid, mask, edit signed, edit nearest) catch _ { return true }

  var out = copy before
  trace_ridge(grid, nearest, min_gap, edit out) catch _ { return out == before }
  mask.is_empty()
}
