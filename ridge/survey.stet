// Checks the nearest cells that the ridge is given. Reading them is much of what the ridge costs,
// so they're surveyed a row at a time as they're traced, and refused or accepted at the end.

import cpu/simd512
import ../grid { Refusal }

// Whether some cell is its own nearest, as a wall is after `measure`.
pub spec fn some_cell_names_itself(nearest: [u32]) -> Bool {
  any cell, found in nearest { found == cell }
}

// What has been found among the nearest cells so far.
pub data Survey { highest: u32 = 0, one_names_itself: Bool = false }

// Whether all that it has found is really there.
pub spec fn Survey.is_true_of(self, nearest: [u32]) -> Bool {
  (@highest == 0 or nearest.has(@highest))
    and (not @one_names_itself or some_cell_names_itself(nearest))
}

// Whether it has missed nothing about this cell.
pub spec fn Survey.includes(self, nearest: [u32], cell: Int) -> Bool {
  0 <= cell < nearest.size
    and nearest[cell] <= @highest
    and (nearest[cell] != cell or @one_names_itself)
}

// Whether it has made nothing up, and missed nothing about the cells from `from` up to `to`.
pub spec fn Survey.describes(self, nearest: [u32], from: Int, to: Int) -> Bool {
  @is_true_of(nearest) and every cell in from..to { @includes(nearest, cell) }
}

// A measured cell always names a wall, which names itself. So following one cell settles that, and
// only other input has to be searched.
pub fn Survey.start(nearest: [u32], cell: Size) -> Survey {
  require cell < nearest.size
  claim result.is_true_of(nearest)

  found = nearest[cell]
  Survey { one_names_itself: found < nearest.size and nearest[found] == found }
}

// Takes in the cells from `from` up to `to`, given the highest index that was read with them.
pub inline fn Survey.add(edit self, nearest: [u32], from: Size, to: Size, highest: u32) {
  proved require from < to <= nearest.size <= 1 << 32 and @is_true_of(nearest)
  proved require highest == 0 or nearest.has(highest)
  proved require every cell in from..to { nearest[cell] <= highest }
  claim @describes(nearest, from, to)
  claim every cell in 0..nearest.size {
    if (old self).includes(nearest, cell) { @includes(nearest, cell) }
  }

  claim never panics

  @highest = max(@highest, highest)
  @one_names_itself = @one_names_itself or any_names_itself(nearest, from, to)
}

simd fn any_names_itself(nearest: [u32], from: Size, to: Size) -> Bool {
  require from < to <= nearest.size <= 1 << 32
  claim result == any cell in from..to { nearest[cell] == cell }
  claim never panics

  simd512.enable()
  for cell in from..to {
    if nearest[cell] == u32(cell) { return true }
  }

  false
}

// All that several surveys found.
pub fn Survey.merged(surveys: [Survey]) -> Survey {
  claim every survey in surveys { survey.highest <= result.highest }
  claim result.highest == 0 or any survey in surveys { survey.highest == result.highest }
  claim result.one_names_itself == any survey in surveys { survey.one_names_itself }
  claim never panics

  var all = Survey {}
  for survey in surveys {
    all.highest = max(all.highest, survey.highest)
    all.one_names_itself = all.one_names_itself or survey.one_names_itself
  }

  all
}

// Refuses the nearest cells if one is off the grid, or else if none names itself.
pub fn Survey.check(self, nearest: [u32]) fails Refusal {
  proved require nearest.size > 0 and @describes(nearest, 0, nearest.size)
  spec are_on_grid = nearest.all(cell => cell < nearest.size)
  claim succeeds == (are_on_grid and some_cell_names_itself(nearest))
  claim if fails reason {
    if are_on_grid {
      reason is :no_cell_names_itself
    } else {
      reason is :no_such_cell(index) and index >= nearest.size and nearest.has(index)
    }
  }

  if @highest >= nearest.size { fail :no_such_cell(@highest) }
  if not @one_names_itself { fail :no_cell_names_itself }
}
