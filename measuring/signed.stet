// Measures floor to the nearest wall, and a wall to the nearest floor.

part proofs/signed

import parallel
import ../grid { Grid, Refusal, is_wrong_size, no_signed_distance_overflows, only_itself_is_at_0 }
import ./measure { is_nearest, measure }

// Whether one of the two cells is a wall and the other is floor.
spec fn are_unlike(mask: [u8], cell: Int, other: Int) -> Bool {
  0 <= cell < mask.size and 0 <= other < mask.size and (mask[cell] == 0) != (mask[other] == 0)
}

// Whether `found` is the cell of the other kind that's nearest to `cell`, and has the lowest index
// of a tie.
spec fn is_nearest_unlike(grid: Grid, mask: [u8], cell: Int, found: Int) -> Bool {
  least = grid.squared_distance(cell, found)
  are_unlike(mask, cell, found) and every other in 0..mask.size {
    if are_unlike(mask, cell, other) {
      (least, found) <= (grid.squared_distance(cell, other), other)
    }
  }
}

// For each cell, writes the index of the nearest cell of the other kind to `nearest`, and the exact
// squared distance between their centers to `signed`. That's positive for floor, which is unmarked,
// and negative for a wall. A tie goes to the topmost, and then the leftmost.
export fn measure_signed(grid: Grid, mask: [u8], edit signed: [i32], edit nearest: [u32])
    fails Refusal {
  spec cells = grid.width * grid.height
  spec sizes_match = mask.size == cells and signed.size == cells and nearest.size == cells
  spec has_wall = mask.any(mark => mark != 0)
  spec has_floor = mask.any(mark => mark == 0)
  claim succeeds
    == (not grid.overflows_signed() and sizes_match and (cells == 0 or (has_wall and has_floor)))
  claim if fails { signed == old signed and nearest == old nearest }
  claim if fails reason {
    if grid.overflows_signed() {
      reason is :could_overflow
    } else if not sizes_match {
      is_wrong_size(reason, cells, [mask.size, signed.size, nearest.size])
    } else if has_wall {
      reason is :everything_marked
    } else {
      reason is :nothing_marked
    }
  }

  claim if succeeds {
    every cell, found in nearest {
      is_nearest_unlike(grid, mask, cell, found)
        and Int(signed[cell]).abs() == grid.squared_distance(cell, found)
    }
  }

  // No floor is ever taken for rock, or rock for floor, and no cell gets 0.
  claim if succeeds {
    every cell, mark in mask {
      if mark == 0 { signed[cell] > 0 } else { signed[cell] < 0 }
    }
  }

  claim never panics
  claim terminates

  if not grid.fits_signed() { fail :could_overflow }
  grid.check_size(mask.size)
  grid.check_size(signed.size)
  grid.check_size(nearest.size)
  if mask.is_empty() { return }
  if not mask.any(mark => mark != 0) { fail :nothing_marked }
  if not mask.any(mark => mark == 0) { fail :everything_marked }

  // The two measurements take turns with one list for their distances.
  var scratch = List.filled(mask.size, u32(0)), floor = List.filled(mask.size, u8(0))
  answer_floor(grid, mask, edit scratch, edit floor, edit signed, edit nearest)
  answer_walls(grid, floor, edit scratch, edit signed, edit nearest)
}

// Each thread takes this many cells at once.
const cells_per_pass = 1 << 15

// Writes the floor's answers by measuring to the walls, and marks the floor in `floor`.
fn answer_floor(
  grid: Grid,
  walls: [u8],
  edit to_wall: [u32],
  edit floor: [u8],
  edit signed: [i32],
  edit nearest: [u32],
) fails Refusal {
  proved require can_measure(grid, walls)
  proved require to_wall.size == floor.size == signed.size == nearest.size == walls.size
  claim succeeds
  claim every cell, mark in walls { floor[cell] == Int(mark == 0) }
  claim every cell, mark in walls {
    if mark == 0 { is_answer(grid, walls, cell, signed[cell], nearest[cell]) }
  }

  claim never panics
  claim terminates

  measure(grid, walls, edit to_wall, edit nearest)
  proof suits_signs(grid, walls, to_wall, nearest)
  parallel.each_index(walls.size.ceil_div(cells_per_pass), pass => {
    store_floor(
      to_wall[pass * cells_per_pass..],
      edit signed.chunk_up_to(pass, cells_per_pass),
      edit floor.chunk_up_to(pass, cells_per_pass),
    )
  })
}

// Writes the walls' answers by measuring to the floor, and keeps the floor's own.
fn answer_walls(
  grid: Grid,
  floor: [u8],
  edit to_floor: [u32],
  edit signed: [i32],
  edit nearest: [u32],
) fails Refusal {
  proved require can_measure(grid, floor)
  proved require to_floor.size == signed.size == nearest.size == floor.size
  claim succeeds
  claim every cell, mark in floor {
    if mark == 0 {
      is_answer(grid, floor, cell, -Int(signed[cell]), nearest[cell])
    } else {
      signed[cell] == (old signed)[cell] and nearest[cell] == (old nearest)[cell]
    }
  }

  claim never panics
  claim terminates

  var nearest_floor = List.filled(floor.size, u32(0))
  measure(grid, floor, edit to_floor, edit nearest_floor)
  proof suits_signs(grid, floor, to_floor, nearest_floor)
  parallel.each_index(floor.size.ceil_div(cells_per_pass), pass => {
    store_walls(
      to_floor[pass * cells_per_pass..],
      nearest_floor[pass * cells_per_pass..],
      edit signed.chunk_up_to(pass, cells_per_pass),
      edit nearest.chunk_up_to(pass, cells_per_pass),
    )
  })
}

// Copies the distances from the walls, which are 0 just on a wall, and marks the rest in `floor`.
simd fn store_floor(to_wall: [u32], edit signed: [i32], edit floor: [u8]) {
  require floor.size == signed.size <= to_wall.size
  proved require every distance in to_wall { distance <= i32.max_value() }
  claim every cell in 0..signed.size {
    signed[cell] == to_wall[cell] and floor[cell] == Int(to_wall[cell] != 0)
  }

  claim never panics

  for cell in 0..signed.size {
    signed[cell] = i32(to_wall[cell])
    floor[cell] = u8(Int(to_wall[cell] != 0))
  }
}

// Puts in the answers of the cells that are any distance from the floor, which are the walls.
simd fn store_walls(
  to_floor: [u32],
  nearest_floor: [u32],
  edit signed: [i32],
  edit nearest: [u32],
) {
  require nearest.size == signed.size <= min(to_floor.size, nearest_floor.size)
  proved require every distance in to_floor { distance <= i32.max_value() }
  claim every cell in 0..signed.size {
    if to_floor[cell] != 0 {
      signed[cell] == -Int(to_floor[cell]) and nearest[cell] == nearest_floor[cell]
    } else {
      signed[cell] == (old signed)[cell] and nearest[cell] == (old nearest)[cell]
    }
  }

  claim never panics

  for cell in 0..signed.size {
    is_wall = to_floor[cell] != 0
    signed[cell] = if is_wall { -i32(to_floor[cell]) } else { signed[cell] }
    nearest[cell] = if is_wall { nearest_floor[cell] } else { nearest[cell] }
  }
}
