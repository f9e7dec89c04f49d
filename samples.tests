// Masks for the tests, drawn by hand or generated.

import random
import ./grid { Grid, Spacing }

pub data Sample { grid: Grid, mask: List<u8> }

// Reads a picture in which # is a marked cell.
pub fn drawn(picture: Str, spacing_x: Spacing = 1, spacing_y: Spacing = 1) -> Sample {
  lines = picture.lines()
  Sample {
    grid: Grid { width: u32(lines[0].size), height: u32(lines.size), spacing_x, spacing_y },
    mask: lines.flat_map(line => line.bytes.map(cell => u8(Int(cell == '#')))),
  }
}

// The mask whose cells are the bits of a number, for trying every mask of a small grid.
pub fn from_bits(grid: Grid, bits: Int) -> Sample {
  Sample { grid, mask: List.filled_by(grid.width * grid.height, cell => u8((bits >> cell) & 1)) }
}

// A wide sample spans several strips, and a tall one is longer than the column sweep looks.
pub table Outline | max_width: Int | max_height: Int {
  square          | 12             | 12
  wide            | 70             | 3
  tall            | 3              | 70
}

// A sample of any density, with at least one mark, and marks of any value.
pub fn generated(outline: Outline, seed: u32) -> Sample {
  var rng = random.new(seed)
  grid = Grid {
    width: u32(1 + rng.below(outline.max_width)),
    height: u32(1 + rng.below(outline.max_height)),
    spacing_x: u32(1 + rng.below(3).pow(3)),
    spacing_y: u32(1 + rng.below(3)),
  }

  percent = 1 + rng.below(10).pow(2)
  var mask = List.filled(grid.width * grid.height, u8(0))
  for edit mark in mask {
    if rng.below(100) < percent { mark = u8(1 + rng.below(255)) }
  }

  mask[rng.below(mask.size)] = 1
  Sample { grid, mask }
}

// The squared distance between the cells with these indexes, the plain way.
pub fn squared_distance(grid: Grid, from: Int, to: Int) -> Int {
  across = (to % grid.width - from % grid.width) * grid.spacing_x
  down = (to / grid.width - from / grid.width) * grid.spacing_y
  across * across + down * down
}

// Draws ones as # and zeros as dots, so that a test can compare pictures.
pub fn picture(grid: Grid, mask: [u8]) -> Text {
  mask.chunks(grid.width).map(row => row.map(mark => [".", "#"][mark]).join("")).join("\n")
}

// Two rooms, with a narrow doorway above a wide one.
pub const two_rooms = """
  #############
  #.....#.....#
  #...........#
  #.....#.....#
  #.....#.....#
  #...........#
  #...........#
  #...........#
  #.....#.....#
  #############
  """

// Each cell's squared distance from the nearest mark, the plain way.
pub fn Sample.clearances(self) -> List<u32> {
  marked = List.filled_by(@mask.size, cell => cell).filter(cell => @mask[cell] != 0)
  List.filled_by(@mask.size, cell => {
    least = marked.map(mark => squared_distance(@grid, cell, mark)).min()
    u32(least else panic("a sample has a mark"))
  })
}
