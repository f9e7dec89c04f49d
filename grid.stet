// The shape of a map, lengths on it, and the reasons for refusing one.

part proofs/grid

pub type Spacing = u32 where it >= 1

// A map's size in cells, and how far apart their centers are, in any unit that you like. Masks and
// outputs are stored row by row, so the cell at (x, y) has the index `y * width + x`.
pub data Grid { width: u32, height: u32, spacing_x: Spacing = 1, spacing_y: Spacing = 1 }

// A length, in the unit of the grid's spacings.
pub type Length =
  // A whole number of units.
  | units(u32)
  // Any other length, by its square. Squared distances are whole, so round it down: 1.5 is 2.
  | squared(u64)

pub fn Length.square(self) -> u64 {
  claim if self is :units(n) { result == n * n }
  claim if self is :squared(n) { result == n }

  match self {
    :units(n) => u64(n) * u64(n)
    :squared(n) => n
  }
}

// The square, for comparing with a measured distance. None of those is over the largest u32, so a
// length that's beyond it compares just as that does.
pub fn Length.square_in_u32(self) -> u32 { u32(min(@square(), u32.max_value())) }

// Why a call did nothing. A call that's refused leaves its outputs as they were.
pub type Refusal =
  // An input or an output doesn't have exactly one item for each cell.
  | wrong_size(cells: u64, items: Size)
  // The squared distance between the grid's far corners doesn't fit in a u32, or for signed
  // distances in an i32.
  | could_overflow
  // The mask has cells, but none is marked, so there's nothing to measure to or start from.
  | nothing_marked
  // This index was given as a nearest cell, a start or a goal, but it's past the end of the grid.
  | no_such_cell(u32)
  // The mask has cells, and every one is marked, so a wall has no floor to measure to.
  | everything_marked
  // The grid has cells, but none names itself as its nearest, as a marked cell does after
  // `measure`. The nearest cells from `measure_signed` are like that.
  | no_cell_names_itself

Refusal is Shown {
  fn text(self) -> Text {
    match self {
      :wrong_size(cells, items) => "the grid has {cells} cells, but a slice has {items} items"
      :could_overflow => "the grid's squared distances could overflow 32 bits"
      :nothing_marked => "the mask has no marked cell to measure to"
      :no_such_cell(index) => "the grid has no cell {index}"
      :everything_marked => "every cell of the mask is marked, so there's no floor to measure to"
      :no_cell_names_itself => "no cell names itself, so use the nearest cells from plain measuring"
    }
  }
}

// Whether the reason gives the number of cells, and the first of these sizes that differs from it.
pub spec fn is_wrong_size(reason: Refusal, cells: Int, sizes: [Int]) -> Bool {
  reason is :wrong_size(wanted, items)
    and wanted == cells
    and sizes.first_where(size => size != cells) == some(items)
}

// The squared distance between two cells that are `across` columns and `down` rows apart.
pub spec fn Grid.squared_offset(self, across: Int, down: Int) -> Int {
  (across * @spacing_x) * (across * @spacing_x) + (down * @spacing_y) * (down * @spacing_y)
}

// The squared distance between the cells with these indexes.
pub spec fn Grid.squared_distance(self, from: Int, to: Int) -> Int {
  if @width == 0 { return 0 }
  @squared_offset(to % @width - from % @width, to / @width - from / @width)
}

// Whether some two cells are too far apart for a u32 to hold their squared distance.
pub spec fn Grid.overflows(self) -> Bool {
  @width > 0 and @height > 0 and @squared_offset(@width - 1, @height - 1) > 4_294_967_295
}

// Whether every squared distance on this grid fits in a u32, whichever cells are marked.
export fn Grid.is_measurable(self) -> Bool {
  claim result == not @overflows()
  claim never panics
  claim terminates

  if @width == 0 or @height == 0 { return true }
  across = u64(@width - 1) * u64(@spacing_x)
  down = u64(@height - 1) * u64(@spacing_y)

  // The sides are tested first, since their squares could overflow even a u64.
  across < 1 << 16 and down < 1 << 16 and across * across + down * down < 1 << 32
}

// The harm that the refusal is there to stop: no two cells of an accepted grid are too far apart.
pub proof fn no_distance_overflows(grid: Grid, across: Size, down: Size) {
  require grid.is_measurable(), across < grid.width, down < grid.height
  claim grid.squared_offset(across, down) <= 4_294_967_295
}

// Whether some two cells are too far apart for an i32 to hold their squared distance.
pub spec fn Grid.overflows_signed(self) -> Bool {
  @width > 0 and @height > 0 and @squared_offset(@width - 1, @height - 1) > 2_147_483_647
}

// Whether every squared distance on this grid fits in an i32, with either sign.
pub fn Grid.fits_signed(self) -> Bool {
  claim result == not @overflows_signed()
  claim never panics

  if @width == 0 or @height == 0 { return true }
  across = u64(@width - 1) * u64(@spacing_x)
  down = u64(@height - 1) * u64(@spacing_y)
  @is_measurable() and across * across + down * down < 1 << 31
}

// Likewise, no two cells of a grid that's accepted for signed distances are too far apart.
pub proof fn no_signed_distance_overflows(grid: Grid, from: Size, to: Size) {
  require grid.fits_signed(), from < grid.width * grid.height, to < grid.width * grid.height
  claim grid.squared_distance(from, to) <= 2_147_483_647

  width = Int(grid.width)
  (across, down) = (to % width - from % width, to / width - from / width)
  shorter_is_nearer(grid, across, down, width - 1, grid.height - 1)
}

pub fn Grid.check_size(self, items: Size) fails Refusal {
  claim fails == (items != @width * @height)
  claim if fails reason { is_wrong_size(reason, @width * @height, [items]) }

  cells = u64(@width) * u64(@height)
  if u64(items) != cells { fail :wrong_size(cells, items) }
}

// How many rows above or below a cell are within a radius of it, this many columns to the side. It
// counts no more than the grid could have.
pub fn Grid.rows_within(self, squared_radius: u64, columns: Size) -> u32 {
  require @height > 0
  proved require @squared_offset(columns, 0) <= squared_radius
  claim result < @height
  claim every rows in 0..Int(@height) {
    (rows <= result) == (@squared_offset(columns, rows) <= squared_radius)
  }

  claim never panics

  proof fits_within(u64(squared_radius - @squared_offset(columns, 0)), @spacing_y, @height)
  across = u64(columns) * u64(@spacing_x)
  u32(min((squared_radius - across * across).isqrt() / u64(@spacing_y), u64(@height - 1)))
}
