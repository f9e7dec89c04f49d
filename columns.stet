// The column sweep for marks at any distance. It takes the columns that search.stet gives up on.
//
// Each row that has a mark offers a column one candidate: the mark that's nearest within that row.
// A cell's nearest mark is the nearest of its column's candidates, which an Envelope finds. The
// columns are swept in strips, so that the grids are read and written by whole cache lines, and
// all the work but the envelopes' is done in vectors, with a column in each lane.

import masks
import ./envelope { Envelope, Candidate }
import ./grid { Grid }
import ./packed { column_of, pack, row_of, squared_between, squared_gap }
import ./runs { Runs, block_rows, run_cells }

const lanes = run_cells

type Lanes = [u32; lanes]

// As a packed cell, this is too far from the first to be on a measurable grid.
const no_cell = u32.max_value()

// How many rows above and below a candidate to look for a pair that hides it.
const look_distances = [1, 3, 8, 24]

// A strip's rows are far apart in memory, so the processor needs to be told what's coming.
const prefetch_rows = 8

// Up to `lanes` columns side by side. In the last strip, the spare lanes hold numbers that mean
// nothing, and are never used.
type Strip {
  grid: Grid,
  has_mark: [Bool],
  left: Size = 0,
  // For each row, the candidates' columns and their squared distances within the row.
  offers: List<Lanes>,
  gaps: List<Lanes>,
  // For each row, the packed cell that takes over as the nearest there, or `no_cell`.
  takeovers: List<Lanes>,
}

// Writes the squared distance and nearest marked cell for each cell in the columns from `from` up
// to `to`, which is at the end of a run or of the grid.
pub fn sweep(
  grid: Grid,
  runs: Runs,
  from: Size,
  to: Size,
  edit squared: [u32],
  edit nearest: [u32],
) {
  height = Size(grid.height)
  has_mark = List.filled_by(height, y => runs.block_at(0, y)[y % block_rows].row_has_mark())
  var strip = Strip {
    grid,
    has_mark,
    offers: List.filled(height, [u32(0); lanes]),
    gaps: List.filled(height, [u32(0); lanes]),
    takeovers: List.filled(height, [no_cell; lanes]),
  }

  var envelopes = List.filled(min(lanes, Int(grid.width)), Envelope.new())
  for left in from..to by lanes {
    strip.left = left
    strip.load(runs)
    strip.add_contenders(edit envelopes)
    for lane in 0..strip.width() {
      envelopes[lane].drain(strip.grid.spacing_y, height, (y, candidate) => {
        strip.takeovers[y][lane] = pack(candidate.x, candidate.y)
      })
    }

    strip.store(edit squared, edit nearest)
  }
}

inline fn Strip.width(self) -> Int { min(lanes, Int(@grid.width) - @left) }

inline fn prefetch_lanes(cells: [u32], at: Int) {
  cells.prefetch(at)
  cells.prefetch(at + lanes / 2)
  cells.prefetch(at + lanes - 1)
}

// Works out the strip's candidates from the row sweep's runs.
simd fn Strip.load(edit self, runs: Runs) {
  left = u32(@left)
  var offer = [u32(0); lanes]
  for y, has_mark in @has_mark {
    if not has_mark { continue }
    run = runs.block_at(@left, y)[y % block_rows]
    for k in 0..lanes {
      (to_left, to_right) = (run.to_left(u32(k)), run.to_right(u32(k)))
      offer[k] = left +% u32(k) +% if to_right < to_left { to_right } else { 0 -% to_left }
    }

    @offers[y] = offer
    edit gaps = @gaps[y]
    for k in 0..lanes {
      gaps[k] = squared_gap(u32.wrap(@left + k), offer[k], @grid.spacing_x)
    }
  }
}

// Gives each column's envelope the candidates that a quick test can't rule out.
simd fn Strip.add_contenders(self, edit envelopes: [Envelope]) {
  in_use = (u64(1) << @width()) - 1
  for y, has_mark in @has_mark {
    if not has_mark { continue }
    down = squared_gap(0, u32(y), @grid.spacing_y)
    var contenders = in_use & ~u64(@ruled_out(y))
    while contenders != 0 {
      lane = masks.first_set_bit(contenders)
      contenders = masks.clear_first_set_bit(contenders)
      candidate = Candidate { x: u16(@offers[y][lane]), y: u16(y), from_top: @gaps[y][lane] + down }
      envelopes[lane].add(candidate)
    }
  }
}

inline fn Strip.has_marks_around(self, y: Size, distance: Int) -> Bool {
  distance <= y < @has_mark.size - distance and @has_mark[y - distance] and @has_mark[y + distance]
}

// A bit for each lane whose candidate in row y can't be the nearest in any other row. These need
// no place in an envelope, since `store` tries each cell's own row anyway. The first row with a
// mark is never ruled out, so no envelope is empty. Each sum here is the squared length of an
// offset within the grid, or less, so only a spare lane's can wrap.
inline fn Strip.ruled_out(self, y: Size) -> u32 {
  var found: u32 = 0
  own = @gaps[y]

  // It loses to the candidate above it in that one's row, and likewise below, as beside a wall.
  if @has_marks_around(y, 1) {
    step = squared_gap(0, 1, @grid.spacing_y)
    above = @gaps[y - 1]
    below = @gaps[y + 1]
    found = masks.bitmask_x32(k => (above[k] <= own[k] +% step) & (below[k] < own[k] +% step))
  }

  // In every row, it's no nearer than the mean of two candidates equally far above and below it.
  for distance in look_distances {
    if found == u32.max_value() { break }
    if not @has_marks_around(y, distance) { continue }
    step = squared_gap(0, u32(distance), @grid.spacing_y)
    above = @gaps[y - distance]
    below = @gaps[y + distance]
    found |= masks.bitmask_x32(k => mean_rounded_up(above[k], below[k]) +% step <= own[k])
  }

  found
}

inline fn mean_rounded_up(a: u32, b: u32) -> u32 { (a | b) -% ((a ^ b) >> 1) }

// Writes each cell's answer, which is its envelope's or else its own row's candidate, and clears
// the takeovers for the next strip.
simd fn Strip.store(edit self, edit squared: [u32], edit nearest: [u32]) {
  width = @width()
  grid = @grid
  left = u32(@left)
  var owner = [u32(0); lanes], distance = [u32(0); lanes], cell = [u32(0); lanes]
  for y, has_mark in @has_mark {
    row = u32(y)
    edit takeovers = @takeovers[y]
    for k in 0..lanes {
      owner[k] = if takeovers[k] == no_cell { owner[k] } else { takeovers[k] }
    }

    for k in 0..lanes { takeovers[k] = no_cell }
    for k in 0..lanes {
      distance[k] = squared_between(grid, pack(left +% u32(k), row), owner[k])
      cell[k] = row_of(owner[k]) *% grid.width +% column_of(owner[k])
    }

    if has_mark {
      offers = @offers[y]
      gaps = @gaps[y]
      for k in 0..lanes {
        own = row *% grid.width +% offers[k]
        wins = (gaps[k] < distance[k]) | ((gaps[k] == distance[k]) & (own < cell[k]))
        cell[k] = if wins { own } else { cell[k] }
        distance[k] = min(distance[k], gaps[k])
      }
    }

    at = y * Int(grid.width) + @left
    prefetch_lanes(squared, at + prefetch_rows * Int(grid.width))
    prefetch_lanes(nearest, at + prefetch_rows * Int(grid.width))
    squared[at..at + width].copy_from(distance[..width])
    nearest[at..at + width].copy_from(cell[..width])
  }
}
