// The column sweep for marks at any distance. It takes the columns that search.stet gives up on.
//
// Each row that has a mark offers a column one candidate: the mark that's nearest within that row.
// A cell's nearest mark is the nearest of its column's candidates, which an Envelope finds. The
// columns are swept in strips, so that the grids are read and written by whole cache lines, and
// all the work but the envelopes' is done in vectors, with a column in each lane.

part proofs/columns

import masks
import ./envelope { Candidate, Envelope, first_row, is_added, is_convex, owner }
import ../grid { Grid, offset_fits, row_is_stored, sides_are_short }
import ./marks { Marks, candidate_fits }
import ../packed { column_of, pack, row_of, squared_between, squared_gap }
import ./runs { Runs, block_rows, finds_nearest, run_cells }

const lanes = run_cells

type Lanes = [u32; lanes]

// As a packed cell, this is too far from the first to be on a measurable grid.
const no_cell = u32.max_value()

// How many rows above and below a candidate to look for a pair that hides it.
const look_distances = [1, 3, 8, 24]

// A strip's rows are far apart in memory, so the processor needs to be told what's coming.
const prefetch_rows = 8

// Up to `lanes` columns side by side. In the last strip, the spare lanes hold numbers that mean
// nothing, and are never used.
type Strip {
  grid: Grid,
  marks: ProofOnly<Marks>,
  has_mark: [Bool],
  left: Size = 0,
  // For each row, the candidates' columns and their squared distances within the row.
  offers: List<Lanes>,
  gaps: List<Lanes>,
  // For each row, the packed cell that takes over as the nearest there, or `no_cell`.
  takeovers: List<Lanes>,
}

// Writes the squared distance and nearest marked cell for each cell in the columns from `from` up
// to `to`, which is at the end of a run or of the grid.
pub fn sweep(
  grid: Grid,
  runs: Runs,
  from: Size,
  to: Size,
  edit squared: [u32],
  edit nearest: [u32],
) {
  proved require runs.marks.grid == grid
    and squared.size == runs.marks.mask.size
    and nearest.size == squared.size
  proved require from % lanes == 0
    and from <= to <= grid.width
    and (to % lanes == 0 or to == grid.width)
  claim runs.marks.has_answers(from, to, squared, nearest)
  claim runs.marks.keeps_others(from, to, old squared, squared)
    and runs.marks.keeps_others(from, to, old nearest, nearest)
  claim never panics

  height = Size(grid.height)
  has_mark = List.filled_by(height, y => runs.row_has_mark(y))
  var strip = Strip {
    grid,
    marks: runs.marks,
    has_mark,
    offers: List.filled(height, [u32(0); lanes]),
    gaps: List.filled(height, [u32(0); lanes]),
    takeovers: List.filled(height, [no_cell; lanes]),
  }

  var envelopes = List.filled(min(lanes, Int(grid.width)), Envelope.new())
  for left in from..to by lanes {
    strip.left = left
    strip.load(runs)
    strip.add_contenders(edit envelopes)
    full: ProofOnly<List<Envelope>> = proof_only(envelopes)
    for lane in 0..strip.width() {
      invariant every k, each in envelopes {
        if k < lane or k >= strip.width() {
          each.hull.is_empty()
        } else {
          each.hull == full[k].hull
        }
      }

      invariant every y, row in strip.takeovers {
        every k, cell in row {
          if k < lane {
            is_takeover(full[k].hull, grid.spacing_y, full[k].hull.size, y, cell)
          } else {
            cell == no_cell
          }
        }
      }

      proof hull_fits(runs.marks, left + lane, envelopes[lane].hull)
      note_takeovers(edit envelopes[lane], grid.spacing_y, lane, edit strip.takeovers)
    }

    strip.store(edit squared, edit nearest, full)
  }
}

inline fn note_takeovers(edit from: Envelope, spacing: u32, lane: Size, edit takeovers: [Lanes]) {
  spec hull = old from.hull
  proved require lane < lanes and spacing >= 1 and fits(hull, spacing)
  claim from.hull.is_empty() and keeps_other_lanes(old takeovers, takeovers, lane)
  claim if every row in old takeovers { row[lane] == no_cell } {
    every y, row in takeovers { is_takeover(hull, spacing, hull.size, y, row[lane]) }
  }

  claim never panics

  proof envelope.take_over_in_order(hull, spacing)
  spec was_clear = every row in takeovers { row[lane] == no_cell }
  spec var reported = 0
  from.drain(spacing, takeovers.size, (y, candidate) => {
    invariant if was_clear {
      every t, row in takeovers { is_takeover(hull, spacing, reported, t, row[lane]) }
    }

    prove reported < hull.size
      and candidate == hull[reported]
      and y == first_row(hull, spacing, reported)
    takeovers[y][lane] = pack(candidate.x, candidate.y)
    spec reported += 1
  })
}

inline fn Strip.width(self) -> Int { min(lanes, Int(@grid.width) - @left) }

inline fn prefetch_lanes(cells: [u32], at: Int) {
  cells.prefetch(at)
  cells.prefetch(at + lanes / 2)
  cells.prefetch(at + lanes - 1)
}

// Works out the strip's candidates from the row sweep's runs.
simd fn Strip.load(edit self, runs: Runs) {
  proved require identical(@marks, runs.marks) and @is_valid()
  claim @is_valid() and @has_offers(@grid.height)
  claim never panics

  left = u32(@left)
  var offer = [u32(0); lanes]
  for y, has_mark in @has_mark {
    invariant @is_valid() and @has_offers(y)

    if not has_mark { continue }
    run = runs.block_at(@left, y)[y % block_rows]
    for k in 0..lanes {
      invariant every j in 0..min(k, @width()) {
        offer[j] == @left + j + @marks.across(@left + j, y)
      }

      proof finds_nearest(runs, @left, y, u32(k))
      proof if k < @width() { candidate_fits(@marks, @left + k, y, y) }
      (to_left, to_right) = (run.to_left(u32(k)), run.to_right(u32(k)))
      offer[k] = left +% u32(k) +% if to_right < to_left { to_right } else { 0 -% to_left }
    }

    @offers[y] = offer
    edit gaps = @gaps[y]
    for k in 0..lanes {
      invariant every j in 0..min(k, runs.marks.grid.width - left) {
        gaps[j] == runs.marks.cost(left + j, y, y)
      }

      proof if left + k < runs.marks.grid.width {
        gap_is_cost(runs.marks, left + u32(k), y, offer[k])
      }

      gaps[k] = squared_gap(u32.wrap(@left + k), offer[k], @grid.spacing_x)
    }
  }
}

// Gives each column's envelope the candidates that a quick test can't rule out.
simd fn Strip.add_contenders(self, edit envelopes: [Envelope]) {
  proved require @is_valid() and @has_offers(@grid.height) and envelopes.size >= @width()
  proved require every each in envelopes { each.hull.is_empty() }
  claim @has_hulls(envelopes, @grid.height, 0)
  claim never panics

  in_use = (u64(1) << @width()) - 1
  for y, has_mark in @has_mark {
    invariant @has_hulls(envelopes, y, 0)

    if not has_mark {
      prove every k in 0..@width() { is_hull(@marks, @left + k, y + 1, envelopes[k].hull) } by {
        skips_row(@marks, @left + k, y, envelopes[k].hull)
      }

      continue
    }

    proof offset_fits(@marks.grid, 0, y)
    down = squared_gap(0, u32(y), @grid.spacing_y)
    ruled_out = @ruled_out(y)
    var contenders = in_use & ~u64(ruled_out)
    prove every k in 0..64 {
      has_bit(contenders, k) == (k < @width() and not has_bit(ruled_out, k))
    } by {
      lanes_left(@width(), ruled_out, k)
    }

    prove every k in 0..@width() {
      has_bit(contenders, k) or is_hull(@marks, @left + k, y + 1, envelopes[k].hull)
    } by {
      skips_row(@marks, @left + k, y, envelopes[k].hull)
    }

    while contenders != 0 {
      invariant @has_hulls(envelopes, y + 1, contenders)

      lane = masks.first_set_bit(contenders)
      contenders = masks.clear_first_set_bit(contenders)
      proof candidate_fits(@marks, @left + lane, 0, y)
      prove @gaps[y][lane] == @marks.cost(@left + lane, y, y)
      prove @gaps[y][lane] + down == @marks.cost(@left + lane, 0, y)
      candidate = Candidate { x: u16(@offers[y][lane]), y: u16(y), from_top: @gaps[y][lane] + down }
      spec before = envelopes[lane].hull
      proof hull_is_above(@marks, @left + lane, y, before)
      envelopes[lane].add(candidate)
      proof adds_row(@marks, @left + lane, before, envelopes[lane].hull, candidate)
    }
  }
}

inline fn Strip.has_marks_around(self, y: Size, distance: Int) -> Bool {
  distance <= y < @has_mark.size - distance and @has_mark[y - distance] and @has_mark[y + distance]
}

// A bit for each lane whose candidate in row y can't be the nearest in any other row. These need
// no place in an envelope, since `store` tries each cell's own row anyway. The first row with a
// mark is never ruled out, so no envelope is empty. Each sum here is the squared length of an
// offset within the grid, or less, so only a spare lane's can wrap.
inline fn Strip.ruled_out(self, y: Size) -> u32 {
  proved require @is_valid() and @has_offers(@grid.height) and y < @grid.height and @has_mark[y]
  claim @rules_out(y, result)
  claim never panics

  var found: u32 = 0
  own = @gaps[y]

  // It loses to the candidate above it in that one's row, and likewise below, as beside a wall.
  if @has_marks_around(y, 1) {
    step = squared_gap(0, 1, @grid.spacing_y)
    above = @gaps[y - 1]
    below = @gaps[y + 1]
    found = masks.bitmask_x32(k => (above[k] <= own[k] +% step) & (below[k] < own[k] +% step))
    prove every k in 0..@width() {
      if has_bit(found, k) { is_needless(@marks, @left + k, y) }
    } by {
      loses_to_neighbors(@marks, @left + k, y, above[k], own[k], below[k])
    }
  }

  // In every row, it's no nearer than the mean of two candidates equally far above and below it.
  for distance in look_distances {
    if found == u32.max_value() { break }
    if not @has_marks_around(y, distance) { continue }
    step = squared_gap(0, u32(distance), @grid.spacing_y)
    above = @gaps[y - distance]
    below = @gaps[y + distance]
    hidden = masks.bitmask_x32(k => mean_rounded_up(above[k], below[k]) +% step <= own[k])
    prove every k in 0..@width() {
      if has_bit(hidden, k) { is_needless(@marks, @left + k, y) }
    } by {
      loses_to_mean(@marks, @left + k, y, distance, above[k], own[k], below[k])
    }

    found |= hidden
  }

  found
}

inline fn mean_rounded_up(a: u32, b: u32) -> u32 {
  claim result == (a + b + 1) / 2

  (a | b) -% ((a ^ b) >> 1)
}

// Writes each cell's answer, which is its envelope's or else its own row's candidate, and clears
// the takeovers for the next strip.
simd fn Strip.store(
  edit self,
  edit squared: [u32],
  edit nearest: [u32],
  full: ProofOnly<List<Envelope>>,
) {
  spec right = old @left + (old self).width()
  proved require @is_valid() and @has_offers(@grid.height) and @has_hulls(full, @grid.height, 0)
  proved require @has_takeovers(full, 0)
    and squared.size == @marks.mask.size
    and nearest.size == squared.size
  claim @has_rows() and is_clear(@takeovers) and @marks.has_answers(@left, right, squared, nearest)
  claim @marks.keeps_others(@left, right, old squared, squared)
    and @marks.keeps_others(@left, right, old nearest, nearest)
  claim never panics

  spec marks = @marks
  width = @width()
  grid = @grid
  var owner = [u32(0); lanes], distance = [u32(0); lanes], cell = [u32(0); lanes]
  for y in 0..@has_mark.size {
    invariant identical(@marks, marks) and @is_valid() and @has_takeovers(full, y)
    invariant y == 0
      or every k in 0..width { owner[k] == owner_cell(full[k].hull, grid.spacing_y, y - 1) }

    spec before = owner
    spec taking = @takeovers[y]
    edit takeovers = @takeovers[y]
    for k in 0..lanes {
      owner[k] = if takeovers[k] == no_cell { owner[k] } else { takeovers[k] }
    }

    for k in 0..lanes { takeovers[k] = no_cell }
    prove every k in 0..width { owner[k] == owner_cell(full[k].hull, grid.spacing_y, y) } by {
      passes_on(marks, @left + k, full[k].hull, y, before[k], taking[k])
    }

    @answer_row(y, owner, edit distance, edit cell, full)

    at = y * Int(grid.width) + @left

    prefetch_lanes(squared, at + prefetch_rows * Int(grid.width))
    prefetch_lanes(nearest, at + prefetch_rows * Int(grid.width))
    squared[at..at + width].copy_from(distance[..width])
    nearest[at..at + width].copy_from(cell[..width])
  }
}

inline fn Strip.answer_row(
  self,
  y: Size,
  owner: Lanes,
  edit distance: Lanes,
  edit cell: Lanes,
  full: ProofOnly<List<Envelope>>,
) {
  proved require @is_valid()
    and @has_offers(@grid.height)
    and @has_hulls(full, @grid.height, 0)
    and y < @grid.height
  proved require every k in 0..@width() { owner[k] == owner_cell(full[k].hull, @grid.spacing_y, y) }
  claim every k in 0..@width() { @marks.is_answer(@left + k, y, distance[k], cell[k]) }
  claim never panics

  (grid, left, row) = (@grid, u32(@left), u32(y))
  for k in 0..lanes {
    invariant every j in 0..min(k, @width()) {
      is_rival(@marks, @left + j, y, row_of(owner[j]), distance[j], cell[j])
    }

    proof if k < @width() {
      owner_is_rival(@marks, left + u32(k), row, full[k].hull, owner[k])
    }

    distance[k] = squared_between(grid, pack(left +% u32(k), row), owner[k])
    cell[k] = row_of(owner[k]) *% grid.width +% column_of(owner[k])
  }

  if not @has_mark[y] { return }

  offers = @offers[y]
  gaps = @gaps[y]
  for k in 0..lanes {
    invariant every j in 0..min(k, @width()) {
      @marks.is_answer(@left + j, y, distance[j], cell[j])
    }

    proof if k < @width() {
      better_is_answer(@marks, @left + k, row, row_of(owner[k]), distance[k], cell[k], offers[k])
    }

    own = row *% grid.width +% offers[k]
    wins = (gaps[k] < distance[k]) | ((gaps[k] == distance[k]) & (own < cell[k]))
    cell[k] = if wins { own } else { cell[k] }
    distance[k] = min(distance[k], gaps[k])
  }
}
