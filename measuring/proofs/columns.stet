// Why the envelopes and each cell's own row give its nearest mark.

part of columns

// What a strip holds.

spec fn Strip.has_rows(self) -> Bool {
  @grid == @marks.grid
    and @has_mark.size == @grid.height
    and @offers.size == @grid.height
    and @gaps.size == @grid.height
    and @takeovers.size == @grid.height
    and every y, has_mark in @has_mark { has_mark == @marks.row_has_mark(y) }
}

spec fn Strip.is_valid(self) -> Bool { @has_rows() and @left < @grid.width and @left % lanes == 0 }

spec fn Strip.has_offers(self, rows: Int) -> Bool {
  rows <= @offers.size and rows <= @gaps.size and every y in 0..rows {
    every k in 0..min(lanes, @grid.width - @left) {
      if @marks.row_has_mark(y) {
        @offers[y][k] == @left + k + @marks.across(@left + k, y)
          and @gaps[y][k] == @marks.cost(@left + k, y, y)
      }
    }
  }
}

// Whether each lane's envelope has taken in this many rows, or one fewer if its bit is `pending`.
spec fn Strip.has_hulls(self, envelopes: [Envelope], rows: Int, pending: u64) -> Bool {
  envelopes.size >= @width()
    and (every k in 0..64 { k < @width() or not has_bit(pending, k) })
    and every k, each in envelopes {
      if k < @width() {
        is_hull(@marks, @left + k, if has_bit(pending, k) { rows - 1 } else { rows }, each.hull)
      } else {
        each.hull.is_empty()
      }
    }
}

spec fn Strip.rules_out(self, y: Int, found: u32) -> Bool {
  every k in 0..@width() {
    if has_bit(found, k) { is_needless(@marks, @left + k, y) }
  }
}

spec fn is_clear(takeovers: [Lanes]) -> Bool {
  every row in takeovers {
    every cell in row { cell == no_cell }
  }
}

// Whether the takeovers are cleared above row `from`, and are the envelopes' from there on.
spec fn Strip.has_takeovers(self, full: [Envelope], from: Int) -> Bool {
  full.size >= @width() and every y, row in @takeovers {
    every k, cell in row {
      if y >= from and k < @width() {
        is_takeover(full[k].hull, @grid.spacing_y, full[k].hull.size, y, cell)
      } else {
        cell == no_cell
      }
    }
  }
}

spec fn keeps_other_lanes(before: [Lanes], after: [Lanes], lane: Int) -> Bool {
  after.size == before.size and every y, row in after {
    every k, cell in row { k == lane or cell == before[y][k] }
  }
}

proof fn lanes_left(width: Int, ruled_out: u32, k: Int) {
  require 0 <= width <= lanes, 0 <= k < 64
  claim has_bit(u64((1 << width) - 1) & ~u64(ruled_out), k)
    == (k < width and not has_bit(ruled_out, k))
}

// Which candidates an envelope needs.

spec fn is_candidate(marks: Marks, x: Int, candidate: Candidate) -> Bool {
  marks.row_has_mark(candidate.y)
    and candidate.x == x + marks.across(x, candidate.y)
    and candidate.from_top == marks.cost(x, 0, candidate.y)
}

// Whether the hull has each candidate in the first `rows` rows that wins in some other row.
spec fn is_hull(marks: Marks, x: Int, rows: Int, hull: [Candidate]) -> Bool {
  opaque
  is_convex(hull)
    and (every each in hull { each.y < rows and is_candidate(marks, x, each) })
    and (every y in 0..rows { not marks.row_has_mark(y) or hull.size > 0 })
    and every t in 0..Int(marks.grid.height) {
      best = marks.best_row(x, t)
      best >= rows or best == t or any each in hull { each.y == best }
    }
}

// Whether row y's candidate wins in no other row, and isn't the first.
spec fn is_needless(marks: Marks, x: Int, y: Int) -> Bool {
  opaque
  (any above in 0..y { marks.row_has_mark(above) })
    and every t in 0..Int(marks.grid.height) { t == y or marks.best_row(x, t) != y }
}

proof fn starts_empty(marks: Marks, x: Int, hull: [Candidate]) {
  about is_hull(marks, x, 0, hull)
  claim if hull.is_empty() { is_hull(marks, x, 0, hull) }
}

proof fn hull_is_above(marks: Marks, x: Int, rows: Int, hull: [Candidate]) {
  require is_hull(marks, x, rows, hull)
  claim every each in hull { each.y < rows }
}

proof fn skips_row(marks: Marks, x: Int, y: Int, hull: [Candidate]) {
  require is_hull(marks, x, y, hull), not marks.row_has_mark(y) or is_needless(marks, x, y)
  claim is_hull(marks, x, y + 1, hull)
}

proof fn lines_are_costs(marks: Marks, x: Int, t: Int, a: Candidate, b: Candidate) {
  require is_candidate(marks, x, a), is_candidate(marks, x, b)
  claim a.beats(b, marks.grid.spacing_y, t) == marks.beats(x, t, a.y, b.y)
}

proof fn adds_row(marks: Marks, x: Int, before: [Candidate], after: [Candidate], added: Candidate) {
  require is_hull(marks, x, added.y, before),
    is_candidate(marks, x, added),
    is_convex(after),
    is_added(before, after, added)
  claim is_hull(marks, x, added.y + 1, after)

  prove every t in 0..Int(marks.grid.height) {
    every i, each in before {
      if each.y == marks.best_row(x, t) { i < after.size and after[i] == each }
    }
  } by {
    if i > 0 { lines_are_costs(marks, x, t, each, before[i - 1]) }
    envelope.winner_is_kept(before, after, added, marks.grid.spacing_y, t, i)
  }
}

proof fn gap_is_cost(marks: Marks, x: u32, y: Int, offer: u32) {
  require x < marks.grid.width, marks.row_has_mark(y), offer == x + marks.across(x, y)
  claim squared_gap(x, offer, marks.grid.spacing_x) == marks.cost(x, y, y)

  candidate_fits(marks, x, y, y)
}

spec fn are_gaps(
  marks: Marks,
  x: Int,
  y: Int,
  distance: Int,
  above: u32,
  own: u32,
  below: u32,
) -> Bool {
  0 <= x < marks.grid.width
    and distance >= 1
    and marks.row_has_mark(y - distance)
    and marks.row_has_mark(y)
    and marks.row_has_mark(y + distance)
    and above == marks.cost(x, y - distance, y - distance)
    and own == marks.cost(x, y, y)
    and below == marks.cost(x, y + distance, y + distance)
}

proof fn loses_to_neighbors(marks: Marks, x: Int, y: Int, above: u32, own: u32, below: u32) {
  spec step = squared_gap(0, 1, marks.grid.spacing_y)

  require are_gaps(marks, x, y, 1, above, own, below)

  claim if above <= own +% step and below < own +% step { is_needless(marks, x, y) }

  s = marks.grid.spacing_y * marks.grid.spacing_y
  if above <= own + s and below < own + s {
    prove every t in 0..Int(marks.grid.height) { t == y or marks.best_row(x, t) != y } by {
      mul_nonnegative((y - t).abs() - 1, s)
      prove marks.beats(x, t, y, y - 1) and marks.beats(x, t, y, y + 1)
    }
  }
}

proof fn loses_to_mean(
  marks: Marks,
  x: Int,
  y: Int,
  distance: Int,
  above: u32,
  own: u32,
  below: u32,
) {
  require are_gaps(marks, x, y, distance, above, own, below)
  claim if mean_rounded_up(above, below) +% squared_gap(0, u32(distance), marks.grid.spacing_y)
      <= own {
    is_needless(marks, x, y)
  }

  candidate_fits(marks, x, y, y - distance)
  candidate_fits(marks, x, y, y + distance)
  step = marks.grid.squared_offset(0, distance)
  if (above + below + 1) / 2 + step <= own {
    prove every t in 0..Int(marks.grid.height) { marks.best_row(x, t) != y } by {
      prove marks.cost(x, t, y - distance)
          + marks.cost(x, t, y + distance)
          - 2 * marks.cost(x, t, y)
        == above + below + 2 * step - 2 * own
    }
  }
}

// How the envelopes' answers get to the cells.

spec fn fits(hull: [Candidate], spacing: u32) -> Bool {
  every i in 1..hull.size {
    spacing < 1 << 16 and spacing * spacing * (hull[i].y - hull[i - 1].y) <= u32.max_value()
  }
}

proof fn hull_fits(marks: Marks, x: Int, hull: [Candidate]) {
  require is_hull(marks, x, marks.grid.height, hull)
  claim fits(hull, marks.grid.spacing_y)
}

spec fn packed_at(hull: [Candidate], i: Int) -> u32 {
  if 0 <= i < hull.size { pack(hull[i].x, hull[i].y) } else { no_cell }
}

// Whether `cell` is the last of the first `count` candidates to take over in row y, if any does.
spec fn is_takeover(hull: [Candidate], spacing: u32, count: Int, y: Int, cell: u32) -> Bool {
  last = owner(hull, spacing, count, y)
  cell
    == if count > 0 and first_row(hull, spacing, last) == y {
      packed_at(hull, last)
    } else {
      no_cell
    }
}

spec fn owner_cell(hull: [Candidate], spacing: u32, y: Int) -> u32 {
  packed_at(hull, owner(hull, spacing, hull.size, y))
}

proof fn passes_on(marks: Marks, x: Int, hull: [Candidate], y: Size, before: u32, taking: u32) {
  spec spacing = marks.grid.spacing_y

  require 0 <= x < marks.grid.width,
    is_hull(marks, x, marks.grid.height, hull),
    is_takeover(hull, spacing, hull.size, y, taking)
  require y == 0 or before == owner_cell(hull, spacing, y - 1)

  claim owner_cell(hull, spacing, y) == if taking == no_cell { before } else { taking }

  last = hull[owner(hull, spacing, hull.size, y)]
  candidate_fits(marks, x, 0, last.y)
}

// Whether these describe the candidate in `row`, and only the cell's own row could beat it.
spec fn is_rival(marks: Marks, x: Int, y: Int, row: Int, squared: Int, cell: Int) -> Bool {
  opaque
  marks.row_has_mark(row)
    and (marks.best_row(x, y) == row or marks.best_row(x, y) == y)
    and squared == marks.cost(x, y, row)
    and cell == row * marks.grid.width + x + marks.across(x, row)
}

proof fn owner_is_rival(marks: Marks, x: u32, y: u32, hull: [Candidate], cell: u32) {
  spec grid = marks.grid

  require x < grid.width,
    y < grid.height,
    is_hull(marks, x, grid.height, hull),
    cell == owner_cell(hull, grid.spacing_y, y)

  claim is_rival(
    marks,
    x,
    y,
    row_of(cell),
    squared_between(grid, pack(x, y), cell),
    row_of(cell) *% grid.width +% column_of(cell),
  )

  unfold is_hull(marks, x, grid.height, hull)
  best = marks.best_row(x, y)
  last = hull[owner(hull, grid.spacing_y, hull.size, y)]
  candidate_fits(marks, x, y, last.y)
  prove row_of(cell) == last.y and column_of(cell) == last.x
  prove every i, each in hull { each.y != best or last.y == best } by {
    envelope.owner_is_nearest(hull, grid.spacing_y, y, i)
  }
}

proof fn better_is_answer(
  marks: Marks,
  x: Int,
  y: u32,
  row: Int,
  squared: u32,
  cell: u32,
  offer: u32,
) {
  spec own = y *% marks.grid.width +% offer
  spec gap = marks.cost(x, y, y)

  require 0 <= x < marks.grid.width,
    marks.row_has_mark(y),
    is_rival(marks, x, y, row, squared, cell),
    offer == x + marks.across(x, y)

  claim marks.is_answer(
    x,
    y,
    min(squared, gap),
    if (gap, own) < (squared, cell) { own } else { cell },
  )

  candidate_fits(marks, x, y, y)
  candidate_fits(marks, x, y, row)
  scaling_keeps_order(y, row, marks.grid.width)
}
