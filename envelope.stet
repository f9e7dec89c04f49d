// Finds which of a column's candidates is the nearest in each row.
//
// From row t, a candidate's squared distance is `from_top - 2 * y * t * s + t * t * s`, where s is
// the squared spacing. The last term is the same for all of them, so the nearest is the lowest of
// some straight lines, and only the points (y, from_top) on the lower convex hull can ever win.

// A marked cell, and its squared distance from the top cell of the column. No side of a measurable
// grid has over 65,536 cells.
pub data Candidate { x: u16, y: u16, from_top: u32 }

pub type Envelope { hull: List<Candidate> }

pub fn Envelope.new() -> Envelope { Envelope { hull: [] } }

// Adds a candidate that's in a lower row than all the others. Each is dropped at most once, so the
// time is linear in their number.
pub inline fn Envelope.add(edit self, candidate: Candidate) {
  var size = @hull.size
  while size >= 2 and is_hidden(@hull[size - 2], @hull[size - 1], candidate) { size -= 1 }
  @hull.truncate(size)
  @hull.push(candidate)
}

// Reports each candidate with the row where it takes over as the nearest, from the top down, and
// empties the envelope. Where several are reported for one row, the last is the nearest.
pub inline fn Envelope.drain(edit self, spacing: u32, height: Size, report: fn(Size, Candidate)) {
  for i, candidate in @hull {
    y = if i == 0 { 0 } else { takeover_row(@hull[i - 1], candidate, u16(spacing)) }
    if y >= height { break }
    report(y, candidate)
  }

  @hull.clear()
}

// Whether `middle` loses to one of the other two in every row.
inline fn is_hidden(upper: Candidate, middle: Candidate, lower: Candidate) -> Bool {
  (Int(lower.from_top) - Int(middle.from_top)) * (Int(middle.y) - Int(upper.y))
    <= (Int(middle.from_top) - Int(upper.from_top)) * (Int(lower.y) - Int(middle.y))
}

// The first row where `lower` is strictly nearer than `upper`, so that a tie goes to `upper`.
inline fn takeover_row(upper: Candidate, lower: Candidate, spacing: u16) -> Size {
  if lower.from_top < upper.from_top { return 0 }
  half_gain_per_row = u32(spacing) * u32(spacing) * u32(lower.y - upper.y)
  Int((lower.from_top - upper.from_top) / 2 / half_gain_per_row) + 1
}
