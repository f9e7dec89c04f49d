type Spacing = u32 where 1 <= it <= 3
type Gaps = List<u8> where 1 <= it.size <= 40

test "each row gets its nearest candidate, and the upper one of a tie" (
  gaps: Gaps,
  spacing: Spacing,
) {
  var envelope = Envelope.new()
  for y, gap in gaps {
    envelope.add(Candidate { x: 0, y: u16(y), from_top: u32(gap + (y * spacing).pow(2)) })
  }

  var owners = List.filled(gaps.size, -1)
  envelope.drain(spacing, gaps.size, (y, candidate) => owners[y..].fill(candidate.y))
  for row, owner in owners {
    distances = List.filled_by(gaps.size, y => gaps[y] + ((y - row) * spacing).pow(2))
    expect distances.find_min_by(distance => distance) == owner
  }

  expect envelope.hull.is_empty()
}
