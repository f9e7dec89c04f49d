// Why the envelope drops only candidates that never win, and reports the others where they do.

part of envelope

pub spec fn is_convex(hull: [Candidate]) -> Bool {
  (every i in 1..hull.size { hull[i - 1].y < hull[i].y })
    and every i in 2..hull.size { not is_hidden(hull[i - 2], hull[i - 1], hull[i]) }
}

proof fn hidden_never_wins(
  upper: Candidate,
  middle: Candidate,
  lower: Candidate,
  spacing: u32,
  t: Int,
) {
  require upper.y < middle.y < lower.y

  spec loses_to_upper = upper.beats(middle, spacing, t)
  spec loses_to_lower = lower.beats(middle, spacing, t)
  claim if is_hidden(upper, middle, lower) {
    loses_to_upper or loses_to_lower
  } else {
    not (loses_to_upper and loses_to_lower)
  }

  slope = 2 * t * (spacing * spacing)
  scaling_keeps_order(
    middle.from_top - upper.from_top,
    slope * (middle.y - upper.y),
    lower.y - middle.y,
  )
}

// A candidate that beats all the others in some row is kept.
pub proof fn winner_is_kept(
  before: [Candidate],
  after: [Candidate],
  added: Candidate,
  spacing: u32,
  t: Int,
  i: Int,
) {
  require is_convex(before),
    is_added(before, after, added),
    0 <= i < before.size,
    before[i].y < added.y
  require before[i].beats(added, spacing, t), i == 0 or before[i].beats(before[i - 1], spacing, t)
  claim i < after.size and after[i] == before[i]

  if i >= after.size - 1 {
    hidden_never_wins(before[i - 1], before[i], added, spacing, t)
  }
}

proof fn takes_over(hull: [Candidate], spacing: u32, i: Int, t: Int) {
  require is_convex(hull), spacing >= 1, 1 <= i < hull.size, t >= 0
  claim (first_row(hull, spacing, i) <= t) == hull[i].beats(hull[i - 1], spacing, t)

  // The lower candidate gains the same amount in every row.
  gain = 2 * (spacing * spacing * (hull[i].y - hull[i - 1].y))
  prove hull[i].beats(hull[i - 1], spacing, t)
    == (hull[i].from_top - hull[i - 1].from_top < t * gain)
}

pub proof fn take_over_in_order(hull: [Candidate], spacing: u32) {
  require is_convex(hull), spacing >= 1
  claim every j in 0..hull.size {
    every i in 0..j { first_row(hull, spacing, i) <= first_row(hull, spacing, j) }
  } by {
    in_order(hull, spacing, i, j)
  }
}

proof fn in_order(hull: [Candidate], spacing: u32, i: Int, j: Int) {
  require is_convex(hull), spacing >= 1, 0 <= i <= j < hull.size
  decreases j
  claim first_row(hull, spacing, i) <= first_row(hull, spacing, j)

  if 0 < i < j {
    t = first_row(hull, spacing, j)
    in_order(hull, spacing, i, j - 1)
    takes_over(hull, spacing, j - 1, t)
    hidden_never_wins(hull[j - 2], hull[j - 1], hull[j], spacing, t)
  }
}

// The last candidate to have taken over is the nearest.
pub proof fn owner_is_nearest(hull: [Candidate], spacing: u32, t: Int, i: Int) {
  spec best = owner(hull, spacing, hull.size, t)

  require is_convex(hull), spacing >= 1, 0 <= i < hull.size, t >= 0
  decreases (best - i).abs()

  claim hull[best].beats(hull[i], spacing, t)

  if i < best {
    owner_is_nearest(hull, spacing, t, i + 1)
    in_order(hull, spacing, i + 1, best)
    takes_over(hull, spacing, i + 1, t)
  } else if i > best {
    owner_is_nearest(hull, spacing, t, i - 1)
    takes_over(hull, spacing, i, t)
  }
}
