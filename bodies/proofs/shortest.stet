// Why the first length that a cell is given is its least, and why going downhill is shortest.

part of shortest

// Whether a shortest way from the cell can go on to `next`.
spec fn continues(field: DistanceField, lengths: [Int], cell: Int, next: Int) -> Bool {
  lengths.size == field.squared.size
    and field.is_step(cell, next)
    and lengths[next] + field.step_length(cell, next) == lengths[cell]
}

spec fn is_next(field: DistanceField, lengths: [Int], cell: Int, next: Int) -> Bool {
  continues(field, lengths, cell, next)
    and every other in 0..next { not continues(field, lengths, cell, other) }
}

spec fn descends(field: DistanceField, lengths: [Int], way: [Int]) -> Bool {
  every i in 1..way.size { is_next(field, lengths, way[i - 1], way[i]) }
}

// Whether each length so far is that of some way to the goal.
spec fn are_real(field: DistanceField, least: Int, goal: Int, lengths: [Int]) -> Bool {
  lengths.size == field.squared.size
    and field.has(goal)
    and lengths[goal] == 0
    and every cell, length in lengths {
      length == unreached
        or (0 <= length < 1 << 48
          and field.fits(cell, least)
          and (cell == goal
            or any next in 0..lengths.size { continues(field, lengths, cell, next) }))
    }
}

// Whether no step could shorten any of them, either.
spec fn are_lengths(field: DistanceField, least: Int, goal: Int, lengths: [Int]) -> Bool {
  are_real(field, least, goal, lengths) and every cell, length in lengths {
    every next in 0..lengths.size {
      if length != unreached and field.is_step(cell, next) and field.fits(next, least) {
        lengths[next] <= length + field.step_length(cell, next)
      }
    }
  }
}

// Whether `found` has just the cells that have lengths, from the shortest to the longest.
spec fn are_found(
  field: DistanceField,
  least: Int,
  goal: Int,
  lengths: [Int],
  found: [u32],
) -> Bool {
  are_real(field, least, goal, lengths)
    and found.size + lengths.count(length => length == unreached) == lengths.size
    and every i, cell in found {
      field.has(cell) and lengths[cell] <= i * 65_536 and lengths[cell] != unreached
    }
    and every cell, length in lengths {
      length == unreached or any other in found { other == cell }
    }
    and every i in 0..found.size {
      every j in 0..i { lengths[found[j]] <= lengths[found[i]] }
    }
}

// Whether the cells before the cursor have taken their steps along a row, or else along a column,
// and no later one's step could shorten a length.
spec fn is_cursor(
  field: DistanceField,
  least: Int,
  lengths: [Int],
  found: [u32],
  cursor: Int,
  is_across: Bool,
) -> Bool {
  spacing = if is_across { field.grid.spacing_x } else { field.grid.spacing_y }
  lengths.size == field.squared.size and every i, cell in found {
    field.has(cell) and every next, length in lengths {
      if i >= cursor {
        length == unreached or length <= lengths[cell] + spacing
      } else if field.is_step(cell, next)
          and field.is_same_row(cell, next) == is_across
          and field.fits(next, least) {
        length <= lengths[cell] + spacing
      } else {
        true
      }
    }
  }
}

proof fn steps_are_short(field: DistanceField, cell: Int) {
  require field.is_accepted()
  claim every next in 0..field.squared.size {
    if field.is_step(cell, next) { field.step_length(cell, next) < 65_536 }
  } by {
    step_is_short(field, cell, next)
  }
}

proof fn start_is_reached(field: DistanceField, least: Int, start: Int, goal: Int, lengths: [Int]) {
  require are_lengths(field, least, goal, lengths), field.joins(start, goal, least)
  claim lengths[start] != unreached

  if lengths[start] == unreached {
    stays_inside(field, start, goal, least, cell => lengths.get(cell) == some(unreached))
  }
}

proof fn is_no_shorter(
  field: DistanceField,
  least: Int,
  start: Int,
  goal: Int,
  lengths: [Int],
  way: [Int],
  at: Int,
) {
  require are_lengths(field, least, goal, lengths),
    field.is_way(way, start, goal, least),
    0 <= at < way.size
  decreases way.size - at
  claim lengths[way[at]] != unreached and lengths[way[at]] <= field.way_length(way, at)
  claim if descends(field, lengths, way) { lengths[way[at]] == field.way_length(way, at) }

  if at < way.size - 1 {
    is_no_shorter(field, least, start, goal, lengths, way, at + 1)
  }
}

// Two ways that begin alike differ in length by what's left of them.
proof fn begin_alike(field: DistanceField, way: [Int], other: [Int], at: Int) {
  require 0 <= at < min(way.size, other.size), every i in 0..=at { way[i] == other[i] }
  decreases at
  claim field.way_length(way, 0) - field.way_length(other, 0)
    == field.way_length(way, at) - field.way_length(other, at)

  if at > 0 { begin_alike(field, way, other, at - 1) }
}

proof fn descent_beats(
  field: DistanceField,
  least: Int,
  start: Int,
  goal: Int,
  lengths: [Int],
  way: [Int],
  other: [Int],
) {
  require are_lengths(field, least, goal, lengths), descends(field, lengths, way)
  require field.is_way(way, start, goal, least), field.is_way(other, start, goal, least)
  claim beats(field, way, other)

  is_no_shorter(field, least, start, goal, lengths, way, 0)
  is_no_shorter(field, least, start, goal, lengths, other, 0)
  prove every i in 1..min(way.size, other.size) {
    if field.way_length(way, 0) == field.way_length(other, 0) and way[..i] == other[..i] {
      way[i] <= other[i]
    }
  } by {
    begin_alike(field, way, other, i - 1)
    is_no_shorter(field, least, start, goal, lengths, way, i - 1)
    is_no_shorter(field, least, start, goal, lengths, other, i)
    prove field.is_step(other[i], other[i - 1])
    prove continues(field, lengths, other[i - 1], other[i])
  }
}

proof fn descent_is_shortest(
  field: DistanceField,
  least: Int,
  start: Int,
  goal: Int,
  lengths: [Int],
  way: [Int],
) {
  require are_lengths(field, least, goal, lengths),
    descends(field, lengths, way),
    field.is_way(way, start, goal, least)
  claim is_shortest(field, way, least, start, goal) and lengths[start] == field.way_length(way, 0)

  is_no_shorter(field, least, start, goal, lengths, way, 0)
  prove every other: Cells {
    if field.is_way(other.list, start, goal, least) { beats(field, way, other.list) }
  } by {
    descent_beats(field, least, start, goal, lengths, way, other.list)
  }
}
