// Why the first length that a cell is given is its least, and why going downhill is shortest.

part of shortest

// Whether a shortest way from the cell can go on to `next`.
spec fn continues(floor: Floor, lengths: [Int], cell: Int, next: Int) -> Bool {
  lengths.size == floor.squared.size
    and floor.is_step(cell, next)
    and lengths[next] + floor.step_length(cell, next) == lengths[cell]
}

spec fn is_next(floor: Floor, lengths: [Int], cell: Int, next: Int) -> Bool {
  continues(floor, lengths, cell, next)
    and every other in 0..next { not continues(floor, lengths, cell, other) }
}

spec fn descends(floor: Floor, lengths: [Int], way: [Int]) -> Bool {
  every i in 1..way.size { is_next(floor, lengths, way[i - 1], way[i]) }
}

// Whether each length so far is that of some way to the goal.
spec fn are_real(floor: Floor, least: Int, goal: Int, lengths: [Int]) -> Bool {
  lengths.size == floor.squared.size
    and floor.has(goal)
    and lengths[goal] == 0
    and every cell, length in lengths {
      length == unreached
        or (0 <= length < 1 << 48
          and floor.fits(cell, least)
          and (cell == goal
            or any next in 0..lengths.size { continues(floor, lengths, cell, next) }))
    }
}

// Whether no step could shorten any of them, either.
spec fn are_lengths(floor: Floor, least: Int, goal: Int, lengths: [Int]) -> Bool {
  are_real(floor, least, goal, lengths) and every cell, length in lengths {
    every next in 0..lengths.size {
      if length != unreached and floor.is_step(cell, next) and floor.fits(next, least) {
        lengths[next] <= length + floor.step_length(cell, next)
      }
    }
  }
}

// Whether `found` has just the cells that have lengths, from the shortest to the longest.
spec fn are_found(floor: Floor, least: Int, goal: Int, lengths: [Int], found: [u32]) -> Bool {
  are_real(floor, least, goal, lengths)
    and found.size + lengths.count(length => length == unreached) == lengths.size
    and every i, cell in found {
      floor.has(cell) and lengths[cell] <= i * 65_536 and lengths[cell] != unreached
    }
    and every cell, length in lengths {
      length == unreached or any other in found { other == cell }
    }
    and every i in 0..found.size {
      every j in 0..i { lengths[found[j]] <= lengths[found[i]] }
    }
}

// Whether the cells before the cursor have taken their steps along a row, or else along a column,
// and no later one's step could shorten a length.
spec fn is_cursor(
  floor: Floor,
  least: Int,
  lengths: [Int],
  found: [u32],
  cursor: Int,
  is_across: Bool,
) -> Bool {
  spacing = if is_across { floor.grid.spacing_x } else { floor.grid.spacing_y }
  lengths.size == floor.squared.size and every i, cell in found {
    floor.has(cell) and every next, length in lengths {
      if i >= cursor {
        length == unreached or length <= lengths[cell] + spacing
      } else if floor.is_step(cell, next)
          and floor.is_same_row(cell, next) == is_across
          and floor.fits(next, least) {
        length <= lengths[cell] + spacing
      } else {
        true
      }
    }
  }
}

proof fn steps_are_short(floor: Floor, cell: Int) {
  require floor.is_accepted()
  claim every next in 0..floor.squared.size {
    if floor.is_step(cell, next) { floor.step_length(cell, next) < 65_536 }
  } by {
    step_is_short(floor, cell, next)
  }
}

proof fn start_is_reached(floor: Floor, least: Int, start: Int, goal: Int, lengths: [Int]) {
  require are_lengths(floor, least, goal, lengths), floor.joins(start, goal, least)
  claim lengths[start] != unreached

  if lengths[start] == unreached {
    stays_inside(floor, start, goal, least, cell => lengths.get(cell) == some(unreached))
  }
}

proof fn is_no_shorter(
  floor: Floor,
  least: Int,
  start: Int,
  goal: Int,
  lengths: [Int],
  way: [Int],
  at: Int,
) {
  require are_lengths(floor, least, goal, lengths),
    floor.is_way(way, start, goal, least),
    0 <= at < way.size
  decreases way.size - at
  claim lengths[way[at]] != unreached and lengths[way[at]] <= floor.way_length(way, at)
  claim if descends(floor, lengths, way) { lengths[way[at]] == floor.way_length(way, at) }

  if at < way.size - 1 {
    is_no_shorter(floor, least, start, goal, lengths, way, at + 1)
  }
}

// Two ways that begin alike differ in length by what's left of them.
proof fn begin_alike(floor: Floor, way: [Int], other: [Int], at: Int) {
  require 0 <= at < min(way.size, other.size), every i in 0..=at { way[i] == other[i] }
  decreases at
  claim floor.way_length(way, 0) - floor.way_length(other, 0)
    == floor.way_length(way, at) - floor.way_length(other, at)

  if at > 0 { begin_alike(floor, way, other, at - 1) }
}

proof fn descent_beats(
  floor: Floor,
  least: Int,
  start: Int,
  goal: Int,
  lengths: [Int],
  way: [Int],
  other: [Int],
) {
  require are_lengths(floor, least, goal, lengths), descends(floor, lengths, way)
  require floor.is_way(way, start, goal, least), floor.is_way(other, start, goal, least)
  claim beats(floor, way, other)

  is_no_shorter(floor, least, start, goal, lengths, way, 0)
  is_no_shorter(floor, least, start, goal, lengths, other, 0)
  prove every i in 1..min(way.size, other.size) {
    if floor.way_length(way, 0) == floor.way_length(other, 0) and way[..i] == other[..i] {
      way[i] <= other[i]
    }
  } by {
    begin_alike(floor, way, other, i - 1)
    is_no_shorter(floor, least, start, goal, lengths, way, i - 1)
    is_no_shorter(floor, least, start, goal, lengths, other, i)
    prove floor.is_step(other[i], other[i - 1])
    prove continues(floor, lengths, other[i - 1], other[i])
  }
}

proof fn descent_is_shortest(
  floor: Floor,
  least: Int,
  start: Int,
  goal: Int,
  lengths: [Int],
  way: [Int],
) {
  require are_lengths(floor, least, goal, lengths),
    descends(floor, lengths, way),
    floor.is_way(way, start, goal, least)
  claim is_shortest(floor, way, least, start, goal) and lengths[start] == floor.way_length(way, 0)

  is_no_shorter(floor, least, start, goal, lengths, way, 0)
  prove every other: Cells {
    if floor.is_way(other.list, start, goal, least) { beats(floor, way, other.list) }
  } by {
    descent_beats(floor, least, start, goal, lengths, way, other.list)
  }
}
