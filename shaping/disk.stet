// Spreads cells over a small disk, with a bit for each cell.
//
// A disk is a set of columns that get taller toward its middle. So going from its edge inward, the
// rows that each column covers are merged, and the result is shifted left and right into place. The
// work grows with the radius, so larger disks are left to the countdown in spread.stet.

part proofs/disk

import cpu/simd512
import ../bits { first_bits, load_word, store_word }
import ../grid { Grid, chunk_is_rows, fits_within, row_is_stored, shorter_is_nearer }
import ./spread { Source, Spread }

// A shift has to stay within the next word.
const max_columns = 63
const max_rows = 127

// How many words are spread at once.
const lanes = 16

type Words = [u64; lanes]

// Each thread takes bands of at least this many cells.
const cells_per_band = 1 << 17

// For each number of columns from the center, how many rows the disk extends above and below it.
pub type Disk { heights: List<u8>, squared_radius: ProofOnly<u64> }
  where 1 <= heights.size <= max_columns + 1

// The part of a disk that can matter on this grid, or none if that's too large.
pub fn Disk.of(grid: Grid, squared_radius: u64) -> Disk? {
  require grid.width > 0, grid.height > 0
  claim if result is some(disk) { disk.suits(grid, squared_radius) }
  claim never panics

  proof fits_within(squared_radius, grid.spacing_x, grid.width)
  columns = min(squared_radius.isqrt() / u64(grid.spacing_x), u64(grid.width - 1))
  if columns > max_columns or grid.rows_within(squared_radius, 0) > max_rows { return none }

  var heights = List.filled(Int(columns) + 1, u8(0))
  for x, edit height in heights { height = u8(grid.rows_within(squared_radius, x)) }

  proof is_whole_disk(grid, squared_radius, heights)
  Disk { heights, squared_radius: proof_only(squared_radius) }
}

// Whether this has just the offsets on the grid that are within the radius.
pub spec fn Disk.suits(self, grid: Grid, squared_radius: u64) -> Bool {
  @squared_radius == squared_radius and are_heights(grid, squared_radius, @heights)
}

fn Disk.columns(self) -> Size { @heights.size - 1 }
fn Disk.rows(self) -> Size { @heights[0] }

// Spreads the mask's `source` cells, and then the other kind if `and_back`. It writes the result
// in ones and zeros.
pub fn Disk.spread(self, grid: Grid, mask: [u8], source: Source, and_back: Bool, edit out: [u8]) {
  require mask.size == grid.width * grid.height, out.size == mask.size, not mask.is_empty()
  proved require @suits(grid, @squared_radius)
  spec goal = Spread { grid, mask, source, squared_radius: @squared_radius }.last(and_back)
  claim every cell, mark in out { mark == goal.value(cell) }
  claim never panics

  width = Size(grid.width)
  band_rows = max(cells_per_band.ceil_div(width), 8 * @margin(and_back))
  out.parallel_chunks(band_rows * width, (start, edit cells) => {
    invariant every cell in 0..min(start, mask.size) { out[cell] == goal.value(cell) }

    proof chunk_is_rows(grid.width, grid.height, band_rows, start, cells.size)
    @spread_band(grid, mask, source, and_back, start / width, cells.size / width, edit cells)
  })
}

// How many rows above and below a band can affect it.
fn Disk.margin(self, and_back: Bool) -> Size {
  if and_back { 2 * @rows() } else { @rows() }
}

inline fn Disk.spread_band(
  self,
  grid: Grid,
  mask: [u8],
  source: Source,
  and_back: Bool,
  top: Size,
  rows: Size,
  edit out: [u8],
) {
  proved require @suits(grid, @squared_radius) and mask.size == grid.width * grid.height
  proved require 0 < rows and top + rows <= grid.height and 0 < out.size == rows * grid.width
  spec first = Spread { grid, mask, source, squared_radius: @squared_radius }
  claim every cell, mark in out { mark == first.last(and_back).value(top * grid.width + cell) }
  claim never panics

  var band = Band.new(grid, self, top - @margin(and_back), rows + 2 * @margin(and_back))
  band.load(mask, source, proof_only(first))
  band.spread(self, proof_only(first))
  if and_back {
    band.invert(proof_only(first))
    band.spread(self, proof_only(first.back()))
  }

  band.store((source is :marked) != and_back, edit out, proof_only(first.last(and_back)))
}

// Some rows of the grid, with a bit set for each source. A row above or below the grid has none.
// Each row ends with spare bits, which catch whatever spreads off either side.
type Band {
  grid: Grid,
  top: Int,
  rows: Size,
  // The number of words in a row, and the index of the first row's first word.
  stride: Size,
  start: Size = 0,
  words: List<u64>,
}

fn Band.new(grid: Grid, disk: Disk, top: Int, rows: Size) -> Band {
  claim result.grid == grid and result.top == top and result.rows == rows and result.start == 0
  claim result.has_room(disk) and every word in result.words { word == 0 }

  stride = (Int(grid.width) + disk.columns()).ceil_div(64)
  Band { grid, top, rows, stride, words: List.filled(rows * stride + 2 * lanes, u64(0)) }
}

inline fn Band.row(self, y: Int) -> edit [u64] {
  at = @start + (y - @top) * @stride
  @words[at..at + @stride]
}

inline fn clear_spare_bits(edit row: [u64], width: Size) {
  claim every i, word in row {
    every k in 0..64 {
      has_bit(word, k) == (i * 64 + k < width and has_bit((old row)[i], k))
    }
  }

  for i in width / 64..row.size { row[i] &= first_bits(width - i * 64) }
}

simd fn Band.load(edit self, mask: [u8], source: Source, goal: ProofOnly<Spread>) {
  proved require @is_valid()
    and (every word in @words { word == 0 })
    and mask.size == @grid.width * @grid.height
  proved require goal.grid == @grid and goal.mask == mask and goal.source == source
  claim @is_like(old self) and @has_sources(goal)
  claim never panics

  simd512.enable()
  width = Size(@grid.width)
  flip = if source is :marked { 0 } else { u64.max_value() }
  for y in max(@top, 0)..min(@top + @rows, Int(@grid.height)) {
    invariant @is_like(old self) and every other in @top..@top + @rows {
      every i in 0..@stride {
        if 0 <= other < y { is_word(goal, i, other, @word(i, other)) } else { @word(i, other) == 0 }
      }
    }

    edit row = @row(y)
    for i in 0..width.ceil_div(64) {
      invariant every j in 0..i {
        every k in 0..64 {
          if j * 64 + k < width { has_bit(row[j], k) == goal.has_source(j * 64 + k, y) }
        }
      }

      row[i] = load_word(mask, y * width + i * 64) ^ flip
    }

    clear_spare_bits(edit row, width)
  }
}

// Makes sources of the cells that aren't.
simd fn Band.invert(edit self, goal: ProofOnly<Spread>) {
  proved require @is_valid() and @has_covered(goal) and goal.mask.size == @grid.width * @grid.height
  claim @is_like(old self) and @has_sources(goal.back())
  claim never panics

  simd512.enable()
  for edit word in @words { word = ~word }
  for y in @top..@top + @rows {
    invariant @is_like(old self) and every other in @top..@top + @rows {
      every i in 0..@stride {
        if other < y {
          is_word(goal.back(), i, other, @word(i, other))
        } else {
          @word(i, other) == ~(old self).word(i, other)
        }
      }
    }

    proof uncovered_are_sources(goal, y)

    clear_spare_bits(edit @row(y), if 0 <= y < @grid.height { Size(@grid.width) } else { 0 })
  }
}

// Writes 1 for each source and 0 for the rest, or the reverse. A row's last word runs on into the
// next row, which is then written over it.
simd fn Band.store(self, sources_are_marked: Bool, edit out: [u8], goal: ProofOnly<Spread>) {
  proved require @is_valid()
    and @has_covered(goal)
    and sources_are_marked == (goal.source is :marked)
  proved require 0 <= @top and @top + @rows <= @grid.height and out.size == @rows * @grid.width
  claim every cell, mark in out { mark == goal.value(@top * @grid.width + cell) }
  claim never panics

  simd512.enable()
  width = Size(@grid.width)
  flip = if sources_are_marked { 0 } else { u64.max_value() }
  for y in 0..@rows {
    invariant every cell in 0..y * width { out[cell] == goal.value(@top * width + cell) }

    proof {
      row_is_stored(@grid.width, @grid.height, @top + y)
      rows_are_apart(self, @top + y)
    }

    row = @row(@top + y)
    for i in 0..width.ceil_div(64) {
      invariant every cell in 0..y * width + min(i * 64, width) {
        out[cell] == goal.value(@top * width + cell)
      }

      prove every k in 0..min(64, width - i * 64) {
        Int(has_bit(row[i] ^ flip, k)) == goal.value((@top + y) * width + i * 64 + k)
      }

      store_word(row[i] ^ flip, edit out, y * width + i * 64)
    }
  }
}

// Spreads the sources, and drops the rows at each end that a source outside the band could cover.
// The result is written in place, behind the words that are still to be read.
simd fn Band.spread(edit self, disk: Disk, goal: ProofOnly<Spread>) {
  proved require @is_valid() and @has_room(disk) and @start <= 1 and @rows > 2 * disk.rows()
  proved require @has_sources(goal) and disk.suits(@grid, goal.squared_radius)
  claim @grid == old @grid and @start == old @start + 1
  claim @top == old @top + disk.rows() and @rows == old @rows - 2 * disk.rows()
  claim @is_valid() and @has_room(disk) and @has_covered(goal)
  claim never panics

  simd512.enable()
  spec plane = @plane(disk)
  stride = @stride
  @top += disk.rows()
  @rows -= 2 * disk.rows()

  edit words = @words[@start..]
  var last_over = [u64(0); lanes], last_own = [u64(0); lanes]
  for at in 0..@rows * stride + 1 by lanes {
    invariant every i in at..words.size { words[i] == plane.words[i] }
    invariant every i in 1..at { words[i] == plane.result(i - 1) }
    invariant last_over[lanes - 1] == plane.over(at - 1, 1)
    invariant at == 0 or last_own[lanes - 1] == plane.unfinished(at - 1)

    // What each word spreads into itself, into the word before it, and into the word after it.
    var own = [u64(0); lanes], under = [u64(0); lanes], over = [u64(0); lanes]

    var above = at + disk.rows() * stride, below = above, height: u8 = 0
    var column = words_at(words, above)
    for columns, needed in reverse disk.heights {
      invariant height == if columns == disk.heights.size { 0 } else { disk.heights[columns] }
      invariant above == at + (disk.rows() - height) * stride
        and below == at + (disk.rows() + height) * stride
      invariant every k in 0..lanes { column[k] == plane.column(at + k, height) }
      invariant every k in 0..lanes { own[k] == plane.own(at + k, max(columns, 1)) }
      invariant every k in 0..lanes { under[k] == plane.under(at + k, max(columns, 1)) }
      invariant every k in 0..lanes { over[k] == plane.over(at + k, max(columns, 1)) }

      while height < needed {
        invariant height <= needed
        invariant every k in 0..lanes { column[k] == plane.column(at + k, height) }

        (height, above, below) = (height + 1, above - stride, below + stride)
        (upper, lower) = (words_at(words, above), words_at(words, below))
        prove every k in 0..lanes {
          plane.column(at + k, height) == column[k] | (upper[k] | lower[k])
        }

        for k in 0..lanes { column[k] |= upper[k] | lower[k] }
      }

      if columns == 0 { break }
      for k in 0..lanes {
        own[k] |= (column[k] <<% columns) | (column[k] >> columns)
        under[k] |= column[k] <<% (64 - columns)
        over[k] |= column[k] >> (64 - columns)
      }
    }

    // A word is finished only when the next one has spread into it, so they all move up by one.
    from_before = moved_up(last_over, over)
    for k in 0..lanes { own[k] |= column[k] | from_before[k] }
    prove every k in 0..lanes { own[k] == plane.unfinished(at + k) }
    finished = moved_up(last_own, own)
    edit result = words[at..at + lanes]
    for k in 0..lanes { result[k] = finished[k] | under[k] }
    (last_over, last_own) = (over, own)
  }

  @start += 1
  proof spreads_sources(old self, self, disk, goal)
}

inline fn words_at(words: [u64], at: Int) -> Words {
  claim every k in 0..lanes { result[k] == words[at + k] }

  part = words[at..at + lanes]
  var found = [u64(0); lanes]
  for k in 0..lanes { found[k] = part[k] }
  found
}

// The last of `before`, and then all but the last of `words`.
inline fn moved_up(before: Words, words: Words) -> Words {
  claim result[0] == before[lanes - 1] and every k in 1..lanes { result[k] == words[k - 1] }

  var moved = [u64(0); lanes]
  for k in 0..lanes {
    moved[k] = if k == 0 { before[lanes - 1] } else { words[k - 1] }
  }

  moved
}
