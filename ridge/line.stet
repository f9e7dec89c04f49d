// Holds a row of cells while its pairs are judged.

part of ridge

// The processor's own prefetching stops at the end of each page.
const prefetch_cells = 1024

// Judging a block also writes to the next one's bits, since its last pair's second cell is there.
// So a row's bits end with a spare block.
const spare_bytes = block / 8

// A row of cells. Its lists run on past the grid's edge, with numbers that mean nothing.
type Line {
  // Where each cell's nearest wall is.
  columns: List<u16>,
  rows: List<u16>,
  // A bit for each cell that's on the ridge.
  ridge: List<u8>,
}

fn Line.new(width: Size) -> Line {
  claim result.has_size(width)

  // The walls are tested 32 at a time, each with the one to its right.
  Line {
    columns: List.filled(width.round_up(32) + 1, u16(0)),
    rows: List.filled(width.round_up(32) + 1, u16(0)),
    ridge: List.filled(bytes_per_row(width) + spare_bytes, u8(0)),
  }
}

// Loads the row that `indexes` starts with, and returns the highest of those that it read.
simd fn Line.load(edit self, splitter: Splitter, indexes: [u32]) -> u32 {
  require splitter.width <= indexes.size
  proved require splitter.width > 0 and @has_size(splitter.width)
  claim every x in 0..Int(splitter.width) { indexes[x] <= result }
  claim result == 0 or indexes.has(result)
  claim @has_size(splitter.width)
    and @has_walls(splitter, indexes)
    and every byte in @ridge { byte == 0 }
  claim never panics

  simd512.enable()
  size = min(Size(splitter.width).round_up(32), indexes.size)
  edit columns = @columns[..size]
  edit rows = @rows[..size]
  var highest = [u32(0); 32]
  for number in 0..size / 32 {
    invariant every x in 0..number * 32 { indexes[x] <= highest[x % 32] }
    invariant every x in 0..number * 32 { splitter.splits(indexes[x], columns[x], rows[x]) }

    at = number * 32
    indexes.prefetch(at + prefetch_cells)
    indexes.prefetch(at + prefetch_cells + 16)
    var row = [u16(0); 32]
    for k in 0..32 { highest[k] = max(highest[k], indexes[at + k]) }
    for k in 0..32 { row[k] = splitter.row(indexes[at + k]) }
    for k in 0..32 { rows[at + k] = row[k] }
    for k in 0..32 { columns[at + k] = splitter.column(indexes[at + k], row[k]) }
  }

  var result: u32 = 0
  for k in 0..32 {
    invariant every lane in 0..k { highest[lane] <= result }

    result = max(result, highest[k])
  }

  for x in size / 32 * 32..size {
    invariant every other in 0..x { indexes[other] <= result }

    result = max(result, indexes[x])
    rows[x] = splitter.row(indexes[x])
    columns[x] = splitter.column(indexes[x], rows[x])
  }

  // The last cell has no neighbor to its right, so it's given one with the same wall.
  width = Size(splitter.width)
  (@columns[width], @rows[width]) = (@columns[width - 1], @rows[width - 1])
  @ridge.fill(0)
  result
}
