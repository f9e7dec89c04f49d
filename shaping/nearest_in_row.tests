// Draws each cell's nearest column as a digit.
fn swept(row: Str) -> Text {
  var nearest = List.filled(row.size, u32(9))
  _ = sweep(row.bytes.map(cell => u8(Int(cell == '#'))), edit nearest)
  nearest.map(column => "{column}").join("")
}

test swept {
  ""        => ""
  "..."     => "999"
  "###"     => "012"
  "..#.."   => "22222"
  "#..#"    => "0033"
  "#...#"   => "00044"
  ".#.##.#" => "1113446"
}

// Whether the sweep agrees with a search of all the row's marks.
fn agrees(marks: [u8]) -> Bool {
  var nearest = List.filled(marks.size, u32(0))
  marked = List.filled_by(marks.size, x => x).filter(x => marks[x] != 0)
  sweep(marks, edit nearest) == (not marked.is_empty())
    and nearest
      == List.filled_by(marks.size, x => u32(marked.min_by(other => (other - x).abs()) else 0))
}

test "every row of a block and a half" {
  for bits in 0..1 << 12 { expect agrees(List.filled_by(12, x => u8((bits >> x) & 1))) }
}

test "rows with gaps of any length, and marks of any value" (runs: [(u8, u8)]) {
  var marks = List<u8>()
  for (length, mark) in runs.first_items(6) { marks.grow_by(length % 80, mark) }
  expect agrees(marks)
}
