// Draws each cell's nearest column as a digit.
fn swept(row: Str) -> Text {
  var nearest = List.filled(row.size, u32(9))
  _ = sweep(row.bytes.map(cell => u8(Int(cell == '#'))), edit nearest)
  nearest.map(column => "{column}").join("")
}

test swept {
  ""        => ""
  "..."     => "999"
  "###"     => "012"
  "..#.."   => "22222"
  "#..#"    => "0033"
  "#...#"   => "00044"
  ".#.##.#" => "1113446"
}

// The claim on `sweep` judges each of these calls.
test "rows with gaps of any length, and marks of any value" (runs: [(u8, u8)]) {
  var marks = List<u8>()
  for (length, mark) in runs.first_items(6) { marks.grow_by(length % 80, mark) }
  var nearest = List.filled(marks.size, u32(0))
  expect sweep(marks, edit nearest) == marks.any(mark => mark != 0)
}
