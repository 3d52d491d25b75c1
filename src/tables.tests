fn written(rows: [List<u8>]) -> List<u8> {
  var out = List<u8>()
  write(edit out, rows)
  out
}

fn expect_round_trip(rows: [List<u8>]) {
  bytes = written(rows)
  var input = cursor.new(bytes)
  found = read(edit input)
  expect input.is_at_end() and found.size() == rows.size
  for at, row in rows { expect found.row(at) == row[..] }
  expect found.row(rows.size) is none
}

test "the layout, worked by hand" {
  expect written([[7, 8], [], [9]]) == [1, 4, 0, 2, 2, 3, 3, 7, 8, 9]
}

test "rows are read back as they were written" (rows: List<List<u8>>) { expect_round_trip(rows) }

test "offsets widen as the rows grow" {
  expect_round_trip([List.filled(each(254, 255, 65_534, 65_535), u8(1)), [2]])
}
