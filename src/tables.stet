// A table of byte rows, any of which can be read without looking at the others. Its layout is:
//
//   1 byte   the width of an offset, from 1 to 7 bytes
//   varint   the size of the offsets, and then those: 0, and where each row ends, little-endian
//   varint   the size of the rows, and then those, end to end
must not panic

import cursor { Cursor }

type Width = Int where 1 <= it <= 7

pub type Table { width: Width, offsets: [u8], rows: [u8] } where offsets.size >= width

pub type Damaged {}

// Appends a table that has a row for each value.
pub fn write<T>(edit out: List<u8>, values: [T], write_row: fn(edit List<u8>, T)) {
  var rows = List<u8>(), ends: List<Size> = [0]
  for value in values {
    write_row(edit rows, value)
    ends.push(rows.size)
  }

  width = max(1, u64(rows.size).bit_width().ceil_div(8))
  var offsets = List<u8>()
  for end in ends { offsets.extend(u64(end).le_bytes()[..width]) }

  out.push(u8(width))
  cursor.put_length_prefixed(edit out, offsets)
  cursor.put_length_prefixed(edit out, rows)
}

// Steps over a table. Its offsets are checked later, as they're used.
pub fn read(edit input: Cursor) -> Table {
  width = Width.of(input.u8()) else fail Damaged {}
  offsets = input.length_prefixed()
  if offsets.size < width { fail Damaged {} }
  Table { width, offsets, rows: input.length_prefixed() }
}

pub fn Table.size(self) -> Size { @offsets.size / @width - 1 }

fn Table.offset(self, at: Size) -> Int? {
  bytes = try @offsets.slice(at * @width, (at + 1) * @width)
  Int.of(bytes.load_le64_padded())
}

// Returns none if there's no such row, or if its offsets are impossible.
pub fn Table.row(self, at: Size) -> [u8]? {
  if at >= @size() { return none }
  @rows.slice(try @offset(at), try @offset(at + 1))
}
