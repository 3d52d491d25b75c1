// A table of byte rows, any of which can be read without looking at the others. Its layout is:
//
//   1 byte   the width of an offset, from 1 to 7 bytes
//   varint   the size of the offsets, and then those: 0, and where each row ends, little-endian
//   varint   the size of the rows, and then those, end to end
must not panic

part proofs/tables

import cursor { Cursor }
import leb128

type Width = Int where 1 <= it <= 7

pub type Table { width: Width, offsets: [u8], rows: [u8] } where offsets.size >= width

pub type Damaged {}

spec fn joined(rows: [List<u8>]) -> [u8] { rows.flat_map(row => row) }

spec fn bytes_needed(number: Int) -> Int {
  claim result >= 1 and number < pow256(result)

  if number < 256 { 1 } else { 1 + bytes_needed(number / 256) }
}

spec fn offset_bytes(offset: Int, width: Int) -> [u8] {
  require offset >= 0, width >= 0
  decreases width
  claim result.size == width
  claim if offset < pow256(width) { little_endian(result) == offset }

  if width == 0 { [] } else { [u8(offset % 256)] + offset_bytes(offset / 256, width - 1) }
}

spec fn offsets_of(rows: [List<u8>], width: Int) -> [u8] {
  require width >= 0
  claim result.size == (rows.size + 1) * width

  end = offset_bytes(joined(rows).size, width)
  if rows.size == 0 { end } else { offsets_of(rows[..rows.size - 1], width) + end }
}

// The bytes of a table that has these rows.
pub spec fn encoding(rows: [List<u8>]) -> [u8] {
  opaque
  body = joined(rows)
  width = bytes_needed(body.size)
  offsets = offsets_of(rows, width)
  [u8(width % 256)] + leb128.encoding(offsets.size) + offsets + leb128.encoding(body.size) + body
}

// Whether the table reads back as exactly these rows.
pub spec fn Table.holds(self, rows: [List<u8>]) -> Bool {
  @size() == rows.size and every at, row in rows { @row(at) is some(found) and found == row }
}

fn width_for(body: [u8]) -> Width {
  claim result == bytes_needed(body.size)

  max(1, u64(body.size).bit_width().ceil_div(8))
}

fn put_offset(edit out: List<u8>, offset: Size, width: Width) {
  claim out == old out + offset_bytes(offset, width)

  out.extend(u64(offset).le_bytes()[..width])
}

pub fn write(edit out: List<u8>, rows: [List<u8>]) {
  claim out == old out + encoding(rows)

  var body = List<u8>()
  for row in rows { body.extend(row) }

  width = width_for(body)
  var offsets = List<u8>(), end: Size = 0
  put_offset(edit offsets, end, width)
  for done, row in rows {
    invariant end == joined(rows[..done]).size and offsets == offsets_of(rows[..done], width)

    proof joined_splits(rows, done + 1)  // So `end` never passes the end of the body.
    end += row.size
    put_offset(edit offsets, end, width)
  }

  out.push(u8(width))
  cursor.put_length_prefixed(edit out, offsets)
  cursor.put_length_prefixed(edit out, body)
}

// Steps over a table. Its offsets are checked later, as they're used.
pub fn read(edit input: Cursor) -> Table {
  claim every rows: List<List<u8>> {
    if (old input.rest).starts_with(encoding(rows)) {
      succeeds and result.holds(rows) and old input.rest == encoding(rows) + input.rest
    }
  }

  width = Width.of(input.u8()) else fail Damaged {}
  offsets = input.length_prefixed()
  if offsets.size < width { fail Damaged {} }
  Table { width, offsets, rows: input.length_prefixed() }
}

pub fn Table.size(self) -> Size { @offsets.size / @width - 1 }

fn Table.offset(self, at: Size) -> Int? {
  bytes = try @offsets.slice(at * @width, (at + 1) * @width)
  Int.of(bytes.load_le64_padded())
}

// Returns none if there's no such row, or if its offsets are impossible.
pub fn Table.row(self, at: Size) -> [u8]? {
  if at >= @size() { return none }
  @rows.slice(try @offset(at), try @offset(at + 1))
}
