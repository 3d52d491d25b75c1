part of tables

proof fn joined_splits(rows: [List<u8>], at: Int) {
  require 0 <= at <= rows.size
  claim joined(rows) == joined(rows[..at]) + joined(rows[at..])
}

proof fn offset_is_in_place(rows: [List<u8>], width: Int, at: Int) {
  require width >= 0, 0 <= at <= rows.size
  decreases rows.size
  claim offsets_of(rows, width)[at * width..(at + 1) * width]
    == offset_bytes(joined(rows[..at]).size, width)

  if at < rows.size { offset_is_in_place(rows[..rows.size - 1], width, at) }
}

spec fn Table.is_laid_out_for(self, rows: [List<u8>]) -> Bool {
  @rows == joined(rows)
    and @width == bytes_needed(@rows.size)
    and @offsets == offsets_of(rows, @width)
}

proof fn offset_reads_back(stored: Table, rows: [List<u8>], at: Size) {
  require stored.is_laid_out_for(rows), at <= rows.size
  claim stored.offset(at) is some(offset) and offset == joined(rows[..at]).size

  offset_is_in_place(rows, stored.width, at)
  joined_splits(rows, at)
}

proof fn rows_read_back(stored: Table, rows: [List<u8>]) {
  about stored.holds(rows)
  claim if stored.is_laid_out_for(rows) { stored.holds(rows) }

  if stored.is_laid_out_for(rows) {
    prove every at, row in rows { stored.row(at) is some(found) and found == row } by {
      // A row lies between its own offset and the next one.
      offset_reads_back(stored, rows, at)
      offset_reads_back(stored, rows, at + 1)
    }
  }
}
