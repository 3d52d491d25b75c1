// Reads a CSV file whose header names its columns, and whose rows take one line each.
import csv
import ./fields { BadLine, Problem }

pub spec fn has_one_line_cells(text: [u8]) -> Bool {
  every row in csv.table_of(text, ',') {
    every cell in row { not cell.has('\n') and not cell.has('\r') }
  }
}

// Whether no cell that the reader has passed in `text` holds a line break.
spec fn is_unbroken_so_far(reader: csv.Reader, text: [u8]) -> Bool {
  reader.separator_byte() == ','
    and not reader.is_exact()
    and if has_one_line_cells(reader.remaining()) { has_one_line_cells(text) }
}

// Like `reader.next`, but refuses a cell that spans lines. CSV allows one, but nothing can tell it
// from two stray quotes with rows between them.
fn next_line(edit reader: csv.Reader) -> Bool {
  claim every text: List<u8> {
    if succeeds and is_unbroken_so_far(old reader, text) {
      is_unbroken_so_far(reader, text) and (result or has_one_line_cells(text))
    }
  }

  has_row = reader.next() catch e {
    // The reader only gets past a row's first line inside a cell, so that's the first mistake.
    problem: Problem = if e.line > reader.line { :spans_lines } else { :bad_csv(e.kind) }
    fail BadLine { line: reader.line, problem }
  }

  if reader.row.any(cell => cell.has('\n') or cell.has('\r')) {
    fail BadLine { line: reader.line, problem: :spans_lines }
  }

  has_row
}

// Moves to the next row that isn't blank, and returns false if there's none.
fn next_row(edit reader: csv.Reader) -> Bool {
  claim every text: List<u8> {
    if succeeds and is_unbroken_so_far(old reader, text) {
      is_unbroken_so_far(reader, text) and (result or has_one_line_cells(text))
    }
  }

  while next_line(edit reader) {
    if not reader.row.all(cell => cell.is_blank()) { return true }
  }

  false
}

fn find_column(header: [Text], line: Int, name: Str) -> Size {
  at = header.find(name) else fail BadLine { line, problem: :missing_column(name) }
  if header[at + 1..].has(name) { fail BadLine { line, problem: :bad_csv(:duplicate_column) } }
  at
}

// Passes on the cells that each row has in these columns, and skips blank rows.
// `csv.named_reader` would refuse a short blank row, and two ignored columns of the same name.
pub fn each_row<n>(text: Str, columns: [Str; n], add: fn([Str; n]) fails Problem) {
  // No row can be hidden inside another's cell, even in the header or a blank row.
  claim if succeeds { has_one_line_cells(csv.without_bom(text, true)) }

  var reader = csv.reader(text, ',')
  header: List<Text> = if next_row(edit reader) {
    reader.row.map(name => name.trim().lower_ascii())
  } else {
    []
  }

  positions = columns.map(name => find_column(header, reader.line, name))
  while next_row(edit reader) {
    row = reader.row
    if row.size != header.size {
      fail BadLine { line: reader.line, problem: :bad_csv(:wrong_cell_count) }
    }

    var cells = columns
    for column, at in positions { cells[column] = row[at] }

    add(cells) catch problem { fail BadLine { line: reader.line, problem } }
  }
}
