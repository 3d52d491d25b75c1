// Reads the names file, each of whose rows gives an instrument's main name and another name for it.
import csv
import ./fields { BadLine }
import ./sheets
import ./registers { Register }

fn read_rows(text: Str) -> Register {
  claim if succeeds { sheets.has_one_line_cells(csv.without_bom(text, true)) }

  var instruments = Register()
  sheets.each_row(text, ["name", "instrument"], ([other, main]) => {
    instruments.add_other_name(fields.parse_name(other), fields.parse_name(main))
  })

  instruments
}

pub fn parse(input: [u8]) -> Register fails BadLine { read_rows(fields.decode_text(input)) }
