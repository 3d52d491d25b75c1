const header = "name,instrument\n"

// Returns the main name that each key stands for.
fn meanings(text: Str) -> Map<Text, Text> {
  register = parse(text)
  Map.of_pairs(register.by_key.map((key, at) => (key, "{register.names[at].text}")))
}

test "both cells stand for the instrument, as it's first spelled in its own column" {
  text = "\u{feff}Instrument,Note, NAME \r\n,,\r\nBone  saw,x,BONE SAW\r\n\r\nbone saw,,40117\r\n"
  expect meanings(text) == Map.of_pairs([("bone saw", "Bone saw"), ("40117", "Bone saw")])
}

test "a header alone is fine" { expect meanings(header).is_empty() }

test "a mistake is reported by its line" {
  expect parse("") fails BadLine { line: 1, problem: :missing_column("name") }
  expect parse("name\n") fails BadLine { line: 1, problem: :missing_column("instrument") }
  expect parse("Name,{header}") fails BadLine { line: 1, problem: :bad_csv(:duplicate_column) }
  expect parse("{header}Snap\n") fails BadLine { line: 2, problem: :bad_csv(:wrong_cell_count) }
  expect parse("{header}\n{each("Snap,", ",Snap")}") fails BadLine { line: 3, problem: :blank_name }
  expect parse("{header}Snap\u{7},Clamp") fails BadLine { line: 2, problem: :control_character }
  expect parse("{header}\"Snap,Clamp\nA\",Saw") fails BadLine { line: 2, problem: :spans_lines }
  expect parse(concat([header, [0xe9]])) fails BadLine { line: 2, problem: :not_utf8 }
}

test "a clash names the name, whichever way round a chain is" {
  rows = each(
    "Snap,Clamp\nSnap,Saw",
    "Hemostat,Snap\nSnap,Clamp",
    "Snap,Clamp\nHemostat,Snap",
    "Snap,Clamp\nSnap,Snap",
    "Snap,Clamp\nClamp,Snap",
  )
  expect parse(header + rows) fails BadLine { line: 3, problem: :two_meanings("Snap") }
}

// With so few names, rows often repeat or clash.
type Word = snap | clamp | saw | probe | hook
data Row { other: Word, main: Word, is_upper: Bool }

fn Row.clashes_with(self, earlier: Row) -> Bool {
  @main != earlier.main
    and [@other, @main].any(word => word == earlier.other or word == earlier.main)
}

test "a file is refused at its first clash, or else keeps every row" (rows: List<Row>) {
  var text: Text = header, expected = Map<Text, Text>()
  for at, row in rows {
    line = "{row.other.name},{row.main.name}\n"
    text.add(if row.is_upper { line.upper_ascii() } else { line })
    if rows[..at].any(earlier => row.clashes_with(earlier)) {
      expect parse(text + "snap,saw\n") fails BadLine { line: at + 2, problem: :two_meanings(_) }
      return
    }

    spelling = if row.is_upper { row.main.name.upper_ascii() } else { row.main.name }
    first_spelling = expected.get_or_insert(row.main.name, spelling)
    expected[row.other.name] = first_spelling
    expect meanings(text) == expected
  }
}
