import ./aliases
import ./piles { tray_of }

const header = "recipe,instrument,quantity\n"

test "rarity goes by how many recipes use an instrument, and not by its quantity" {
  catalog = parse("{header}B,Saw,3\nB,Clamp,1\nA,Clamp,1\nA,Probe,1\n")
  expect catalog.instruments.map(name => name.text) == ["Clamp", "Probe", "Saw"]
  expect catalog.recipes == [
    Recipe { name: "A", tray: tray_of([2, 1]) },
    Recipe { name: "B", tray: tray_of([3, 3, 3, 1]) },
  ]
}

test "equally rare instruments go by name, whatever their case and the order of the rows" {
  catalog = parse("{header}A,Saw,1\nA,probe,1\nA,Clamp,1\n")
  expect catalog.instruments.map(name => name.text) == ["Clamp", "probe", "Saw"]
}

test "rows for the same recipe and instrument add up, wherever they are" {
  catalog = parse("{header}Minor,Clamp,1\nOther,Clamp,1\n MINOR ,clamp,2\n")
  expect catalog.recipes[0] == Recipe { name: "Minor", tray: tray_of([1, 1, 1]) }
  expect catalog.recipes.size == 2 and catalog.instruments.size == 1
}

const names = "name,instrument\nAwl,Saw\nRasp,Saw\nSnap,Clamp\n40117,Bone file\n"

test "an instrument's names add up, within the limit" {
  catalog = parse("{header}A,awl,1\nA,SAW,2\nA,Rasp,1\n", aliases.parse(names))
  expect catalog.recipes == [Recipe { name: "A", tray: tray_of([1, 1, 1, 1]) }]
  expect parse("{header}A,Saw,4294967295\nA,Awl,1", aliases.parse(names)) fails BadLine {
    line: 3,
    problem: :too_many,
  }
}

test "rarity goes by all of an instrument's names, and ties by its main name" {
  rows = "A,Awl,1\nB,Rasp,1\nA,Probe,1\nB,Probe,1\nA,Snap,1\nA,clamp,1\nB,Hook,1\n"
  catalog = parse(header + rows, aliases.parse(names))
  expect catalog.instruments.map(name => name.text)
    == ["Probe", "Saw", "Clamp", "Hook", "Bone file"]
  expect catalog.used_count() == 4
}

test "a spreadsheet's export is read" {
  catalog =
    parse("\u{feff}Quantity,Note,Instrument,Recipe\r\n,,,\r\n2,new,\"Mayo, 6\"\"\",Minor\r\n")
  expect catalog.instruments.map(name => name.text) == [`Mayo, 6"`]
  expect catalog.recipes == [Recipe { name: "Minor", tray: tray_of([1, 1]) }]
}

test "a blank row is ignored, wherever it is and however many cells it has" {
  blank = each("", "  ", ",", " ,, ", ",,,,")
  expect parse("{blank}\n{header}{blank}\nA,Saw,1\n{blank}\n") == parse("{header}A,Saw,1\n")
}

test "a column's name may be repeated only if the column is ignored" {
  expect parse("Note,recipe,instrument,quantity,Note\nx,A,Saw,1,y\n") == parse("{header}A,Saw,1\n")
  expect parse("\nrecipe,instrument,quantity,Quantity\nA,Saw,1,2\n") fails BadLine {
    line: 2,
    problem: :bad_csv(:duplicate_column),
  }
}

test "a mistake is reported by its line" {
  expect parse("") fails BadLine { line: 1, problem: :missing_column("recipe") }
  expect parse("recipe,instrument\n") fails BadLine {
    line: 1,
    problem: :missing_column("quantity"),
  }

  expect parse("{header}A,Saw\n") fails BadLine { line: 2, problem: :bad_csv(:wrong_cell_count) }
  expect parse("{header}A,Saw,1,000\n") fails BadLine {
    line: 2,
    problem: :bad_csv(:wrong_cell_count),
  }

  expect parse("{header}A,\"Saw,1\n") fails BadLine { line: 2, problem: :bad_csv(_) }
  expect parse("{header}\n,Saw,1\n") fails BadLine { line: 3, problem: :blank_name }
  expect parse("{header}A,Saw,0\n") fails BadLine { line: 2, problem: :bad_quantity }
  expect parse("{header}A,Saw,4294967295\nA,Saw,1") fails BadLine { line: 3, problem: :too_many }
}

test "a stray quote is reported on its own line, and not at the next quoted cell" {
  expect parse("{header}\nA,\"Saw,1\nA,Probe,1\nA,\"Mayo, curved\",1\n") fails BadLine {
    line: 3,
    problem: :spans_lines,
  }
}

// Each of these makes a cell that holds a line break, whatever the lines after it have.
table Break   | cell: Str {
  ditto_mark  | `"`
  stray_quote | `"Kelly clamp`
  lf          | "\"check\nthe tip\""
  cr          | "\"check\rthe tip\""
  cr_lf       | "\"check\r\nthe tip\""
  only_lf     | "\"\n\""
  only_cr     | "\" \r\""
  unquoted_cr | "check\rthe tip"
}

type Choice = Int where 0 <= it <= 3

// A line of a sheet with four columns. `broken` puts a line break in one of them.
data SheetLine { row: SheetRow, broken: (Choice, Break)?, ends_with_cr_lf: Bool }
type SheetRow = empty | blank | item(recipe: Choice, instrument: Choice, note: Choice)

fn SheetLine.text(self, take cells: List<Text>) -> Text {
  if @broken is some((column, kind)) { cells[column % cells.size] = kind.cell }
  cells.join(",") + if @ends_with_cr_lf { "\r\n" } else { "\n" }
}

fn SheetRow.cells(self) -> List<Text> {
  notes = ["", "inspect", `""""`, `"blade, 6"""`]
  match self {
    :empty => [""]
    :blank => ["", " ", "", ""]
    :item(recipe, instrument, note) => [notes[note], "Set {recipe}", "Tool {instrument}", "1"]
  }
}

// The first line's row is replaced by the header.
fn sheet_of(lines: [SheetLine]) -> Text {
  var text = ""
  for at, line in lines {
    text.add(
      line.text(
        if at == 0 { ["notes", "recipe", "instrument", "quantity"] } else { line.row.cells() }
      )
    )
  }

  text
}

test "every line after the header is blank or counted" (first: SheetLine, rest: List<SheetLine>) {
  catalog = parse(sheet_of(([first] + rest).map(line => SheetLine { ..line, broken: none })))
  var listed = Map<Text, Int>(), counted = Map<Text, Int>()
  for line in rest {
    if line.row is :item(recipe, tool, _) { listed.increment("Set {recipe}: Tool {tool}") }
  }

  for recipe in catalog.recipes {
    for item in recipe.tray.items {
      counted["{recipe.name}: {catalog.instruments[item.instrument - 1].text}"] = item.quantity
    }
  }

  expect counted == listed
}

test "a sheet is refused at its first cell with a line break" (lines: List<SheetLine>) {
  first = lines.find_where(line => line.broken is not none) else return
  _ = parse(sheet_of(lines)) catch mistake {
    expect mistake.line == first + 1
    expect mistake.message().ends_with("Look for a stray quote, or put the cell on one line")
    return
  }

  panic("the sheet was accepted")
}
