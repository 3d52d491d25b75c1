import ./piles { tray_of }

const header = "recipe,instrument,quantity\n"

test "rarity goes by how many recipes use an instrument, and not by its quantity" {
  catalog = parse("{header}B,Saw,3\nB,Clamp,1\nA,Clamp,1\nA,Probe,1\n")
  expect catalog.instruments.map(name => name.text) == ["Clamp", "Probe", "Saw"]
  expect catalog.recipes == [
    Recipe { name: "A", tray: tray_of([2, 1]) },
    Recipe { name: "B", tray: tray_of([3, 3, 3, 1]) },
  ]
}

test "equally rare instruments go by name, whatever their case and the order of the rows" {
  catalog = parse("{header}A,Saw,1\nA,probe,1\nA,Clamp,1\n")
  expect catalog.instruments.map(name => name.text) == ["Clamp", "probe", "Saw"]
}

test "rows for the same recipe and instrument add up, wherever they are" {
  catalog = parse("{header}Minor,Clamp,1\nOther,Clamp,1\n MINOR ,clamp,2\n")
  expect catalog.recipes[0] == Recipe { name: "Minor", tray: tray_of([1, 1, 1]) }
  expect catalog.recipes.size == 2 and catalog.instruments.size == 1
}

test "a spreadsheet's export is read" {
  catalog =
    parse("\u{feff}Quantity,Note,Instrument,Recipe\r\n,,,\r\n2,new,\"Mayo, 6\"\"\",Minor\r\n")
  expect catalog.instruments.map(name => name.text) == [`Mayo, 6"`]
  expect catalog.recipes == [Recipe { name: "Minor", tray: tray_of([1, 1]) }]
}

test "a blank row is ignored, wherever it is and however many cells it has" {
  blank = each("", "  ", ",", " ,, ", ",,,,")
  expect parse("{blank}\n{header}{blank}\nA,Saw,1\n{blank}\n") == parse("{header}A,Saw,1\n")
}

test "a column's name may be repeated only if the column is ignored" {
  expect parse("Note,recipe,instrument,quantity,Note\nx,A,Saw,1,y\n") == parse("{header}A,Saw,1\n")
  expect parse("\nrecipe,instrument,quantity,Quantity\nA,Saw,1,2\n") fails BadLine {
    line: 2,
    problem: :bad_csv(:duplicate_column),
  }
}

test "a mistake is reported by its line" {
  expect parse("") fails BadLine { line: 1, problem: :missing_column("recipe") }
  expect parse("recipe,instrument\n") fails BadLine {
    line: 1,
    problem: :missing_column("quantity"),
  }

  expect parse("{header}A,Saw\n") fails BadLine { line: 2, problem: :bad_csv(:wrong_cell_count) }
  expect parse("{header}A,Saw,1,000\n") fails BadLine {
    line: 2,
    problem: :bad_csv(:wrong_cell_count),
  }

  expect parse("{header}A,\"Saw,1\n") fails BadLine { line: 2, problem: :bad_csv(_) }
  expect parse("{header}\n,Saw,1\n") fails BadLine { line: 3, problem: :blank_name }
  expect parse("{header}A,Saw,0\n") fails BadLine { line: 2, problem: :bad_quantity }
  expect parse("{header}A,Saw,4294967295\nA,Saw,1") fails BadLine { line: 3, problem: :too_many }
}
