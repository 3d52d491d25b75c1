// Reads recipes from CSV, and numbers their instruments by rarity.
import csv
import ./fields { BadLine, Name, Register, Spelling }
import ./trays { Instrument, Item, Quantity, Tray }

pub data Recipe { name: Spelling, tray: Tray }

pub data Catalog {
  instruments: List<Name>,  // From the commonest, which is number 1, to the rarest.
  recipes: List<Recipe>,    // In order of name.
}
  where every recipe in recipes {
    every item in recipe.tray.items { item.instrument <= instruments.size }
  }

pub fn Catalog.trays(self) -> List<Tray> { @recipes.map(recipe => recipe.tray) }

// The rows so far. `contents` has each recipe's quantities, by the positions in the registers.
type Draft {
  recipes: Register = Register(),
  instruments: Register = Register(),
  contents: List<Map<Size, Quantity>> = [],
}

fn Draft.add_row(edit self, recipe: Str, instrument: Str, quantity: Str) {
  at = @recipes.position_of(recipe)
  if at == @contents.size { @contents.push(Map()) }
  position = @instruments.position_of(instrument)
  fields.tally(edit @contents[at], position, fields.parse_quantity(quantity))
}

// An instrument is rarer if fewer recipes use it. Names settle ties, so row order doesn't matter.
fn Draft.commonest_first(self) -> List<Size> {
  names = @instruments.names
  var recipe_counts = List.filled(names.size, 0)
  for totals in @contents {
    for position, _ in totals { recipe_counts[position] += 1 }
  }

  List
    .filled_by(names.size, at => Size(at))
    .sorted_by(at => (-recipe_counts[at], names[at].key[..]))
}

fn Draft.catalog(self) -> Catalog {
  order = @commonest_first()
  var numbers = List.filled(order.size, Instrument(1))
  for rank, position in order { numbers[position] = rank + 1 }

  names = @recipes.names
  by_name = List.filled_by(names.size, at => at).sorted_by(at => names[at].key[..])
  recipes = by_name.map(at => {
    items =
      @contents[at].map((position, quantity) => Item { instrument: numbers[position], quantity })
    Recipe { name: names[at].text, tray: Tray(items) }
  })

  Catalog { instruments: order.map(position => @instruments.names[position]), recipes }
}

// Moves to the next row that isn't blank, and returns false if there's none.
fn next_row(edit reader: csv.Reader) -> Bool {
  while reader.next() {
    if not reader.row.all(cell => cell.is_blank()) { return true }
  }

  false
}

fn find_column(header: [Text], line: Int, name: Str) -> Size {
  at = header.find(name) else fail BadLine { line, problem: :missing_column(name) }
  if header[at + 1..].has(name) { fail BadLine { line, problem: :bad_csv(:duplicate_column) } }
  at
}

// `csv.named_reader` would refuse a short blank row, and two ignored columns of the same name.
fn read_rows(text: Str) -> Draft {
  var reader = csv.reader(text, ','), draft = Draft {}
  header: List<Text> = if next_row(edit reader) {
    reader.row.map(name => name.trim().lower_ascii())
  } else {
    []
  }

  recipe = find_column(header, reader.line, "recipe")
  instrument = find_column(header, reader.line, "instrument")
  quantity = find_column(header, reader.line, "quantity")
  while next_row(edit reader) {
    row = reader.row
    if row.size != header.size {
      fail BadLine { line: reader.line, problem: :bad_csv(:wrong_cell_count) }
    }

    draft.add_row(row[recipe], row[instrument], row[quantity]) catch problem {
      fail BadLine { line: reader.line, problem }
    }
  }

  draft
}

pub fn parse(input: [u8]) -> Catalog fails BadLine {
  draft = read_rows(fields.decode_text(input)) catch csv.ParseError(e) {
    fail BadLine { line: e.line, problem: :bad_csv(e.kind) }
  }

  draft.catalog()
}
