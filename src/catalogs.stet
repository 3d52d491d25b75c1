// Reads recipes from CSV, and numbers their instruments by rarity.
import csv
import ./fields { BadLine, Name, Register }
import ./trays { Instrument, Item, Quantity, Tray }

pub data Recipe { name: Text, tray: Tray }

pub data Catalog {
  instruments: List<Name>,  // From the commonest, which is number 1, to the rarest.
  recipes: List<Recipe>,    // In order of name.
}
  where every recipe in recipes {
    every item in recipe.tray.items { item.instrument <= instruments.size }
  }

// The rows so far. `contents` has each recipe's quantities, by the positions in the registers.
type Draft {
  recipes: Register = Register(),
  instruments: Register = Register(),
  contents: List<Map<Size, Quantity>> = [],
}

fn Draft.add_row(edit self, recipe: Str, instrument: Str, quantity: Str) {
  at = @recipes.position_of(recipe)
  if at == @contents.size { @contents.push(Map()) }
  position = @instruments.position_of(instrument)
  fields.tally(edit @contents[at], position, fields.parse_quantity(quantity))
}

// An instrument is rarer if fewer recipes use it. Names settle ties, so row order doesn't matter.
fn Draft.commonest_first(self) -> List<Size> {
  names = @instruments.names
  var recipe_counts = List.filled(names.size, 0)
  for totals in @contents {
    for position, _ in totals { recipe_counts[position] += 1 }
  }

  List
    .filled_by(names.size, at => Size(at))
    .sorted_by(at => (-recipe_counts[at], names[at].key[..]))
}

fn Draft.catalog(self) -> Catalog {
  order = @commonest_first()
  var numbers = List.filled(order.size, Instrument(1))
  for rank, position in order { numbers[position] = rank + 1 }

  names = @recipes.names
  by_name = List.filled_by(names.size, at => at).sorted_by(at => names[at].key[..])
  recipes = by_name.map(at => {
    items =
      @contents[at].map((position, quantity) => Item { instrument: numbers[position], quantity })
    Recipe { name: names[at].text, tray: Tray(items) }
  })

  Catalog { instruments: order.map(position => @instruments.names[position]), recipes }
}

fn find_column(reader: csv.Reader, name: Str) -> Size {
  reader.names.find(name) else fail BadLine { line: reader.line, problem: :missing_column(name) }
}

fn read_rows(text: Str) -> Draft {
  var reader = csv.named_reader(text, ','), draft = Draft {}
  reader.rename_columns(name => name.trim().lower_ascii())
  recipe = find_column(reader, "recipe")
  instrument = find_column(reader, "instrument")
  quantity = find_column(reader, "quantity")
  while reader.next() {
    row = reader.row
    if row.all(cell => cell.is_blank()) { continue }
    draft.add_row(row[recipe], row[instrument], row[quantity]) catch problem {
      fail BadLine { line: reader.line, problem }
    }
  }

  draft
}

pub fn parse(input: [u8]) -> Catalog fails BadLine {
  draft = read_rows(fields.decode_text(input)) catch csv.ParseError(e) {
    fail BadLine { line: e.line, problem: :bad_csv(e.kind) }
  }

  draft.catalog()
}
