// The pack file, which holds the recipes and their index. A search decodes only the rows it needs.
//
//   "TRAYS"   and then a byte for the format's version
//   varint    the most differences that the index allows for
//   table     the instruments' names, from the commonest to the rarest
//   table     the instruments again, sorted by their names' keys: a number, and then the key
//   table     the recipes, sorted by name: the name's size, the name, and then for each item, how
//             far its instrument's number is below the one before, and its quantity
//   table     the index, with a row for each key: for each posting, its recipe and its place
//   4 bytes   the CRC-32C of all the above, little-endian
//
// The numbers in a row are varints. A recipe's first item counts down from one above the rarest
// instrument. tables.stet has the layout of a table.
import crc
import cursor { Cursor }
import leb128
import ./catalogs { Catalog, Recipe }
import ./fields { Name, Spelling }
import ./prefix { Key, PieceCount, Place, Posting, RecipeId }
import ./tables { Table }
import ./trays { Instrument, Item, Quantity, Tray }

const magic = "TRAYS"
const version: u8 = 1
const checksum_size = 4

pub table Unreadable | message: Str {
  not_a_pack         | "it isn't a pack. Make one with `tray pack`"
  other_version      | "another version of tray made it. Make it again with `tray pack`"
  damaged            | "it's damaged. Make it again with `tray pack`"
}

pub type Pack {
  pub readonly limit: Size,
  names: Table,
  numbers: Table,
  recipes: Table,
  index: Table,
}

// What goes in a pack, with each table as its rows.
data Contents {
  limit: Size,
  names: List<List<u8>>,
  numbers: List<List<u8>>,
  recipes: List<List<u8>>,
  index: List<List<u8>>,
}

pub fn encode(catalog: Catalog, limit: Size) -> List<u8> { write(contents_of(catalog, limit)) }

fn contents_of(catalog: Catalog, limit: Size) -> Contents {
  names = catalog.instruments
  Contents {
    limit,
    names: names.map(name => copy name.text.bytes),
    numbers: key_order(names).map(at => encode_number(at + 1, names[at])),
    recipes: catalog.recipes.map(recipe => encode_recipe(recipe, names.size)),
    index: index_of(catalog, limit).map(postings => encode_postings(postings)),
  }
}

fn key_order(names: [Name]) -> List<Size> {
  List.filled_by(names.size, at => Size(at)).sorted_by(at => names[at].key[..])
}

fn index_of(catalog: Catalog, limit: Size) -> List<List<Posting>> {
  prefix.build_index(catalog.recipes.map(recipe => recipe.tray), catalog.instruments.size, limit)
}

fn write(contents: Contents) -> List<u8> {
  var out = copy magic.bytes
  out.push(version)
  put_number(edit out, contents.limit)
  tables.write(edit out, contents.names)
  tables.write(edit out, contents.numbers)
  tables.write(edit out, contents.recipes)
  tables.write(edit out, contents.index)
  out.put_le32(crc.crc32c(0, out))
  out
}

fn put_number(edit out: List<u8>, number: Int) {
  require number >= 0

  leb128.put(edit out, u64(number))
}

fn encode_number(instrument: Instrument, name: Name) -> List<u8> {
  var row = List<u8>()
  put_number(edit row, instrument)
  row.extend(name.key)
  row
}

fn encode_recipe(recipe: Recipe, instrument_count: Size) -> List<u8> {
  require every item in recipe.tray.items { item.instrument <= instrument_count }

  var row = List<u8>(), previous: Int = instrument_count + 1
  cursor.put_length_prefixed(edit row, recipe.name)
  for item in recipe.tray.items {
    put_number(edit row, previous - item.instrument)
    put_number(edit row, item.quantity)
    previous = item.instrument
  }

  row
}

fn encode_postings(postings: [Posting]) -> List<u8> {
  var row = List<u8>()
  for posting in postings {
    put_number(edit row, posting.recipe)
    put_number(edit row, posting.place.ahead)
    put_number(edit row, posting.place.rest)
  }

  row
}

pub fn open(file: [u8]) -> Pack fails Unreadable {
  if not file.starts_with(magic) { fail :not_a_pack }
  end = file.size - checksum_size
  body = file.slice(magic.size + 1, end) else fail :damaged
  if file[magic.size] != version { fail :other_version }
  if file.load_le32(end) != crc.crc32c(0, file[..end]) { fail :damaged }
  read_body(body) catch _ { fail :damaged }
}

fn read_body(body: [u8]) -> Pack {
  var input = cursor.new(body)
  limit = input.varint_size()
  names = tables.read(edit input)
  numbers = tables.read(edit input)
  recipes = tables.read(edit input)
  index = tables.read(edit input)
  if not input.is_at_end() { fail Unreadable.damaged }
  Pack { limit, names, numbers, recipes, index }
}

pub fn Pack.instrument_count(self) -> Size { @names.size() }

pub fn Pack.recipe_count(self) -> Size { @recipes.size() }

pub fn Pack.instrument_name(self, instrument: Instrument) -> Text fails Unreadable {
  read_name(@names.row(instrument - 1) else fail :damaged)
}

// Returns none if no recipe has an instrument of that name.
pub fn Pack.find_instrument(self, name: Name) -> Instrument? fails Unreadable {
  var low: Size = 0, high = @numbers.size()
  while low < high {
    middle = (low + high) / 2
    var row = open_row(@numbers, middle)
    number = read_number(edit row)
    if not (1 <= number <= @instrument_count()) { fail :damaged }
    if row.rest == name.key.bytes { return number }
    if row.rest.less(name.key) { low = middle + 1 } else { high = middle }
  }

  none
}

pub fn Pack.recipe(self, id: RecipeId) -> Recipe fails Unreadable {
  var row = open_row(@recipes, id)
  name = read_name(row.length_prefixed() catch _ { fail :damaged })
  var items = List<Item>(), previous: Int = @instrument_count() + 1
  while not row.is_at_end() {
    gap = read_number(edit row)
    if not (1 <= gap < previous) { fail :damaged }
    quantity = Quantity.of(read_number(edit row)) else fail :damaged
    previous -= gap
    items.push(Item { instrument: previous, quantity })
  }

  Recipe { name, tray: Tray { items } }
}

// An instrument that's in no recipe has a number above all of the pack's, and no postings.
pub fn Pack.postings(self, key: Key) -> List<Posting> fails Unreadable {
  if key > @instrument_count() { return [] }
  var row = open_row(@index, key), found = List<Posting>()
  while not row.is_at_end() {
    recipe = RecipeId.of(read_number(edit row)) else fail :damaged
    ahead = Size.of(read_number(edit row)) else fail :damaged
    rest = PieceCount.of(read_number(edit row)) else fail :damaged
    found.push(Posting { recipe, place: Place { ahead, rest } })
  }

  found
}

fn open_row(rows: Table, at: Size) -> Cursor fails Unreadable {
  cursor.new(rows.row(at) else fail :damaged)
}

fn read_number(edit row: Cursor) -> Int fails Unreadable {
  number = row.varint() catch _ { fail :damaged }
  Int.of(number) else fail :damaged
}

fn read_name(bytes: [u8]) -> Spelling fails Unreadable {
  claim every name: Spelling {
    if bytes == name.bytes { succeeds and result == name }
  }

  text = bytes.utf8() else fail :damaged
  Spelling.of(text) else fail :damaged
}
