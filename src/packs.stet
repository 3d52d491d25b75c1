// The pack file, which holds the recipes and their index. A search decodes only the rows it needs.
//
//   "TRAYS"   and then a byte for the format's version
//   varint    the most differences that the index allows for
//   varint    how many of the instruments are in a recipe
//   table     the instruments' main names, from the commonest to the rarest
//   table     every known name, in order of `Name.key`: its instrument's number, and then that key
//   table     the recipes, sorted by name: the name's size, the name, and then for each item, how
//             far its instrument's number is below the one before, and its quantity
//   table     the index, with a row for the bare tray (see prefix.stet) and then one for each
//             instrument, by number: for each posting, its recipe and its place
//   4 bytes   the CRC-32C of all the above, little-endian
//
// The numbers in a row are varints. A recipe's first item counts down from one above the rarest
// instrument. tables.stet has the layout of a table.
part proofs/packs

import crc
import cursor { Cursor }
import leb128
import ./catalogs { Catalog, KnownName, Recipe, are_names_for, use_count }
import ./fields { Name, Spelling }
import ./prefix { PieceCount, Place, Posting, RecipeId, is_indexed }
import ./tables { Table }
import ./trays { Instrument, Item, Quantity, Tray }

pub const magic = "TRAYS"  // Any file that starts with this is taken for a pack.
const version: u8 = 3
const checksum_size = 4

pub table Unreadable | message: Str {
  not_a_pack         | "it isn't a pack. Make one with `tray pack`"
  other_version      | "another version of tray made it. Make it again with `tray pack`"
  damaged            | "it's damaged. Make it again with `tray pack`"
}

pub type Pack {
  pub readonly limit: Size,
  pub readonly used_count: Size,  // Instruments with higher numbers are in no recipe.
  main_names: Table,
  known: Table,
  recipes: Table,
  index: Table,
}

// What goes in a pack, with each table as its rows.
data Contents {
  limit: Size,
  used_count: Size,
  main_names: List<List<u8>>,
  known: List<List<u8>>,
  recipes: List<List<u8>>,
  index: List<List<u8>>,
}

// Whether the pack gives back these instruments, by number and by main name, and can read any
// other name.
pub spec fn Pack.has_instruments(self, names: [Name]) -> Bool {
  @instrument_count() == names.size
    and (every at, name in names { @instrument_name(at + 1) returns text and text == name.text })
    and (every at, name in names { @find_instrument(name) returns found and found == at + 1 })
    and (every name: Name { @find_instrument(name) returns _ })
    and @known_names() returns known
    and every name in known { name.instrument <= names.size }
}

// Whether the pack lists and finds these names, and no others.
pub spec fn Pack.has_known_names(self, known: [KnownName]) -> Bool {
  @known_names() returns listed and listed == known and every name: Name {
    @find_instrument(name) returns found and is_number_of(found, name, known)
  }
}

pub spec fn Pack.has_recipes(self, recipes: [Recipe]) -> Bool {
  @recipe_count() == recipes.size
    and every id, recipe in recipes { @recipe(id) returns found and found == recipe }
}

pub spec fn Pack.has_index(self, index: [List<Posting>]) -> Bool {
  index.size == @instrument_count() + 1
    and every key, row in index { @postings(key) returns listed and listed == row }
}

pub fn encode(catalog: Catalog, limit: Size) -> List<u8> {
  // Whatever is packed can be opened, and reads back exactly.
  claim open(result) returns pack
    and pack.limit == limit
    and pack.used_count == catalog.used_count()
    and pack.has_instruments(catalog.instruments)
    and pack.has_known_names(catalog.known)
    and pack.has_recipes(catalog.recipes)
    and pack.has_index(index_of(catalog, limit))

  names = catalog.instruments
  index = index_of(catalog, limit)
  contents = Contents {
    limit,
    used_count: catalog.used_count(),
    main_names: names.map(name => copy name.text.bytes),
    known: catalog.known.map(name => encode_known_name(name)),
    recipes: catalog.recipes.map(recipe => encode_recipe(recipe, names.size)),
    index: index.map(postings => encode_postings(postings)),
  }

  file = write(contents)
  proof rows_decode(open(file), contents, catalog, index)
  file
}

pub fn index_of(catalog: Catalog, limit: Size) -> List<List<Posting>> {
  claim prefix.covers(result, catalog.trays(), limit)
  claim prefix.has_only_prefixes(result, catalog.trays(), limit)
  claim result.sum(postings => postings.size) <= catalog.recipes.size * (limit + 1)

  prefix.build_index(catalog.trays(), catalog.instruments.size, limit)
}

// No item that's indexed is in more recipes than one that its recipe leaves out of the index.
pub proof fn rarest_are_indexed(
  catalog: Catalog,
  limit: Size,
  id: RecipeId,
  kept: Item,
  left_out: Item,
) {
  require id < catalog.recipes.size
  require catalog.recipes[id].tray.items.has(kept), catalog.recipes[id].tray.items.has(left_out)
  claim if index_of(catalog, limit) returns index
      and is_indexed(index, id, kept)
      and not is_indexed(index, id, left_out) {
    use_count(catalog.recipes, kept.instrument) <= use_count(catalog.recipes, left_out.instrument)
  }

  items = catalog.recipes[id].tray.items
  if index_of(catalog, limit) returns index
      and items.find(kept) is some(i)
      and items.find(left_out) is some(j) {
    prefix.indexed_if_in_prefix(index, catalog.trays(), limit, id, i)
    prefix.indexed_if_in_prefix(index, catalog.trays(), limit, id, j)
    prove if i < j { kept.instrument > left_out.instrument }
  }
}

spec fn body_bytes(contents: Contents) -> [u8] {
  varint(contents.limit)
    + varint(contents.used_count)
    + tables.encoding(contents.main_names)
    + tables.encoding(contents.known)
    + tables.encoding(contents.recipes)
    + tables.encoding(contents.index)
}

spec fn ends_with_checksum(file: [u8]) -> Bool {
  end = file.size - checksum_size
  end >= 0 and file.load_le32(end) == crc.crc32c(0, file[..end])
}

spec fn is_file_of(file: [u8], contents: Contents) -> Bool {
  ends_with_checksum(file)
    and file[..file.size - checksum_size] == magic.bytes + [version] + body_bytes(contents)
}

fn write(contents: Contents) -> List<u8> {
  claim is_file_of(result, contents)

  var out = copy magic.bytes
  out.push(version)
  put_varint(edit out, contents.limit)
  put_varint(edit out, contents.used_count)
  tables.write(edit out, contents.main_names)
  tables.write(edit out, contents.known)
  tables.write(edit out, contents.recipes)
  tables.write(edit out, contents.index)
  out.put_le32(crc.crc32c(0, out))
  out
}

spec fn varint(number: Int) -> [u8] { leb128.encoding(max(number, 0)) }

fn put_varint(edit out: List<u8>, number: Int) {
  require number >= 0
  claim out == old out + varint(number)

  leb128.put(edit out, u64(number))
}

spec fn known_name_row(name: KnownName) -> [u8] { varint(name.instrument) + name.key.bytes }

fn encode_known_name(name: KnownName) -> List<u8> {
  claim result == known_name_row(name)

  var row = List<u8>()
  put_varint(edit row, name.instrument)
  row.extend(name.key)
  row
}

spec fn items_bytes(items: [Item], previous: Int) -> [u8] {
  claim (result.size == 0) == (items.size == 0)

  item = items.first() else return []
  varint(previous - item.instrument)
    + varint(item.quantity)
    + items_bytes(items[1..], item.instrument)
}

spec fn recipe_row(recipe: Recipe, instrument_count: Int) -> [u8] {
  varint(recipe.name.size)
    + recipe.name.bytes
    + items_bytes(recipe.tray.items, instrument_count + 1)
}

fn encode_recipe(recipe: Recipe, instrument_count: Size) -> List<u8> {
  require every item in recipe.tray.items { item.instrument <= instrument_count }
  claim result == recipe_row(recipe, instrument_count)

  var row = List<u8>(), previous: Int = instrument_count + 1
  cursor.put_length_prefixed(edit row, recipe.name)
  for item in recipe.tray.items {
    put_varint(edit row, previous - item.instrument)
    put_varint(edit row, item.quantity)
    previous = item.instrument
  }

  row
}

spec fn posting_bytes(posting: Posting) -> List<u8> {
  varint(posting.recipe) + varint(posting.place.ahead) + varint(posting.place.rest)
}

spec fn postings_row(postings: [Posting]) -> [u8] { postings.flat_map(posting_bytes) }

fn encode_postings(postings: [Posting]) -> List<u8> {
  claim result == postings_row(postings)

  var row = List<u8>()
  for posting in postings {
    put_varint(edit row, posting.recipe)
    put_varint(edit row, posting.place.ahead)
    put_varint(edit row, posting.place.rest)
  }

  row
}

pub fn open(file: [u8]) -> Pack fails Unreadable {
  claim never panics
  claim terminates
  claim if not ends_with_checksum(file) { fails }
  claim every contents: Contents {
    if is_file_of(file, contents) { succeeds and result.has_contents(contents) }
  }

  if not file.starts_with(magic) { fail :not_a_pack }
  end = file.size - checksum_size
  body = file.slice(magic.size + 1, end) else fail :damaged
  if file[magic.size] != version { fail :other_version }
  if file.load_le32(end) != crc.crc32c(0, file[..end]) { fail :damaged }
  read_body(body) catch _ { fail :damaged }
}

fn read_body(body: [u8]) -> Pack {
  claim every contents: Contents {
    if body == body_bytes(contents) { succeeds and result.has_contents(contents) }
  }

  var input = cursor.new(body)
  limit = input.varint_size()
  used_count = input.varint_size()
  main_names = tables.read(edit input)
  known = tables.read(edit input)
  recipes = tables.read(edit input)
  index = tables.read(edit input)
  if not input.is_at_end() { fail Unreadable.damaged }
  Pack { limit, used_count, main_names, known, recipes, index }
}

pub fn Pack.instrument_count(self) -> Size { @main_names.size() }

pub fn Pack.recipe_count(self) -> Size { @recipes.size() }

pub fn Pack.instrument_name(self, instrument: Instrument) -> Spelling fails Unreadable {
  read_name(@main_names.row(instrument - 1) else fail :damaged)
}

spec fn Pack.lists_known_names(self, known: [KnownName], names: [Name]) -> Bool {
  are_names_for(known, names)
    and @instrument_count() == names.size
    and @known.size() == known.size
    and every rank, name in known {
      @known.row(rank) is some(row) and row == known_name_row(name)
    }
}

// Whether `found` is the instrument that the name stands for, or none if it isn't a known name.
pub spec fn is_number_of(found: Instrument?, name: Name, known: [KnownName]) -> Bool {
  match found {
    some(number) => any listed in known { listed.key == name.key and listed.instrument == number }
    none => every listed in known { listed.key != name.key }
  }
}

// Finds an instrument by any of its names.
pub fn Pack.find_instrument(self, name: Name) -> Instrument? fails Unreadable {
  claim never panics
  claim terminates
  claim if succeeds and result is some(found) { found <= @instrument_count() }
  claim every known: List<KnownName>, names: List<Name> {
    if @lists_known_names(known, names) { succeeds and is_number_of(result, name, known) }
  }

  var low: Size = 0, high = @known.size()
  while low < high {
    invariant every known: List<KnownName>, names: List<Name> {
      if @lists_known_names(known, names) {
        every rank, listed in known { listed.key != name.key or low <= rank < high }
      }
    }

    middle = (low + high) / 2
    (instrument, key) = split_known_name(@known.row(middle) else fail :damaged)
    if instrument > @instrument_count() { fail :damaged }
    if key == name.key.bytes { return instrument }
    if key.less(name.key) { low = middle + 1 } else { high = middle }
  }

  none
}

pub fn Pack.known_names(self) -> List<KnownName> fails Unreadable {
  claim every known: List<KnownName>, names: List<Name> {
    if @lists_known_names(known, names) { succeeds and result == known }
  }

  var found = List<KnownName>()
  for at in 0..@known.size() {
    found.push(decode_known_name(@known.row(at) else fail :damaged))
  }

  found
}

fn decode_known_name(bytes: [u8]) -> KnownName fails Unreadable {
  claim every name: KnownName {
    if bytes == known_name_row(name) { succeeds and result == name }
  }

  (instrument, key) = split_known_name(bytes)
  KnownName { key: key.utf8() else fail :damaged, instrument }
}

// The key is left as bytes. A lookup only compares it, and needn't check it as UTF-8 or copy it.
fn split_known_name(bytes: [u8]) -> (Instrument, [u8]) fails Unreadable {
  claim every name: KnownName {
    if bytes == known_name_row(name) {
      succeeds and result.0 == name.instrument and result.1 == name.key.bytes
    }
  }

  var row = cursor.new(bytes)
  instrument = Instrument.of(read_varint(edit row)) else fail :damaged
  (instrument, row.rest)
}

pub fn Pack.recipe(self, id: RecipeId) -> Recipe fails Unreadable {
  decode_recipe(@recipes.row(id) else fail :damaged, @instrument_count())
}

spec fn is_recipe_row(bytes: [u8], recipe: Recipe, instrument_count: Int) -> Bool {
  bytes == recipe_row(recipe, instrument_count)
    and every item in recipe.tray.items { item.instrument <= instrument_count }
}

fn decode_recipe(bytes: [u8], instrument_count: Size) -> Recipe fails Unreadable {
  claim never panics
  claim terminates
  claim every recipe: Recipe {
    if is_recipe_row(bytes, recipe, instrument_count) { succeeds and result == recipe }
  }

  var row = cursor.new(bytes)
  name = read_name(row.length_prefixed() catch _ { fail :damaged })
  var items = List<Item>(), previous: Int = instrument_count + 1
  while not row.is_at_end() {
    invariant every recipe: Recipe {
      if is_recipe_row(bytes, recipe, instrument_count) {
        name == recipe.name
          and items.is_prefix_of(recipe.tray.items)
          and row.rest == items_bytes(recipe.tray.items[items.size..], previous)
      }
    }

    invariant previous
      == if items.last() is some(item) { item.instrument } else { instrument_count + 1 }

    gap = read_varint(edit row)
    if not (1 <= gap < previous) { fail :damaged }
    quantity = Quantity.of(read_varint(edit row)) else fail :damaged
    previous -= gap
    items.push(Item { instrument: previous, quantity })
  }

  Recipe { name, tray: Tray { items } }
}

// What's on the bench and in no recipe has a number above all of the pack's, and no postings.
pub fn Pack.postings(self, key: prefix.Key) -> List<Posting> fails Unreadable {
  if key > @instrument_count() { return [] }
  decode_postings(@index.row(key) else fail :damaged)
}

fn decode_postings(bytes: [u8]) -> List<Posting> fails Unreadable {
  claim never panics
  claim terminates
  claim every postings: List<Posting> {
    if bytes == postings_row(postings) { succeeds and result == postings }
  }

  var row = cursor.new(bytes), found = List<Posting>()
  while not row.is_at_end() {
    invariant every postings: List<Posting> {
      if bytes == postings_row(postings) {
        found.is_prefix_of(postings) and row.rest == postings_row(postings[found.size..])
      }
    }

    found.push(read_posting(edit row))
  }

  found
}

fn read_posting(edit row: Cursor) -> Posting fails Unreadable {
  claim every posting: Posting {
    if (old row.rest).starts_with(posting_bytes(posting)) {
      succeeds and result == posting and old row.rest == posting_bytes(posting) + row.rest
    }
  }

  recipe = RecipeId.of(read_varint(edit row)) else fail :damaged
  ahead = Size.of(read_varint(edit row)) else fail :damaged
  rest = PieceCount.of(read_varint(edit row)) else fail :damaged
  Posting { recipe, place: Place { ahead, rest } }
}

fn read_varint(edit row: Cursor) -> Int fails Unreadable {
  claim every number: Int {
    if number >= 0 and (old row.rest).starts_with(varint(number)) {
      succeeds and result == number and old row.rest == varint(number) + row.rest
    }
  }

  number = row.varint() catch _ { fail :damaged }
  Int.of(number) else fail :damaged
}

fn read_name(bytes: [u8]) -> Spelling fails Unreadable {
  claim every name: Spelling {
    if bytes == name.bytes { succeeds and result == name }
  }

  text = bytes.utf8() else fail :damaged
  Spelling.of(text) else fail :damaged
}
