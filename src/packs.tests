import ./aliases
import ./piles { Limit, Pile, csv_of }
import ./registers { Register }

fn other_names(pile: Pile) -> Register {
  aliases.parse("name,instrument\n" + pile.map(piece => "Part {piece},Tool {piece}\n").join(""))
}

fn sample() -> List<u8> {
  encode(catalogs.parse(csv_of([[1, 2, 2], [1], [3, 4, 5, 1]]), other_names([1, 6])), 2)
}

test "the format, worked by hand" {
  file = encode(catalogs.parse("recipe,instrument,quantity\nR,B,2\nR,A,3\n"), 1)
  expect file[..file.size - checksum_size] == concat([
    magic,
    [version, 1, 2],
    [1, 3, 0, 1, 2, 2, 'A', 'B'],
    [1, 3, 0, 2, 4, 4, 1, 'a', 2, 'b'],
    [1, 2, 0, 6, 6, 1, 'R', 1, 2, 1, 3],
    [1, 4, 0, 0, 0, 3, 3, 0, 0, 5],  // Only B is indexed, since two pieces are ahead of A.
  ])
}

test "the format with other names, and an instrument in no recipe, worked by hand" {
  names = aliases.parse("name,instrument\nA,B\nD,C\n")
  file = encode(catalogs.parse("recipe,instrument,quantity\nR,A,3\n", names), 1)
  expect file[..file.size - checksum_size] == concat([
    magic,
    [version, 1, 1],
    [1, 3, 0, 1, 2, 2, 'B', 'C'],
    [1, 5, 0, 2, 4, 6, 8, 8, 1, 'a', 1, 'b', 2, 'c', 2, 'd'],
    [1, 2, 0, 4, 4, 1, 'R', 2, 3],
    [1, 4, 0, 0, 3, 3, 3, 0, 0, 3],
  ])
}

fn expect_round_trip(catalog: Catalog, limit: Size) {
  file = encode(catalog, limit)
  pack = open(file)
  expect pack.limit == limit and pack.recipe_count() == catalog.recipes.size
  expect pack.used_count == catalog.used_count()
  for id, recipe in catalog.recipes { expect pack.recipe(id) == recipe }
  expect pack.known_names() == catalog.known
  for name in catalog.known {
    expect pack.find_instrument(fields.parse_name(name.key)) == name.instrument
  }

  for at, name in catalog.instruments {
    expect pack.instrument_name(at + 1) == name.text
    expect pack.find_instrument(name) == at + 1
    expect pack.find_instrument(fields.parse_name("{name.text}z")) is none
  }

  contents = catalog.recipes.map(recipe => recipe.tray)
  index = prefix.build_index(contents, catalog.instruments.size, limit)
  for key, postings in index { expect pack.postings(key) == postings }
  expect pack.postings(index.size) == []
}

test "a pack gives back its names, recipes and index" (
  recipes: List<Pile>,
  renamed: Pile,
  limit: Size,
) {
  expect_round_trip(catalogs.parse(csv_of(recipes), other_names(renamed)), limit)
}

// `encode`'s claim covers the packs that it returns. This shows that it returns one at the
// extremes.
test "a pack gives back long names, hundreds of instruments and the largest numbers" {
  var text = "recipe,instrument,quantity\n"
  for at in 0..300 {
    name = "{"\u{9397}".repeat(at)} P\u{e9}an {at}"
    text.add("All,{name},{trays.max_quantity}\n{name},{name},{1 << (at % 32)}\n{name},Tray,1\n")
  }

  expect_round_trip(catalogs.parse(text), each(0, 128, Size.largest()))
}

test "a recipe is indexed under its rarest instruments, and no others" (
  drawn: List<Pile>,
  limit: Limit,
) {
  recipes = drawn.filter(pile => pile.size > 0)
  file = encode(catalogs.parse(csv_of(recipes)), limit)
  pack = open(file)
  for id, pile in recipes {
    rarest_first = pile.sorted_by(piece => (recipes.count(other => other.has(piece)), -piece))
    for piece in Set.of(pile) {
      number = pack.find_instrument(fields.parse_name("Tool {piece}")) else panic("it was packed")
      expect pack.postings(number).count(posting => posting.recipe == id)
        == Int(rarest_first.first_items(limit + 1).has(piece))
    }
  }
}

test "a pack that's cut short, or has any bit flipped, is refused" {
  var file = sample()
  for at in 0..file.size {
    expect open(file[..at]) fails _
    for bit in 0..8 {
      file[at] ^= u8(1) << bit
      expect open(file) fails _
      file[at] ^= u8(1) << bit
    }
  }
}

test "a refusal says why" {
  expect open("recipe,instrument,quantity\n") fails :not_a_pack
  expect open(each("TRAYS\u{1}....", "TRAYS\u{2}....", "TRAYS\u{4}....")) fails :other_version
  expect open(sample() + [0]) fails :damaged
}

fn read_everything(file: [u8]) {
  pack = open(file)
  _ = pack.known_names()
  for id in 0..pack.recipe_count() { _ = pack.recipe(id) }
  for key in 0..=pack.instrument_count() { _ = pack.postings(key) }
  for instrument in 1..=pack.instrument_count() {
    _ = pack.find_instrument(fields.parse_name(pack.instrument_name(instrument)))
  }
}

test "wrong bytes behind a correct checksum cause no panic" {
  original = sample()
  for at in magic.size + 1..original.size - checksum_size {
    for byte in [u8(0), 1, 7, 0x7f, 0x80, 0xff] {
      var file = copy original[..original.size - checksum_size]
      file[at] = byte
      file.put_le32(crc.crc32c(0, file))
      read_everything(file) catch Unreadable(reason) { expect reason == :damaged }
    }
  }
}
