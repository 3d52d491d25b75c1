import ./aliases
import ./benches
import ./catalogs
import ./report
import ./search

// Returns the lines that are printed under the opening line for an unknown name.
fn hints_for(typed: Str, in_recipes: [Text], name_rows: [Text] = []) -> List<Text> {
  recipes = "recipe,instrument,quantity\n" + in_recipes.map(name => "Set,{name},1\n").join("")
  names = aliases.parse("name,instrument\n" + name_rows.join("\n"))
  file = packs.encode(catalogs.parse(recipes, names), 0)
  pack = packs.open(file)
  bench = benches.parse(pack, typed)
  printed = report.write(pack, bench, 0, search.find(pack, bench.tray, 0))
  printed.cut_text("\n\n").0
    .lines()
    .filter_map(line => line.strip_prefix("  "))
    .map(line => "{line}")
}

test "a name of five characters is allowed two edits, whatever its quantity or its size in bytes" {
  expect hints_for("Clxmx", ["Clamp"]) == ["Did you mean: Clamp"]
  expect hints_for(each("Clmx", "12 x Clmx", "Cle\u{301}\u{200b}m", "Cxxmx"), ["Clamp"]) == []
}

test "an instrument that's only in the names file can be a hint, but gets none" {
  expect hints_for("40118", ["Bone saws"], ["40117,Bone saw"]) == ["Did you mean: Bone saw"]
  expect hints_for(each("40117", "Bone saw"), ["Bone saws"], ["40117,Bone saw"]) == []
}

test "five hints are all printed, and the rest are counted" {
  count = each(5, 6, 1005)
  names =
    List.filled_by(count, at => "Tool {Char.of(u32(0x4e00 + at)) else panic("it's a letter")}")
  rest: List<Text> = match count {
    5 => []
    6 => ["and 1 more"]
    else => ["and 1,000 more"]
  }

  expect hints_for("Tool x", names.reversed())
    == names[..5].map(name => "Did you mean: {name}") + rest
}

// The letters are in order. Each has two ways to be typed.
table Letter | ways: [Str; 2] {
  a          | ["a", "A\u{200b}"]
  e          | ["e", "E"]
  dotted_q   | ["q\u{307}", "Q\u{307}"]
  accented_e | ["\u{e9}", "E\u{301}"]
}

// The names are the unknown one with a slip or three, so that they're often close and often tie.
type Slip = add(u8, Letter) | drop(u8) | change(u8, Letter)
type Slips = List<Slip> where it.size <= 3
type Letters = List<Letter> where 1 <= it.size <= 7
data Drawn { main: Slips, other: Slips, is_in_recipe: Bool }

fn slipped(take letters: List<Letter>, slips: [Slip]) -> List<Letter> {
  for slip in slips {
    match slip {
      :add(at, letter) => letters.insert(Int(at) % (letters.size + 1), letter)
      :drop(at) => if letters.size > 1 { _ = letters.remove(Int(at) % letters.size) }
      :change(at, letter) => letters[Int(at) % letters.size] = letter
    }
  }

  letters
}

fn written(letters: [Letter], way: Int) -> Text { letters.map(letter => letter.ways[way]).join("") }

// Wagner and Fischer's table, a row at a time.
fn plain_distance(a: [Letter], b: [Letter]) -> Int {
  var above = List.filled_by(b.size + 1, at => at)
  for i, x in a {
    var row: List<Int> = [i + 1]
    for j, y in b {
      row.push(min(min(row[j], above[j + 1]) + 1, above[j] + Int(x != y)))
    }

    above = row
  }

  above[b.size]
}

test "the hints are those of a plain search" (typed: Letters, drawn: List<Drawn>, is_upper: Bool) {
  var main_names = Map<List<Letter>, List<Letter>>()
  var in_recipes: List<Text> = ["Unrelated"], name_rows = List<Text>()
  for instrument in drawn {
    main = slipped(typed, instrument.main)
    other = slipped(typed, instrument.other)
    if [main, other].any(name => name == typed or main_names.has(name)) { continue }
    main_names[main] = main
    main_names[other] = main
    name_rows.push("{written(other, 1)},{written(main, 0)}")
    if instrument.is_in_recipe { in_recipes.push(written(other, 0)) }
  }

  fewest = main_names.keys().map(name => plain_distance(typed, name)).min() else 0
  allowed = if typed.size < 5 { 1 } else { 2 }
  meant = main_names.filter_map((name, main) => {
    if fewest <= allowed and plain_distance(typed, name) == fewest {
      written(main, 0)
    } else {
      none
    }
  })

  all = Set.of(meant).keys().sorted()
  var expected = all.first_items(5).map(name => "Did you mean: {name}")
  if all.size > 5 { expected.push("and {all.size - 5} more") }
  expect hints_for("3 x {written(typed, Int(is_upper))}", in_recipes, name_rows) == expected
}

table Number | typed: Str   | quantity: Int? {
  two        | "2"          | 2
  padded     | "010"        | 10
  largest    | "4294967295" | 4_294_967_295
  zero       | "0"          | none
  too_large  | "4294967296" | none
  signed     | "+2"         | none
}

table Stem | text: Str {
  pad      | "Pad"
  pads     | "Pads"
  hook     | "Skin hook"
  code     | "40117"
}

// Known and unknown names have the same few parts, so one is often another with a number added.
data Phrase { before: Number?, after: Number? }
data Row { main: Phrase, other: Phrase, main_stem: Stem, is_in_recipe: Bool }

fn Phrase.around(self, name: Str) -> Text {
  [@before?.typed, name, @after?.typed].filter_map(part => part).join(" ")
}

test "a count that's typed beside a known name is in the last hint, with the main name" (
  stem: Stem,
  typed: Phrase,
  rows: List<Row>,
) {
  var main_names = Map<Text, Text>()
  var in_recipes: List<Text> = ["Unrelated"], name_rows = List<Text>()
  line = typed.around(stem.text)
  for row in rows {
    main = row.main.around(row.main_stem.text)
    other = row.other.around(stem.text)
    if [main, other].any(name => name == line or main_names.has(name)) { continue }
    main_names[main] = main
    main_names[other] = main
    name_rows.push("{other},{main}")
    if row.is_in_recipe { in_recipes.push(other) }
  }

  var in_front = List<Text>(), behind = List<Text>()
  counts = Number.all.map(number => (number.typed, number.quantity)) + [("40117", 40_117)]
  for name, main in main_names {
    for (number, valid) in counts {
      quantity = valid else continue
      hint = "For a quantity, write: {quantity} x {main}"
      if line == "{number} {name}" { in_front.push(hint) }
      if line == "{name} {number}" { behind.push(hint) }
    }
  }

  printed = hints_for(line.upper_ascii().replace(" ", " \t"), in_recipes, name_rows)
  spellings = printed.filter(hint => not hint.starts_with("For a quantity"))
  expect printed == spellings + (in_front + behind).first_items(1)
}
