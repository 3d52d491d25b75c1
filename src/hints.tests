import ./report
import ./search
import ./setups { names_header, with_bench }

fn opening_lines(typed: Str, in_recipes: [Text], name_rows: [Text]) -> List<Text> {
  recipes = "recipe,instrument,quantity\n" + in_recipes.map(name => "Set,{name},1\n").join("")
  printed = with_bench(recipes, names_header + name_rows.join("\n"), 0, typed, (pack, bench) => {
    report.write(pack, bench, 0, search.find(pack, bench.tray, 0))
  })

  printed.cut_text("\n\n").0.lines().map(line => "{line}")
}

// Returns the lines that are printed under the opening lines for unknown names.
fn hints_for(typed: Str, in_recipes: [Text], name_rows: [Text] = []) -> List<Text> {
  opening_lines(typed, in_recipes, name_rows)
    .filter_map(line => line.strip_prefix("  "))
    .map(line => "{line}")
}

test "a name of five characters is allowed two edits, whatever its quantity or its size in bytes" {
  expect hints_for("Clxmx", ["Clamp"]) == ["Did you mean: Clamp"]
  expect hints_for(each("Clmx", "12 x Clmx", "Cle\u{301}\u{200b}m", "Cxxmx"), ["Clamp"]) == []
}

test "an instrument that's only in the names file can be a hint, but gets none" {
  expect hints_for("40118", ["Bone saws"], ["40117,Bone saw"]) == ["Did you mean: Bone saw"]
  expect hints_for(each("40117", "Bone saw"), ["Bone saws"], ["40117,Bone saw"]) == []
}

test "five hints are all printed, and the rest are counted" {
  count = each(5, 6, 1005)
  names =
    List.filled_by(count, at => "Tool {Char.of(u32(0x4e00 + at)) else panic("it's a letter")}")
  rest: List<Text> = match count {
    5 => []
    6 => ["and 1 more"]
    else => ["and 1,000 more"]
  }

  expect hints_for("Tool x", names.reversed())
    == names[..5].map(name => "Did you mean: {name}") + rest
}

// A row of the names file. If `is_in_recipe`, a recipe has the instrument by its other name.
data NameRow<T> { other: T, main: T, is_in_recipe: Bool }

fn NameRow.map<T, U>(self, f: fn(T) -> U) -> NameRow<U> {
  NameRow { other: f(@other), main: f(@main), is_in_recipe: @is_in_recipe }
}

// What to pack, and the main name that each known name then stands for.
data Known<T: Key> { in_recipes: List<Text>, name_rows: List<Text>, main_names: Map<T, T> }

// Leaves out any row that has the `unknown` name, or one from an earlier row. `spell` writes a name
// in one of two ways, and the second is for the names file's `name` column.
fn known_from<T: Key + Copy>(
  rows: [NameRow<T>],
  unknown: T?,
  spell: fn(T, Int) -> Text,
) -> Known<T> {
  var known = Known<T> { in_recipes: ["Unrelated"], name_rows: [], main_names: Map() }
  for row in rows {
    if [row.main, row.other].any(name => name == unknown or known.main_names.has(name)) { continue }
    known.main_names[row.main] = row.main
    known.main_names[row.other] = row.main
    known.name_rows.push("{spell(row.other, 1)},{spell(row.main, 0)}")
    if row.is_in_recipe { known.in_recipes.push(spell(row.other, 0)) }
  }

  known
}

fn Known.hints_for(self, typed: Str) -> List<Text> { hints_for(typed, @in_recipes, @name_rows) }

// The letters are in order. Each has two ways to be typed.
table Letter | ways: [Str; 2] {
  a          | ["a", "A\u{200b}"]
  e          | ["e", "E"]
  dotted_q   | ["q\u{307}", "Q\u{307}"]
  accented_e | ["\u{e9}", "E\u{301}"]
}

// The names are the unknown one with a slip or three, so that they're often close and often tie.
type Slip = add(u8, Letter) | drop(u8) | change(u8, Letter)
type Slips = List<Slip> where it.size <= 3
type Letters = List<Letter> where 1 <= it.size <= 7

fn slipped(take letters: List<Letter>, slips: [Slip]) -> List<Letter> {
  for slip in slips {
    match slip {
      :add(at, letter) => letters.insert(Int(at) % (letters.size + 1), letter)
      :drop(at) => if letters.size > 1 { _ = letters.remove(Int(at) % letters.size) }
      :change(at, letter) => letters[Int(at) % letters.size] = letter
    }
  }

  letters
}

fn written(letters: [Letter], way: Int) -> Text { letters.map(letter => letter.ways[way]).join("") }

// Wagner and Fischer's table, a row at a time.
fn plain_distance<T: Equal>(a: [T], b: [T]) -> Int {
  var above = List.filled_by(b.size + 1, at => at)
  for i, x in a {
    var row: List<Int> = [i + 1]
    for j, y in b {
      row.push(min(min(row[j], above[j + 1]) + 1, above[j] + Int(x != y)))
    }

    above = row
  }

  above[b.size]
}

// For each known name, `known` has how many edits it needs, and its instrument's main name.
fn plain_hints(lead: Str, character_count: Int, known: [(Int, Text)]) -> List<Text> {
  fewest = known.map(((needed, _)) => needed).min() else 0
  allowed = if character_count < 5 { 1 } else { 2 }
  meant = known.filter(((needed, _)) => needed == fewest and needed <= allowed)
  all = Set.of(meant.map(((_, main)) => main)).keys().sorted_by(main => main.lower_ascii())
  var lines = all.first_items(5).map(main => "{lead} {main}")
  if all.size > 5 { lines.push("and {all.size - 5} more") }
  lines
}

test "the hints are those of a plain search" (
  typed: Letters,
  drawn: List<NameRow<Slips>>,
  is_upper: Bool,
) {
  rows = drawn.map(row => row.map(slips => slipped(typed, slips)))
  known = known_from(rows, typed, (letters, way) => written(letters, way))
  needed = known.main_names.map((name, main) => (plain_distance(typed, name), written(main, 0)))
  expected = plain_hints("Did you mean:", typed.size, needed)
  expect known.hints_for("3 x {written(typed, Int(is_upper))}") == expected
}

table Number | typed: Str   | quantity: Int? {
  two        | "2"          | 2
  padded     | "010"        | 10
  largest    | "4294967295" | 4_294_967_295
  zero       | "0"          | none
  too_large  | "4294967296" | none
  signed     | "+2"         | none
}

table Stem | text: Str {
  pad      | "Pad"
  pads     | "Pads"
  hook     | "Skin hook"
  code     | "40117"
}

// Known and unknown names have the same few parts, so one is often another with a number added.
data Phrase { before: Number?, after: Number? }

fn Phrase.around(self, name: Str) -> Text {
  [@before?.typed, name, @after?.typed].filter_map(part => part).join(" ")
}

test "a count that's typed beside a known name is in the last hint, with the main name" (
  stem: Stem,
  typed: Phrase,
  drawn: List<(NameRow<Phrase>, Stem)>,
) {
  line = typed.around(stem.text)
  rows = drawn.map(((row, main_stem)) => NameRow {
    other: row.other.around(stem.text),
    main: row.main.around(main_stem.text),
    is_in_recipe: row.is_in_recipe,
  })

  known = known_from(rows, line, (name, _) => name)
  var in_front = List<Text>(), behind = List<Text>()
  counts = Number.all.map(number => (number.typed, number.quantity)) + [("40117", 40_117)]
  for name, main in known.main_names {
    for (number, valid) in counts {
      quantity = valid else continue
      hint = "For a quantity, write: {quantity} x {main}"
      if line == "{number} {name}" { in_front.push(hint) }
      if line == "{name} {number}" { behind.push(hint) }
    }
  }

  printed = known.hints_for(line.upper_ascii().replace(" ", " \t"))
  spellings = printed.filter(hint => not hint.starts_with("For a quantity"))
  expect printed == spellings + (in_front + behind).first_items(1)
}

table Start | text: Str {
  bare      | ""
  one       | "1 x "
  two       | "2 x "
  ten       | "10 x "
  joined    | "2x "
  symbol    | "10 × "
}

// A line of the bench, or a known name that looks like one.
data Entry { start: Start, stem: Stem }

fn Entry.text(self) -> Text { "{@start.text}{@stem.text}" }

fn plain_hints_for(lead: Str, typed: Str, main_names: Map<Text, Text>) -> List<Text> {
  characters = typed.lower_ascii().char_list()
  plain_hints(lead, characters.size, main_names.map((name, main) => {
    (plain_distance(characters, name.lower_ascii().char_list()), main)
  }))
}

test "a name's first line gets hints as a whole, if it had a quantity" (
  drawn: List<NameRow<Entry>>,
  entries: List<Entry>,
) {
  known = known_from(drawn.map(row => row.map(entry => entry.text())), none, (name, _) => name)
  main_names = known.main_names
  var bench = "", seen = Set<Stem>(), expected = List<Text>()
  for entry in entries {
    if main_names.has(entry.text()) or main_names.has(entry.stem.text) { continue }
    bench.add("{entry.text().upper_ascii().replace(" ", "  ")}\n")
    if seen.has(entry.stem) { continue }
    seen.add(entry.stem)
    expected += plain_hints_for("Did you mean:", entry.stem.text, main_names)
    if entry.start != :bare {
      expected += plain_hints_for("For one piece, write: 1 x", entry.text(), main_names)
    }
  }

  expect known.hints_for(bench) == expected
}

test "a whole line's hints come last, and are cut after five of their own" {
  sizes = List.filled_by(7, at => "{at + 3} x 2 pad")
  alike = List.filled_by(6, at => "{at + 3} pad")
  expect hints_for("1 x 2 pad", sizes + alike + ["Pad"])
    == alike[..5].map(name => "Did you mean: {name}")
      + ["and 1 more", "For a quantity, write: 2 x Pad"]
      + sizes[..5].map(name => "For one piece, write: 1 x {name}")
      + ["and 2 more"]
}

table Typed  | line: Str          | shown: Str     | quantity: Int | hint: Str? {
  known      | "Probe"            | "Probe"        | 1             | none
  unused     | "40117"            | "Bone saw"     | 1             | none
  far        | "Spork"            | "Spork"        | 1             | none
  misspelled | "Prob"             | "Prob"         | 1             | "Did you mean: Probe"
  counted    | "12 Probe"         | "12 Probe"     | 1             | "For a quantity, write: 12 x Probe"
  ten        | "10 x 10 gauz"     | "10 gauz"      | 10            | "For one piece, write: 1 x 10 x 10 gauze"
  one        | "1 x 10 x 10 gauz" | "10 x 10 gauz" | 1             | "Did you mean: 10 x 10 gauze"
}

type NearLimit = Int where 96 <= it <= 101

test "just the first 100 different unknown names get hints of any kind, and all are pointed out" (
  filler_count: NearLimit,
  drawn: List<Typed>,
) {
  fillers = List.filled_by(filler_count, at => "Q{at}")
  var expected: List<Text> = [
    "On the bench: {(filler_count + drawn.sum(typed => typed.quantity)).with_commas()} pieces",
  ]

  expected += fillers.map(name => "In no recipe, so check the spelling: 1 x {name}")
  var unknown_count: Int = filler_count
  for typed in Set.of(drawn) {
    total = drawn.count(other => other == typed) * typed.quantity
    if typed == :unused { expected.push("In no recipe: {total} x {typed.shown}") }
    if typed is :known | :unused { continue }
    expected.push("In no recipe, so check the spelling: {total} x {typed.shown}")
    unknown_count += 1
    if unknown_count <= 100 and typed.hint is some(hint) { expected.push("  {hint}") }
  }

  if unknown_count > 100 { expected.push("No hints after the first 100 unknown names.") }
  bench = (fillers + drawn.map(typed => "{typed.line}")).join("\n")
  expect opening_lines(bench, ["Probe", "10 x 10 gauze"], ["40117,Bone saw"]) == expected
}
