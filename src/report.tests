import ./piles { Limit, Piece, Pile, bench_of, csv_of, plain_differences }
import ./setups { names_header, with_bench }
import ./wards { Few, Ward }

// A recipe as the report shows it, with what the bench holds after its changes are followed.
data Followed { heading: Text, recipe: Int, pile: Pile }

// Reads a report as a technician would, and starts again from the bench for each recipe.
fn follow(printed: Str, bench: Pile) -> List<Followed> {
  var shown = List<Followed>(), title = ""
  for line in printed.lines() {
    match line.words().list() {
      ["Set", id] => shown.push(Followed { heading: title, recipe: number(id), pile: bench })
      [action, quantity, "x", "Tool", tool] => for _ in 0..number(quantity) {
        edit pile = shown[shown.size - 1].pile
        piece = Piece(number(tool))
        if action == "add" {
          pile.push(piece)
        } else {
          _ = pile.remove(pile.find(piece) else panic("it isn't on the bench"))
        }
      }
      else => title = line
    }
  }

  shown
}

fn number(word: Str) -> Int { word.to_int() else panic("expected a number") }

fn report_on(recipes: [Pile], bench: Pile, limit: Size, top: Top? = none) -> Text {
  with_bench(csv_of(recipes), names_header, limit, bench_of(bench), (pack, typed) => {
    write(pack, typed, limit, search.find(pack, typed.tray, limit), top)
  })
}

test "the printed changes make each close recipe, and ties are marked" (
  recipes: List<Pile>,
  bench: Pile,
  limit: Limit,
) {
  shown = follow(report_on(recipes, bench, limit), bench)

  distances = recipes.filter(pile => pile.size > 0).map(pile => plain_differences(bench, pile))
  expect shown.map(found => plain_differences(bench, recipes[found.recipe]))
    == distances.filter(distance => distance <= limit).sorted()
  for found in shown {
    expect found.pile.sorted() == recipes[found.recipe].sorted()
    equally_close = distances.count(distance => distance == plain_differences(bench, found.pile))
    expect found.heading.starts_with("TIE") == (equally_close > 1)
  }
}

test "a top keeps the closest recipes and their ties as they were, and counts the rest" (
  recipes: List<Pile>,
  bench: Pile,
  limit: Limit,
  top: Few,
) {
  full = report_on(recipes, bench, limit)
  short = report_on(recipes, bench, limit, top)

  found = follow(full, bench)
  kept = found.filter(each => found.first_items(top).any(best => best.heading == each.heading))
  expect follow(short, bench) == kept
  if kept.size == found.size {
    expect short == full
  } else {
    rest = (found.size - kept.size).with_noun("recipe")
    expect short.lines().last_items(2).join("\n")
      == "{full.lines().last_items(1)[0]}\nNot shown: {rest}."
  }
}

test "the whole report is the model's, however names and quantities are typed" (
  ward: Ward,
  allowed: Limit,
  top: Few,
) {
  limit = allowed * ward.scale.factor
  with_bench(ward.csv(), ward.names_csv(), limit, ward.bench(), (pack, bench) => {
    findings = search.find(pack, bench.tray, limit)
    expect write(pack, bench, limit, findings) == ward.report(limit, findings.checked)
    expect write(pack, bench, limit, findings, top) == ward.report(limit, findings.checked, top)
  })
}

table Invisible    | text: Str {
  zero_width_space | "\u{200b}"
  non_joiner       | "\u{200c}"
  joiner           | "\u{200d}"
  word_joiner      | "\u{2060}"
  byte_order_mark  | "\u{feff}"
  soft_hyphen      | "\u{ad}"
  grapheme_joiner  | "\u{34f}"
  variation        | "\u{fe0f}"
  tag              | "\u{e0041}"
}

// What goes before each character of a text, over and over.
type Pattern = List<Invisible?> where it.size > 0

fn sprinkled(text: Str, pattern: Pattern, is_wanted_before: fn(Char) -> Bool) -> Text {
  var out = ""
  for at, c in text.char_list() {
    if is_wanted_before(c) and pattern[at % pattern.size] is some(unseen) { out.add(unseen.text) }
    out.push_char(c)
  }

  out
}

fn pasted(csv: Str, pattern: Pattern) -> Text {
  (header, some(rows)) = csv.cut('\n') else panic("it has a header")
  "{header}\n" + sprinkled(rows, pattern, c => c is not '"' | ',' | '\n' | '0'..='9')
}

test "invisible characters in names, or anywhere on the bench, don't change how a report looks" (
  ward: Ward,
  allowed: Limit,
  in_names: Pattern,
  on_bench: Pattern,
) {
  limit = allowed * ward.scale.factor
  recipes = pasted(ward.csv(), in_names)
  names = pasted(ward.names_csv(), in_names)
  typed = sprinkled(ward.bench(), on_bench, _ => true)
  with_bench(recipes, names, limit, typed, (pack, bench) => {
    findings = search.find(pack, bench.tray, limit)
    var seen = write(pack, bench, limit, findings)
    for unseen in Invisible.all { seen = seen.replace(unseen.text, "") }
    expect seen == ward.report(limit, findings.checked)
  })
}
