import ./catalogs
import ./piles { Limit, Piece, Pile, bench_of, csv_of, plain_differences }
import ./wards { Ward }

// A recipe as the report shows it, with what the bench holds after its changes are followed.
data Followed { heading: Text, recipe: Int, pile: Pile }

// Reads a report as a technician would, and starts again from the bench for each recipe.
fn follow(printed: Str, bench: Pile) -> List<Followed> {
  var shown = List<Followed>(), title = ""
  for line in printed.lines() {
    match line.words().list() {
      ["Set", id] => shown.push(Followed { heading: title, recipe: number(id), pile: bench })
      [action, quantity, "x", "Tool", tool] => for _ in 0..number(quantity) {
        edit pile = shown[shown.size - 1].pile
        piece = Piece(number(tool))
        if action == "add" {
          pile.push(piece)
        } else {
          _ = pile.remove(pile.find(piece) else panic("it isn't on the bench"))
        }
      }
      else => title = line
    }
  }

  shown
}

fn number(word: Str) -> Int { word.to_int() else panic("expected a number") }

test "the printed changes make each close recipe, and ties are marked" (
  recipes: List<Pile>,
  bench: Pile,
  limit: Limit,
) {
  file = packs.encode(catalogs.parse(csv_of(recipes)), limit)
  pack = packs.open(file)
  typed = benches.parse(pack, bench_of(bench))
  shown = follow(write(pack, typed, limit, search.find(pack, typed.tray, limit)), bench)

  distances = recipes.filter(pile => pile.size > 0).map(pile => plain_differences(bench, pile))
  expect shown.map(found => plain_differences(bench, recipes[found.recipe]))
    == distances.filter(distance => distance <= limit).sorted()
  for found in shown {
    expect found.pile.sorted() == recipes[found.recipe].sorted()
    equally_close = distances.count(distance => distance == plain_differences(bench, found.pile))
    expect found.heading.starts_with("TIE") == (equally_close > 1)
  }
}

test "the whole report is the model's, however names and quantities are typed" (
  ward: Ward,
  allowed: Limit,
) {
  limit = allowed * ward.scale.factor
  file = packs.encode(catalogs.parse(ward.csv()), limit)
  pack = packs.open(file)
  bench = benches.parse(pack, ward.bench())
  findings = search.find(pack, bench.tray, limit)
  expect write(pack, bench, limit, findings) == ward.report(limit, findings.checked)
}
