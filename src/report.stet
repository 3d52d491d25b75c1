// Words the result of a search for the technician.
import ./benches { Bench }
import ./packs { Pack }
import ./search { Findings, Rank }
import ./trays { Item }

pub fn write(pack: Pack, bench: Bench, limit: Size, findings: Findings) -> Text {
  pieces = bench.tray.piece_count().with_noun("piece")
  var out = "On the bench: {pieces}\n"
  for item in reverse bench.tray.items {
    if bench.unknown_name(pack, item.instrument) is some(name) {
      out.add("In no recipe, so check the spelling: {item.quantity} x {name}\n")
    }
  }

  for rank in findings.ranks {
    out.add("\n{heading(rank)}\n")
    for found in rank.matches {
      out.add("  {found.name}\n")
      for item in found.changes.remove { out.add("    remove {describe(pack, bench, item)}\n") }
      for item in found.changes.add { out.add("    add    {describe(pack, bench, item)}\n") }
    }
  }

  out + "\n{summary(pack, limit, findings)}\n"
}

fn heading(rank: Rank) -> Text {
  count = rank.matches.size.with_commas()
  differences = rank.differences.with_noun("difference")
  match (rank.matches.size, rank.differences) {
    (1, 0) => "Exact match"
    (1, _) => differences
    (_, 0) => "TIE: {count} recipes match exactly"
    else => "TIE: {count} recipes with {differences} each"
  }
}

fn describe(pack: Pack, bench: Bench, item: Item) -> Text {
  name = bench.unknown_name(pack, item.instrument) else pack.instrument_name(item.instrument)
  "{item.quantity} x {name}"
}

fn summary(pack: Pack, limit: Size, findings: Findings) -> Text {
  recipes = pack.recipe_count().with_noun("recipe")
  close = findings.ranks.sum(rank => rank.matches.size)
  found = if close == 0 { "none" } else { close.with_commas() }
  allowed = limit.with_noun("difference")
  "Checked {findings.checked.with_commas()} of {recipes}, and found {found} within {allowed}."
}
