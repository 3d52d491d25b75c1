// Words the result of a search for the technician.
part proofs/report

import ./benches { Bench }
import ./catalogs { Catalog }
import ./fields { Name }
import ./hints { Hints }
import ./packs { Pack }
import ./search { Findings, Match, Rank }
import ./trays { Instrument, Item }

// A list of hints is cut after this many, and the rest are only counted.
const max_hints_in_a_list = 5

// How many of the closest recipes are wanted.
pub type Top = Int where it >= 1

// From packing to printing: whatever bench is accepted, the report lists the right answer for it.
pub proof fn lists_the_answer(
  catalog: Catalog,
  packed_for: Size,
  typed: [u8],
  limit: Size,
  top: Top?,
) {
  claim if packs.encode(catalog, packed_for) returns file
      and benches.parse(packs.open(file), typed) returns bench {
    pack = packs.open(file)
    findings = search.find(pack, bench.tray, limit)
    cut = ranks_to_list(findings.ranks, top)
    search.is_answer(findings.ranks, catalog, bench.tray, limit)
      and hides_only_further(findings.ranks, cut)
      and write(pack, bench, limit, findings, top)
        == opening(pack, bench)
          + listing(findings.ranks[..cut], catalog.instruments + bench.stray_names())
          + summary(pack, limit, findings)
          + not_shown_text(recipes_in(findings.ranks) - recipes_in(findings.ranks[..cut]))
  }

  if packs.encode(catalog, packed_for) returns file
      and benches.parse(packs.open(file), typed) returns bench {
    search.packed_recipes_are_found(catalog, packed_for, bench.tray, limit)
    answer_is_named(search.find(packs.open(file), bench.tray, limit).ranks, catalog, bench, limit)
  }
}

spec fn recipes_in(ranks: [Rank]) -> Int { ranks.sum(rank => rank.matches.size) }

// Whether each recipe that's left out is further away than all that are listed, so no tie is split.
spec fn hides_only_further(ranks: [Rank], cut: Int) -> Bool {
  every at, hidden in ranks {
    every before, listed in ranks {
      if before < cut <= at {
        every far in hidden.matches {
          every near in listed.matches { near.differences < far.differences }
        }
      }
    }
  }
}

// The text for some ranks. `names` has every instrument's, in order of number.
spec fn listing(ranks: [Rank], names: [Name]) -> [u8] {
  ranks.flat_map(rank => rank_text(rank, names))
}

spec fn rank_text(rank: Rank, names: [Name]) -> [u8] {
  "\n".bytes
    + heading_text(rank.matches.size, rank.differences)
    + "\n"
    + rank.matches.flat_map(found => match_text(found, names))
}

spec fn heading_text(tied: Int, differences: Int) -> [u8] {
  gap = decimal_with_commas(differences)
    + if differences == 1 { " difference" } else { " differences" }
  if tied == 1 {
    return if differences == 0 { "Exact match".bytes } else { gap }
  }

  tie = "TIE: ".bytes + decimal_with_commas(tied)
  if differences == 0 {
    tie + " recipes match exactly"
  } else {
    tie + " recipes with " + gap + " each"
  }
}

spec fn match_text(found: Match, names: [Name]) -> [u8] {
  "  {found.name}\n".bytes
    + changes_text("remove", found.changes.remove, names)
    + changes_text("add   ", found.changes.add, names)
}

spec fn changes_text(action: Str, items: [Item], names: [Name]) -> [u8] {
  items.flat_map(item => match names.get(item.instrument - 1) {
    some(name) => "    {action} {item.quantity} x {name.text}\n".bytes
    none => []
  })
}

spec fn not_shown_text(count: Int) -> [u8] {
  if count == 0 { return [] }
  "Not shown: ".bytes
    + decimal_with_commas(count)
    + if count == 1 { " recipe.\n" } else { " recipes.\n" }
}

// Whether every instrument to add or remove is among the first `count`.
spec fn is_named(rank: Rank, count: Int) -> Bool {
  every found in rank.matches {
    trays.is_within(found.changes.remove, count) and trays.is_within(found.changes.add, count)
  }
}

pub fn write(pack: Pack, bench: Bench, limit: Size, findings: Findings, top: Top? = none) -> Text {
  claim every names: List<Name> {
    if pack.has_instruments(names)
        and every rank in findings.ranks { is_named(rank, names.size + bench.strays.size) } {
      listed = findings.ranks[..ranks_to_list(findings.ranks, top)]
      succeeds
        and result
          == opening(pack, bench)
            + listing(listed, names + bench.stray_names())
            + summary(pack, limit, findings)
            + not_shown_text(recipes_in(findings.ranks) - recipes_in(listed))
    }
  }

  cut = ranks_to_list(findings.ranks, top)
  var out = opening(pack, bench)
  spec opened = out
  for done, rank in findings.ranks[..cut] {
    invariant every names: List<Name> {
      if pack.has_instruments(names)
          and every each in findings.ranks { is_named(each, names.size + bench.strays.size) } {
        out == opened + listing(findings.ranks[..done], names + bench.stray_names())
      }
    }

    put_rank(edit out, pack, bench, rank)
  }

  out + summary(pack, limit, findings) + not_shown(findings.ranks[cut..])
}

// A tie is listed whole even if that goes past `top`, since any of its recipes could be the tray's.
fn ranks_to_list(ranks: [Rank], top: Top?) -> Size {
  claim result <= ranks.size

  // Nothing is left out until `top` recipes are listed, and no rank is begun after that.
  claim result == ranks.size or (top is some(n) and recipes_in(ranks[..result]) >= n)
  claim if top is some(n) and result > 0 { recipes_in(ranks[..result - 1]) < n }

  wanted = top else return ranks.size
  var listed = 0
  for at, rank in ranks {
    if listed >= wanted { return at }
    listed += rank.matches.size
  }

  ranks.size
}

fn opening(pack: Pack, bench: Bench) -> Text {
  claim every names: List<Name> {
    if pack.has_instruments(names) { succeeds }
  }

  hinted = hints.find(pack, bench.unknown_lines())
  pieces = bench.tray.piece_count().with_noun("piece")
  var out = "On the bench: {pieces}\n", is_any_unhinted = false
  for item in reverse bench.tray.items {
    stray = bench.stray(pack, item.instrument) else continue
    match stray {
      :unused(name) => out.add("In no recipe: {item.quantity} x {name.text}\n")
      :unknown(line) => {
        out.add("In no recipe, so check the spelling: {item.quantity} x {line.name.text}\n")
        match hinted.get(line.name.key) {
          some(meant) => put_hints(edit out, pack, meant)
          none => is_any_unhinted = true
        }
      }
    }
  }

  if is_any_unhinted {
    out.add("No hints after the first {hinted.size} unknown names.\n")
  }

  out
}

fn put_hints(edit out: Text, pack: Pack, meant: Hints) {
  claim every names: List<Name> {
    if pack.has_instruments(names) and meant.is_within(names.size) { succeeds }
  }

  put_names(edit out, pack, "Did you mean:", meant.spellings)
  if meant.counted is some(item) {
    name = pack.instrument_name(item.instrument)
    out.add("  For a quantity, write: {item.quantity} x {name}\n")
  }

  put_names(edit out, pack, "For one piece, write: 1 x", meant.one_piece)
}

fn put_names(edit out: Text, pack: Pack, lead: Str, meant: [Instrument]) {
  for instrument in meant.first_items(max_hints_in_a_list) {
    out.add("  {lead} {pack.instrument_name(instrument)}\n")
  }

  if meant.size > max_hints_in_a_list {
    out.add("  and {(meant.size - max_hints_in_a_list).with_commas()} more\n")
  }
}

fn put_rank(edit out: Text, pack: Pack, bench: Bench, rank: Rank) {
  claim every names: List<Name> {
    if pack.has_instruments(names) and is_named(rank, names.size + bench.strays.size) {
      succeeds and out == old out + rank_text(rank, names + bench.stray_names())
    }
  }

  out.add("\n{heading(rank)}\n")
  spec headed = out
  for done, found in rank.matches {
    invariant every names: List<Name> {
      if pack.has_instruments(names) and is_named(rank, names.size + bench.strays.size) {
        out
          == headed
            + rank.matches[..done].flat_map(each => match_text(each, names + bench.stray_names()))
      }
    }

    out.add("  {found.name}\n")
    put_changes(edit out, pack, bench, "remove", found.changes.remove)
    put_changes(edit out, pack, bench, "add   ", found.changes.add)
  }
}

fn heading(rank: Rank) -> Text {
  claim result == heading_text(rank.matches.size, rank.differences)

  // Nobody is led to think that one recipe is the closest when others are as close.
  claim result.starts_with("TIE") == (rank.matches.size != 1)

  count = rank.matches.size.with_commas()
  differences = rank.differences.with_noun("difference")
  match (rank.matches.size, rank.differences) {
    (1, 0) => "Exact match"
    (1, _) => differences
    (_, 0) => "TIE: {count} recipes match exactly"
    else => "TIE: {count} recipes with {differences} each"
  }
}

fn put_changes(edit out: Text, pack: Pack, bench: Bench, action: Str, items: [Item]) {
  claim every names: List<Name> {
    if pack.has_instruments(names) and trays.is_within(items, names.size + bench.strays.size) {
      succeeds and out == old out + changes_text(action, items, names + bench.stray_names())
    }
  }

  for item in items {
    name =
      bench.stray(pack, item.instrument)?.name().text else pack.instrument_name(item.instrument)
    out.add("    {action} {item.quantity} x {name}\n")
  }
}

fn summary(pack: Pack, limit: Size, findings: Findings) -> Text {
  recipes = pack.recipe_count().with_noun("recipe")
  close = findings.ranks.sum(rank => rank.matches.size)
  found = if close == 0 { "none" } else { close.with_commas() }
  allowed = limit.with_noun("difference")
  checked = findings.checked.with_commas()
  "\nChecked {checked} of {recipes}, and found {found} within {allowed}.\n"
}

fn not_shown(ranks: [Rank]) -> Text {
  claim result == not_shown_text(recipes_in(ranks))

  count = ranks.sum(rank => rank.matches.size)
  if count == 0 { "" } else { "Not shown: {count.with_noun("recipe")}.\n" }
}
