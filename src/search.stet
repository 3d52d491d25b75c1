// Finds the recipes that are close to the bench, and ranks them.
import ./catalogs { Catalog, Recipe }
import ./packs { Pack }
import ./prefix { Posting, RecipeId }
import ./trays { Changes, Tray, distance }

pub data Match { id: RecipeId, name: Text, changes: Changes, differences: Int }

// All the matches that are equally close. More than one is a tie.
pub data Rank { differences: Int, matches: List<Match> }

// `checked` is how many recipes were read and compared with the bench.
pub data Findings { ranks: List<Rank>, checked: Size }

// Whether the pack reads back as these recipes, and as an index that covers them.
spec fn holds(pack: Pack, recipes: [Tray], index: [List<Posting>]) -> Bool {
  recipes.size == pack.recipe_count()
    and (every id, tray in recipes { pack.recipe(id) returns recipe and recipe.tray == tray })
    and pack.has_index(index)
    and prefix.covers(index, recipes, pack.limit)
}

spec fn is_intact(pack: Pack, recipes: [Tray], index: [List<Posting>]) -> Bool {
  holds(pack, recipes, index) and prefix.has_only_prefixes(index, recipes, pack.limit)
}

// Whether a match has its recipe's name, its true distance, and changes that produce it.
spec fn is_match_for(found: Match, recipe: Recipe, bench: Tray) -> Bool {
  found.name == recipe.name
    and found.differences == distance(bench.items, recipe.tray.items)
    and found.differences == trays.pieces(found.changes.remove) + trays.pieces(found.changes.add)
    and trays.produces(bench, found.changes, recipe.tray)
}

spec fn is_accurate(found: Match, pack: Pack, bench: Tray) -> Bool {
  pack.recipe(found.id) returns recipe and is_match_for(found, recipe, bench)
}

spec fn is_ranked(ranks: [Rank], id: Int) -> Bool {
  any rank in ranks {
    any found in rank.matches { found.id == id }
  }
}

// Whether closer matches come first, and equally close ones share a rank, once each.
spec fn is_ranking(ranks: [Rank]) -> Bool {
  (every at in 1..ranks.size { ranks[at - 1].differences < ranks[at].differences })
    and every rank in ranks {
      rank.matches.size > 0
        and (every found in rank.matches { found.differences == rank.differences })
        and every at in 1..rank.matches.size { rank.matches[at - 1].id < rank.matches[at].id }
    }
}

// Whether the ranks have every recipe within the limit and no other, with changes that produce it.
pub spec fn is_answer(ranks: [Rank], catalog: Catalog, bench: Tray, limit: Int) -> Bool {
  is_ranking(ranks)
    and (every id, recipe in catalog.recipes {
      if distance(bench.items, recipe.tray.items) <= limit { is_ranked(ranks, id) }
    })
    and every rank in ranks {
      every found in rank.matches {
        catalog.recipes.get(found.id) is some(recipe)
          and is_match_for(found, recipe, bench)
          and found.differences <= limit
      }
    }
}

// Searching what `packs.encode` wrote never fails, and gives the right answer for its catalog.
pub proof fn packed_recipes_are_found(
  catalog: Catalog,
  packed_for: Size,
  bench: Tray,
  limit: Size,
) {
  claim if packs.encode(catalog, packed_for) returns file {
    is_answer(find(packs.open(file), bench, limit).ranks, catalog, bench, limit)
  }

  if packs.encode(catalog, packed_for) returns file {
    prove is_intact(packs.open(file), catalog.trays(), packs.index_of(catalog, packed_for))
  }
}

pub fn find(pack: Pack, bench: Tray, limit: Size) -> Findings {
  // A good pack is never called damaged.
  claim every recipes: List<Tray>, index: List<List<Posting>> {
    if is_intact(pack, recipes, index) { succeeds }
  }

  // No recipe within the limit is missed.
  claim if succeeds {
    every recipes: List<Tray>, index: List<List<Posting>> {
      if holds(pack, recipes, index) {
        every id, recipe in recipes {
          if distance(bench.items, recipe.items) <= limit { is_ranked(result.ranks, id) }
        }
      }
    }
  }

  claim if succeeds {
    every rank in result.ranks {
      every found in rank.matches {
        is_accurate(found, pack, bench) and found.differences <= limit
      }
    }
  }

  claim if succeeds { is_ranking(result.ranks) }

  ids = candidates(pack, bench, limit)
  Findings { ranks: ranked(close_matches(pack, bench, limit, ids)), checked: ids.size }
}

fn candidates(pack: Pack, bench: Tray, limit: Size) -> List<RecipeId> {
  claim every recipes: List<Tray>, index: List<List<Posting>> {
    if is_intact(pack, recipes, index) {
      succeeds and every id in result { id < recipes.size }
    }
  }

  claim if succeeds {
    every at in 1..result.size { result[at - 1] < result[at] }
  }

  claim if succeeds {
    every recipes: List<Tray>, index: List<List<Posting>> {
      if holds(pack, recipes, index) { prefix.has_all_close(result, bench, recipes, limit) }
    }
  }

  // The index could miss recipes that are further away than it was built for.
  if limit > pack.limit {
    return List.filled_by(pack.recipe_count(), id => RecipeId(id))
  }

  entries = prefix.rarest_items(bench, limit)
  rows = entries.map(entry => pack.postings(entry.key))
  ids = prefix.candidates(entries, rows, limit)
  prove every recipes: List<Tray>, index: List<List<Posting>> {
    if holds(pack, recipes, index) { prefix.has_all_close(ids, bench, recipes, limit) }
  } by {
    prefix.none_is_missed(ids, bench, entries, recipes, index, limit)
  }

  ids
}

fn close_matches(pack: Pack, bench: Tray, limit: Size, ids: [RecipeId]) -> List<Match> {
  require every at in 1..ids.size { ids[at - 1] < ids[at] }
  claim if every id in ids { pack.recipe(id) succeeds } { succeeds }
  claim if succeeds {
    every at in 1..result.size { result[at - 1].id < result[at].id }
  }

  claim if succeeds {
    every found in result {
      is_accurate(found, pack, bench) and found.differences <= limit
    }
  }

  claim if succeeds {
    every id in ids {
      pack.recipe(id) returns recipe
        and (distance(bench.items, recipe.tray.items) > limit
          or any found in result { found.id == id })
    }
  }

  piece_count = bench.piece_count()
  var matches = List<Match>()
  for id in ids {
    recipe = pack.recipe(id)

    // Listing a huge bench's changes for every recipe would be slow.
    proof prefix.size_gap_is_a_lower_bound(bench.items, recipe.tray.items)
    if piece_count - recipe.tray.piece_count() > limit { continue }
    changes = trays.changes(bench, recipe.tray)
    differences = changes.differences()
    if differences <= limit {
      matches.push(Match { id, name: recipe.name, changes, differences })
    }
  }

  matches
}

spec fn ends_with(ranks: [Rank], found: Match) -> Bool {
  ranks.last() is some(rank) and rank.matches.last() == found
}

// Closest first. The matches in a tie stay in order of id, which is the order of their names.
fn ranked(take matches: List<Match>) -> List<Rank> {
  require every at in 1..matches.size { matches[at - 1].id < matches[at].id }
  claim is_ranking(result)
  claim every found in old matches { is_ranked(result, found.id) }
  claim every rank in result {
    every found in rank.matches { (old matches).has(found) }
  }

  matches.sort_by(found => found.differences)
  prove every at in 1..matches.size {
    matches[at - 1].differences < matches[at].differences
      or (matches[at - 1].differences == matches[at].differences
        and matches[at - 1].id < matches[at].id)
  }

  spec sorted = matches
  var ranks = List<Rank>()
  for done, found in take matches {
    invariant if done == 0 { ranks.size == 0 } else { ends_with(ranks, sorted[done - 1]) }

    if ranks.size > 0 and ranks[ranks.size - 1].differences == found.differences {
      ranks[ranks.size - 1].matches.push(found)
    } else {
      ranks.push(Rank { differences: found.differences, matches: [found] })
    }
  }

  ranks
}
