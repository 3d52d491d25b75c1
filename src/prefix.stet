// The prefix filter, which picks out the recipes that could be close to the bench.
//
// Take the rarest instrument that two trays share. Every piece that's rarer than it, in either
// tray, is a difference. So if the trays are within `limit` differences, neither has more than
// `limit` pieces ahead of that instrument, and it's enough to index and search that far.
part proofs/prefix

import ./trays { Item, Tray, distance, pieces }

// What recipes are indexed by: an instrument's number, or `bare_tray`.
pub type Key = Size

// Two small trays can be close and have no instrument in common. So the bare tray counts as a last
// item, commoner than any instrument, which they all share.
const bare_tray: Key = 0

pub type RecipeId = Size
pub type PieceCount = Int where it >= 0

// Where an item stands in its tray: how many pieces are ahead of it, and how many aren't.
pub data Place { ahead: Size, rest: PieceCount }

pub data Entry { key: Key, place: Place }

// Says that a recipe has some key in its prefix.
pub data Posting { recipe: RecipeId, place: Place }

spec fn key_at(items: [Item], at: Int) -> Int {
  if 0 <= at < items.size { items[at].instrument } else { bare_tray }
}

spec fn is_in_prefix(items: [Item], at: Int, limit: Int) -> Bool {
  0 <= at <= items.size and pieces(items[..at]) <= limit
}

spec fn is_place_of(place: Place, items: [Item], at: Int) -> Bool {
  0 <= at <= items.size and place.ahead == pieces(items[..at]) and place.rest == pieces(items[at..])
}

spec fn is_posted(index: [List<Posting>], id: Int, items: [Item], at: Int) -> Bool {
  key = key_at(items, at)
  key < index.size and any posting in index[key] {
    posting.recipe == id and is_place_of(posting.place, items, at)
  }
}

// Whether the index has a posting for each item in each recipe's prefix.
pub spec fn covers(index: [List<Posting>], recipes: [Tray], limit: Int) -> Bool {
  every id, tray in recipes {
    every at in 0..=tray.items.size {
      if is_in_prefix(tray.items, at, limit) { is_posted(index, id, tray.items, at) }
    }
  }
}

spec fn is_for_prefix(posting: Posting, key: Int, recipes: [Tray], limit: Int) -> Bool {
  recipes.get(posting.recipe) is some(tray) and any at in 0..=tray.items.size {
    is_in_prefix(tray.items, at, limit)
      and key == key_at(tray.items, at)
      and is_place_of(posting.place, tray.items, at)
  }
}

// Whether each posting is for an item in its recipe's prefix.
pub spec fn has_only_prefixes(index: [List<Posting>], recipes: [Tray], limit: Int) -> Bool {
  every key, postings in index {
    every posting in postings { is_for_prefix(posting, key, recipes, limit) }
  }
}

pub spec fn is_indexed(index: [List<Posting>], id: Int, item: Item) -> Bool {
  index.get(item.instrument) is some(postings) and any posting in postings { posting.recipe == id }
}

pub spec fn has_all_close(ids: [RecipeId], bench: Tray, recipes: [Tray], limit: Int) -> Bool {
  every id, recipe in recipes {
    if distance(bench.items, recipe.items) <= limit {
      any found in ids { found == id }
    }
  }
}

// Returns the tray's prefix: the items with no more than `limit` pieces ahead of them.
pub fn rarest_items(tray: Tray, limit: Size) -> List<Entry> {
  claim result.size <= limit + 1
  claim every at: Int {
    is_in_prefix(tray.items, at, limit) == (0 <= at < result.size)
  }

  claim every at, entry in result {
    entry.key == key_at(tray.items, at) and is_place_of(entry.place, tray.items, at)
  }

  total = tray.piece_count()
  var entries = List<Entry>(), ahead = 0
  for done, item in tray.items {
    invariant entries.size == done
      and done <= ahead <= limit
      and ahead == pieces(tray.items[..done])
    invariant every at, entry in entries {
      entry.key == key_at(tray.items, at) and is_place_of(entry.place, tray.items, at)
    }

    entries.push(Entry { key: item.instrument, place: Place { ahead, rest: total - ahead } })
    ahead += item.quantity
    if ahead > limit { return entries }
  }

  entries.push(Entry { key: bare_tray, place: Place { ahead, rest: 0 } })
  entries
}

// Returns the postings for each key. They serve any search for up to `limit` differences.
pub fn build_index(recipes: [Tray], instrument_count: Size, limit: Size) -> List<List<Posting>> {
  claim result.size == instrument_count + 1
  claim covers(result, recipes, limit)
  claim has_only_prefixes(result, recipes, limit)

  // However large the recipes are, the index only has a few postings for each.
  claim result.sum(postings => postings.size) <= recipes.size * (limit + 1)

  var index = List.filled(instrument_count + 1, List<Posting>())
  for recipe, tray in recipes {
    for entry in rarest_items(tray, limit) {
      index[entry.key].push(Posting { recipe, place: entry.place })
    }
  }

  index
}

// Whether two trays can be within the limit if the rarest item that they share is at these places.
// All the pieces ahead of it are differences, and so is any gap between the sizes of the rest.
fn can_be_close(a: Place, b: Place, limit: Size) -> Bool {
  (a.rest - b.rest).abs() <= limit - a.ahead - b.ahead
}

spec fn is_listed(id: Int, rows: [List<Posting>]) -> Bool {
  any row in rows {
    any posting in row { posting.recipe == id }
  }
}

// Returns the recipes that are worth comparing with the bench, in order and once each. `entries` is
// the bench's prefix, and `rows` has the postings for each of its keys.
pub fn candidates(entries: [Entry], rows: [List<Posting>], limit: Size) -> List<RecipeId> {
  require rows.size == entries.size
  claim every at, entry in entries { has_all_passing(result, entry.place, rows[at], limit) }
  claim every id in result { is_listed(id, rows) }
  claim every at in 1..result.size { result[at - 1] < result[at] }

  var found = List<RecipeId>()
  for done, entry in entries {
    for posting in rows[done] {
      if can_be_close(entry.place, posting.place, limit) { found.push(posting.recipe) }
    }
  }

  found.sort()
  found.dedup()
  found
}
