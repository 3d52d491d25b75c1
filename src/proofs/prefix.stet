part of prefix

pub proof fn size_gap_is_a_lower_bound(a: [Item], b: [Item]) {
  require trays.is_rarest_first(a), trays.is_rarest_first(b)
  decreases a.size + b.size
  claim (pieces(a) - pieces(b)).abs() <= distance(a, b)

  if a.size > 0 and b.size > 0 {
    trays.distance_step(a, b)
    size_gap_is_a_lower_bound(a[1..], b)
    size_gap_is_a_lower_bound(a, b[1..])
    size_gap_is_a_lower_bound(a[1..], b[1..])
  }
}

// The positions in each tray of the rarest item that they share, which may be the bare tray.
spec fn first_shared(a: [Item], b: [Item]) -> (Int, Int) {
  decreases a.size + b.size
  claim 0 <= result.0 <= a.size and 0 <= result.1 <= b.size
  claim key_at(a, result.0) == key_at(b, result.1)

  if a.size == 0 or b.size == 0 { return (a.size, b.size) }
  if a[0].instrument == b[0].instrument { return (0, 0) }
  if a[0].instrument > b[0].instrument {
    (i, j) = first_shared(a[1..], b)
    (i + 1, j)
  } else {
    (i, j) = first_shared(a, b[1..])
    (i, j + 1)
  }
}

spec fn certain_differences(a: [Item], b: [Item]) -> Int {
  (i, j) = first_shared(a, b)
  pieces(a[..i]) + pieces(b[..j]) + (pieces(a[i..]) - pieces(b[j..])).abs()
}

// This is why prefix filtering works: what `can_be_close` counts is never more than the distance.
proof fn filter_is_a_lower_bound(a: [Item], b: [Item]) {
  require trays.is_rarest_first(a), trays.is_rarest_first(b)
  decreases a.size + b.size
  claim certain_differences(a, b) <= distance(a, b)

  size_gap_is_a_lower_bound(a, b)
  if a.size > 0 and b.size > 0 {
    trays.distance_step(a, b)
    if a[0].instrument > b[0].instrument { filter_is_a_lower_bound(a[1..], b) }
    if a[0].instrument < b[0].instrument { filter_is_a_lower_bound(a, b[1..]) }
  }
}

spec fn has_all_passing(found: [RecipeId], place: Place, postings: [Posting], limit: Size) -> Bool {
  every posting in postings {
    if can_be_close(place, posting.place, limit) { found.has(posting.recipe) }
  }
}

// If the postings for the bench's prefix have all been tried, every close recipe has been found.
pub proof fn none_is_missed(
  found: [RecipeId],
  bench: Tray,
  entries: [Entry],
  recipes: [Tray],
  index: [List<Posting>],
  limit: Size,
) {
  require covers(index, recipes, limit)
  require every at: Int {
    is_in_prefix(bench.items, at, limit) == (0 <= at < entries.size)
  }

  require every at, entry in entries {
    entry.key == key_at(bench.items, at) and is_place_of(entry.place, bench.items, at)
  }

  require every entry in entries {
    if entry.key < index.size { has_all_passing(found, entry.place, index[entry.key], limit) }
  }

  claim has_all_close(found, bench, recipes, limit)

  prove every id, recipe in recipes {
    if distance(bench.items, recipe.items) <= limit {
      any each in found { each == id }
    }
  } by {
    filter_is_a_lower_bound(bench.items, recipe.items)
    (i, j) = first_shared(bench.items, recipe.items)
    prove is_in_prefix(bench.items, i, limit) and is_in_prefix(recipe.items, j, limit)
    prove is_posted(index, id, recipe.items, j)
  }
}

pub proof fn indexed_if_in_prefix(
  index: [List<Posting>],
  recipes: [Tray],
  limit: Int,
  id: Size,
  at: Size,
) {
  require covers(index, recipes, limit), has_only_prefixes(index, recipes, limit)
  require id < recipes.size, at < recipes[id].items.size
  claim is_indexed(index, id, recipes[id].items[at]) == is_in_prefix(recipes[id].items, at, limit)
}
