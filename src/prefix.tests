import ./piles { Limit, Pile, plain_differences, tray_of }

fn look_up(index: [List<Posting>], bench: Pile, limit: Size) -> List<RecipeId> {
  entries = rarest_items(tray_of(bench), limit)
  candidates(entries, entries.map(entry => index[entry.key]), limit)
}

fn candidates_among(
  recipes: [Pile],
  bench: Pile,
  limit: Size,
  indexed_for: Size,
) -> List<RecipeId> {
  index = build_index(recipes.map(pile => tray_of(pile)), 6, indexed_for)
  look_up(index, bench, limit)
}

test "only the rarest pieces are indexed, and duplicates use up the prefix" {
  expect rarest_items(tray_of([1, 2, 3, 4, 5, 6]), 2).map(entry => entry.key) == [6, 5, 4]
  expect rarest_items(tray_of([1, 2, 3, 5, 6, 6]), 2).map(entry => entry.key) == [6, 5]
  expect rarest_items(tray_of([1, 6]), 2).map(entry => entry.key) == [6, 1, bare_tray]
}

test "small trays with nothing in common are candidates" {
  expect candidates_among([[1], [2, 2], [3]], [4], 2, 2) == [0, 2]
}

test "a recipe of the wrong size isn't a candidate, though it has the same rarest instrument" {
  expect candidates_among([[6, 1, 1, 1, 1], [6, 1, 1]], [6, 1], 2, 2) == [1]
}

test "no close recipe is missed, even by an index that was built for more" (
  recipes: List<Pile>,
  bench: Pile,
  limit: Limit,
  spare: Limit,
) {
  found = candidates_among(recipes, bench, limit, limit + spare)
  for id, recipe in recipes {
    if plain_differences(bench, recipe) <= limit { expect found.has(id) }
  }
}

test "no close recipe is missed among all trays with up to two each of four instruments" {
  var world: List<Pile> = [[]]
  for piece in 1..=4 {
    world =
      world.flat_map(pile => List.filled_by(3, n => pile + List.filled(n, piles.Piece(piece))))
  }

  limit = each(0..=8)
  index = build_index(world.map(pile => tray_of(pile)), 4, limit)
  for bench in world {
    found = look_up(index, bench, limit)
    for id, recipe in world {
      if plain_differences(bench, recipe) <= limit { expect found.has(id) }
    }
  }
}
