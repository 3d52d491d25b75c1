import ./piles { Limit, Pile, bench_of, csv_of, plain_differences, recipe_name }
import ./setups { names_header, with_bench }

fn search_among(recipes: [Pile], bench: Pile, limit: Size, packed_for: Size) -> Findings {
  with_bench(csv_of(recipes), names_header, packed_for, bench_of(bench), (pack, typed) => {
    find(pack, typed.tray, limit)
  })
}

test "a search agrees with comparing every recipe, whatever the pack was indexed for" (
  recipes: List<Pile>,
  bench: Pile,
  limit: Limit,
  packed_for: Limit,
) {
  var expected = List<(Int, List<Text>)>()
  for differences in 0..=limit {
    var names = List<Text>()
    for at, recipe in recipes {
      if recipe.size > 0 and plain_differences(bench, recipe) == differences {
        names.push(recipe_name(at))
      }
    }

    if names.size > 0 { expected.push((differences, names)) }
  }

  ranks = search_among(recipes, bench, limit, packed_for).ranks
  expect ranks.map(rank => (rank.differences, rank.matches.map(found => found.name))) == expected
}

test "every recipe is checked only when the limit is more than the index allows for" {
  recipes: List<Pile> = [[1, 2, 2], [1, 3, 3], [1, 4, 4]]
  expect search_among(recipes, [1, 2], 1, 1).checked == 1
  expect search_among(recipes, [1, 2], 2, 1).checked == 3
}
