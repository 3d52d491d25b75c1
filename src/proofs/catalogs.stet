part of catalogs

// Whether these are the positions below `count`, once each and in any order.
spec fn is_ordering(order: [Int], count: Int) -> Bool {
  order.size == count and is_permutation(order, range_list(0, count))
}

spec fn is_numbering(numbers: [Int], order: [Int]) -> Bool {
  numbers.size == order.size
    and numbers.all_distinct(number => number)
    and every rank, position in order { numbers.get(position) == rank + 1 }
}

proof fn ordering_has_each_once(order: [Int]) {
  require is_ordering(order, order.size)
  claim order.all_distinct(at => at)
  claim every at in order { 0 <= at < order.size }
  claim every at in 0..order.size { order.has(at) }
}

// Sorting the recipes and renumbering an instrument don't change how many of them use it.
proof fn use_count_is_kept(
  draft: Draft,
  by_name: [Int],
  position: Int,
  recipes: [Recipe],
  number: Int,
) {
  require is_ordering(by_name, draft.contents.size), recipes.size == by_name.size
  require every id, recipe in recipes {
    draft.contents.get(by_name[id]) is some(totals)
      and quantity_of(recipe.tray.items, number) == total_of(totals, position)
  }

  claim use_count(recipes, number) == draft.use_count(position)

  used = draft.contents.map(totals => totals.has(position))
  every_position = range_list(0, used.size)
  prove every n in 0..=recipes.size {
    use_count(recipes[..n], number) == by_name[..n].count(at => used.get(at) == true)
  }

  prove by_name.count(at => used.get(at) == true)
    == every_position.count(at => used.get(at) == true)
  prove every n in 0..=used.size {
    range_list(0, n).count(at => used.get(at) == true)
      == draft.contents[..n].count(totals => totals.has(position))
  }
}
